// Tries documents that nobody would mean to write.
import tangle { File, InvalidDocument, Place }
import ./helpers { book_of }

table Scrap        | text: Str {
  fence            | "```"
  listed_fence     | "1. ~~~"
  tildes           | "   ~~~"
  root             | "```\n<<file: f>>="
  definition       | "```\n<<a>>="
  addition         | "```\n<<a>>+="
  replacement      | "```\n<<a>>:="
  whole_root       | "```\n<<file: f>>=\n é\n\t<<a>>\n```"
  whole_definition | "```\n<<a>>=\né\n```"
  header           | "<<a>>="
  reference        | " <<a>>"
  marker           | "<!-- step: b -->"
  code             | " é\r"
  blank            | ""
}

fn joined(scraps: [Scrap]) -> Text { scraps.map(scrap => "{scrap.text}\n").join("") }

fn files_of(text: Str) -> List<File> { book_of(text).latest().files(:leave_out) }

test "any text is built or refused" (before: List<Scrap>, text: Text, after: List<Scrap>) {
  _ = files_of(joined(before) + text + joined(after)) catch e {
    expect not "{e}".is_empty()
    return
  }
}

test "an output line ends with the text of its source" (scraps: List<Scrap>) {
  text = joined(scraps)
  files = files_of(text) catch _ { return }
  for file in files {
    expect file.text.count("\n") == file.sources.size
    for at, line in file.text.lines() {
      expect line.ends_with(text.lines()[file.sources[at].line - 1].trim_start())
    }
  }
}

test "nothing in a later step changes an earlier one" (scraps: List<Scrap>) {
  earlier = "<!-- step: a -->\n" + joined([:whole_root, :whole_definition])
  text = earlier + joined([:marker]) + joined(scraps)
  book = book_of(text) catch _ { return }
  expect book.at_step("a").files() == files_of(earlier)
}

test "whichever lines end with CR alone, the document is refused at the first" {
  text = "```\n<<file: f>>=\n  <<a>>\n```\n```sh\nmake\n```\n```\n<<a>>=\nx\ny\n```\n"
  lines = text.lines()
  first = each(0..lines.size)
  end = each(first + 1..=lines.size)
  mixed =
    List.filled_by(lines.size, at => "{lines[at]}{if first <= at < end { "\r" } else { "\n" }}")
  place = Place { document: "d.md", line: first + 1 }
  expect files_of(mixed.join("")) fails InvalidDocument { place, reason: :lone_cr }
}
