// Makes every slip of one key in the notation. None may lose code without a word.
import tangle { Document, InvalidDocument }
import ./helpers { book_of }
import ./random_books { Mistake, random_sample }

const keys: Str = "<>+:=-!,.;_ \tx1é\u{a0}—"

// Returns the text with one character left out, added, changed or swapped with the next.
fn slips_in(text: Str) -> List<Text> {
  chars = text.char_list().map(char => "{char}")
  var slips = List<Text>()
  for at in 0..=chars.size {
    before = chars[..at].join("")
    for key in keys.chars { slips.push("{before}{key}{chars[at..].join("")}") }
    if at == chars.size { break }

    after = chars[at + 1..].join("")
    slips.push(before + after)
    for key in keys.chars { slips.push("{before}{key}{after}") }
    if at > 0 {
      slips.push("{chars[..at - 1].join("")}{chars[at]}{chars[at - 1]}{after}")
    }
  }

  slips
}

// Whether the line "needle" is in a file, or else the author is told that something's wrong.
fn is_built_or_reported(text: Str) -> Bool {
  version = book_of(text).latest() catch _ { return true }
  not version.unused().is_empty() or version.files().any(file => file.text.contains("needle"))
}

test "no slip in a header loses the block's code" {
  set_time_limit(120s)
  start = "```\n<<file: f>>=\n<<a>>\n```\n```\n<<a>>=\n```\n"
  language = each("", "c", "markdown")
  for header in ["<<a>>+=", "<<a>>:=", "<<b c>>=", "<<S::f>>=", "<<file: 1/g>>="] {
    lost = slips_in(header).filter(slip => {
      not is_built_or_reported("{start}```{language}\n{slip}\nneedle\n```\n")
    })

    expect lost == []
  }
}

// Whether the document is refused, or else the block after the marker stays out of the step before.
fn ends_the_step(marker: Str) -> Bool {
  text = "<!-- step: one -->\n```\n<<file: f>>=\n```\n{marker}\n```\n<<file: f>>+=\nlater\n```\n"
  book = book_of(text) catch _ { return true }
  book.at_step("one").files()[0].text == ""
}

test "no slip in a marker puts its blocks into the step before" {
  marker = each(
    "<!-- step: two -->",
    "<!--step:2-->",
    "<!-- Step: größe -->",
    "<!-- step: read the input -->",
  )
  expect slips_in(marker).filter(slip => not ends_the_step(slip)) == []
}

test "nor does breaking a marker into lines" {
  gaps = List.filled_by(4, _ => copy each(" ", "\n", "\n\n  "))
  expect ends_the_step("<!--{gaps[0]}step{gaps[1]}:{gaps[2]}two{gaps[3]}-->")
}

table Block    | text: Str {
  chunk        | "```c\n<<a>>+=\nx\n```"
  bare_chunk   | "```\n<<a>>+=\nx\n```"
  tilde_chunk  | "~~~c\n<<a>>+=\nx\n~~~"
  listed_chunk | "10. ```c\n    <<a>>+=\n    x\n    ```"
  shell        | "```sh\nmake\n```"
  bare         | "```\nmake\n```"
  markdown     | "```markdown\n# Title\n```"
  notation     | "````markdown\n```c\n<<a>>+=\nx\n```\n````"
}

test "a document is refused if any of its blocks has lost its closing fence" {
  set_time_limit(120s)
  start = "```\n<<a>>=\n```\n"
  block = each(Block.all).text
  rest = "\n<!-- step: two -->\n{each(Block.all).text}\n{each(Block.all).text}\n"
  expect book_of(start + block + rest) succeeds

  text = start + block.cut_last('\n').0 + rest
  expect book_of(text) fails InvalidDocument { .. }
}

test "a header that has only markup around it is never taken for prose" {
  start = "```\n<<file: f>>=\n<<a>>\n```\n```\n<<a>>=\n```\n"
  container = each("", "> ", "- ", "12. ", "### ", "\u{a0}\u{a0}", "Prose\r")
  (opening, closing) = each(
    ("", ""),
    ("", ":"),
    ("", "\u{a0}"),
    ("**", "**"),
    ("_", "_"),
    ("<!-- ", " -->"),
    ("<!-- ", ""),
    ("<pre class=\"c\"><code>", ""),
    ("<b>", "</b>"),
  )

  line = "{container}{opening}<<a>>{each("+=", " :=")}{closing}"
  expect is_built_or_reported("{start}{line}\n```\nneedle\n```\n")
}

test "no space that can't be seen changes what a line of notation means" {
  spaces = List
    .filled_by(0x10000, n => Char.of(u32(n)))
    .filter_map(char => char.map(known => "{known}"))
    .filter(char => char.is_blank() and not "\n\r".contains(char))

  // A space goes in place of one of the dots, or of the ~, which is the reference's indentation.
  template =
    "<!-- step:.one.-->\n```\n.<<.file:.f.>>.=.\n~<<.a.>>.\n~@<<a>>\n```\n```\n<<a>>=\nx\n```"
  for space in spaces {
    for at in 0..template.size {
      if template[at] != '.' { continue }
      text = "{template[..at]}{space}{template[at + 1..]}".replace(".", "").replace("~", space)
      files = book_of(text).at_step("one").files()
      expect files.map(file => "{file.path}={file.text}") == ["f={space}x\n{space}<<a>>\n"]
    }
  }
}

test "a marker ends its step or is refused, whatever shares its line" {
  marker = "<!-- step: two -->"
  spans: List<Str> = ["", "Prose ", "`a`", "`a()` and ``b``", "<!-- note -->"]
  expect ends_the_step("{each("", "# ", "> ", "- ")}{each(spans)}{marker}{each(spans)}")
}

test "so does one on a line with a fence" {
  marker = "<!-- step: two -->"
  fence = each("```", "~~~")
  opening = "{each("", "- ")}{fence}{each("", "c ", "markdown ")}"
  expect ends_the_step(each("{opening}{marker}\n{fence}", "{opening}\n{fence}{marker}"))
}

test "a forgotten operator never loses the code of a chunk whose name has a letter" {
  parts: List<Str> = ["", "a", "é", "1", " ", ":", ",", "binary"]
  name = "{each(parts)}{each(parts)}{each(parts)}{each("b", "b 2", "2: b")}"
  start = "```\n<<file: f>>=\n<<{name}>>\n```\n```\n<<{name}>>=\n```\n"
  expect is_built_or_reported("{start}```\n<<{name}>>\nneedle\n```\n")
}

fn with_mistake(document: Document, mistake: Mistake) -> Document {
  if document.name != mistake.place.document { return document }
  var lines = document.text.lines()
  lines[mistake.place.line - 1] = mistake.text
  Document { name: document.name, text: lines.join("\n") }
}

test "a random book is refused if any header or marker is mistyped, or a closing fence is lost" {
  set_time_limit(120s)
  for seed in 0..100 {
    sample = random_sample(seed)
    for mistake in sample.mistakes {
      documents = sample.documents.map(document => with_mistake(document, mistake))
      if mistake.text.is_empty() {
        expect tangle.parse(documents) fails InvalidDocument { .. }
      } else {
        reason: tangle.Reason = if mistake.text.starts_with("<!") {
          :malformed_step
        } else {
          :malformed_header
        }

        expect tangle.parse(documents) fails InvalidDocument { place: mistake.place, reason }
      }
    }
  }
}
