import ../assembly/linking { Linker }
import ../assembly/outline { Outline }
import ../assembly/samples { pieces_of }

// Returns the lines of the file f, run together, with a | at each border.
fn marked(blocks: [Str]) -> Text {
  pieces = pieces_of(blocks)
  built = Linker(Outline(pieces)).expand("file: f", 10_000) else panic("the samples are small")
  lines = built.text.lines()
  var text = ""
  for at, is_border in BorderFinder(pieces).borders(built.sources) {
    if is_border { text.add("|") }
    if at < lines.size { text.add(lines[at]) }
  }

  text
}

test "there's a border at each end, between blocks and around an inserted chunk" {
  expect marked(["<<file: f>>="]) == "|"
  expect marked(["<<file: f>>=\na\nb", "<<file: f>>+=\nc"]) == "|ab|c|"
  expect marked(["<<file: f>>=\na\n<<s>>\nd", "<<s>>=\nb\nc"]) == "|a|bc|d|"
}

test "there's one between two copies of a block" {
  code = each("a", "a\nb", "a\n<<undefined>>\nb")
  one = code.replace("<<undefined>>", "").replace("\n", "")
  expect marked(["<<file: f>>=\n<<s>>\n<<s>>", "<<s>>=\n{code}"]) == "|{one}|{one}|"
}

test "a reference that puts nothing out makes no border" {
  expect marked(["<<file: f>>=\na\n<<empty>>\n<<undefined>>\nb", "<<empty>>="]) == "|ab|"
}

test "lines from two documents have one, whatever their numbers" {
  sources = [Place { document: "a.md", line: 3 }, Place { document: "b.md", line: 4 }]
  expect BorderFinder([]).borders(sources) == [true, true, true]
}
