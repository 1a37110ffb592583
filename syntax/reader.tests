fn entries_in(text: Str) -> List<Entry> { read_entries(Document { name: "a.md", text }) }

fn read_text(text: Str) -> List<Piece> {
  entries_in(text).filter_map(entry => if entry is :piece(piece) { piece } else { none })
}

fn at(line: Int) -> Place { Place { document: "a.md", line } }

fn contents(text: Str) -> List<Content> {
  read_text(text).flat_map(piece => piece.lines.map(line => line.content))
}

fn refusal(text: Str) -> (Int, Reason)? {
  _ = read_text(text) catch e { return (e.place.line, e.reason) }
  none
}

test "a block with a header is a piece, and each of its lines has a place" {
  lines: List<Line> = [
    Line { place: at(5), content: :code("go") },
    Line { place: at(6), content: :reference("  ", "b") },
  ]

  pieces = read_text("Prose about <<a>>.\n```c\n\n<<a>>+=\ngo\n  <<b>>\n```\nMore prose.")
  expect pieces == [Piece { name: "a", operator: :add, place: at(4), lines }]
}

test "a chunk may be empty, and keeps its blank lines" {
  expect read_text("```\n<<a>>=\n```").map(piece => piece.lines.size) == [0]
  expect contents("```\n<<a>>=\n\nx \n\n```") == [:code(""), :code("x "), :code("")]
}

test "a block with no header is ignored" {
  expect read_text(each("", "```\n```", "```sh\nmake\n<<a>>\n```")).is_empty()
}

test "a block of Markdown can show the notation" {
  expect read_text("````markdown\n```c\n<<a>>=\nx\n```\n````").is_empty()
}

test "a chunk can hold a shorter fence" {
  expect contents("````md\n<<a>>=\n```\nx\n```\n````") == [:code("```"), :code("x"), :code("```")]
}

test "a block in a list loses the list's indentation" {
  expect contents("1. ```\n   <<a>>=\n   x\n     y\n   ```") == [:code("x"), :code("  y")]
}

test "CR LF and a byte order mark are accepted" {
  expect contents("\u{feff}```\r\n<<a>>=\r\nx\r\n```\r\n") == [:code("x")]
}

test "a block has to be closed" {
  expect refusal("Prose\n```\n<<a>>=\nx") == (2, :unclosed_block)
}

test "a forgotten fence doesn't swallow the next chunk" {
  first = each("<<a>>=", "make")
  expect refusal("```\n{first}\nProse\n```c\n<<b>>=\nx\n```") == (5, :misplaced_header)
}

test "nor does one that's forgotten after a block of Markdown" {
  chunk = each("```c\n<<a>>=\nx\n```", "````c\n<<a>>=\nx\n````", "- ```c\n  <<a>>=\n  x\n  ```")
  expect refusal("Prose\n```markdown\n# Title\n\n{chunk}") == (2, :unclosed_block)
}

test "a forgotten fence doesn't swallow a marker, or put prose into a chunk" {
  first = each("<<a>>=", "make")
  expect refusal("```\n{first}\n<!-- step: two -->\n```sh\nmake\n```") == (1, :unclosed_block)
}

test "a block can hold a whole block that's indented, or that has other marks" {
  inner = each("    ```c\n    <<a>>=\n    ```", "~~~c\n<<a>>=\n~~~")
  expect read_text("```markdown\n{inner}\n```").is_empty()
}

test "a root can't name a file outside the output folder" {
  expect refusal("```\n<<file: ../a>>=\n```") == (2, :unsafe_path("../a"))
  expect refusal("```\n<<file:>>=\n```") == (2, :unsafe_path(""))
}

test "a marker begins a step in prose, but not in a block" {
  expect entries_in("Prose\n<!-- step: one -->") == [:step("one", at(2))]
  expect contents("```\n<<a>>=\n<!-- step: one -->\n```") == [:code("<!-- step: one -->")]
}

test "a mistyped marker is refused" {
  expect refusal("# One <!-- step: one -->") == (1, :malformed_step)
  marker = each("<!-- step : two -->", "<!--- step: two --->", "<!--\nstep: two\n-->")
  expect refusal("Prose\n{marker}") == (2, :malformed_step)
}

test "a document whose lines end with CR alone isn't taken for one line of prose" {
  expect refusal("Prose\r```\r<<a>>=\rx\r```\r") == (1, :lone_cr)
}

test "a block in a list that's indented with tabs loses the list's indentation" {
  expect contents("1.\t```\n\t<<a>>=\n\tif x:\n\t\ty\n\t```") == [:code("if x:"), :code("\ty")]
}

test "a block's code is the same however each of its lines spells the margin" {
  margins: List<Str> = ["    ", "\t", " \t", "   \t"]
  opening = each(margins + ["-\t", "1.\t", "10. ", " - \t"])
  code = each("x", " x", "\tx", "    x", "")
  text = "{opening}```\n{each(margins)}<<a>>=\n{each(margins)}{code}\n{each(margins)}```"
  expect contents(text) == [:code(code)]
}

test "a marker isn't lost on a fence's line, or between two spans of code" {
  expect refusal("```c <!-- step: two -->\n<<a>>=\nx\n```") == (1, :malformed_step)
  expect refusal("`main`<!-- step: two --> calls `greet`.") == (1, :malformed_step)
}

test "a marker that has lost its colon is refused, even if its name has several words" {
  expect refusal("Prose\n<!-- step read input -->") == (2, :malformed_step)
}

test "a chunk is refused if only some of its lines end with CR alone" {
  expect refusal("```\n<<a>>=\nx\ry\r<<b>>\n```") == (3, :lone_cr)
}

test "a no-break space beside a marker or a closing fence isn't spacing" {
  line = each("\u{a0}L", "L\u{a0}")
  expect refusal(line.replace("L", "<!-- step: a -->")) == (1, :malformed_step)
  expect refusal("```\n<<a>>=\n{line.replace("L", "```")}") == (1, :unclosed_block)
}

test "a fence after a list's marker interrupts a block, unless that has a longer one" {
  line = each(" * ```js", "- ```js")
  expect refusal("```\n<<a>>=\n{line}\n```") == (1, :unclosed_block)
  expect contents("````\n<<a>>=\n{line}\n````") == [:code(line)]
}
