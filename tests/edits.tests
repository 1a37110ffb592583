// Carries edits in built files back to small books.
import tangle { Document, EditedFile, Revision, TooLarge, Undefined, Version }
import ./helpers { block, book_of, document_of, text_of, text_with }

const steps: List<Text> = [
  "<!-- step: one -->", "```py", "<<file: m.py>>=", "def f():", "    <<body>>", "f()", "```",
  "```py", "<<body>>=", "a", "", "b", "```",
  "<!-- step: two -->", "```py", "<<body>>+=", "c", "```",
]

const built = "def f():\n    a\n    \n    b\n    c\nf()\n"
const built_at_one = "def f():\n    a\n    \n    b\nf()\n"
const unchanged = Revision { documents: [], step: none }

fn latest() -> Version { book_of(text_of(steps)).latest() }
fn at_one() -> Version { book_of(text_of(steps)).at_step("one") }
fn file(path: Str, text: Str) -> EditedFile { EditedFile { path, text } }

fn revision(text: Str, step: Text?) -> Revision {
  Revision { documents: [document_of(text)], step }
}

test "unedited files change nothing" {
  expect latest().files()[0].text == built
  expect latest().carry_back([file("m.py", "def f():\r\n    a\r\n\r\n    b\r\n    c\r\nf()")])
    == unchanged
  expect latest().carry_back([]) == unchanged
}

test "a changed line replaces its source, and belongs to that block's step" {
  expect latest().carry_back([file("m.py", built.replace("    a", "    a2"))])
    == revision(text_with(steps, [(10, "a2\n")]), "one")
  expect latest().carry_back([file("m.py", built.replace("    c", "    c2\n      d"))])
    == revision(text_with(steps, [(17, "c2\n  d\n")]), "two")
  expect latest().carry_back([file("m.py", built.replace("    b\n    c", "    b2"))])
    == revision(text_with(steps, [(12, "b2\n"), (17, "")]), "one")
}

test "new lines go below the header at the top, and below a reference if they lack its indentation" {
  text = "# top\ndef f():\n    a\n\n    b\n    c\n    d\ng()\nf()\n"
  expected = text_with(steps, [(3, "<<file: m.py>>=\n# top\n"), (5, "    <<body>>\n    d\ng()\n")])
  expect latest().carry_back([file("m.py", text)]) == revision(expected, "one")
}

test "a line that's added to an earlier step comes before later additions" {
  result = at_one().carry_back([file("m.py", built_at_one.replace("    b", "    b\n    d"))])
  expect result == revision(text_with(steps, [(12, "b\nd\n")]), "one")
  expect tangle.parse(result.documents).latest().files()[0].text
    == built.replace("    b", "    b\n    d")
}

test "a line that lacks its indentation is refused, unless it's added at its chunk's end" {
  expect latest().carry_back([file("m.py", built.replace("    b", "b"))]) fails :missing_indent(
    "m.py",
    4,
  )
  expect latest()
    .carry_back([file("m.py", built.replace("    b", "    b\nx"))]) fails :missing_indent("m.py", 5)
  expect at_one().carry_back([file("m.py", built_at_one.replace("    b", "    b\nx"))])
    == revision(text_with(steps, [(5, "    <<body>>\nx\n")]), "one")
}

test "an unknown path, a repeated one and a CR alone are refused" {
  path = each("M.py", "./m.py", " m.py", "file: m.py", "body", "")
  expect latest().carry_back([file(path, built)]) fails :unknown_path(path)
  expect latest().carry_back([file("m.py", built), file("m.py", built)]) fails :repeated_path(
    "m.py"
  )
  expect latest().carry_back([file("m.py", "def f():\n    a\rb\n")]) fails :lone_cr("m.py", 2)
}

test "paths and CRs are checked in the order handed in, and before any line is placed" {
  text = block("<<file: p>>=\n  <<s>>") + block("<<s>>=\na") + block("<<file: q>>=\nb")
  version = book_of(text).latest()
  (p, q, r) = (file("p", "a2\n"), file("q", "b\rc\n"), file("r", ""))
  expect version.carry_back([p]) fails :missing_indent("p", 1)
  expect version.carry_back([p, q, r]) fails :lone_cr("q", 1)
  expect version.carry_back([r, p, q]) fails :unknown_path("r")
}

test "a later step's file is unknown in an earlier one" {
  version = book_of(text_of(steps) + block("<<file: n.py>>=")).at_step("one")
  expect version.carry_back([file("n.py", "")]) fails :unknown_path("n.py")
}

test "a shared chunk needs the same edits in every copy" {
  text = block("<<file: p>>=\n<<s>>") + block("<<file: q>>=\n  <<s>>") + block("<<s>>=\nx\ny")
  version = book_of(text).latest()
  p = file("p", "x2\ny\n")
  expect version.carry_back([p, file("q", "  x2\n  y\n")])
    == revision(text.replace("x", "x2"), none)
  expect version.carry_back([p, file("q", "  x3\n  y\n")]) fails :copies_differ("s", "p", "q")
  expect version.carry_back([p]) fails :copies_differ("s", "p", "q")
  expect version.carry_back([file("p", "x\ny\nz\n")])
    == revision(text.replace("p>>=\n<<s>>\n", "p>>=\n<<s>>\nz\n"), none)
}

test "the same edits to copies that are next to each other may be refused as different" {
  version = book_of(block("<<file: m>>=\n<<s>>\n<<s>>") + block("<<s>>=\na\nb")).latest()
  expect version.carry_back([file("m", "b\na\nb\na\n")]) fails :copies_differ("s", "m", "m")
}

test "what's typed is code, and is written as its block needs" {
  version = book_of("- ```py\r\n  <<file: m.py>>=\r\n  x\r\n  ```").latest()
  expected = "- ````py\r\n  <<file: m.py>>=\r\n  x\r\n  @<<a>>\r\n  @@<<a>>=\r\n\r\n  \ty\r\n"
    + "  ```\r\n  ````"
  expect version.carry_back([file("m.py", "x\n<<a>>\n@<<a>>=\n \n\ty\n```\n")])
    == revision(expected, none)
}

test "carrying back has the options and failures of building, and keeps an undefined reference" {
  version = book_of(block("<<file: p>>=\nx\n<<later>>\ny")).latest()
  expect version.carry_back([file(each("p", "unknown"), "x\n")]) fails Undefined {
    references: version.undefined(),
  }

  expect version.carry_back([]) fails Undefined { references: version.undefined() }
  expect version.carry_back([file("p", "x\nz\ny\n")], :leave_out)
    == revision(block("<<file: p>>=\nx\nz\n<<later>>\ny"), none)
  expect version.carry_back([file("p", "")], :leave_out)
    == revision(block("<<file: p>>=\n<<later>>"), none)
  expect version.carry_back([file("p", "")], :leave_out, 3) fails TooLarge { max_bytes: 3 }
}

test "max_bytes limits the files as they were built, and not as they're edited" {
  version = book_of(block("<<file: p>>=\nx")).latest()
  expect version.carry_back([file("p", "longer\n")], max_bytes: 2)
    == revision(block("<<file: p>>=\nlonger"), none)
}

test "only the documents that change are returned, and a second time none are" {
  one = Document { name: "one.md", text: text_of(steps[..13]) }
  two = Document { name: "two.md", text: text_of(steps[13..]) }
  edited = [file("m.py", built.replace("    c", "    c2"))]
  result = tangle.parse([one, two]).latest().carry_back(edited)
  revised = Document { name: "two.md", text: "<!-- step: two -->\n```py\n<<body>>+=\nc2\n```\n" }
  expect result == Revision { documents: [revised], step: "two" }
  expect tangle.parse([one, revised]).latest().carry_back(edited) == unchanged
}

test "a block before every marker is in the first step, and a step with no block is passed over" {
  text =
    block("<<file: p>>=\nx") + "<!-- step: 1 -->\n<!-- step: 2 -->\n" + block("<<file: p>>+=\ny")
  version = book_of(text).latest()
  expect version.carry_back([file("p", "w\ny\n")]).step == "1"
  expect version.carry_back([file("p", "x\nz\n")]).step == "2"
}

test "each refusal says what's wrong, and where" {
  (refusal, start) = each(
    (tangle.RefusedEdit.unknown_path("p"), "\"p\" isn't one"),
    (:repeated_path("p"), "\"p\" is given twice"),
    (:lone_cr("p", 2), "p:2: a line has to end"),
    (:missing_indent("p", 2), "p:2: this line lacks"),
    (:unwritable_line("p", 2), "p:2: this line can't be written"),
    (:copies_differ("s", "p", "q"), "<<s>> needs the same edits in every copy, but one in \"p\""),
  )

  expect "{refusal}".starts_with(start)
}
