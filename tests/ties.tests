// Where two diffs are equally short, the borders between blocks decide where an edit lands.
import tangle { EditedFile }
import ./helpers { block, book_of, document_of, marker }

// The step two replaces the chunk s. If that's shared, the root n has a copy that isn't edited.
fn book(root: Str, chunk: Str, is_shared: Bool = false) -> Text {
  marker("one")
    + block("<<file: m>>=\n{root}")
    + block("<<s>>=\n{chunk}")
    + (if is_shared { block("<<file: n>>=\n<<s>>") } else { "" })
    + marker("two")
    + block("<<s>>:=\nlater")
}

// The first step defines the root m, and each later one adds to it.
fn steps(blocks: [Str]) -> Text {
  List
    .filled_by(blocks.size, at => {
      marker("{at}") + block("<<file: m>>{if at == 0 { "=" } else { "+=" }}\n{blocks[at]}")
    })
    .join("")
}

fn carried(version: tangle.Version, text: Str) -> Text {
  version.carry_back([EditedFile { path: "m", text }]).documents[0].text
}

fn edit_one(text: Str, edited: Str) -> Text { carried(book_of(text).at_step("one"), edited) }

fn edit_steps(blocks: [Str], edited: Str) -> Text {
  carried(book_of(steps(blocks)).latest(), edited)
}

test "a function that's added above a chunk stays out of it, though both begin alike" {
  is_shared = each(false, true)
  (old_one, new_one) = ("@cache\ndef old(): pass\n", "@cache\ndef new(): pass\n")
  result = edit_one(book("import x\n<<s>>\n", old_one, is_shared), "import x\n{new_one}{old_one}")
  expect result == book("import x\n{new_one}<<s>>\n", old_one, is_shared)
  expect book_of(result).at_step("two").files()[0].text == "import x\n{new_one}later\n"
}

test "deleting that function again restores the document" {
  is_shared = each(false, true)
  chunk = "@cache\ndef old(): pass\n"
  text = book("import x\n@cache\ndef new(): pass\n<<s>>\n", chunk, is_shared)
  expect edit_one(text, "import x\n{chunk}") == book("import x\n<<s>>\n", chunk, is_shared)
}

test "a function that's added above an indented chunk doesn't need its indentation" {
  text = book("def main():\n    read()\n    <<s>>\n", "\nwrite()\n")
  expect edit_one(text, "def main():\n    read()\n\ndef save():\n\n    write()\n")
    == book("def main():\n    read()\n\ndef save():\n    <<s>>\n", "\nwrite()\n")
}

test "a line between two that are replaced stays in its chunk, though it equals the first" {
  is_shared = each(false, true)
  text = book("move()\n<<s>>\nleft()\n", "move()\n", is_shared)
  expect edit_one(text, "start()\nmove()\nright()\n")
    == book("start()\n<<s>>\nright()\n", "move()\n", is_shared)
}

test "such a line stays in its step too" {
  expect edit_steps(["move()\n", "move()\n", "left()\n"], "start()\nmove()\nright()\n")
    == steps(["start()\n", "move()\n", "right()\n"])
}

test "a function keeps its closing brace when it grows and the next one is deleted" {
  edited = "f() \{\n  a();\n  c();\n}\n"
  expect edit_steps(["f() \{\n  a();\n}\n", "g() \{\n  b();\n}\n"], edited) == steps([edited, ""])
}

test "a function that's deleted takes its own decorator with it" {
  expect edit_steps(["@test\na\n", "@test\nb\n"], "@test\nb\n") == steps(["", "@test\nb\n"])
}

test "a replacement wins over adding a line and deleting an equal neighbor" {
  expect edit_steps(["x\n", "x\n"], "y\nx\n") == steps(["y\n", "x\n"])
  expect edit_steps(["a\n", "x\nx\n"], "a2\nx2\nx\n") == steps(["a2\n", "x2\nx\n"])
}

test "where the rule leaves a choice, earlier lines are kept, and the change comes later" {
  start = marker("one") + block("<<file: m>>=\nx") + marker("two")
  version = book_of(start + block("<<file: m>>+=\nx")).latest()
  (edited, code) = each(("x\n", ""), ("x\nx\nx\n", "x\nx\n"))
  revised = document_of(start + block("<<file: m>>+=\n{code}"))
  expect version.carry_back([EditedFile { path: "m", text: edited }])
    == tangle.Revision { documents: [revised], step: "two" }
}

test "the rule still holds with 500 changed lines in the file" {
  rows = List.filled_by(498, n => "row {n}\n").join("")
  fixed = rows.replace("row", "fixed")
  expect edit_steps(["@test\na\n", "@test\nb\n", "-\n", rows], "@test\nb\n-\n{fixed}")
    == steps(["", "@test\nb\n", "-\n", fixed])
}
