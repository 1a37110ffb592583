// Builds a folder for each step of some small books.
import tangle { Circle, EditedFile, FailedStep, File, Place, Reference, TooLarge, Undefined }
import ./helpers { block, book_of, marker, text_of, text_with }

const lines: List<Text> = [
  "<!-- step: one -->",
  "```py",
  "<<file: m.py>>=",
  "<<body>>",
  "```",
  "```py",
  "<<body>>=",
  "a",
  "```",
  "<!-- step: two -->",
  "```py",
  "<<body>>+=",
  "b",
  "```",
  "```py",
  "<<file: lib/u.py>>=",
  "u",
  "```",
]

fn place(line: Int) -> Place { Place { document: "d.md", line } }
fn paths_in(text: Str) -> List<Text> { book_of(text).step_files().map(file => file.path) }

fn file(path: Str, text: Str, source_lines: [Int]) -> File {
  File { path, text, sources: source_lines.map(line => place(line)) }
}

fn too_large(step: Str, max_bytes: Size) -> FailedStep {
  FailedStep { step, reason: :too_large(TooLarge { max_bytes }) }
}

fn failure_of(text: Str, max_bytes: Size = 100) -> FailedStep {
  _ = book_of(text).step_files(max_bytes: max_bytes) catch FailedStep(failure) { return failure }
  panic("the folders were built")
}

test "each step has a folder, with the files of its version" {
  expect book_of(text_of(lines)).step_files() == [
    file("one/m.py", "a\n", [8]),
    file("two/m.py", "a\nb\n", [8, 13]),
    file("two/lib/u.py", "u\n", [17]),
  ]
}

test "max_bytes limits all the folders together, and the step that passes it fails" {
  book = book_of(text_of(lines))
  expect book.step_files(max_bytes: 8) == book.step_files()
  expect failure_of(text_of(lines), 7) == too_large("two", 7)
  expect failure_of(text_of(lines), 2) == too_large("two", 2)
  expect failure_of(text_of(lines), 1) == too_large("one", 1)
}

test "a step with no roots adds nothing, and one that changes nothing has every file" {
  expect book_of(marker("intro") + text_of(lines) + marker("three")).step_files() == [
    file("one/m.py", "a\n", [9]),
    file("two/m.py", "a\nb\n", [9, 14]),
    file("two/lib/u.py", "u\n", [18]),
    file("three/m.py", "a\nb\n", [9, 14]),
    file("three/lib/u.py", "u\n", [18]),
  ]
}

test "a folder has its step's name as the book lists it" {
  expect paths_in(text_with(lines, [(10, "<!-- step:  Read   input -->\n")]))
    == ["one/m.py", "Read input/m.py", "Read input/lib/u.py"]
}

test "a step with a gap fails, unless the caller accepts that" {
  text = text_with(lines, [(8, "<<later>>\n")]) + block("<<later>>=\nz")
  references = [Reference { parent: "body", name: "later", place: place(8) }]
  expect failure_of(text, each(0, 100))
    == FailedStep { step: "one", reason: :undefined(Undefined { references }) }
  expect book_of(text).step_files(:leave_out) == [
    file("one/m.py", "", []),
    file("two/m.py", "z\nb\n", [21, 13]),
    file("two/lib/u.py", "u\n", [17]),
  ]
}

test "a step with a circle fails, unless an earlier one does" {
  text = text_with(lines, [(13, "<<body>>\n")])
  references = [Reference { parent: "body", name: "body", place: place(13) }]
  expect failure_of(text) == FailedStep { step: "two", reason: :circle(Circle { references }) }
  expect failure_of(text, 1) == too_large("one", 1)
}

test "what comes before every marker has no folder of its own" {
  expect paths_in(text_with(lines, [(1, "\n")])) == ["two/m.py", "two/lib/u.py"]

  book = book_of(text_with(lines, [(1, "\n"), (10, "\n")]))
  expect book.step_files().is_empty()
  expect book.latest().files().map(built => built.path) == ["m.py", "lib/u.py"]
}

test "carrying back takes a root's own path, without its step's folder" {
  version = book_of(text_of(lines)).at_step("one")
  expect version.carry_back([EditedFile { path: "m.py", text: "c\n" }]).documents[0].text
    == text_with(lines, [(8, "c\n")])
  expect version.carry_back([EditedFile { path: "one/m.py", text: "c\n" }]) fails :unknown_path(
    "one/m.py"
  )
}

test "a step's name can't lead out of the build folder, or be another spelling of a path" {
  name = each("..", "../x", "a/../..", "/etc", "..\\x", "C:", "1: a", ".", ". .", "a/", "a\u{0}")
  text = text_with(lines, [(10, marker(name))])
  expect failure_of(text) == FailedStep { step: name, reason: :unsafe_path("{name}/m.py") }

  // Only its folder is refused, and only once the step has been built.
  expect book_of(text).at_step(name).files().size == 2
  expect failure_of(text, 7) == too_large(name, 7)
}

test "a step with no roots may have any name" {
  expect paths_in(marker("..") + text_of(lines)) == paths_in(text_of(lines))
}

test "an unusual name is kept as it is, if its paths are plain" {
  name = each("part 1/intro", "What next?", "So...", "..a", "é")
  expect paths_in(marker(name) + block("<<file: f>>=")) == ["{name}/f"]
}

test "a step fails if one of its files would clash with an earlier step's" {
  (first, second, root, path, earlier) = each(
    ("one", "One", "g", "One/f", "one/f"),
    ("one", "one.", "g", "one./f", "one/f"),
    ("a", "a/f", "g", "a/f/f", "a/f"),
    ("a/b", "a", "b/f", "a/b/f", "a/b/f"),
    ("a/b", "a", "B", "a/B", "a/b/f"),
  )

  text = marker(first) + block("<<file: f>>=") + marker(second) + block("<<file: {root}>>=")
  expect failure_of(text) == FailedStep { step: second, reason: :clashing_paths(path, earlier) }
  expect book_of(text).at_step(second).files().size == 2
}

test "a clash names the first of the earlier files that it's with" {
  text = marker("a/b")
    + block("<<file: z>>=")
    + block("<<file: f>>=")
    + marker("a")
    + block("<<file: b>>=")
  expect failure_of(text).reason == :clashing_paths("a/b", "a/b/z")
}

test "steps whose names look alike are accepted, if their files don't clash" {
  root = block("<<file: f>>=")
  expect paths_in(marker("a") + marker("A") + root) == ["A/f"]
  second = each("a/b", "A/b", "ab", "a.b")
  expect paths_in(marker("a") + root + marker(second)) == ["a/f", "{second}/f"]
}

test "a clash is reported before a later step's fault, and after its own step's failure to build" {
  text = text_with(lines, [(10, "<!-- step: One -->\n")])
  expect failure_of(text + marker("three") + block("<<body>>+=\n<<body>>")).step == "One"
  expect failure_of(text, 7) == too_large("One", 7)
}

test "each failure says which step failed, and why" {
  expect "{failure_of(text_with(lines, [(13, "<<body>>\n")]))}"
    == "at the step \"two\", chunks include each other: <<body>> includes <<body>> at d.md:13"
  expect "{failure_of(text_with(lines, [(8, "<<x>>\n")]))}"
    == "at the step \"one\", some chunks aren't defined: <<body>> includes <<x>> at d.md:8"
  expect "{failure_of(text_of(lines), 7)}"
    == "at the step \"two\", the files would be larger than max_bytes, which is 7"
  expect "{failure_of(text_with(lines, [(1, "<!-- step: .. -->\n")]))}"
    == "at the step \"..\", \"../m.py\" isn't a plain relative path, so the step needs another name"
  expect "{failure_of(text_with(lines, [(1, "<!-- step: Two -->\n")]))}"
    == "at the step \"two\", \"two/m.py\" clashes with \"Two/m.py\", since some disks can't hold both"
}
