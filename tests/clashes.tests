// Two roots clash if some disk can't hold both of their files.
import tangle { Document, InvalidDocument, Place }

// Each header gets a block of four lines, so they're on lines 2, 6, 10 and so on.
fn document_of(headers: [Text]) -> Document {
  Document { name: "d.md", text: headers.map(header => "```\n{header}\nx\n```\n").join("") }
}

fn defining(paths: [Str]) -> Document { document_of(paths.map(path => "<<file: {path}>>=")) }

fn paths_in(document: Document) -> List<Text> {
  tangle.parse([document]).latest().files().map(file => file.path)
}

fn refusal(documents: [Document]) -> Text? {
  _ = tangle.parse(documents) catch e { return "{e}" }
  none
}

fn clash(place: Str, path: Str, other: Str, first: Str) -> Text {
  "{place}: \"{path}\" clashes with \"{other}\" at {first}, since some disks can't hold both"
}

test "two roots can't name one file, or a file and its folder" {
  (earlier, later) =
    each(("Makefile", "makefile"), ("a", "a/b"), ("A/b/c", "a"), ("a.", "a"), ("a /b", "a/b"))
  expect refusal([defining([earlier, later])]) == clash("d.md:6", later, earlier, "d.md:2")
}

test "roots that only look alike keep their paths" {
  (earlier, later) =
    each(("Src/a.c", "src/b.c"), ("a", "ab/c"), ("a", "a.c"), (".a", "a"), ("é", "É"))
  expect paths_in(defining([earlier, later])) == [earlier, later]
}

test "a root doesn't clash with itself" {
  expect paths_in(document_of(["<<file: A>>=", "<<file:A>>+=", "<< file: A >>:="])) == ["A"]
}

test "roots clash across steps and documents" {
  one = Document { name: "one.md", text: "<!-- step: one -->\n```\n<<file: lib>>=\n```\n" }
  two = Document { name: "two.md", text: "<!-- step: two -->\n```\n<<file: lib/x.c>>=\n```\n" }
  expect refusal([one, two]) == clash("two.md:3", "lib/x.c", "lib", "one.md:3")
}
