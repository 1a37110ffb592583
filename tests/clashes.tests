// Two roots clash if some disk can't hold both of their files.
import random
import tangle { Document }
import ./helpers { block, document_of, refusal_message }

// Each header gets a block of four lines, so they're on lines 2, 6, 10 and so on.
fn headed(headers: [Text]) -> Document {
  document_of(headers.map(header => block("{header}\nx")).join(""))
}

fn defining(paths: [Str]) -> Document { headed(paths.map(path => "<<file: {path}>>=")) }

fn paths_in(document: Document) -> List<Text> {
  tangle.parse([document]).latest().files().map(file => file.path)
}

fn clash(place: Str, path: Str, other: Str, first: Str) -> Text {
  "{place}: \"{path}\" clashes with \"{other}\" at {first}, since some disks can't hold both"
}

test "two roots can't name one file, or a file and its folder" {
  (earlier, later) =
    each(("Makefile", "makefile"), ("a", "a/b"), ("A/b/c", "a"), ("a.", "a"), ("a /b", "a/b"))
  expect refusal_message([defining([earlier, later])]) == clash("d.md:6", later, earlier, "d.md:2")
}

test "roots that only look alike keep their paths" {
  (earlier, later) =
    each(("Src/a.c", "src/b.c"), ("a", "ab/c"), ("a", "a.c"), (".a", "a"), ("é", "É"))
  expect paths_in(defining([earlier, later])) == [earlier, later]
}

test "a root doesn't clash with itself" {
  expect paths_in(headed(["<<file: A>>=", "<<file:A>>+=", "<< file: A >>:="])) == ["A"]
}

test "roots clash across steps and documents" {
  one = Document { name: "one.md", text: "<!-- step: one -->\n```\n<<file: lib>>=\n```\n" }
  two = Document { name: "two.md", text: "<!-- step: two -->\n```\n<<file: lib/x.c>>=\n```\n" }
  expect refusal_message([one, two]) == clash("two.md:3", "lib/x.c", "lib", "one.md:3")
}

test "a clash is only reported in a book that has no other fault" {
  expect refusal_message([defining(["m", "M"])]) == clash("d.md:6", "M", "m", "d.md:2")

  text = block("<<file: m>>=\nx") + block("<<file: M>>=\ny") + block("<<a>>+=\nz")
  expect refusal_message([document_of(text)])
    == "d.md:10: <<a>> is added to, but isn't defined in this step or an earlier one"
}

// A slow, plain model of what a path names, on a disk that ignores all that it may.
fn names_on_disk(path: Str) -> List<Text> {
  path.split('/').map(part => {
    var name = part.replace("A", "a")
    while name.ends_with(".") or name.ends_with(" ") { _ = name.pop() }
    name
  })
}

pub fn is_at_or_in(path: Str, other: Str) -> Bool {
  names_on_disk(path).starts_with(names_on_disk(other))
}

// The fault is at the first header that clashes with an earlier one, and names the first of those.
fn first_clash(paths: [Text]) -> Text? {
  for later, path in paths {
    for earlier, other in paths[..later] {
      if path != other and (is_at_or_in(path, other) or is_at_or_in(other, path)) {
        return clash("d.md:{4 * later + 2}", path, other, "d.md:{4 * earlier + 2}")
      }
    }
  }

  none
}

// Some of these sort between a and a/a, and some just after.
const parts: List<Text> = ["a", "A", "a.", "A. .", "a-", "a.a", "a a", "a0", "aa", ".a", "é", "É"]

fn random_path(edit rng: random.Rng) -> Text {
  List.filled_by(1 + rng.below(3), _ => parts[rng.below(parts.size)]).join("/")
}

test "a random book is refused just if two of its roots clash, and at the first that does" {
  set_time_limit(120s)
  var accepted = 0
  for seed in 0..2000 {
    var rng = random.new(u64(seed))
    paths = List.filled_by(2 + rng.below(8), _ => random_path(edit rng))

    // Each root is added to before it's defined, so its first header isn't its definition.
    roots = Set.of(paths).keys()
    document = headed(
      paths.map(path => "<<file: {path}>>+=") + roots.reversed().map(path => "<<file: {path}>>=")
    )

    expect refusal_message([document]) == first_clash(paths)
    if first_clash(paths) is none {
      expect paths_in(document) == roots
      accepted += 1
    }
  }

  // The books have to be varied for this test to mean much.
  expect 500 <= accepted <= 1500
}
