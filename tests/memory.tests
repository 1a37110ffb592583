// Gives the package little memory, for documents that are made to use a lot.
import tangle { InvalidDocument, Undefined }
import tasks
import ./helpers { block, book_of, marker }

// Returns how many files there are. It fails the test if that takes 40 times the document's size.
fn count_files(text: Str) -> Int {
  version = book_of(text).latest()
  tasks.isolated(limits: tasks.Limits { memory: 40 * text.size }, () => version.files().size)
}

test "a chunk's long name isn't copied for each of its references" {
  name = "n".repeat(1000)
  root = block("<<file: f>>=\n<<{name}>>")
  references = "<<a>>\n".repeat(2000)
  expect count_files(root + block("<<{name}>>=\n{references}\n") + block("<<a>>=\n\n")) == 1
}

test "a book that builds takes memory in proportion to its size, whichever name is long" {
  long = "n".repeat(994)
  (path, parent) = each((long, "p"), ("f", long))
  (target, is_used) = each(("a", true), ("a", false), ("u", false))
  references = "<<{target}>>\n".repeat(2000)
  code = if is_used { "<<{parent}>>\n{references}" } else { "" }
  root = block("<<file: {path}>>=\n{code}\n")
  expect count_files(root + block("<<{parent}>>=\n{references}\n") + block("<<a>>=\n\n")) == 1
}

// Returns how many references are reported by the two calls that list undefined ones.
fn count_undefined(text: Str) -> Int {
  version = book_of(text).latest()
  listed = version.undefined().size
  _ = version.files() catch Undefined(undefined) { return listed + undefined.references.size }
  listed
}

test "a book with undefined references takes memory in proportion to its size, or is refused" {
  length = each(1, 994, 5000, 50_000)
  which = each(0..4)
  [step, path, parent, target] =
    List.filled_by(4, at => "n".repeat(if at == which { length } else { 1 })) else panic("four")
  references = "<<{target}u>>\n" + "<<u>>\n".repeat(2000)
  text = marker(step)
    + block("<<file: {path}>>=\n<<{parent}>>\n{references}\n")
    + block("<<{parent}>>=\n{references}\n")

  // A reference takes six bytes to write, and can have 1,000 of its parent's name.
  limits = tasks.Limits { memory: 300 * text.size }
  count = tasks.isolated(limits: limits, () => count_undefined(text)) catch InvalidDocument(_) {
    expect path.size > 1000 or parent.size > 1000
    return
  }

  expect count == 4 * 2001
}
