// Gives the package little memory, for documents that are made to use a lot.
import tangle { Document }
import tasks

fn block(header: Str, code: Str) -> Text { "```\n{header}\n{code}\n```\n" }

// Returns how many files there are. It fails the test if that takes 100 times the document's size.
fn count_files(text: Str) -> Int {
  version = tangle.parse([Document { name: "a.md", text }]).latest()
  tasks.isolated(limits: tasks.Limits { memory: 100 * text.size }, () => version.files().size)
}

test "a chunk's long name isn't copied for each of its references" {
  name = "n".repeat(50_000)
  root = block("<<file: f>>=", "<<{name}>>")
  expect count_files(root + block("<<{name}>>=", "<<a>>\n".repeat(2000)) + block("<<a>>=", "")) == 1
}

test "a book that builds takes memory in proportion to its size, whichever name is long" {
  long = "n".repeat(50_000)
  (path, parent) = each((long, "p"), ("f", long))
  (target, is_used) = each(("a", true), ("a", false), ("undefined", false))
  references = "<<{target}>>\n".repeat(2000)
  root = block("<<file: {path}>>=", if is_used { "<<{parent}>>\n{references}" } else { "" })
  expect count_files(root + block("<<{parent}>>=", references) + block("<<a>>=", "")) == 1
}
