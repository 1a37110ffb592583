// Builds books that are far larger than a real one, in each direction that a book can grow.
import tangle { Circle, Document, File, InvalidDocument }

fn block(header: Str, code: Str) -> Text { "Some prose.\n\n```\n{header}\n{code}\n```\n" }

fn repeated(count: Int, text_for: fn(Int) -> Text) -> Text {
  List.filled_by(count, text_for).join("")
}

fn build(text: Str) -> List<File> {
  tangle.parse([Document { name: "large.md", text }]).latest().files()
}

fn verify<E>(what: Str, holds: fn() -> Bool fails E) {
  start = Clock.monotonic()
  if not holds() { panic("wrong answer for {what}") }
  Console.print("{what}: {Clock.monotonic() - start}")
}

// Each chunk includes the next, and the last has the given code.
fn chain(length: Int, last: Str) -> Text {
  block("<<file: f>>=", "<<0>>")
    + repeated(length, n => block("<<{n}>>=", " <<{n + 1}>>"))
    + block("<<{length}>>=", last)
}

fn main() {
  verify("a million lines in 100,000 additions", () => {
    lines = "total += price * quantity\n".repeat(9) + "total += 1"
    file = build(block("<<file: f>>=", "") + block("<<file: f>>+=", lines).repeat(100_000))[0]
    file.sources.size == 1_000_001 and file.source_of(1_000_001)?.line == 1_500_005
  })

  verify("100,000 files", () => {
    build(repeated(100_000, n => block("<<file: {n}>>=", "x"))).size == 100_000
  })

  verify("100,000 files and a folder that clashes with them all", () => {
    files = repeated(100_000, n => block("<<file: src/{n}>>=", "x"))
    _ = build(files + block("<<file: SRC>>=", "x")) catch InvalidDocument(invalid) {
      return invalid.reason is :clashing_roots("SRC", "src/0", _)
    }

    false
  })

  verify("10,000 files, each in 490 folders of its own", () => {
    folders = "a/".repeat(489)
    build(repeated(10_000, n => block("<<file: {n}/{folders}f>>=", "x"))).size == 10_000
  })

  verify("200,000 undefined references in a chunk with the longest name", () => {
    text = block("<<{"n".repeat(1000)}>>=", "<<u>>\n".repeat(200_000))
    tangle.parse([Document { name: "large.md", text }]).latest().undefined().size == 200_000
  })

  verify("chunks nested 100,000 deep", () => {
    build(chain(100_000, "x"))[0].text == " ".repeat(100_000) + "x\n"
  })

  verify("a circle of 100,000 chunks", () => {
    _ = build(chain(99_999, "<<0>>")) catch Circle(circle) {
      return circle.references.size == 100_000
    }

    false
  })

  verify("each step of 1,000", () => {
    steps = repeated(1000, n => "<!-- step: {n} -->\n" + block("<<file: f>>+=", "x"))
    book = tangle.parse([Document { name: "steps.md", text: block("<<file: f>>=", "x") + steps }])
    List.filled_by(1000, n => n).all(n => book.at_step("{n}").files()[0].sources.size == n + 2)
  })

  verify("100,000 comments that are never closed", () => {
    build("<!-- a comment\nthat goes on\n".repeat(100_000)).is_empty()
  })

  verify("lines of ten megabytes", () => {
    ["- ", "<!--", "<<", "@"].all(part => {
      line = part.repeat(10_000_000 / part.size)
      build(line + "\n" + block("<<file: f>>=", line))[0].text == line + "\n"
    })
  })
}
