// Builds books that are far larger than a real one, in each direction that a book can grow.
import tangle { Circle, Document, EditedFile, FailedStep, File, InvalidDocument }

fn block(header: Str, code: Str) -> Text { "Some prose.\n\n```\n{header}\n{code}\n```\n" }

fn repeated(count: Int, text_for: fn(Int) -> Text) -> Text {
  List.filled_by(count, text_for).join("")
}

fn build(text: Str) -> List<File> {
  tangle.parse([Document { name: "large.md", text }]).latest().files()
}

fn verify<E>(what: Str, holds: fn() -> Bool fails E) {
  start = Clock.monotonic()
  if not holds() { panic("wrong answer for {what}") }
  Console.print("{what}: {Clock.monotonic() - start}")
}

// Each chunk includes the next, and the last has the given code.
fn chain(length: Int, last: Str) -> Text {
  block("<<file: f>>=", "<<0>>")
    + repeated(length, n => block("<<{n}>>=", " <<{n + 1}>>"))
    + block("<<{length}>>=", last)
}

// Returns the document once the file f has been edited to the given text.
fn carry_back(text: Str, edited: Str) -> Text {
  version = tangle.parse([Document { name: "large.md", text }]).latest()
  version.carry_back([EditedFile { path: "f", text: edited }], :leave_out).documents[0].text
}

// The root inserts a chunk with these lines, which are in blocks of ten.
fn book_of(count: Int, line_for: fn(Int) -> Text) -> Text {
  block("<<file: f>>=", "  <<a>>") + repeated(count / 10, tens => {
    code = List.filled_by(10, n => line_for(10 * tens + n)).join("\n")
    block(if tens == 0 { "<<a>>=" } else { "<<a>>+=" }, code)
  })
}

// Each chunk includes the next twice, so there are 2^times copies of the last one's code.
fn doubling(name: Str, times: Int, last: Str) -> Text {
  repeated(times, n => block("<<{name}{n}>>=", "<<{name}{n + 1}>>\n<<{name}{n + 1}>>"))
    + block("<<{name}{times}>>=", last)
}

fn mostly_equal(number: Int, period: Int) -> Str {
  if number % period == 0 { "y" } else { "x" }
}

fn verify_edits() {
  verify("100 scattered edits to 100,000 lines", () => {
    before = book_of(100_000, n => "total += {n % 997}")
    after = book_of(100_000, n => if n % 1000 == 5 { "fixed" } else { "total += {n % 997}" })
    carry_back(before, build(after)[0].text) == after
  })

  verify("100 scattered edits to 100,000 equal lines", () => {
    after = book_of(100_000, n => if n % 1000 == 5 { "fixed" } else { "x" })
    carry_back(book_of(100_000, _ => "x"), build(after)[0].text) == after
  })

  for period in [2, 7, 50, 100_000] {
    verify("100 mixed edits to 100,000 lines, all equal but 1 in {period}", () => {
      edited = repeated(100_000, n => match n % 3000 {
        5 => "  fixed\n"
        1005 => "  x\n  new\n  x\n"
        2005 => ""
        else => "  {mostly_equal(n, period)}\n"
      })

      build(carry_back(book_of(100_000, n => mostly_equal(n, period)), edited))[0].text == edited
    })
  }

  verify("500 edits to 100,000 equal lines, which are too many ties to search", () => {
    edited = repeated(100_000, n => if n % 200 == 5 { "  fixed\n" } else { "  x\n" })
    build(carry_back(book_of(100_000, _ => "x"), edited))[0].text == edited
  })

  verify("500 edits to 10,000 equal lines, which aren't", () => {
    after = book_of(10_000, n => if n % 20 == 5 { "fixed" } else { "x" })
    carry_back(book_of(10_000, _ => "x"), build(after)[0].text) == after
  })

  for count in [5000, 100_000] {
    verify("{count.with_commas()} lines that are wholly rewritten", () => {
      after = book_of(count, n => "new {n}")
      carry_back(book_of(count, n => "old {n}"), build(after)[0].text) == after
    })

    verify("{count.with_commas()} lines that are shuffled", () => {
      edited = repeated(count, n => "  {n * 7919 % count}\n")
      build(carry_back(book_of(count, n => "{n}"), edited))[0].text == edited
    })
  }

  verify("100,000 lines that are added below chunks nested 100,000 deep", () => {
    added = "y\n".repeat(100_000)
    edited = " ".repeat(100_000) + "x\n" + added
    text = chain(100_000, "x")
    carry_back(text, edited) == text.replace(" <<1>>\n", " <<1>>\n{added}")
  })

  verify("one edit to 131,072 copies, past long chains and countless empty chunks", () => {
    text = block("<<file: f>>=", "<<copy0>>")
      + doubling("copy", 17, "<<alias0>>")
      + repeated(10_000, n => block("<<alias{n}>>=", "<<alias{n + 1}>>"))
      + block("<<alias10000>>=", "<<empty0>>\n".repeat(10_000) + "old")
      + doubling("empty", 100, "<<undefined>>")
    carry_back(text, "new\n".repeat(131_072)) == text.replace("old", "new")
  })

  verify("an edit to each of 100,000 files", () => {
    text = repeated(100_000, n => "<!-- step: {n} -->\n" + block("<<file: {n}>>=", "old"))
    edited = List.filled_by(100_000, n => EditedFile { path: "{n}", text: "new" })
    revision = tangle.parse([Document { name: "large.md", text }]).latest().carry_back(edited)
    revision.documents[0].text == text.replace("old", "new")
  })

  verify("a typed fence of ten megabytes", () => {
    fence = "`".repeat(10_000_000)
    carry_back("```\n<<file: f>>=\n```", fence) == "`{fence}\n<<file: f>>=\n{fence}\n`{fence}"
  })
}

fn step_files(text: Str, max_bytes: Size) -> List<File> {
  tangle.parse([Document { name: "large.md", text }]).step_files(max_bytes: max_bytes)
}

fn verify_folders() {
  verify("folders for 1,000 steps that each add a file", () => {
    text = repeated(1000, n => "<!-- step: {n} -->\n" + block("<<file: {n}>>=", "x"))
    files = step_files(text, 1_001_000)
    files.size == 500_500 and files.last()?.path == "999/999"
  })

  verify("folders for 100,000 steps, of which the last clashes with the first", () => {
    steps = repeated(100_000, n => "<!-- step: s{n} -->\n") + "<!-- step: S0 -->"
    _ = step_files(block("<<file: f>>=", "x") + steps, 1_000_000) catch FailedStep(failed) {
      return failed.reason is :clashing_paths("S0/f", "s0/f")
    }

    false
  })

  verify("folders for 100 steps of 10,000 lines", () => {
    steps = repeated(100, n => "<!-- step: {n} -->\n")
    files = step_files(book_of(10_000, _ => "x") + steps, 4_000_000)
    files.sum(file => file.sources.size) == 1_000_000
  })

  verify("a limit on folders, where the second step doubles a hundred times", () => {
    text = "<!-- step: 1 -->\n"
      + block("<<file: f>>=", "x")
      + "<!-- step: 2 -->\n"
      + block("<<file: f>>+=", "<<copy0>>")
      + doubling("copy", 100, "x")
    _ = step_files(text, 1_000_000) catch FailedStep(failed) {
      return failed.step == "2" and failed.reason is :too_large(_)
    }

    false
  })
}

fn main() {
  verify("a million lines in 100,000 additions", () => {
    lines = "total += price * quantity\n".repeat(9) + "total += 1"
    file = build(block("<<file: f>>=", "") + block("<<file: f>>+=", lines).repeat(100_000))[0]
    file.sources.size == 1_000_001 and file.source_of(1_000_001)?.line == 1_500_005
  })

  verify("100,000 files", () => {
    build(repeated(100_000, n => block("<<file: {n}>>=", "x"))).size == 100_000
  })

  verify("100,000 files and a folder that clashes with them all", () => {
    files = repeated(100_000, n => block("<<file: src/{n}>>=", "x"))
    _ = build(files + block("<<file: SRC>>=", "x")) catch InvalidDocument(invalid) {
      return invalid.reason is :clashing_roots("SRC", "src/0", _)
    }

    false
  })

  verify("10,000 files, each in 490 folders of its own", () => {
    folders = "a/".repeat(489)
    build(repeated(10_000, n => block("<<file: {n}/{folders}f>>=", "x"))).size == 10_000
  })

  verify("200,000 undefined references in a chunk with the longest name", () => {
    text = block("<<{"n".repeat(1000)}>>=", "<<u>>\n".repeat(200_000))
    tangle.parse([Document { name: "large.md", text }]).latest().undefined().size == 200_000
  })

  verify("chunks nested 100,000 deep", () => {
    build(chain(100_000, "x"))[0].text == " ".repeat(100_000) + "x\n"
  })

  verify("a circle of 100,000 chunks", () => {
    _ = build(chain(99_999, "<<0>>")) catch Circle(circle) {
      return circle.references.size == 100_000
    }

    false
  })

  verify("each step of 1,000", () => {
    steps = repeated(1000, n => "<!-- step: {n} -->\n" + block("<<file: f>>+=", "x"))
    book = tangle.parse([Document { name: "steps.md", text: block("<<file: f>>=", "x") + steps }])
    List.filled_by(1000, n => n).all(n => book.at_step("{n}").files()[0].sources.size == n + 2)
  })

  verify("100,000 comments that are never closed", () => {
    build("<!-- a comment\nthat goes on\n".repeat(100_000)).is_empty()
  })

  verify("lines of ten megabytes", () => {
    ["- ", "<!--", "<<", "@"].all(part => {
      line = part.repeat(10_000_000 / part.size)
      build(line + "\n" + block("<<file: f>>=", line))[0].text == line + "\n"
    })
  })

  verify(
    "a paragraph of 200,000 mentions, among backticks of 2,000 lengths that open nothing",
    () => {
      strays = repeated(2000, n => "a {"`".repeat(n + 2)}\n")
      build(strays + "Write `<!-- step:\nname -->` there.\n".repeat(200_000)).is_empty()
    },
  )

  verify("ten megabytes of spans, block quotes or list markers on a line with a mention", () => {
    ["`<a>` ", "\\` ", "> ", "- "].all(part => {
      build(part.repeat(10_000_000 / part.size) + "`<!-- step: a -->`\nmore\n".repeat(1000))
        .is_empty()
    })
  })

  verify("a fence with ten megabytes of quotes", () => {
    build("```py " + "\"<<a>>=' ".repeat(1_000_000) + "\n```").is_empty()
  })

  verify_edits()
  verify_folders()
}
