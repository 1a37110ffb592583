// A label is a header between backticks, on a line of prose above a block.
import tangle { Book, Document, File, Reason }

// What comes after this begins on line 11.
const base = "```py\n<<file: m.py>>=\n<<a>>\n```\n\n```py\n<<a>>=\nx\n```\n\n"

fn parse(rest: Str) -> Book { tangle.parse([Document { name: "d.md", text: base + rest }]) }

fn build(rest: Str) -> File { parse(rest).latest().files()[0] }

fn refusal(rest: Str) -> (Int, Reason)? {
  _ = parse(rest) catch e { return (e.place.line, e.reason) }
  none
}

test "a label is refused if its block has no header" {
  label = each("### `<<a>>+=`", "`<<a>>+=`", "**`<<a>>+=`**:")
  expect refusal("{label}\n{each("\n", "")}```py\ny\n```\n") == (11, :misplaced_header)
}

test "a label is harmless if its block has a header" {
  file = build("### `<<a>>+=`\n\n```py\n<<a>>+=\ny\n```\n")
  expect file.text == "x\ny\n" and file.sources.map(source => source.line) == [8, 15]
}

test "a header in a sentence is prose, and so is a label above a sentence or a block of Markdown" {
  rest = each(
    "We add to it with `<<a>>+=` later.\n\n```py\ny\n```\n",
    "### `<<a>>+=`\nRun this:\n```py\ny\n```\n",
    "### `<<a>>+=`\n\n```markdown\ny\n```\n",
  )

  expect build(rest).text == "x\n"
}

test "a label is known by any markup that a stray header is, and by no other" {
  container = each("", "> ", "- ", "12. ", "### ", "\u{a0}", "See ")
  (opening, closing) = each(
    ("", ""),
    ("", ":"),
    ("", " adds"),
    ("", " `b`"),
    ("**", "**"),
    ("<!-- ", " -->"),
    ("<p class=\"c\"><b>", "</b>"),
  )

  header = each("<<a>>+=", "<< a >> :=", "<<call `f` if x = 1>>=", "<<a>>")
  (left, right) = each(("`", "`"), ("`` ", " ``"), ("```", "```"))
  block = "\n```\ny\n```\n"
  is_stray = refusal("{container}{opening}{header}{closing}{block}") is not none
  expect refusal("{container}{opening}{left}{header}{right}{closing}{block}")
    == if is_stray { (11, Reason.misplaced_header) } else { none }
}

table Part | text: Str                            | needs_header: Bool {
  label    | "`<<a>>+=`"                          | false
  blank    | " \u{a0}"                            | false
  sentence | "Run this:"                          | false
  chunk    | "```py\n\n<<a>>+=\n`<<a>>+=`\n```"   | false
  example  | "```MD\n`<<a>>+=`\n~~~\ny\n~~~\n```" | false
  plain    | "```py\ny\n`<<a>>+=`\n```"           | true
  listed   | "- ~~~\n  y\n  ~~~"                  | true
  empty    | "```\n```"                           | true
}

test "a short document is refused just where a label's block has no header" {
  set_time_limit(120s)
  parts = List.filled_by(4, _ => each(Part.all))
  lost = List.filled_by(parts.size, at => at).first_where(at => {
    parts[at] is :label
      and parts[at + 1..].first_where(part => part is not :blank) is some(next)
      and next.needs_header
  })

  texts = parts.map(part => "{part.text}\n")
  expect refusal(texts.join(""))
    == lost.map(at => (11 + texts[..at].join("").count("\n"), Reason.misplaced_header))
}

test "a marker isn't a label, whatever its step is called" {
  expect parse("<!-- step: `<<a>>+=` -->\n```\ny\n```\n").steps() == ["`<<a>>+=`"]
}
