// A label is a header between backticks, on a line of prose above a block.
import tangle { Book, Document, File, Reason }

// What comes after this begins on line 11.
const base = "```py\n<<file: m.py>>=\n<<a>>\n```\n\n```py\n<<a>>=\nx\n```\n\n"

fn parse(rest: Str) -> Book { tangle.parse([Document { name: "d.md", text: base + rest }]) }

fn build(rest: Str) -> File { parse(rest).latest().files()[0] }

fn refusal(rest: Str) -> (Int, Reason)? {
  _ = parse(rest) catch e { return (e.place.line, e.reason) }
  none
}

test "a label is refused if its block has no header" {
  label = each("### `<<a>>+=`", "`<<a>>+=`", "**`<<a>>+=`**:")
  expect refusal("{label}\n{each("\n", "")}```py\ny\n```\n") == (11, :misplaced_header)
}

test "a label is harmless if its block has a header" {
  file = build("### `<<a>>+=`\n\n```py\n<<a>>+=\ny\n```\n")
  expect file.text == "x\ny\n" and file.sources.map(source => source.line) == [8, 15]
}

test "a header in a sentence is prose, and so is a label above a sentence or a block of Markdown" {
  rest = each(
    "We add to it with `<<a>>+=` later.\n\n```py\ny\n```\n",
    "### `<<a>>+=`\nRun this:\n```py\ny\n```\n",
    "### `<<a>>+=`\n\n```markdown\ny\n```\n",
  )

  expect build(rest).text == "x\n"
}
