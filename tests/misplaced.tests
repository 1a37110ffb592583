// Headers that are in the wrong place, so that their block would be taken for an illustration.
import tangle { Book, Document, Reason }

// What comes after this begins on line 17.
const base: List<Text> = [
  "<!-- step: one -->", "```", "<<file: m>>=", "import x", "<<s>>", "```",
  "```", "<<s>>=", "@cache", "def old(): pass", "```",
  "<!-- step: two -->", "```", "<<s>>:=", "later", "```",
]

const unchanged = "import x\nlater\n"

fn parse(rest: Str) -> Book {
  tangle.parse([Document { name: "d.md", text: base.join("\n") + "\n" + rest }])
}

fn build(rest: Str) -> Text { parse(rest).latest().files()[0].text }

fn refusal(rest: Str) -> (Int, Reason)? {
  _ = parse(rest) catch e { return (e.place.line, e.reason) }
  none
}

test "an underlined label is refused if its block has no header" {
  heading = "`<<s>>+=`\n{each("---", "===")}\n{each("\n", "")}"
  expect refusal("{heading}```\ny\n```\n") == (17, :misplaced_header)
  expect build("{heading}```\n<<s>>+=\ny\n```\n") == "{unchanged}y\n"
  expect build("{heading}```markdown\ny\n```\n") == unchanged
}

test "a rule that's further down doesn't underline a label" {
  expect build("`<<s>>+=`\n\n---\n\n```\ny\n```\n") == unchanged
}

test "a header in a template's comment is refused, as it is in C's" {
  comment = each("/* <<s>>+= */", "\{# <<s>>+= #}")
  expect refusal("```\n{comment}\ny\n```\n") == (18, :malformed_header)
  expect build("```markdown\n{comment}\ny\n```\n") == unchanged
}

test "a header in a fence's title is refused if the block has none of its own" {
  expect refusal("```py title=\"<<s>>+=\"\ny\n```\n") == (17, :misplaced_header)
  expect build("```py title=\"<<s>>+=\"\n<<s>>+=\ny\n```\n") == "{unchanged}y\n"
  expect build("```py title=\"<<s>>\"\ny\n```\n") == unchanged
  expect build("```markdown title=\"<<s>>+=\"\ny\n```\n") == unchanged
}
