// Headers that are in the wrong place, so that their block would be taken for an illustration.
import tangle { Book, Document, Reason }

// What comes after this begins on line 17.
const base: List<Text> = [
  "<!-- step: one -->", "```", "<<file: m>>=", "import x", "<<s>>", "```",
  "```", "<<s>>=", "@cache", "def old(): pass", "```",
  "<!-- step: two -->", "```", "<<s>>:=", "later", "```",
]

const unchanged = "import x\nlater\n"

fn parse(rest: Str) -> Book {
  tangle.parse([Document { name: "d.md", text: base.join("\n") + "\n" + rest }])
}

fn build(rest: Str) -> Text { parse(rest).latest().files()[0].text }

fn refusal(rest: Str) -> (Int, Reason)? {
  _ = parse(rest) catch e { return (e.place.line, e.reason) }
  none
}

test "an underlined label is refused if its block has no header" {
  heading = "`<<s>>+=`\n{each("---", "===")}\n{each("\n", "")}"
  expect refusal("{heading}```\ny\n```\n") == (17, :misplaced_header)
  expect build("{heading}```\n<<s>>+=\ny\n```\n") == "{unchanged}y\n"
  expect build("{heading}```markdown\ny\n```\n") == unchanged
}

test "a rule that's further down doesn't underline a label" {
  expect build("`<<s>>+=`\n\n---\n\n```\ny\n```\n") == unchanged
}

test "a header in a template's comment is refused, as it is in C's" {
  comment = each("/* <<s>>+= */", "\{# <<s>>+= #}")
  expect refusal("```\n{comment}\ny\n```\n") == (18, :malformed_header)
  expect build("```markdown\n{comment}\ny\n```\n") == unchanged
}

test "a header in a fence's title is refused if the block has none of its own" {
  expect refusal("```py title=\"<<s>>+=\"\ny\n```\n") == (17, :misplaced_header)
  expect build("```py title=\"<<s>>+=\"\n<<s>>+=\ny\n```\n") == "{unchanged}y\n"
  expect build("```py title=\"<<s>>\"\ny\n```\n") == unchanged
  expect build("```markdown title=\"<<s>>+=\"\ny\n```\n") == unchanged
}

const headers: List<Text> = [
  "<<s>>+=",
  "<< s >> :=",
  "<<List<Int>>>=",
  "<<don't say \"a = b\">>=",
  "<<file: a#b>>=",
]

// Blocks without a usable header, as a language and code, and one that has its own.
const blocks: List<(Text, Text)> = [
  ("py", "y\n"),
  ("", ""),
  ("md", "y\n"),
  ("py", "<<s>>+\ny\n"),
  ("py", "y\n<<s>>+=\n"),
  ("py", "<<s>>+=\ny\n"),
]

// Returns what's built or why it's refused, counting lines as if there were `extra` fewer above the
// block.
fn outcome(rest: Str, extra: Int = 0) -> Text {
  (line, reason) = refusal(rest) else return build(rest)
  "{if line > 17 { line - extra } else { line }}: {reason}"
}

test "a label means the same with any underline as with none" {
  set_time_limit(120s)
  label = "{each("", "- ", "See ")}`{each(headers)}`"
  underline = each("-", "=", "------", "  ==\t", "--\u{a0}")
  (language, code) = each(blocks)
  below = "{each("", "\n \n")}```{language}\n{code}```\n"
  expect outcome("{label}\n{underline}\n{below}", 1) == outcome("{label}\n{below}")
}

test "a label above any other line is prose" {
  between = each("-=-", "- - -", "***", "___", "--- x", "---\n---", "===\nRun this:")
  expect build("`<<s>>+=`\n{between}\n```\ny\n```\n") == unchanged
}

test "a header means the same in any comment as in C's" {
  set_time_limit(120s)
  (opening, closing) =
    each(("\{#", "#}"), ("\{#-", "-#}"), ("\{##", "##}"), ("<!-- \{#", "#} -->"), ("(*", "*)"))
  inside = each("H", " H ", " see H ", " H and more ", " <<s>> ").replace("H", each(headers))
  before = "```{each("", "md")}\n{each("", "\n  ", "x\n")}"
  expect outcome("{before}{opening}{inside}{closing}\ny\n```\n")
    == outcome("{before}/*{inside}*/\ny\n```\n")
}

test "a # after a header is code outside such a comment" {
  expect build("```\n{each("# <<s>>+= #", "x <<s>>+= #}")}\ny\n```\n") == unchanged
}

test "a header in quotes on a fence means the same as a label above it" {
  set_time_limit(120s)
  header = each(headers)
  quote = each("\"", "'")
  attributes = each("title=Q", "\{a=\"<<b>>\" title=Q c='d'}", "it's Q", "Q 1")
    .replace("Q", quote + each("H", " H ").replace("H", header) + quote)
  (language, code) = each(blocks)
  expect outcome("```{language} {attributes}\n{code}```\n")
    == outcome("`{header}`\n```{language}\n{code}```\n", 1)
}

test "other text in quotes on a fence means nothing" {
  title = each("\"s\"", "\"<<s>>\" a=\"b\"", "\"<<s>>+='", "\"on <<s>>+= and more\"", "'<<<s>>='")
  expect build("```py title={title}\ny\n```\n") == unchanged
}

// The root m, on lines 1 to 4.
const root_m = "```\n<<file: m>>=\nx\n```\n"

fn after_root(rest: Str) -> Book {
  tangle.parse([Document { name: "d.md", text: root_m + rest }])
}

fn refusal_after_root(rest: Str) -> (Int, Reason)? {
  _ = after_root(rest) catch e { return (e.place.line, e.reason) }
  none
}

test "a header in a comment on a fence is refused, unless the comment is a template's" {
  expect after_root("```py \{# <<file: m>>+= #}\ny\n```\n").latest().files()[0].text == "x\n"
  expect refusal_after_root("```py /* <<file: m>>+= */\ny\n```\n") == (5, :misplaced_header)
}

test "a label is refused before a header in quotes, but after a fault in its block" {
  start = "`<<file: m>>+=`\n```py title=\"<<file: m>>+=\"\n"
  expect refusal_after_root("{start}y\n```\n") == (5, :misplaced_header)
  expect refusal_after_root("{start}<<file: m>>+\ny\n```\n") == (7, :malformed_header)
  expect refusal_after_root("{start}y\n") == (6, :unclosed_block)
}
