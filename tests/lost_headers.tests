// Headers that are mistyped or in the wrong place, so that their block would be taken for an
// illustration and its code lost. typos.tests tries every slip of one key.
import tangle { Reason }
import ../syntax/reader { read_entries }
import ./helpers { book_of, document_of, refusal }

// What comes after this begins on line 5. Unless it adds to m, that builds as `unchanged`.
const root = "```\n<<file: m>>=\nx\n```\n"
const unchanged = "x\n"

fn build(rest: Str) -> Text { book_of(root + rest).latest().files()[0].text }
fn refusal_after_root(rest: Str) -> (Int, Reason)? { refusal(root + rest) }
fn is_all_ignored(text: Str) -> Bool { read_entries(document_of(text)).is_empty() }

const headers: List<Text> = [
  "<<a>>+=",
  "<< a >> :=",
  "<<List<Int>>>=",
  "<<don't say \"a = b\">>=",
  "<<file: a#b>>=",
]

// Blocks without a usable header, as a language and code, and one that has its own.
const blocks: List<(Text, Text)> = [
  ("py", "y\n"),
  ("", ""),
  ("md", "y\n"),
  ("py", "<<a>>+\ny\n"),
  ("py", "y\n<<a>>+=\n"),
  ("py", "<<file: m>>+=\ny\n"),
]

// Returns what's built or why it's refused, counting lines as if there were `extra` fewer above the
// block.
fn outcome(rest: Str, extra: Int = 0) -> Text {
  (line, reason) = refusal_after_root(rest) else return build(rest)
  "{if line > 5 { line - extra } else { line }}: {reason}"
}

// A header in the prose.

test "a header outside a block is refused" {
  expect refusal("Prose\n<<a>>=\nx\n@") == (2, :misplaced_header)
  expect refusal("> ```\n> <<a>>=\n> ```") == (2, :misplaced_header)
}

test "a header that's written as a block's heading isn't lost" {
  expect refusal("Prose\n### <<a>>+=\n```\nx\n```") == (2, :misplaced_header)
}

test "prose can mention a header" {
  line = each("Add to it with <<a>>+=", "<<a>>+= adds.", "- `<<a>>+=`", "| <<a>>= | Define |")
  expect is_all_ignored(line)
}

// A block's first line.

test "a block whose header is mistyped isn't taken for an illustration" {
  line = each("<<a>>= x", "<<a>> += y", "<<a>> = y", "<<a>>+ =", "<<a>>+", "<<a>+=", "<a>>=")
  expect refusal("```{each("", "md")}\n{line}\n```") == (2, :malformed_header)
}

test "a block that begins with a reference is refused, if it has code to lose" {
  expect refusal("```\n{each("<<a>>", "<<file: 1.c>>")}\nx\n```") == (2, :malformed_header)
  expect is_all_ignored("```\n<<a>>\n\n```")
}

test "a header that has lost its operator is refused, even if its name has a number and a colon" {
  expect refusal("```\n<<{each("phase 1: setup", "Vec3::new")}>>\nx\n```") == (2, :malformed_header)
}

test "an illustration can begin with code that has angle brackets" {
  line = each(
    "<<Size:8>> = Packet",
    "<<head, rest::binary>> = data",
    "<<1, 2>>.",
    "<<<<<<< HEAD",
    "<<EOF",
    "<< p->name;",
    "<a href=",
    "<expr> ::=",
    "<p>a</p>",
    "x >>= 1",
    "let x: Vec<Vec<T>> =",
  )

  expect is_all_ignored("```\n{line}\nx\n```")
}

test "an illustration can begin with a bit string of numbers" {
  expect is_all_ignored("```\n{each("<<1, 2>>", "<<0:8>>")}\nx\n```")
}

test "a header that's written as other tools have it isn't lost" {
  expect refusal("```python <<a>>+=\nx\n```") == (1, :misplaced_header)
  expect refusal("```python\n# <<a>>+=\nx\n```") == (2, :malformed_header)
  comment = each("/* <<a>>+= */", "<!-- <<a>>+= -->", "(* <<a>>+= *)")
  expect refusal("```\n{comment}\nx\n```") == (2, :malformed_header)
}

test "a header in a template's comment is refused, as it is in C's" {
  comment = each("/* <<a>>+= */", "\{# <<a>>+= #}")
  expect refusal_after_root("```\n{comment}\ny\n```\n") == (6, :malformed_header)
  expect build("```markdown\n{comment}\ny\n```\n") == unchanged
}

test "a header means the same in any comment as in C's" {
  set_time_limit(120s)
  (opening, closing) =
    each(("\{#", "#}"), ("\{#-", "-#}"), ("\{##", "##}"), ("<!-- \{#", "#} -->"), ("(*", "*)"))
  inside = each("H", " H ", " see H ", " H and more ", " <<a>> ").replace("H", each(headers))
  before = "```{each("", "md")}\n{each("", "\n  ", "x\n")}"
  expect outcome("{before}{opening}{inside}{closing}\ny\n```\n")
    == outcome("{before}/*{inside}*/\ny\n```\n")
}

test "a # after a header is code outside such a comment" {
  expect build("```\n{each("# <<a>>+= #", "x <<a>>+= #}")}\ny\n```\n") == unchanged
}

// A label, which is a header between backticks on a line of prose above a block.

test "a label is refused if its block has no header" {
  label = each("### `<<a>>+=`", "`<<a>>+=`", "**`<<a>>+=`**:")
  expect refusal_after_root("{label}\n{each("\n", "")}```py\ny\n```\n") == (5, :misplaced_header)
}

test "a label is harmless if its block has a header" {
  file = book_of(root + "### `<<a>>+=`\n\n```py\n<<file: m>>+=\ny\n```\n").latest().files()[0]
  expect file.text == "x\ny\n" and file.sources.map(source => source.line) == [3, 9]
}

test "a header in a sentence is prose, and so is a label above a sentence or a block of Markdown" {
  rest = each(
    "We add to it with `<<a>>+=` later.\n\n```py\ny\n```\n",
    "### `<<a>>+=`\nRun this:\n```py\ny\n```\n",
    "### `<<a>>+=`\n\n```markdown\ny\n```\n",
  )

  expect build(rest) == unchanged
}

test "a label is known by any markup that a stray header is, and by no other" {
  container = each("", "> ", "- ", "12. ", "### ", "\u{a0}", "See ")
  (opening, closing) = each(
    ("", ""),
    ("", ":"),
    ("", " adds"),
    ("", " `b`"),
    ("**", "**"),
    ("<!-- ", " -->"),
    ("<p class=\"c\"><b>", "</b>"),
  )

  header = each("<<a>>+=", "<< a >> :=", "<<call `f` if x = 1>>=", "<<a>>")
  (left, right) = each(("`", "`"), ("`` ", " ``"), ("```", "```"))
  block = "\n```\ny\n```\n"
  is_stray = refusal_after_root("{container}{opening}{header}{closing}{block}") is not none
  expect refusal_after_root("{container}{opening}{left}{header}{right}{closing}{block}")
    == if is_stray { (5, Reason.misplaced_header) } else { none }
}

table Part | text: Str                                | needs_header: Bool {
  label    | "`<<a>>+=`"                              | false
  blank    | " \u{a0}"                                | false
  sentence | "Run this:"                              | false
  chunk    | "```py\n\n<<file: m>>+=\n`<<a>>+=`\n```" | false
  example  | "```MD\n`<<a>>+=`\n~~~\ny\n~~~\n```"     | false
  plain    | "```py\ny\n`<<a>>+=`\n```"               | true
  listed   | "- ~~~\n  y\n  ~~~"                      | true
  empty    | "```\n```"                               | true
}

test "a short document is refused just where a label's block has no header" {
  set_time_limit(120s)
  parts = List.filled_by(4, _ => each(Part.all))
  lost = List.filled_by(parts.size, at => at).first_where(at => {
    parts[at] is :label
      and parts[at + 1..].first_where(part => part is not :blank) is some(next)
      and next.needs_header
  })

  texts = parts.map(part => "{part.text}\n")
  expect refusal_after_root(texts.join(""))
    == lost.map(at => (5 + texts[..at].join("").count("\n"), Reason.misplaced_header))
}

test "a marker isn't a label, whatever its step is called" {
  expect book_of(root + "<!-- step: `<<a>>+=` -->\n```\ny\n```\n").steps() == ["`<<a>>+=`"]
}

test "an underlined label is refused if its block has no header" {
  heading = "`<<a>>+=`\n{each("---", "===")}\n{each("\n", "")}"
  expect refusal_after_root("{heading}```\ny\n```\n") == (5, :misplaced_header)
  expect build("{heading}```\n<<file: m>>+=\ny\n```\n") == "{unchanged}y\n"
  expect build("{heading}```markdown\ny\n```\n") == unchanged
}

test "a rule that's further down doesn't underline a label" {
  expect build("`<<a>>+=`\n\n---\n\n```\ny\n```\n") == unchanged
}

test "a label means the same with any underline as with none" {
  set_time_limit(120s)
  label = "{each("", "- ", "See ")}`{each(headers)}`"
  underline = each("-", "=", "------", "  ==\t", "--\u{a0}")
  (language, code) = each(blocks)
  below = "{each("", "\n \n")}```{language}\n{code}```\n"
  expect outcome("{label}\n{underline}\n{below}", 1) == outcome("{label}\n{below}")
}

test "a label above any other line is prose" {
  between = each("-=-", "- - -", "***", "___", "--- x", "---\n---", "===\nRun this:")
  expect build("`<<a>>+=`\n{between}\n```\ny\n```\n") == unchanged
}

// A header on a block's opening fence.

test "a header in a fence's title is refused if the block has none of its own" {
  expect refusal_after_root("```py title=\"<<a>>+=\"\ny\n```\n") == (5, :misplaced_header)
  expect build("```py title=\"<<a>>+=\"\n<<file: m>>+=\ny\n```\n") == "{unchanged}y\n"
  expect build("```py title=\"<<a>>\"\ny\n```\n") == unchanged
  expect build("```markdown title=\"<<a>>+=\"\ny\n```\n") == unchanged
}

test "a header in quotes on a fence means the same as a label above it" {
  set_time_limit(120s)
  header = each(headers)
  quote = each("\"", "'")
  attributes = each("title=Q", "\{a=\"<<b>>\" title=Q c='d'}", "it's Q", "Q 1")
    .replace("Q", quote + each("H", " H ").replace("H", header) + quote)
  (language, code) = each(blocks)
  expect outcome("```{language} {attributes}\n{code}```\n")
    == outcome("`{header}`\n```{language}\n{code}```\n", 1)
}

test "other text in quotes on a fence means nothing" {
  title = each("\"s\"", "\"<<a>>\" a=\"b\"", "\"<<a>>+='", "\"on <<a>>+= and more\"", "'<<<a>>='")
  expect build("```py title={title}\ny\n```\n") == unchanged
}

test "a header in a comment on a fence is refused, unless the comment is a template's" {
  expect build("```py \{# <<file: m>>+= #}\ny\n```\n") == unchanged
  expect refusal_after_root("```py /* <<file: m>>+= */\ny\n```\n") == (5, :misplaced_header)
}

// A block that has several faults.

test "a label is refused before a header in quotes, but after a fault in its block" {
  start = "`<<file: m>>+=`\n```py title=\"<<file: m>>+=\"\n"
  expect refusal_after_root("{start}y\n```\n") == (5, :misplaced_header)
  expect refusal_after_root("{start}<<file: m>>+\ny\n```\n") == (7, :malformed_header)
  expect refusal_after_root("{start}y\n") == (6, :unclosed_block)
}

test "a block's faults are reported in a fixed order" {
  // Each case has the faults of those below it too, as far as it can.
  (fence, code, line, reason) = each(
    ("``` <!-- step: a --> <<a>>=", "<<a>>+\n<<a>>=\n```c\n", 6, Reason.misplaced_header),
    ("``` '<<a>>=' <!-- step: a -->", "<<a>>+\n<<a>>=\n```c\n", 6, :malformed_step),
    ("``` '<<a>>='", "<<a>>+\n<<a>>=\n```c\n", 6, :unclosed_block),
    ("``` '<<a>>='", "<<a>>+\n<<a>>=\n```c\n```", 7, :malformed_header),
    ("``` '<<a>>='", "<<file: ..>>=\n```c\n<<a>>=\n```", 7, :unsafe_path("..")),
    ("``` '<<a>>='", "y\n```c\n<<a>>=\n```", 9, :misplaced_header),
    ("``` '<<a>>='", "y\n```c\n```", 6, :unclosed_block),
    ("``` '<<a>>='", "y\n```", 5, :misplaced_header),
  )

  expect refusal_after_root("`<<a>>=`\n{fence}\n{code}") == (line, reason)
}
