// Prose can mention a marker at the start of a span of code. Anywhere else, one is refused.
import random
import ./helpers { book_of, refusal }
import ./random_books { pick }

// Returns the line whose marker is refused, if any.
fn refused_line(text: Str) -> Int? {
  (line, reason) = try refusal(text)
  expect reason is :malformed_step
  line
}

test "a marker can be mentioned after a span that wraps, or a backtick that opens none" {
  text = each(
    "Run `make\nall`, then write `<!-- step: name -->`.\n",
    "Type `` ` ``, then write `<!-- step: name -->`.\n",
    "- the ` key\n- write `<!-- step: name -->`\n",
  )

  expect book_of(text).steps() == []
}

test "a marker right after a span that wraps is refused" {
  expect refused_line("Run `make\nall`<!-- step: two --> and `ls`.\n") == 2
}

test "a marker on a line to itself begins a step, even between backticks" {
  expect book_of("Run `make\n<!-- step: two -->\nall`.\n").steps() == ["two"]
}

test "a line that's a mistyped marker by itself is refused, even further on in a span" {
  expect refused_line("Say `<!--\n    - step: a -->\n`\n") == 2
}

// The random documents below are written from parts whose meaning in Markdown is known. M stands
// for a marker, and a line may wrap at any _.
const harmless: List<Text> = [
  "word", "`a_b`", "``a_`_b``", "`a_``_b`", "\\`", "`a\\`", "\\\\`a`", "`M`", "``M_`_a``", "`M_a`",
  "`M a <!-- b -->`", "`<!--_step:_a -->`", "\\``M`",
]

const faulty: List<Text> = [
  "M", "`a_b`M_a `b`", "`a M`", "` M `", "``a_`M`_b``", "\\`M\\`", "`M M`",
]

// What comes before a text's first line and its later ones, and what comes after it. Each can
// directly follow any other.
table Setting | first: Str               | later: Str? | end: Str {
  paragraph   | "\n"                     | ""          | ""
  hanging     | "\n"                     | "    + "    | ""
  numbers     | "\n"                     | "2. "       | ""
  after_rule  | "* * *\n"                | ""          | ""
  after_fence | "~~~\n`\n~~~\n"          | ""          | ""
  after_note  | "<!-- ` -->\n"           | ""          | ""
  heading     | "## "                    | none        | ""
  underlined  | "\n"                     | ""          | "\n==="
  item        | "- "                     | "  "        | ""
  lazy_item   | "* "                     | ""          | ""
  numbered    | "1. a `\n2. "            | "   "       | ""
  nested      | "+ a `\n    - "          | "      "    | ""
  quote       | "# a\n> "                | "> "        | ""
  lazy_quote  | "\na `\n> "              | ""          | ""
  quoted_item | "\n> - `\n> - "          | ">   "      | ""
  row         | "\n| ` | a |\n|-|-|\n| " | none        | " | b |\n| ` | c |"
  bare_row    | "\na `\n` | a\n:-|-\n"   | none        | " | b\nc ` | d"
}

// Returns a document, and the line of its one marker that isn't a mention, if it has one.
fn random_document(edit rng: random.Rng) -> (Text, Int?) {
  var text = "", fault: Int? = none
  for _ in 0..=rng.below(3) {
    setting = Setting.all[rng.below(Setting.all.size)]
    text.add("{setting.first}Say")
    count = 1 + rng.below(4)
    for number in 0..count {
      is_faulty = fault is none and rng.below(12) == 0
      part = pick(edit rng, if is_faulty { faulty } else { harmless })
      for word in part.split('_') {
        // A comment that begins a line isn't part of the paragraph above.
        wraps = not word.starts_with("M") and rng.below(2) == 0
        text.add(if wraps and setting.later is some(later) { "\n{later}" } else { " " })
        if is_faulty and word.has('M') { fault = text.count("\n") + 1 }
        text.add(word.replace("M", "<!-- step: a -->"))
      }

      // No other run in the same text is as long as this one, so it opens nothing.
      if rng.below(4) == 0 { text.add(" " + "`".repeat(3 + number)) }
    }

    text.add("{pick(edit rng, ["", " `"])}{setting.end}\n")
  }

  (text, fault)
}

test "a marker is a mention just where a span begins with it, however the prose is laid out" {
  set_time_limit(120s)
  var refused = 0
  for seed in 0..5000 {
    var rng = random.new(u64(seed))
    (text, fault) = random_document(edit rng)
    expect (text, refused_line(text)) == (text, fault)
    if fault is not none { refused += 1 }
  }

  expect 1000 <= refused <= 4000
}
