// Recognizes the comment that begins a step of a tutorial: <!-- step: name -->
import unicode
import ./fence { parse_fence }
import ./notation { single_spaced }
import ./spans { Mentions, find_mentions }

const keyword = "step:"

// Returns the step's name.
pub fn parse_marker(line: Str) -> Text? {
  comment = (try (try line.trim().strip_prefix("<!--")).strip_suffix("-->")).trim()
  if not starts_with_keyword(comment) or comment.contains("-->") { return none }
  name = single_spaced(comment[keyword.size..])
  if name.is_empty() { none } else { name }
}

fn starts_with_keyword(comment: Str) -> Bool {
  comment.first_bytes(keyword.size).equals_no_case_ascii(keyword)
}

// Whether what was probably meant as a marker begins on this line, even if it takes several. The
// mentions are those of all the lines.
pub fn resembles_marker_at(lines: [Str], at: Int, mentions: Mentions) -> Bool {
  line = lines[at]
  if not line.contains("<!") { return has_mistyped_opening(line, at, mentions) }
  if line.cut_last_text("<!").1 is some(comment) and comment.contains("->") {
    return has_unmentioned_marker(line, at, mentions)
  }

  // Stopping at the next comment also keeps this from reading any line twice.
  rest = lines[at + 1..]
  size =
    rest.find_where(next => next.contains("<!") or parse_fence(next) is not none) else rest.size
  has_unmentioned_marker(lines[at..at + 1 + size].join(" "), at, mentions)
}

// The same for a line that's apart from any other, as a fence is.
pub fn resembles_marker(line: Str) -> Bool {
  has_unmentioned_marker(line, 0, find_mentions([line]))
}

// Whether the text, which begins with the line at `at`, has what was probably meant as a marker,
// even if that has no name, shares its line or is mistyped.
fn has_unmentioned_marker(text: Str, at: Int, mentions: Mentions) -> Bool {
  parts = text.split_text("<!")
  var start = parts[0].size
  for part in parts[1..] {
    (comment, _) = part.trim_prefix("--").cut_text("->")
    if not mentions.has((at, start)) and names_a_step(comment) { return true }
    start += "<!".size + part.size
  }

  has_mistyped_opening(text, at, mentions)
}

// As in <-- step: name -->
fn has_mistyped_opening(text: Str, at: Int, mentions: Mentions) -> Bool {
  if not text.trim_end().ends_with("-->") { return false }
  (opening, rest) = text.trim().first_chars("<!--  {keyword}".size).lower_ascii().cut_text(keyword)
  is_mention = opening.has('<') and mentions.has((at, text.cut('<').0.size))
  rest is not none and opening.has('-') and not is_mention
}

// This is true of "step : two", "step read input" and "stpe: two", but not of "steps to take".
fn names_a_step(comment: Str) -> Bool {
  text = from_first_letter(comment).trim_end_chars("-").lower_ascii()
  after = text.strip_prefix("step") else return [-1, 0, 1].any(
    extra => is_one_slip_apart(text.first_chars(keyword.size + extra), keyword)
  )

  // One more letter may be a slip, but two make another word, such as "stepper".
  rest = if starts_with_letter(after) { after[after.first_chars(1).size..] } else { after }
  words = rest.words_n(2)
  is_phrase = words.size == 2 and starts_with_letter(words[0]) and not words[0].has(':')
  not starts_with_letter(rest) and not (after.starts_with("s") and is_phrase)
}

fn from_first_letter(text: Str) -> Str {
  for (at, char) in unicode.char_indices(text) {
    if unicode.is_letter(char) { return text[at..] }
  }

  ""
}

fn starts_with_letter(text: Str) -> Bool { text.chars.first() is some(c) and unicode.is_letter(c) }

// Whether at most one character was left out, added, changed or swapped with the next.
fn is_one_slip_apart(typed: Str, meant: Str) -> Bool {
  start = typed.common_prefix(meant).size
  end = typed[start..].common_suffix(meant[start..]).size
  wrong = typed[start..typed.size - end].char_list()
  right = meant[start..meant.size - end].char_list()
  (wrong.size <= 1 and right.size <= 1) or (wrong.size == 2 and wrong.reversed() == right)
}
