// Divides prose into the texts that a span of code can't reach out of. Those are paragraphs, and
// also headings, list items and table rows, which count as paragraphs here.
import ./fence { is_list_marker, parse_fence, width_of }
import ./notation { blanks, trimmed }

const rule_marks = ascii_set("-*_")
const delimiter_marks = ascii_set("|-: \t")

// As in CommonMark. A line that's indented this much further than a paragraph can't interrupt it.
const code_indent = 4

// What a paragraph's first line has before its text.
type Opening { quotes: Int, column: Int, is_only_indent: Bool, is_comment: Bool }

// Returns the lines in groups, in order. A fence is always alone, so no group has both prose and
// code.
pub fn paragraphs_in(lines: [Str]) -> List<[Str]> {
  var paragraphs = List<[Str]>(), start = 0
  while start < lines.size {
    end = start + paragraph_size(lines[start..])
    first_row = start + table_start(lines[start..end])
    if first_row > start { paragraphs.push(lines[start..first_row]) }
    for row in first_row..end { paragraphs.push(lines[row..row + 1]) }
    start = end
  }

  paragraphs
}

// Returns how many of the lines belong with the first.
fn paragraph_size(lines: [Str]) -> Int {
  text = without_containers(lines[0])
  if stands_alone(text) or is_rule(lines[0]) { return 1 }

  prefix = lines[0][..lines[0].size - text.size]
  opening = Opening {
    quotes: prefix.count(">"),
    column: width_of(prefix),
    is_only_indent: prefix.is_blank(),
    is_comment: text.starts_with("<!--"),
  }

  for at in 1..lines.size {
    if opening.is_comment and lines[at - 1].contains("-->") { return at }
    if opening.is_interrupted_by(lines[at]) { return at }
  }

  lines.size
}

// A later line may leave out the paragraph's indentation, or the marks of its block quotes.
fn Opening.is_interrupted_by(self, line: Str) -> Bool {
  var text = line.trim_start_chars(blanks)
  for _ in 0..@quotes {
    text = (text.strip_prefix(">") else break).trim_start_chars(blanks)
  }

  if text.is_empty() or parse_fence(line) is not none { return true }

  column = width_of(line[..line.size - text.size])
  if column >= @column + code_indent { return false }

  // The lines above were probably indented code.
  if @is_only_indent and column + code_indent <= @column { return true }
  if stands_alone(text) or text.starts_with(">") or text.starts_with("<!--") { return true }

  // A sentence may wrap before a number, so only a list's first item can interrupt one. An item
  // that's further left is in a list that has begun already.
  marker = list_marker_of(text) else return false
  is_first = marker is "-" | "*" | "+" | "1." | "1)" and not text[marker.size..].is_blank()
  is_first or column < @column
}

// Returns the line without its indentation, and the marks of its block quotes and list items.
fn without_containers(line: Str) -> Str {
  var text = line.trim_start_chars(blanks)
  while (if text.starts_with(">") { some(text[..1]) } else { list_marker_of(text) }) is some(mark) {
    text = text[mark.size..].trim_start_chars(blanks)
  }

  text
}

fn list_marker_of(text: Str) -> Str? {
  word = try text.words().first()
  if text.starts_with(word) and is_list_marker(word) { word } else { none }
}

// Whether the text is never in a paragraph with another line.
fn stands_alone(text: Str) -> Bool {
  text.is_empty()
    or text.words().first() is some("#" | "##" | "###" | "####" | "#####" | "######")
    or is_underline(text)
    or is_rule(text)
    or parse_fence(text) is not none
}

// Whether the line is only - or only =, which makes the line above it a heading.
pub fn is_underline(line: Str) -> Bool {
  marks = trimmed(line)
  marks.get(0) is some('-' | '=') and marks.bytes.all(mark => mark == marks[0])
}

// As in *** or - - -
fn is_rule(text: Str) -> Bool {
  marks = text.trim()
  marks.size >= 3
    and rule_marks.has(marks[0])
    and marks.bytes.all(byte => byte == marks[0] or blanks.has(byte))
    and marks.count(marks[..1]) >= 3
}

// Returns how many lines come before a table, which lasts to their end. It begins with a line that
// has a | at each end, or else with the one above its delimiters, such as --|:-:
fn table_start(lines: [Str]) -> Int {
  for at, line in lines {
    text = without_containers(line).trim_end()
    is_delimiters =
      text.has('|') and text.has('-') and text.bytes.all(byte => delimiter_marks.has(byte))
    if is_delimiters { return max(at - 1, 0) }
    if text.starts_with("|") and text.ends_with("|") { return at }
  }

  lines.size
}
