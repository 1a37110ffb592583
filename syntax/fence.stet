// Recognizes the fences around a Markdown code block.
import ./notation { indent_of, is_all_blanks }

// As in CommonMark. A fence that's indented further than this is part of the block's code.
const max_closing_indent = 3

pub type Fence {
  margin: Text,  // This indents the block in its document, so it isn't part of the code.
  marks: Text,
  pub readonly language: Text,
}
  claim is_all_blanks(@margin)

pub fn parse_fence(line: Str) -> Fence? {
  margin = margin_of(line)
  rest = line[margin.size..]
  info = if rest.starts_with("~") { rest.trim_start_chars("~") } else { rest.trim_start_chars("`") }
  marks = rest[..rest.size - info.size]
  is_inline_code = marks.starts_with("`") and info.has('`')
  if marks.size < 3 or is_inline_code { return none }

  Fence { margin, marks, language: (info.words().first() else "").lower_ascii() }
}

pub fn Fence.is_closed_by(self, line: Str) -> Bool {
  marks = line.trim()
  marks.starts_with(@marks)
    and marks.bytes.all(mark => mark == marks[0])
    and @is_level_with(indent_of(line))
}

// Whether the line seems to begin a block whose closing fence would close this one too. A block
// that's meant to be inside another has a shorter fence, or is indented further.
pub fn Fence.is_interrupted_by(self, line: Str) -> Bool {
  line.contains(@marks)
    and parse_fence(line) is some(next)
    and next.marks.starts_with(@marks)
    and @is_level_with(next.margin)
}

fn Fence.is_level_with(self, indent: Str) -> Bool {
  width_of(indent) <= width_of(@margin) + max_closing_indent
}

pub fn Fence.without_margin(self, line: Str) -> Str {
  from line

  // Only blanks are removed, and no more than the margin has.
  claim line.ends_with(result) and is_all_blanks(line.bytes[..line.size - result.size])
  claim line.size - result.size <= @margin.size
  claim if line.starts_with(@margin) { line == @margin + result }

  // No blank is left in the margin's columns, whether it's a space or a tab.
  claim if result.size > 0 and is_all_blanks(result.bytes[..1]) {
    columns_in(line.bytes[..line.size - result.size + 1]) > columns_in(@margin)
  }

  line[line.common_prefix(@margin).size..]
}

// A fence can follow the marker of a list item, which counts as so many spaces.
fn margin_of(line: Str) -> Text {
  claim is_all_blanks(result)

  var margin: Text = indent_of(line)
  for word in line.words() {
    if not is_list_marker(word) { break }
    margin.add(" ".repeat(word.size))
    margin.add(indent_of(line[margin.size..]))
  }

  margin
}

fn is_list_marker(word: Str) -> Bool {
  number = word.strip_suffix(".") else word.strip_suffix(")")
  if number is some(digits) { digits.to_u64() is not none } else { word is "-" | "*" | "+" }
}

// Markdown has a tab stop every four columns.
fn width_of(indent: Str) -> Int {
  var width = 0
  for blank in indent.bytes {
    width += if blank == '\t' { 4 - width % 4 } else { 1 }
  }

  width
}

// The claims above are written in terms of this definition, which is never compiled.

spec fn columns_in(indent: [u8]) -> Int {
  claim result >= indent.size

  last = indent.last() else return 0
  before = columns_in(indent[..indent.size - 1])
  if last == '\t' { (before / 4 + 1) * 4 } else { before + 1 }
}
