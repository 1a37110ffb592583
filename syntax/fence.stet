// Recognizes the fences around a Markdown code block.
import ./notation { blanks, indent_of, is_all_blanks }

// As in CommonMark. A fence that's indented further than this is part of the block's code.
const max_closing_indent = 3

pub type Fence {
  margin: Int,  // These columns indent the block in its document, so they aren't part of the code.
  marks: Text,
  pub readonly language: Text,
}
  claim @margin >= 0

pub fn parse_fence(line: Str) -> Fence? {
  margin = margin_of(line)
  rest = line[margin.size..]
  info = if rest.starts_with("~") { rest.trim_start_chars("~") } else { rest.trim_start_chars("`") }
  marks = rest[..rest.size - info.size]
  is_inline_code = marks.starts_with("`") and info.has('`')
  if marks.size < 3 or is_inline_code { return none }

  Fence { margin: width_of(margin), marks, language: (info.words().first() else "").lower_ascii() }
}

// A block of Markdown lets a document show the notation itself.
pub fn Fence.is_example(self) -> Bool { @language is "markdown" | "md" }

pub fn Fence.is_closed_by(self, line: Str) -> Bool {
  marks = line.trim()
  marks.starts_with(@marks)
    and marks.bytes.all(mark => mark == marks[0])
    and @is_level_with(width_of(indent_of(line)))
}

// Whether the line seems to begin a block whose closing fence would close this one too. A block
// that's meant to be inside another has a shorter fence, or is indented further.
pub fn Fence.is_interrupted_by(self, line: Str) -> Bool {
  line.contains(@marks)
    and parse_fence(line) is some(next)
    and next.marks.starts_with(@marks)
    and @is_level_with(next.margin)
}

fn Fence.is_level_with(self, indent: Int) -> Bool { indent <= @margin + max_closing_indent }

// A tab that reaches past the margin is kept, since a makefile needs it.
pub fn Fence.without_margin(self, line: Str) -> Str {
  from line

  spec removed = line.bytes[..line.size - result.size]

  // Only blanks in the margin's columns are removed.
  claim line.ends_with(result) and is_all_blanks(removed) and columns_in(removed) <= @margin

  // No blank is left there, whether it's a space or a tab.
  claim if result.size > 0 and is_all_blanks(result.bytes[..1]) {
    columns_in(line.bytes[..removed.size + 1]) > @margin
  }

  var size = 0, width = 0
  while size < line.size and blanks.has(line[size]) and width_after(width, line[size]) <= @margin {
    width = width_after(width, line[size])
    size += 1
  }

  line[size..]
}

// Indents a line to the fence's column, unless it's empty.
pub fn Fence.with_margin(self, line: Str) -> Text {
  if line.is_empty() { "" } else { " ".repeat(@margin) + line }
}

// Returns how many marks the fences need, so that the line doesn't close or interrupt their block.
pub fn Fence.size_to_hold(self, line: Str) -> Int {
  if @is_closed_by(line) { return line.trim().size + 1 }
  if @is_interrupted_by(line) and parse_fence(line) is some(next) { return next.marks.size + 1 }
  @marks.size
}

// Returns the line of this block's opening or closing fence, with at least `size` marks.
pub fn Fence.lengthened(self, line: Str, size: Int) -> Text {
  mark = @marks[..1]
  start = line.bytes.find_bytes(mark) else panic("a fence's line has its marks")
  present = line.bytes[start..].find_where(byte => byte != mark[0]) else (line.size - start)
  "{line[..start]}{mark.repeat(max(size - present, 0))}{line[start..]}"
}

// A fence can follow the marker of a list item, which counts as so many spaces.
fn margin_of(line: Str) -> Text {
  var margin: Text = indent_of(line)
  for word in line.words() {
    if not is_list_marker(word) { break }
    margin.add(" ".repeat(word.size))
    margin.add(indent_of(line[margin.size..]))
  }

  margin
}

pub fn is_list_marker(word: Str) -> Bool {
  number = word.strip_suffix(".") else word.strip_suffix(")")
  if number is some(digits) { digits.to_u64() is not none } else { word is "-" | "*" | "+" }
}

pub fn width_of(indent: Str) -> Int {
  claim result == columns_in(indent.bytes)

  var width = 0
  for blank in indent.bytes { width = width_after(width, blank) }
  width
}

// Markdown has a tab stop every four columns.
fn width_after(width: Int, blank: u8) -> Int {
  width + if blank == '\t' { 4 - width % 4 } else { 1 }
}

// The claims above are written in terms of this definition, which is never compiled.

spec fn columns_in(indent: [u8]) -> Int {
  claim result >= indent.size

  last = indent.last() else return 0
  before = columns_in(indent[..indent.size - 1])
  if last == '\t' { (before / 4 + 1) * 4 } else { before + 1 }
}
