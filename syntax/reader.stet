// Reads what one document says, in order, without looking at what its names refer to.
import ./document { Document, InvalidDocument, Place, Reason }
import ./fence { Fence, parse_fence }
import ./marker { parse_marker, resembles_marker_at }
import ./notation {
  Content, Operator, ends_with_header, lacks_operator, parse_content, parse_header,
  resembles_header,
}
import ./roots { is_safe_path, path_in }

pub type Entry = piece(Piece) | step(name: Text, place: Place)

// A block that defines a chunk, adds to one or replaces one. Its place is its header's.
pub data Piece { name: Text, operator: Operator, place: Place, lines: List<Line> }

pub data Line { place: Place, content: Content }

type Reader { name: Str, lines: List<Str> }

const quote_marks = ascii_set("> \t")

pub fn read_entries(document: Document) -> List<Entry> fails InvalidDocument {
  reader = Reader { name: document.name, lines: document.text.lines() }
  var entries = List<Entry>(), at = 0
  while at < reader.lines.size {
    if parse_fence(reader.lines[at]) is some(fence) {
      if ends_with_header(reader.lines[at]) { fail reader.invalid(at, :misplaced_header) }
      end = reader.find_closing(fence, at)
      if reader.read_block(fence, at + 1, end) is some(piece) { entries.push(:piece(piece)) }
      reader.check_closing(fence, at, end)
      at = end + 1
    } else {
      if reader.read_prose(at) is some(name) { entries.push(:step(name, reader.place(at))) }
      at += 1
    }
  }

  entries
}

// Returns the name of the step that this line begins, if any.
fn Reader.read_prose(self, at: Int) -> Text? {
  line = @lines[at]
  if parse_marker(line) is some(name) { return name }

  // Ignoring a mistyped marker would put its step's code into the step before.
  if resembles_marker_at(@lines, at) { fail @invalid(at, :malformed_step) }

  @refuse_header(at, line.trim_start_chars(quote_marks))
  none
}

// Markdown would end the block with the document, but that would put prose into the code.
fn Reader.find_closing(self, fence: Fence, opening: Int) -> Int {
  for at in opening + 1..@lines.size {
    if fence.is_closed_by(@lines[at]) { return at }
  }

  fail @invalid(opening, :unclosed_block)
}

// A block that has lost its closing fence runs on to a later block's, and swallows the chunks and
// markers on its way.
fn Reader.check_closing(self, fence: Fence, opening: Int, end: Int) {
  if @lines[opening + 1..end].any(line => fence.is_interrupted_by(line)) {
    fail @invalid(opening, :unclosed_block)
  }
}

// Reads the lines between two fences. A block with no header is only an illustration.
fn Reader.read_block(self, fence: Fence, start: Int, end: Int) -> Piece? {
  first = start + try @lines[start..end].find_where(line => not line.is_blank())
  header = parse_header(@lines[first]) else {
    @check_illustration(fence, first, end)
    return none
  }

  if path_in(header.name) is some(path) and not is_safe_path(path) {
    fail @invalid(first, :unsafe_path(path))
  }

  var lines = List<Line>()
  for at in first + 1..end {
    @refuse_header(at, @lines[at])
    lines.push(Line { place: @place(at), content: parse_content(fence.without_margin(@lines[at])) })
  }

  Piece { name: header.name, operator: header.operator, place: @place(first), lines }
}

fn Reader.check_illustration(self, fence: Fence, first: Int, end: Int) {
  line = @lines[first]
  has_code = @lines[first + 1..end].any(later => not later.is_blank())
  if resembles_header(line) or (lacks_operator(line) and has_code) {
    fail @invalid(first, :malformed_header)
  }

  // This lets a document show the notation itself.
  if fence.language is "markdown" | "md" { return }

  if ends_with_header(line) { fail @invalid(first, :malformed_header) }
  for at in first..end { @refuse_header(at, @lines[at]) }
}

// A stray header usually means that a fence is missing. Ignoring it would lose the chunk's code.
fn Reader.refuse_header(self, at: Int, text: Str) {
  if parse_header(text) is not none { fail @invalid(at, :misplaced_header) }
}

fn Reader.place(self, at: Int) -> Place { Place { document: @name, line: at + 1 } }

fn Reader.invalid(self, at: Int, reason: Reason) -> InvalidDocument {
  InvalidDocument { place: @place(at), reason }
}
