// Reads what one document says, in order, without looking at what its names refer to.
import ./document { Document, InvalidDocument, Place, Reason }
import ./fence { Fence, parse_fence }
import ./lost_headers {
  ends_with_header, ends_with_template_header, has_header_in_quotes, is_header_in_backticks,
  lacks_operator, resembles_header, without_markup,
}
import ./marker { parse_marker, resembles_marker, resembles_marker_at }
import ./notation { Content, Header, Operator, parse_content, parse_header }
import ./paragraphs { is_underline }
import ./roots { is_safe_path, path_in }
import ./spans { Mentions, find_mentions }

// Each undefined reference that's reported has a copy of its chunk's name.
const max_name_bytes = 1000

pub type Entry = piece(Piece) | step(name: Text, place: Place)

// A block that defines a chunk, adds to one or replaces one. Its place is its header's.
pub data Piece { name: Text, operator: Operator, place: Place, lines: List<Line> }

pub data Line { place: Place, content: Content }

type Reader { name: Str, lines: List<Str> }

// A fenced block, with the positions of its fences. `first` is that of its first line that isn't
// blank, or of its closing fence if there's none.
type Block { fence: Fence, kind: BlockKind, opening: Size, first: Size, closing: Size }

// Only a chunk has a header. An example is a block of Markdown, which may show the notation.
type BlockKind = chunk(Header) | example | illustration

// A CR alone is refused first. Any other fault is in the earliest line of prose or block that has
// one, and read_prose and check_block give the order within those.
pub fn read_entries(document: Document) -> List<Entry> fails InvalidDocument {
  spec lines = document.text.lines()

  // Nothing that looks like a chunk or a step is passed over, unless the document is refused.
  claim if succeeds { misses_nothing(result, lines, lines.size) }
  claim if succeeds {
    opening_before(lines, lines.size) is none and is_uninterrupted(lines, lines.size)
  }

  // A block that has a label, or a header in quotes on its fence, is a piece, unless it's an
  // example.
  claim if succeeds { has_meant_chunks(result, lines, lines.size) }

  // Each entry says what the document does at its place, and they're in the document's order.
  claim if succeeds {
    every entry in result { is_as_written(entry, document.name, lines) }
  }

  claim if succeeds { are_in_order(result) }

  claim if succeeds {
    every entry in result {
      if entry is :piece(piece) { piece.name.size <= 1000 }
    }
  }

  // What's read as one line is one line to Markdown too.
  claim if succeeds {
    every line in lines { not line.has('\r') }
  }

  reader = Reader { name: document.name, lines: document.text.lines() }
  reader.check_line_endings()

  mentions = find_mentions(reader.lines)
  var entries = List<Entry>(), at = 0
  while at < reader.lines.size {
    invariant 0 <= at <= lines.size and opening_before(lines, at) is none
    invariant misses_nothing(entries, lines, at)
    invariant is_uninterrupted(lines, at)
    invariant has_meant_chunks(entries, lines, at)
    invariant every entry in entries { is_as_written(entry, document.name, lines) }
    invariant every entry in entries { line_of(entry) <= at }
    invariant are_in_order(entries)

    if parse_fence(reader.lines[at]) is some(fence) {
      block = reader.check_block(fence, at)
      proof block_lasts(lines, block.fence, at, block.closing)
      at = block.closing + 1
      if reader.read_piece(block) is some(piece) { entries.push(:piece(piece)) }
    } else {
      if reader.read_prose(at, mentions) is some(name) {
        entries.push(:step(name, reader.place(at)))
      }

      at += 1
    }
  }

  entries
}

// A CR alone ends a line in Markdown, but not here. So code could miss its indentation, and a whole
// chunk could hide in one line.
fn Reader.check_line_endings(self) {
  if @lines.find_where(line => line.has('\r')) is some(at) { fail @invalid(at, :lone_cr) }
}

// Returns the name of the step that this line begins, if any.
fn Reader.read_prose(self, at: Int, mentions: Mentions) -> Text? {
  proved require identical(mentions, find_mentions(@lines))

  claim if succeeds { result == parse_marker(@lines[at]) }
  claim if succeeds and result is none {
    not is_meant_as_marker(@lines, at) and not is_stray_header(@lines[at])
  }

  line = @lines[at]
  if parse_marker(line) is some(name) { return name }

  // Ignoring a mistyped marker would put its step's code into the step before.
  if resembles_marker_at(@lines, at, mentions) { fail @invalid(at, :malformed_step) }

  // A stray header usually means that a fence is missing. Ignoring it would lose the chunk's code.
  if parse_header(without_markup(line)) is not none { fail @invalid(at, :misplaced_header) }
  none
}

// Returns the block that a fence opens, unless its code could be lost or misread. Every refusal of
// a block is here, and the first that applies is the one that's reported.
fn Reader.check_block(self, take fence: Fence, opening: Size) -> Block {
  proved require opening < @lines.size and parse_fence(@lines[opening]) == fence

  claim if succeeds {
    result.fence == old fence and ends_at(@lines, result.fence, opening, result.closing)
  }

  // A block is a chunk if anything in it, on its fence or above it says so.
  claim if succeeds {
    every at in opening + 1..result.closing {
      if is_meant_as_header(@lines, result.fence, opening + 1, result.closing, at) {
        result.kind is :chunk(_) and result.first == at
      }
    }
  }

  claim if succeeds and is_meant_as_chunk(@lines, opening) { result.kind is :chunk(_) }

  claim if succeeds {
    every at in opening + 1..result.closing { not result.fence.is_interrupted_by(@lines[at]) }
  }

  claim if succeeds and result.kind is :chunk(header) {
    opening < result.first < result.closing
      and parse_header(@lines[result.first]) == header
      and header.name.size <= max_name_bytes
  }

  // The opening fence can't share its line with a header or a marker.
  if ends_with_header(@lines[opening]) { fail @invalid(opening, :misplaced_header) }
  if resembles_marker(@lines[opening]) { fail @invalid(opening, :malformed_step) }

  // Markdown would end the block with the document, but that would put prose into the code.
  block = @find_block(fence, opening) else fail @invalid(opening, :unclosed_block)

  // The first line has to be a good header, or else nothing like one.
  if block.kind is :chunk(header) {
    if fault_in_name(header.name) is some(reason) { fail @invalid(block.first, reason) }
  } else if @has_mistyped_header(block) {
    fail @invalid(block.first, :malformed_header)
  }

  // A block that has lost its closing fence runs on to a later block's, and swallows the chunks and
  // markers on its way.
  if @late_header(block) is some(at) { fail @invalid(at, :misplaced_header) }
  if @is_interrupted(block) { fail @invalid(opening, :unclosed_block) }

  // If a block has no header, then a label above it was meant as one, and so was one in quotes on
  // its fence.
  if block.kind is :illustration {
    if @label_above(opening) is some(at) { fail @invalid(at, :misplaced_header) }
    if has_header_in_quotes(@lines[opening]) { fail @invalid(opening, :misplaced_header) }
  }

  block
}

// Returns none if the block is never closed.
fn Reader.find_block(self, take fence: Fence, opening: Size) -> Block? {
  claim if result is some(block) { ends_at(@lines, old fence, opening, block.closing) }

  start = opening + 1
  closing = start + try @lines[start..].find_where(line => fence.is_closed_by(line))
  blanks = @lines[start..closing].find_where(line => not line.is_blank()) else (closing - start)
  first = start + blanks
  kind: BlockKind = if first < closing and parse_header(@lines[first]) is some(header) {
    :chunk(header)
  } else if fence.is_example() {
    :example
  } else {
    :illustration
  }

  Block { fence, kind, opening, first, closing }
}

fn fault_in_name(name: Str) -> Reason? {
  if name.size > max_name_bytes { return :name_too_long(max_name_bytes) }
  path = try path_in(name)
  if is_safe_path(path) { none } else { :unsafe_path(path) }
}

// Whether a block that has no header begins with something that was meant as one. An example may
// begin with a line that only ends with a header.
fn Reader.has_mistyped_header(self, block: Block) -> Bool {
  spec has_more = any at in block.first + 1..block.closing { not @lines[at].is_blank() }

  claim if block.first < block.closing and not result {
    not resembles_header(@lines[block.first])
      and not (lacks_operator(@lines[block.first]) and has_more)
  }

  claim if block.first < block.closing and not result and block.kind is not :example {
    not ends_with_header(@lines[block.first]) and not ends_with_template_header(@lines[block.first])
  }

  if block.first >= block.closing { return false }
  line = @lines[block.first]
  has_code = @lines[block.first + 1..block.closing].any(later => not later.is_blank())
  if resembles_header(line) or (lacks_operator(line) and has_code) { return true }
  block.kind is not :example and (ends_with_header(line) or ends_with_template_header(line))
}

// Returns the position of a header that's below the block's first line, unless it's in an example.
fn Reader.late_header(self, block: Block) -> Int? {
  claim if result is none and block.kind is not :example {
    every at in block.first + 1..block.closing { parse_header(@lines[at]) is none }
  }

  if block.kind is :example { return none }
  for at in block.first + 1..block.closing {
    if parse_header(@lines[at]) is not none { return at }
  }

  none
}

fn Reader.is_interrupted(self, block: Block) -> Bool {
  @lines[block.opening + 1..block.closing].any(line => block.fence.is_interrupted_by(line))
}

fn Reader.label_above(self, opening: Size) -> Int? {
  last = try @lines[..opening].find_last_where(line => not line.is_blank())
  if is_label(@lines[last]) { return last }
  if last > 0 and is_underline(@lines[last]) and is_label(@lines[last - 1]) {
    last - 1
  } else {
    none
  }
}

fn is_label(line: Str) -> Bool { is_header_in_backticks(line) and parse_marker(line) is none }

// Returns none if the block isn't a chunk.
fn Reader.read_piece(self, take block: Block) -> Piece? {
  spec given = old block

  claim (result is not none) == (given.kind is :chunk(_))
  claim if result is some(piece)
      and given.kind is :chunk(header)
      and given.first < given.closing < @lines.size
      and parse_header(@lines[given.first]) == header {
    piece.place.line == given.first + 1
      and piece.place.line + piece.lines.size == given.closing
      and has_lines_of_block(piece, @name, @lines, given.fence)
  }

  Block { fence, kind, first, closing, .. } = take block
  :chunk(header) = take kind else return none
  var lines = List<Line>()
  for at in first + 1..closing {
    // Each line so far was read as it's written.
    invariant lines.size == at - first - 1
    invariant every i, line in lines { is_line_at(line, @name, @lines, fence, first + 1 + i) }

    lines.push(Line { place: @place(at), content: parse_content(fence.without_margin(@lines[at])) })
  }

  Piece { name: take header.name, operator: header.operator, place: @place(first), lines }
}

fn Reader.place(self, at: Int) -> Place { Place { document: @name, line: at + 1 } }

fn Reader.invalid(self, at: Int, reason: Reason) -> InvalidDocument {
  InvalidDocument { place: @place(at), reason }
}

// The claims above are written in terms of these definitions, which are never compiled. Positions
// in `lines` count from 0, and a place's line counts from 1.

// Returns the position of the fence whose block is still open when the line `at` begins.
spec fn opening_before(lines: [Str], at: Int) -> Int? {
  claim if result is some(opening) { 0 <= opening < at <= lines.size }

  if not (0 < at <= lines.size) { return none }
  opening = opening_before(lines, at - 1) else {
    return if parse_fence(lines[at - 1]) is none { none } else { at - 1 }
  }

  if parse_fence(lines[opening]) is some(fence) and fence.is_closed_by(lines[at - 1]) {
    none
  } else {
    opening
  }
}

spec fn ends_at(lines: [Str], fence: Fence, opening: Int, end: Int) -> Bool {
  0 <= opening < end < lines.size
    and fence.is_closed_by(lines[end])
    and every at in opening + 1..end { not fence.is_closed_by(lines[at]) }
}

spec fn is_prose(lines: [Str], at: Int) -> Bool {
  0 <= at < lines.size and opening_before(lines, at) is none and parse_fence(lines[at]) is none
}

// Returns the opening fence and its position, if the line is between two fences.
spec fn block_around(lines: [Str], at: Int) -> (Fence, Int)? {
  opening = try opening_before(lines, at)
  fence = try parse_fence(lines[opening])
  if at < lines.size and not fence.is_closed_by(lines[at]) { (fence, opening) } else { none }
}

spec fn misses_nothing(entries: [Entry], lines: [Str], count: Int) -> Bool {
  every at in 0..count {
    if needs_entry(lines, at) {
      any entry in entries { line_of(entry) == at + 1 }
    }
  }
}

spec fn needs_entry(lines: [Str], at: Int) -> Bool {
  if block_around(lines, at) is some((fence, opening)) {
    any end in at..lines.size {
      ends_at(lines, fence, opening, end) and is_meant_as_header(lines, fence, opening + 1, end, at)
    }
  } else if is_prose(lines, at) {
    is_meant_as_marker(lines, at) or is_stray_header(lines[at])
  } else {
    // No entry is ever on an opening fence's line, so a header or a marker there has to be refused.
    0 <= at < lines.size
      and opening_before(lines, at) is none
      and (ends_with_header(lines[at]) or resembles_marker(lines[at]))
  }
}

spec fn is_meant_as_marker(lines: [Str], at: Int) -> Bool {
  0 <= at < lines.size
    and (parse_marker(lines[at]) is not none
      or resembles_marker_at(lines, at, find_mentions(lines)))
}

spec fn is_stray_header(line: Str) -> Bool { parse_header(without_markup(line)) is not none }

// A block's first line only has to resemble a header. Later ones don't count in a block of
// Markdown.
spec fn is_meant_as_header(lines: [Str], fence: Fence, start: Int, end: Int, at: Int) -> Bool {
  if not (0 <= start <= at < lines.size) or lines[at].is_blank() { return false }
  is_header = parse_header(lines[at]) is not none
  is_markdown = fence.language == "markdown" or fence.language == "md"
  if every earlier in start..at { lines[earlier].is_blank() } {
    has_code = any later in at + 1..min(end, lines.size) { not lines[later].is_blank() }
    is_header
      or resembles_header(lines[at])
      or (lacks_operator(lines[at]) and has_code)
      or ((ends_with_header(lines[at]) or ends_with_template_header(lines[at])) and not is_markdown)
  } else {
    is_header and not is_markdown
  }
}

// Each block that was meant as a chunk, and opens among the first `count` lines, is a piece.
spec fn has_meant_chunks(entries: [Entry], lines: [Str], count: Int) -> Bool {
  every opening in 0..count {
    if opening_before(lines, opening) is none and is_meant_as_chunk(lines, opening) {
      any entry in entries {
        entry is :piece(piece) and opening_before(lines, piece.place.line - 1) == opening
      }
    }
  }
}

// Whether the line is a fence, not for Markdown, that has a header in quotes or is below a label.
spec fn is_meant_as_chunk(lines: [Str], opening: Int) -> Bool {
  0 <= opening < lines.size
    and parse_fence(lines[opening]) is some(fence)
    and fence.language != "markdown"
    and fence.language != "md"
    and (has_header_in_quotes(lines[opening]) or is_below_label(lines, opening))
}

// Only blank lines and the label's underline may come between them.
spec fn is_below_label(lines: [Str], opening: Int) -> Bool {
  opening <= lines.size and any at in 0..opening {
    not lines[at].is_blank()
      and is_header_in_backticks(lines[at])
      and parse_marker(lines[at]) is none
      and every between in at + 1..opening {
        lines[between].is_blank() or (between == at + 1 and is_underline(lines[between]))
      }
  }
}

// No block runs on past the start of another.
spec fn is_uninterrupted(lines: [Str], count: Int) -> Bool {
  every at in 0..count {
    if block_around(lines, at) is some((fence, _)) { not fence.is_interrupted_by(lines[at]) }
  }
}

spec fn is_as_written(entry: Entry, document: Str, lines: [Str]) -> Bool {
  at = line_of(entry) - 1
  match entry {
    :step(name, place) =>
      place.document == document and is_prose(lines, at) and parse_marker(lines[at]) == name
    :piece(piece) => block_around(lines, at) is some((fence, opening))
      and ends_at(lines, fence, opening, at + 1 + piece.lines.size)
      and has_lines_of_block(piece, document, lines, fence)
  }
}

// The piece has the name and the operator of the header at its place, and the lines that follow it.
spec fn has_lines_of_block(piece: Piece, document: Str, lines: [Str], fence: Fence) -> Bool {
  piece.place.document == document
    and 0 < piece.place.line <= lines.size
    and parse_header(lines[piece.place.line - 1]) is some(header)
    and header.name == piece.name
    and header.operator == piece.operator
    and every i, line in piece.lines {
      is_line_at(line, document, lines, fence, piece.place.line + i)
    }
}

spec fn is_line_at(line: Line, document: Str, lines: [Str], fence: Fence, at: Int) -> Bool {
  0 <= at < lines.size
    and line.place.document == document
    and line.place.line == at + 1
    and line.content == parse_content(fence.without_margin(lines[at]))
}

spec fn are_in_order(entries: [Entry]) -> Bool {
  every j in 0..entries.size {
    every i in 0..j { line_of(entries[i]) < line_of(entries[j]) }
  }
}

spec fn line_of(entry: Entry) -> Int {
  match entry {
    :piece(piece) => piece.place.line
    :step(_, place) => place.line
  }
}

proof fn block_lasts(lines: [Str], fence: Fence, opening: Int, end: Int) {
  require ends_at(lines, fence, opening, end)
  require opening_before(lines, opening) is none and parse_fence(lines[opening]) == fence
  claim every at in opening + 1..=end { opening_before(lines, at) == opening }
  claim opening_before(lines, end + 1) is none
}
