// Writes edits into the blocks of a document, and leaves the rest of it as it is.
import ./document { Document, Place }
import ./fence { parse_fence }
import ./notation { escaped }
import ./reader { Piece }

// Whether a line of a block goes, and the code that's written below it or in its place.
pub data Edit { is_removed: Bool = false, added: List<Text> = [] }

// Only a line of code is removed, but code can be added below a header or a reference too.
pub type Edits = Map<Place, Edit>

pub fn is_edited(piece: Piece, edits: Edits) -> Bool {
  edits.has(piece.place) or piece.lines.any(line => edits.has(line.place))
}

// Returns the document with its edits made in the given pieces, which were read from it.
pub fn rewritten(document: Document, pieces: [Piece], edits: Edits) -> Document {
  Document { name: document.name, text: rewritten_lines(document.text, pieces, edits).join("") }
}

// Returns what takes the place of each line and its ending, which may be several lines or none.
fn rewritten_lines(text: Str, pieces: [Piece], edits: Edits) -> List<Text> {
  spec original = text.split_inclusive('\n')

  // The prose, the other blocks and the lines that aren't edited keep every byte.
  claim result.size == original.size and every at in 0..original.size {
    result[at] == original[at] or any piece in pieces { may_touch(piece, edits, text.lines(), at) }
  }

  lines = text.lines()
  var texts = text.split_inclusive('\n').map(line => copy line)
  for piece in pieces { rewrite_block(edit texts, lines, piece, edits) }
  texts
}

fn rewrite_block(edit texts: List<Text>, lines: [Str], piece: Piece, edits: Edits) {
  claim texts.size == (old texts).size and every at in 0..texts.size {
    texts[at] == (old texts)[at] or may_touch(piece, edits, lines, at)
  }

  header = piece.place.line - 1
  closing = header + piece.lines.size + 1
  opening = lines[..header].find_last_where(line => not line.is_blank())
    else panic("only blank lines come between a header and its fence")
  fence = parse_fence(lines[opening]) else panic("a piece's block begins with a fence")
  ending = if texts[header].ends_with("\r\n") { "\r\n" } else { "\n" }

  var fence_size = 0
  for at in header..closing {
    line_edit = edits.get(Place { document: piece.place.document, line: at + 1 }) else continue
    if line_edit.is_removed { texts[at].clear() }
    for code in line_edit.added {
      line = fence.with_margin(escaped(code))
      fence_size = max(fence_size, fence.size_to_hold(line))
      texts[at].add(line + ending)
    }
  }

  texts[opening] = fence.lengthened(texts[opening], fence_size)
  texts[closing] = fence.lengthened(texts[closing], fence_size)
}

// The claims above are written in terms of this definition, which is never compiled.

// Whether the line at this position is one of the block's fences, or is in it and has an edit.
spec fn may_touch(piece: Piece, edits: Edits, lines: [Str], at: Int) -> Bool {
  header = piece.place.line - 1
  closing = header + piece.lines.size + 1
  is_opening = 0 <= at < header <= lines.size
    and parse_fence(lines[at]) is not none
    and every between in at + 1..header { lines[between].is_blank() }
  has_edit = any place, _ in edits {
    place.document == piece.place.document and place.line == at + 1
  }

  is_opening or at == closing or (header <= at < closing and has_edit)
}
