// Writes edits into the blocks of a document, and leaves the rest of it as it is.
import ./document { Document, Place }
import ./fence { parse_fence }
import ./notation { escaped }
import ./reader { Piece }

// Whether a line of a block goes, and the code that's written below it or in its place.
pub data Edit { is_removed: Bool = false, added: List<Text> = [] }

// Only a line of code is removed, but code can be added below a header or a reference too.
pub type Edits = Map<Place, Edit>

pub fn is_edited(piece: Piece, edits: Edits) -> Bool {
  edits.has(piece.place) or piece.lines.any(line => edits.has(line.place))
}

// Returns the document with its edits made in the given pieces, which were read from it.
pub fn rewritten(document: Document, pieces: [Piece], edits: Edits) -> Document {
  lines = document.text.lines()

  // Each line's bytes, with its ending. An edit can leave several lines in one's place, or none.
  var texts = document.text.split_inclusive('\n').map(line => copy line)
  for piece in pieces { rewrite_block(edit texts, lines, piece, edits) }
  Document { name: document.name, text: texts.join("") }
}

fn rewrite_block(edit texts: List<Text>, lines: [Str], piece: Piece, edits: Edits) {
  header = piece.place.line - 1
  closing = header + piece.lines.size + 1
  opening = lines[..header].find_last_where(line => not line.is_blank())
    else panic("only blank lines come between a header and its fence")
  fence = parse_fence(lines[opening]) else panic("a piece's block begins with a fence")
  ending = if texts[header].ends_with("\r\n") { "\r\n" } else { "\n" }

  var fence_size = 0
  for at in header..closing {
    change = edits.get(Place { document: piece.place.document, line: at + 1 }) else continue
    if change.is_removed { texts[at].clear() }
    for code in change.added {
      line = fence.with_margin(escaped(code))
      fence_size = max(fence_size, fence.size_to_hold(line))
      texts[at].add(line + ending)
    }
  }

  texts[opening] = fence.lengthened(texts[opening], fence_size)
  texts[closing] = fence.lengthened(texts[closing], fence_size)
}
