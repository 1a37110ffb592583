// All that the documents say about chunks, in the order that they say it.
import ../syntax/document { Document, InvalidDocument, Place }
import ../syntax/reader { Piece, read_pieces }

pub type History { pub readonly pieces: List<Piece> }

// What's needed to tell whether the next piece makes sense.
type Names {
  defined: Map<Text, Place> = Map(),
  awaited: Map<Text, Place> = Map(),  // These have been added to, and not defined yet.
}

pub fn read_history(documents: [Document]) -> History fails InvalidDocument {
  check_document_names(documents)

  var history = History { pieces: [] }, names = Names {}
  for document in documents {
    for piece in take read_pieces(document) {
      names.record(piece)
      history.pieces.push(piece)
    }
  }

  names.check_none_awaited()
  history
}

// A place names its document, so two with one name would make a source map ambiguous.
fn check_document_names(documents: [Document]) {
  var seen = Set<Text>()
  for document in documents {
    if seen.has(document.name) {
      place = Place { document: document.name, line: 1 }
      fail InvalidDocument { place, reason: :duplicate_document }
    }

    seen.add(document.name)
  }
}

fn Names.record(edit self, piece: Piece) {
  Piece { name, place, operator, .. } = piece
  match operator {
    :define => {
      if @defined.get(name) is some(first) {
        fail InvalidDocument { place, reason: :already_defined(name, first) }
      }

      @defined[name] = place
    }
    :add => if not @defined.has(name) and not @awaited.has(name) { @awaited[name] = place }
    :replace => if not @defined.has(name) {
      fail InvalidDocument { place, reason: :nothing_to_replace(name) }
    }
  }
}

// An addition to a chunk that's never defined most likely has a misspelled name.
fn Names.check_none_awaited(self) {
  for name, place in @awaited {
    if not @defined.has(name) {
      fail InvalidDocument { place, reason: :nothing_to_add_to(name) }
    }
  }
}

// Returns the positions of the pieces that make up each chunk, in the order of its code.
pub fn gather(pieces: [Piece]) -> Map<Text, List<Int>> {
  var chunks = Map<Text, List<Int>>()
  for at, piece in pieces {
    edit positions = chunks.get_or_insert(piece.name, [])
    match piece.operator {
      :define => positions.insert(0, at)
      :add => positions.push(at)
      :replace => positions = [at]
    }
  }

  chunks
}
