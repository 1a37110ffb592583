// A version's chunks, each with the lines of all its pieces, and the references between them.
import ../syntax/document { Place }
import ../syntax/reader { Line, Piece }
import ./history { gather, lines_at }
import ./meaning { is_defined, is_made_by, lines_of }

// Its place is the header of its definition, or of its latest replacement.
pub data Chunk { place: Place, lines: List<Line> }

// A line of the chunk `parent` that refers to the chunk `name`.
pub data Reference { parent: Text, name: Text, place: Place }

// Each reference is to the parent of the next, and the last is to the parent of the first.
pub data Circle { references: List<Reference> }

Reference is Shown {
  fn text(self) -> Text { "<<{@parent}>> includes <<{@name}>> at {@place}" }
}

Circle is Shown {
  fn text(self) -> Text { "chunks include each other: {list_references(@references)}" }
}

pub fn list_references(references: [Reference]) -> Text {
  references.map(reference => "{reference}").join(", ")
}

pub fn chunks_in(pieces: [Piece]) -> Map<Text, Chunk> {
  claim are_chunks_of(result, pieces)

  gathered = gather(pieces)
  var chunks = Map<Text, Chunk>()
  for name, positions in gathered {
    // These only make the proof quicker.
    invariant chunks.size + _rest.size() <= gathered.size
    invariant every done, _ in gathered { _rest.has(done) or chunks.has(done) }

    lines = positions.flat_map(at => pieces[at].lines)
    prove lines == lines_at(pieces, positions)
    chunks[name] = Chunk { place: pieces[positions[0]].place, lines }
  }

  chunks
}

// Returns the number of the chunk that a line refers to, if it's a reference and that's defined.
pub fn target_of(chunks: Map<Text, Chunk>, line: Line) -> Size? {
  :reference(_, name) = line.content else return none
  chunks.position(name)
}

// Returns a chunk's references to chunks that aren't defined.
pub fn undefined_in(chunks: Map<Text, Chunk>, number: Int) -> List<Reference> {
  claim every reference: Reference {
    result.has(reference)
      == (reference.parent == chunks.key_at(number)
        and not chunks.has(reference.name)
        and any line in chunks.value_at(number).lines { is_made_by(reference, line) })
  }

  chunks.value_at(number).lines.filter_map(line => {
    :reference(_, name) = line.content else return none
    if chunks.has(name) { return none }
    Reference { parent: chunks.key_at(number), name, place: line.place }
  })
}

// The claims above are written in terms of these definitions, which are never compiled.

pub spec fn are_chunks_of(chunks: Map<Text, Chunk>, pieces: [Piece]) -> Bool {
  chunks.size <= pieces.size
    and (every piece in pieces { chunks.has(piece.name) })
    and every name, chunk in chunks {
      is_defined(pieces, name) and chunk.lines == lines_of(pieces, name)
    }
}
