// The chunks of one version, and which of them includes which.
import graph { Graph }
import ../syntax/document { Place }
import ../syntax/reader { Line, Piece }
import ../syntax/roots { path_in }
import ./history { gather, lines_at }
import ./meaning { is_defined, lines_of }

// Its place is the header of its definition, or of its latest replacement.
pub data Chunk { place: Place, lines: List<Line> }

// A line of the chunk `parent` that refers to the chunk `name`.
pub data Reference { parent: Text, name: Text, place: Place }

// A chunk that ends up in no file.
pub data Unused { name: Text, place: Place }

// Each reference is to the parent of the next, and the last is to the parent of the first.
pub data Circle { references: List<Reference> }

Reference is Shown {
  fn text(self) -> Text { "<<{@parent}>> includes <<{@name}>> at {@place}" }
}

Circle is Shown {
  fn text(self) -> Text { "chunks include each other: {list_references(@references)}" }
}

pub fn list_references(references: [Reference]) -> Text {
  references.map(reference => "{reference}").join(", ")
}

// A chunk's number is its position in `chunks`.
pub type Outline {
  pub readonly chunks: Map<Text, Chunk>,
  pub readonly innermost_first: List<u32>,  // Each chunk comes after all that it includes.
  is_used: List<Bool>,
  pub readonly pieces: ProofOnly<List<Piece>>,  // What the chunks were made from.
}
  claim are_chunks_of(@chunks, @pieces)

pub fn Outline.new(pieces: [Piece]) -> Outline fails Circle {
  claim if succeeds { result.pieces == pieces }

  chunks = chunks_in(pieces)
  includes = Graph.filled_by(chunks.size, (edit edges, number) => {
    for reference in references_in(chunks, number) {
      if chunks.position(reference.name) is some(target) { edges.add(target) }
    }
  })

  innermost_first = includes.reverse_toposort() catch cycle { fail circle_of(chunks, cycle.nodes) }
  is_used = includes.descendants(chunks.map((name, _) => path_in(name) is not none))
  Outline { chunks, innermost_first, is_used, pieces: proof_only(pieces) }
}

fn chunks_in(pieces: [Piece]) -> Map<Text, Chunk> {
  claim are_chunks_of(result, pieces)

  gathered = gather(pieces)
  var chunks = Map<Text, Chunk>()
  for name, positions in gathered {
    // These only make the proof quicker.
    invariant chunks.size + _rest.size() <= gathered.size
    invariant every done, _ in gathered { _rest.has(done) or chunks.has(done) }
    invariant every done, chunk in chunks {
      is_defined(pieces, done) and chunk.lines == lines_of(pieces, done)
    }

    lines = positions.flat_map(at => pieces[at].lines)
    prove lines == lines_at(pieces, positions)
    chunks[name] = Chunk { place: pieces[positions[0]].place, lines }
  }

  chunks
}

pub fn Outline.unused(self) -> List<Unused> {
  var unused = List<Unused>()
  for number, is_used in @is_used {
    if is_used { continue }
    unused.push(Unused { name: @chunks.key_at(number), place: @chunks.value_at(number).place })
  }

  unused
}

// Returns every reference to a chunk that isn't defined, even from a chunk that's unused.
pub fn Outline.undefined(self) -> List<Reference> {
  var references = List<Reference>()
  for number in 0..@chunks.size { references.append(references_in(@chunks, number)) }
  references.retain(reference => not @chunks.has(reference.name))
  references
}

// Returns the undefined references that would leave a gap in a file.
pub fn Outline.gaps(self) -> List<Reference> {
  @undefined().filter(reference => {
    @is_used[@chunks.position(reference.parent) else panic("a reference is in a chunk")]
  })
}

fn references_in(chunks: Map<Text, Chunk>, number: Int) -> List<Reference> {
  chunks.value_at(number).lines.filter_map(line => {
    :reference(_, name) = line.content else return none
    Reference { parent: chunks.key_at(number), name, place: line.place }
  })
}

fn circle_of(chunks: Map<Text, Chunk>, cycle: [u32]) -> Circle {
  var references = List<Reference>()
  for at, number in cycle {
    next = chunks.key_at(cycle[(at + 1) % cycle.size])
    references.push(
      references_in(chunks, number).first_where(each => each.name == next)
        else panic("every edge comes from a reference")
    )
  }

  Circle { references }
}

// The claims above are written in terms of these definitions, which are never compiled.

pub spec fn are_chunks_of(chunks: Map<Text, Chunk>, pieces: [Piece]) -> Bool {
  chunks.size <= pieces.size
    and (every piece in pieces { chunks.has(piece.name) })
    and every name, chunk in chunks {
      is_defined(pieces, name) and chunk.lines == lines_of(pieces, name)
    }
}
