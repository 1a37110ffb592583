// The chunks of one version, and which of them includes which.
import graph { Graph }
import ../syntax/document { Place }
import ../syntax/reader { Line, Piece }
import ./history { gather }

// Its place is the header of its definition, or of its latest replacement.
pub data Chunk { place: Place, lines: List<Line> }

// A line of the chunk `parent` that refers to the chunk `name`.
pub data Reference { parent: Text, name: Text, place: Place }

// Each reference is to the parent of the next, and the last is to the parent of the first.
pub data Circle { references: List<Reference> }

Reference is Shown {
  fn text(self) -> Text { "<<{@parent}>> includes <<{@name}>> at {@place}" }
}

Circle is Shown {
  fn text(self) -> Text { "chunks include each other: {list_references(@references)}" }
}

fn list_references(references: [Reference]) -> Text {
  references.map(reference => "{reference}").join(", ")
}

// A chunk's number is its position in `chunks`.
pub type Outline {
  pub readonly chunks: Map<Text, Chunk>,
  pub readonly innermost_first: List<u32>,  // Each chunk comes after all that it includes.
}

pub fn Outline.new(pieces: [Piece]) -> Outline fails Circle {
  var chunks = Map<Text, Chunk>()
  for name, positions in gather(pieces) {
    lines = positions.flat_map(at => pieces[at].lines)
    chunks[name] = Chunk { place: pieces[positions[0]].place, lines }
  }

  includes = Graph.filled_by(chunks.size, (edit edges, number) => {
    for reference in references_in(chunks, number) {
      if chunks.position(reference.name) is some(target) { edges.add(target) }
    }
  })

  innermost_first = includes.reverse_toposort() catch cycle { fail circle_of(chunks, cycle.nodes) }
  Outline { chunks, innermost_first }
}

fn references_in(chunks: Map<Text, Chunk>, number: Int) -> List<Reference> {
  chunks.value_at(number).lines.filter_map(line => {
    :reference(_, name) = line.content else return none
    Reference { parent: chunks.key_at(number), name, place: line.place }
  })
}

fn circle_of(chunks: Map<Text, Chunk>, cycle: [u32]) -> Circle {
  var references = List<Reference>()
  for at, number in cycle {
    next = chunks.key_at(cycle[(at + 1) % cycle.size])
    references.push(
      references_in(chunks, number).first_where(each => each.name == next)
        else panic("every edge comes from a reference")
    )
  }

  Circle { references }
}
