// The chunks of one version, and which of them includes which.
import graph { Graph }
import ../syntax/document { Place }
import ../syntax/reader { Line, Piece }
import ../syntax/roots { path_in }
import ./chunk { Chunk, Circle, Reference, are_chunks_of, chunks_in, references_in }
import ./meaning { has_circle, is_circle, is_defined, is_real, lines_of }
import ./ordering { is_innermost_first, sort_innermost_first }

// A chunk that ends up in no file.
pub data Unused { name: Text, place: Place }

// A chunk's number is its position in `chunks`.
pub type Outline {
  pub readonly chunks: Map<Text, Chunk>,
  pub readonly innermost_first: List<Size>,  // Each chunk comes after all that it includes.
  is_used: List<Bool>,
  pub readonly pieces: ProofOnly<List<Piece>>,  // What the chunks were made from.
}
  claim are_chunks_of(@chunks, @pieces)
  claim is_innermost_first(@innermost_first, @chunks)

pub fn Outline.new(pieces: [Piece]) -> Outline fails Circle {
  claim if succeeds { result.pieces == pieces }
  claim fails == has_circle(pieces)
  claim if fails circle { is_circle(circle.references, pieces) }

  chunks = chunks_in(pieces)
  innermost_first = sort_innermost_first(chunks)
  includes = Graph.filled_by(chunks.size, (edit edges, number) => {
    for reference in references_in(chunks, number) {
      if chunks.position(reference.name) is some(target) { edges.add(target) }
    }
  })

  is_used = includes.descendants(chunks.map((name, _) => path_in(name) is not none))
  outline = Outline { chunks, innermost_first, is_used, pieces: proof_only(pieces) }
  prove every circle: Circle { not is_circle(circle.references, pieces) } by {
    order_rules_out_circles(outline, circle.references)
  }

  outline
}

pub fn Outline.unused(self) -> List<Unused> {
  var unused = List<Unused>()
  for number, is_used in @is_used {
    if is_used { continue }
    unused.push(Unused { name: @chunks.key_at(number), place: @chunks.value_at(number).place })
  }

  unused
}

// Returns every reference to a chunk that isn't defined, even from a chunk that's unused.
pub fn Outline.undefined(self) -> List<Reference> {
  var references = List<Reference>()
  for number in 0..@chunks.size { references.append(references_in(@chunks, number)) }
  references.retain(reference => not @chunks.has(reference.name))
  references
}

// Returns the undefined references that would leave a gap in a file.
pub fn Outline.gaps(self) -> List<Reference> {
  @undefined().filter(reference => {
    @is_used[@chunks.position(reference.parent) else panic("a reference is in a chunk")]
  })
}

// The rest is only for proofs.

// A chunk's position in `innermost_first`, or -1 if it isn't defined.
pub spec fn Outline.rank_of(self, name: Text) -> Int {
  claim -1 <= result < @pieces.size and (result >= 0) == is_defined(@pieces, name)

  number = @chunks.position(name) else return -1
  @innermost_first.find(number) else -1
}

pub proof fn references_lead_inward(outline: Outline, parent: Text, line: Line) {
  require lines_of(outline.pieces, parent).has(line)

  claim if line.content is :reference(_, name) { outline.rank_of(name) < outline.rank_of(parent) }
}

proof fn order_rules_out_circles(outline: Outline, references: [Reference]) {
  claim not is_circle(references, outline.pieces)

  if is_circle(references, outline.pieces) {
    chains_lead_inward(outline, references, references.size - 1)
  }
}

proof fn chains_lead_inward(outline: Outline, references: [Reference], at: Int) {
  require is_circle(references, outline.pieces) and 0 <= at < references.size
  decreases at

  claim outline.rank_of(references[at].name) < outline.rank_of(references[0].parent)

  if at > 0 { chains_lead_inward(outline, references, at - 1) }
  prove is_real(references[at], outline.pieces)
  prove every line in lines_of(outline.pieces, references[at].parent) {
    if line.content is :reference(_, name) {
      outline.rank_of(name) < outline.rank_of(references[at].parent)
    }
  } by {
    references_lead_inward(outline, references[at].parent, line)
  }
}
