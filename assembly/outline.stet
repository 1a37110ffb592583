// The chunks of one version, and which of them includes which.
import ../syntax/document { Place }
import ../syntax/reader { Line, Piece }
import ../syntax/roots { path_in }
import ./chunk { Chunk, Circle, Reference, are_chunks_of, chunks_in, target_of, undefined_in }
import ./meaning {
  has_circle, is_circle, is_defined, is_root, is_undefined, lines_of, output_of, output_of_line,
  output_to_depth, refers_to,
}
import ./ordering { is_innermost_first, sort_innermost_first }

// A chunk that ends up in no file.
pub data Unused { name: Text, place: Place }

// A chunk's number is its position in `chunks`.
pub type Outline {
  pub readonly chunks: Map<Text, Chunk>,
  pub readonly innermost_first: List<Size>,  // Each chunk comes after all that it includes.
  is_used: List<Bool>,
  pub readonly pieces: ProofOnly<List<Piece>>,  // What the chunks were made from.
}
  claim are_chunks_of(@chunks, @pieces)
  claim is_innermost_first(@innermost_first, @chunks)
  claim are_used(@is_used, @chunks)

pub fn Outline.new(pieces: [Piece]) -> Outline fails Circle {
  claim if succeeds { result.pieces == pieces }
  claim fails == has_circle(pieces)
  claim if fails circle { is_circle(circle.references, pieces) }

  chunks = chunks_in(pieces)
  innermost_first = sort_innermost_first(chunks)
  is_used = find_used(chunks, innermost_first)
  outline = Outline { chunks, innermost_first, is_used, pieces: proof_only(pieces) }
  prove every circle: Circle { not is_circle(circle.references, pieces) } by {
    order_rules_out_circles(outline, circle.references)
  }

  outline
}

// Whether each chunk ends up in a file. One pass does it, since a chunk's turn comes after those
// of all that include it.
fn find_used(chunks: Map<Text, Chunk>, innermost_first: [Size]) -> List<Bool> {
  proved require is_innermost_first(innermost_first, chunks)

  claim are_used(result, chunks)

  var is_used = List.filled_by(chunks.size, number => path_in(chunks.key_at(number)) is not none)
  for at, number in reverse innermost_first {
    // No chunk is marked without cause, and those that have had their turn have passed theirs on.
    invariant has_only_used(is_used, chunks)
    invariant every done in at..innermost_first.size {
      passes_on_use(is_used, chunks, innermost_first[done])
    }

    if not is_used[number] { continue }
    lines = chunks.value_at(number).lines
    for count, line in lines {
      invariant has_only_used(is_used, chunks) and is_used[number]
      invariant every done in at + 1..innermost_first.size {
        passes_on_use(is_used, chunks, innermost_first[done])
      }

      invariant every earlier in lines[..count] {
        if target_of(chunks, earlier) is some(target) { is_used[target] }
      }

      if target_of(chunks, line) is some(target) { is_used[target] = true }
    }
  }

  is_used
}

pub fn Outline.unused(self) -> List<Unused> {
  claim every chunk in result { is_defined(@pieces, chunk.name) and not @uses(chunk.name) }
  claim every piece in @pieces {
    @uses(piece.name) or any chunk in result { chunk.name == piece.name }
  }

  var unused = List<Unused>()
  for number, is_used in @is_used {
    if is_used { continue }
    unused.push(Unused { name: @chunks.key_at(number), place: @chunks.value_at(number).place })
  }

  unused
}

// Returns every reference to a chunk that isn't defined, even from a chunk that's unused.
pub fn Outline.undefined(self) -> List<Reference> {
  claim every reference: Reference { result.has(reference) == is_undefined(reference, @pieces) }

  @list_undefined(is_only_used: false)
}

// Returns the undefined references that would leave a gap in a file.
pub fn Outline.gaps(self) -> List<Reference> {
  claim every reference: Reference { result.has(reference) == @is_gap(reference) }

  @list_undefined(is_only_used: true)
}

// Each Reference has a copy of its parent's name, so only those that are wanted are made.
fn Outline.list_undefined(self, is_only_used: Bool) -> List<Reference> {
  claim every reference: Reference {
    result.has(reference)
      == (is_undefined(reference, @pieces) and (@uses(reference.parent) or not is_only_used))
  }

  var references = List<Reference>()
  for number, is_used in @is_used {
    invariant every reference: Reference {
      references.has(reference)
        == (is_undefined(reference, @pieces)
          and (@uses(reference.parent) or not is_only_used)
          and @chunks.position(reference.parent) is some(at)
          and at < number)
    }

    if is_used or not is_only_used { references.append(undefined_in(@chunks, number)) }
  }

  references
}

// The rest is only for proofs.

pub spec fn Outline.uses(self, name: Text) -> Bool {
  @chunks.position(name) is some(number) and @is_used[number]
}

pub spec fn Outline.is_gap(self, reference: Reference) -> Bool {
  is_undefined(reference, @pieces) and @uses(reference.parent)
}

// A chunk is used just when it's a root, or a chunk that's used refers to it.
pub proof fn use_spreads_from_roots(outline: Outline, name: Text) {
  spec pieces = outline.pieces
  spec has_used_parent = any parent in pieces {
    outline.uses(parent.name) and refers_to(pieces, parent.name, name)
  }

  claim outline.uses(name) == (is_defined(pieces, name) and (is_root(name) or has_used_parent))
}

spec fn are_used(is_used: [Bool], chunks: Map<Text, Chunk>) -> Bool {
  has_only_used(is_used, chunks)
    and every number in 0..chunks.size { passes_on_use(is_used, chunks, number) }
}

// Every root is marked, and any other chunk that's marked is included by one that is.
spec fn has_only_used(is_used: [Bool], chunks: Map<Text, Chunk>) -> Bool {
  is_used.size == chunks.size and every number in 0..chunks.size {
    if is_root(chunks.key_at(number)) {
      is_used[number]
    } else if is_used[number] {
      any parent in 0..chunks.size {
        is_used[parent]
          and any line in chunks.value_at(parent).lines { target_of(chunks, line) == number }
      }
    }
  }
}

spec fn passes_on_use(is_used: [Bool], chunks: Map<Text, Chunk>, parent: Int) -> Bool {
  0 <= parent < chunks.size == is_used.size and every line in chunks.value_at(parent).lines {
    if is_used[parent] and target_of(chunks, line) is some(target) { is_used[target] }
  }
}

// A chunk's position in `innermost_first`, or -1 if it isn't defined.
pub spec fn Outline.rank_of(self, name: Text) -> Int {
  claim -1 <= result < @pieces.size and (result >= 0) == is_defined(@pieces, name)

  number = @chunks.position(name) else return -1
  @innermost_first.find(number) else -1
}

pub proof fn references_lead_inward(outline: Outline, parent: Text, line: Line) {
  require lines_of(outline.pieces, parent).has(line)

  claim if line.content is :reference(_, name) { outline.rank_of(name) < outline.rank_of(parent) }
}

proof fn order_rules_out_circles(outline: Outline, references: [Reference]) {
  claim not is_circle(references, outline.pieces)

  if is_circle(references, outline.pieces) {
    chains_lead_inward(outline, references, references.size - 1)
  }
}

proof fn chains_lead_inward(outline: Outline, references: [Reference], at: Int) {
  require is_circle(references, outline.pieces) and 0 <= at < references.size
  decreases at

  claim outline.rank_of(references[at].name) < outline.rank_of(references[0].parent)

  if at > 0 { chains_lead_inward(outline, references, at - 1) }

  // Each reference leads to a lower rank, so the last can't lead back to the first.
  prove every line in lines_of(outline.pieces, references[at].parent) {
    if line.content is :reference(_, name) {
      outline.rank_of(name) < outline.rank_of(references[at].parent)
    }
  } by {
    references_lead_inward(outline, references[at].parent, line)
  }
}

// A chunk's output is that of each of its lines in turn, where a reference's is the whole output of
// its chunk, indented.
pub proof fn output_unfolds(outline: Outline, name: Text) {
  spec pieces = outline.pieces

  claim output_of(pieces, name)
    == lines_of(pieces, name).flat_map(line => output_of_line(pieces, line, pieces.size))

  depth_is_enough(outline, name, pieces.size)
}

proof fn depth_is_enough(outline: Outline, name: Text, depth: Int) {
  spec pieces = outline.pieces
  spec lines = lines_of(pieces, name)

  require depth > outline.rank_of(name)
  decreases depth

  claim output_to_depth(pieces, name, depth) == output_to_depth(pieces, name, depth + 1)

  if depth <= 0 { return }
  prove every line in lines {
    output_of_line(pieces, line, depth - 1) == output_of_line(pieces, line, depth)
  } by {
    references_lead_inward(outline, name, line)
    if line.content is :reference(_, inner) { depth_is_enough(outline, inner, depth - 1) }
  }
}
