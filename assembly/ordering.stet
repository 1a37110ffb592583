// Puts each chunk after all that it includes, or else finds a circle. The package graph can do that
// too, but it claims nothing about the circles that it finds.
import ../syntax/reader { Line }
import ./chunk { Chunk, Circle, Reference, target_of }
import ./meaning { has_no_repeats, is_closed, is_made_by, next_around }

type Visit = unseen | open(depth: Size) | done(rank: Size)

// The search has got as far as this line of this chunk.
type Frame { chunk: Size, line: Size }

// Returns the chunks' numbers. This keeps its own stack, so that they can nest to any depth.
pub fn sort_innermost_first(chunks: Map<Text, Chunk>) -> List<Size> fails Circle {
  claim if succeeds { is_innermost_first(result, chunks) }
  claim if fails circle { is_circle_in(circle.references, chunks) }
  claim terminates

  var visits = List.filled(chunks.size, Visit.unseen), order = List<Size>()
  for start in 0..chunks.size {
    invariant is_sound(chunks, visits, order, [])
    invariant every number in 0..start { visits[number] is :done(_) }

    if visits[start] is not :unseen { continue }
    visits[start] = :open(0)
    var path: List<Frame> = [Frame { chunk: start, line: 0 }]
    while not path.is_empty() {
      invariant is_sound(chunks, visits, order, path)
      invariant every number in 0..=start { visits[number] is not :unseen }
      decreases (visits.count(visit => visit is :unseen), path.size, lines_left(chunks, path))

      top = path[path.size - 1]
      line = chunks.value_at(top.chunk).lines.get(top.line) else {
        visits[top.chunk] = :done(order.size)
        order.push(top.chunk)
        path.truncate(path.size - 1)
        continue
      }

      if target_of(chunks, line) is some(target) and visits[target] is not :done(_) {
        if visits[target] is :open(depth) { fail circle_along(chunks, path[depth..]) }
        visits[target] = :open(path.size)
        path.push(Frame { chunk: target, line: 0 })
      } else {
        path[path.size - 1].line += 1
      }
    }
  }

  order
}

fn circle_along(chunks: Map<Text, Chunk>, frames: [Frame]) -> Circle {
  proved require frames.size > 0 and every frame in frames { frame.chunk < chunks.size }
  proved require every at, frame in frames {
    leads_to(chunks, frame, frames[next_around(at, frames.size)].chunk)
  }

  proved require every j in 0..frames.size {
    every i in 0..j { frames[i].chunk != frames[j].chunk }
  }

  claim is_circle_in(result.references, chunks)

  var references = List<Reference>()
  for at, frame in frames {
    invariant references.size == at
    invariant every i, reference in references {
      reference.parent == chunks.key_at(frames[i].chunk)
        and reference.name == chunks.key_at(frames[next_around(i, frames.size)].chunk)
        and is_reference_in(reference, chunks)
    }

    line = chunks.value_at(frame.chunk).lines[frame.line]
    :reference(_, name) = line.content else panic("the search only follows references")
    references.push(Reference { parent: chunks.key_at(frame.chunk), name, place: line.place })
  }

  Circle { references }
}

// The claims above are written in terms of these definitions, which are never compiled.

// Every chunk is there once, after those that it refers to.
pub spec fn is_innermost_first(order: [Size], chunks: Map<Text, Chunk>) -> Bool {
  order.size == chunks.size
    and (every number in 0..chunks.size { order.has(number) })
    and (every j in 0..order.size {
      every i in 0..j { order[i] != order[j] }
    })
    and every at, number in order {
      number < chunks.size and every line in chunks.value_at(number).lines {
        if target_of(chunks, line) is some(target) {
          any earlier in 0..at { order[earlier] == target }
        }
      }
    }
}

pub spec fn is_circle_in(references: [Reference], chunks: Map<Text, Chunk>) -> Bool {
  is_closed(references)
    and has_no_repeats(references)
    and every reference in references { is_reference_in(reference, chunks) }
}

pub spec fn is_reference_in(reference: Reference, chunks: Map<Text, Chunk>) -> Bool {
  chunks.get(reference.parent) is some(chunk)
    and any line in chunk.lines { is_made_by(reference, line) }
}

// What the search knows so far.
spec fn is_sound(chunks: Map<Text, Chunk>, visits: [Visit], order: [Size], path: [Frame]) -> Bool {
  visits.size == chunks.size
    and order.size == visits.count(visit => visit is :done(_))
    and (every number, visit in visits {
      match visit {
        :unseen => true
        :open(depth) => depth < path.size and path[depth].chunk == number
        :done(rank) => rank < order.size and order[rank] == number
      }
    })
    and (every rank, number in order {
      number < chunks.size
        and visits[number] is :done(own)
        and own == rank
        and every line in chunks.value_at(number).lines { is_settled(chunks, visits, line, rank) }
    })
    and (every depth, frame in path {
      frame.chunk < chunks.size
        and visits[frame.chunk] is :open(own)
        and own == depth
        and frame.line <= chunks.value_at(frame.chunk).lines.size
        and every at in 0..frame.line {
          is_settled(chunks, visits, chunks.value_at(frame.chunk).lines[at], order.size)
        }
    })
    and every depth in 1..path.size { leads_to(chunks, path[depth - 1], path[depth].chunk) }
}

// Any chunk that the line refers to is among the first `count` in the order.
spec fn is_settled(chunks: Map<Text, Chunk>, visits: [Visit], line: Line, count: Int) -> Bool {
  if target_of(chunks, line) is some(target) {
    visits.get(target) is some(:done(rank)) and rank < count
  } else {
    true
  }
}

spec fn leads_to(chunks: Map<Text, Chunk>, frame: Frame, target: Int) -> Bool {
  frame.chunk < chunks.size
    and chunks.value_at(frame.chunk).lines.get(frame.line) is some(line)
    and target_of(chunks, line) == target
}

spec fn lines_left(chunks: Map<Text, Chunk>, path: [Frame]) -> Int {
  top = path.last() else return 0
  if top.chunk < chunks.size { chunks.value_at(top.chunk).lines.size - top.line } else { 0 }
}
