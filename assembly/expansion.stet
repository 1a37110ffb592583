// Expands a chunk into text, with the source of each line.
import ../syntax/document { Place }
import ./meaning { OutputLine, indented, sources_of, text_of }

// A line of a chunk. An insertion names its chunk by number.
pub type Part = code(text: Text, source: Place) | insertion(indent: Text, target: Size)

// A chunk can only insert earlier ones, so there's no circle.
pub type LinkedChunks { pub readonly bodies: List<List<Part>> = [] }
  claim has_no_circle(@bodies)

pub data Expansion { text: Text, sources: List<Place> }

// A chunk that's partly written.
type Frame {
  chunk: Size,
  next: Size,
  outer_indent_size: Size,  // The indentation goes back to this size when the chunk ends.
}

pub fn LinkedChunks.new() -> LinkedChunks { LinkedChunks {} }

// Adds a chunk, and returns its number.
pub fn LinkedChunks.add(edit self, take body: List<Part>) -> Size {
  proved require every part in body { @can_insert(part) }

  claim result == (old @bodies).size and @bodies == old @bodies + [old body]
  claim every earlier in 0..result { @output(earlier) == (old self).output(earlier) }
  claim @output(result) == (old body).flat_map(part => (old self).output_of_part(part))

  spec before = self
  spec added = body
  @bodies.push(body)
  prove every earlier in 0..before.bodies.size { @output(earlier) == before.output(earlier) } by {
    later_chunks_change_nothing(before.bodies, added, earlier, 0, [])
  }

  proof new_chunk_joins_its_parts(before, added, 0)
  @bodies.size - 1
}

// Returns none if the text would be longer than max_bytes. This keeps its own stack, so that a
// document can nest chunks to any depth.
pub fn LinkedChunks.expand(self, root: Size, max_bytes: Size) -> Expansion? {
  require root < @bodies.size

  spec wanted = @output(root)

  claim (result is none) == (text_of(wanted).size > max_bytes)
  claim if result is some(expansion) {
    expansion.text.bytes == text_of(wanted) and expansion.sources == sources_of(wanted)
  }

  var text = "", sources = List<Place>(), indent = ""
  var stack: List<Frame> = [Frame { chunk: root, next: 0, outer_indent_size: 0 }]
  while stack.pop() is some(frame) {
    invariant every open in stack { open.chunk < @bodies.size }
    invariant text.size <= max_bytes
    invariant text.bytes + text_of(lines_left(@bodies, stack, indent.bytes)) == text_of(wanted)
    invariant sources + sources_of(lines_left(@bodies, stack, indent.bytes)) == sources_of(wanted)

    part = @bodies[frame.chunk].get(frame.next) else {
      indent.truncate(frame.outer_indent_size)
      continue
    }

    stack.push(Frame { ..frame, next: frame.next + 1 })
    match part {
      :code(code, source) => {
        if text.size + indent.size + code.size + 1 > max_bytes { return none }
        text.add(indent)
        text.add(code)
        text.push('\n')
        sources.push(source)
      }
      :insertion(more, target) => {
        stack.push(Frame { chunk: target, next: 0, outer_indent_size: indent.size })
        indent.add(more)
      }
    }
  }

  Expansion { text, sources }
}

// The claims above are written in terms of these definitions, which are never compiled.

pub spec fn LinkedChunks.output(self, chunk: Int) -> [OutputLine] {
  lines_from(@bodies, chunk, 0, [])
}

pub spec fn LinkedChunks.can_insert(self, part: Part) -> Bool {
  part is not :insertion(_, target) or target < @bodies.size
}

pub spec fn LinkedChunks.output_of_part(self, part: Part) -> [OutputLine] {
  match part {
    :code(code, source) => [OutputLine { text: code.bytes, source }]
    :insertion(indent, target) => indented(@output(target), indent.bytes)
  }
}

spec fn has_no_circle(bodies: [List<Part>]) -> Bool {
  every chunk, body in bodies {
    every part in body {
      if part is :insertion(_, target) { target < chunk }
    }
  }
}

// What a chunk's parts expand to, from the one at `first` on, inside references whose indentation
// adds up to `indent`.
spec fn lines_from(bodies: [List<Part>], chunk: Int, first: Int, indent: [u8]) -> [OutputLine] {
  decreases (chunk, if 0 <= chunk < bodies.size { bodies[chunk].size - first } else { 0 })

  if not (0 <= chunk < bodies.size and 0 <= first < bodies[chunk].size) { return [] }
  rest = lines_from(bodies, chunk, first + 1, indent)
  match bodies[chunk][first] {
    :code(code, source) => [OutputLine { text: indent + code.bytes, source }] + rest
    :insertion(more, target) => {
      if target < chunk { lines_from(bodies, target, 0, indent + more.bytes) + rest } else { rest }
    }
  }
}

// Indenting a reference puts that indentation before every line that it inserts, however deeply
// nested, and changes nothing else.
pub proof fn every_line_is_indented(
  bodies: [List<Part>],
  chunk: Int,
  first: Int,
  outer: [u8],
  inner: [u8],
) {
  decreases (chunk, if 0 <= chunk < bodies.size { bodies[chunk].size - first } else { 0 })

  claim lines_from(bodies, chunk, first, outer + inner)
    == indented(lines_from(bodies, chunk, first, inner), outer)

  if not (0 <= chunk < bodies.size and 0 <= first < bodies[chunk].size) { return }
  every_line_is_indented(bodies, chunk, first + 1, outer, inner)
  if bodies[chunk][first] is :insertion(more, target) and target < chunk {
    every_line_is_indented(bodies, target, 0, outer, inner + more.bytes)
  }
}

// What the chunks on the stack have yet to write.
spec fn lines_left(bodies: [List<Part>], stack: [Frame], indent: [u8]) -> [OutputLine] {
  top = stack.last() else return []
  outer_indent = indent[..min(top.outer_indent_size, indent.size)]
  lines_from(bodies, top.chunk, top.next, indent)
    + lines_left(bodies, stack[..stack.size - 1], outer_indent)
}

proof fn later_chunks_change_nothing(
  bodies: [List<Part>],
  added: List<Part>,
  chunk: Int,
  first: Int,
  indent: [u8],
) {
  require 0 <= chunk < bodies.size
  decreases (chunk, bodies[chunk].size - first)

  claim lines_from(bodies + [added], chunk, first, indent)
    == lines_from(bodies, chunk, first, indent)

  if not (0 <= first < bodies[chunk].size) { return }
  later_chunks_change_nothing(bodies, added, chunk, first + 1, indent)
  if bodies[chunk][first] is :insertion(more, target) and target < chunk {
    later_chunks_change_nothing(bodies, added, target, 0, indent + more.bytes)
  }
}

proof fn new_chunk_joins_its_parts(chunks: LinkedChunks, added: List<Part>, first: Int) {
  require 0 <= first <= added.size
  require every part in added { chunks.can_insert(part) }
  decreases added.size - first

  claim lines_from(chunks.bodies + [added], chunks.bodies.size, first, [])
    == added[first..].flat_map(part => chunks.output_of_part(part))

  if first == added.size { return }
  new_chunk_joins_its_parts(chunks, added, first + 1)
  if added[first] is :insertion(indent, target) {
    later_chunks_change_nothing(chunks.bodies, added, target, 0, indent.bytes)
    every_line_is_indented(chunks.bodies, target, 0, indent.bytes, [])
  }
}
