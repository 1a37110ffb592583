// Expands a chunk into text, with the source of each line.
import ../syntax/document { Place }

// A line of a chunk. An insertion names its chunk by number.
pub type Part = code(text: Text, source: Place) | insertion(indent: Text, target: Size)

// A chunk can only insert earlier ones, so there's no circle.
pub type LinkedChunks { pub readonly bodies: List<List<Part>> = [] }

pub data Expansion { text: Text, sources: List<Place> }

// A chunk that's partly written.
type Frame {
  chunk: Size,
  next: Size,
  outer_indent_size: Size,  // The indentation goes back to this size when the chunk ends.
}

pub fn LinkedChunks.new() -> LinkedChunks { LinkedChunks {} }

// Adds a chunk, and returns its number.
pub fn LinkedChunks.add(edit self, take body: List<Part>) -> Size {
  require body.all(part => part is not :insertion(_, target) or target < @bodies.size)

  @bodies.push(body)
  @bodies.size - 1
}

// Returns none if the text would be longer than max_bytes. This keeps its own stack, so that a
// document can nest chunks to any depth.
pub fn LinkedChunks.expand(self, root: Size, max_bytes: Size) -> Expansion? {
  require root < @bodies.size

  var text = "", sources = List<Place>(), indent = ""
  var stack: List<Frame> = [Frame { chunk: root, next: 0, outer_indent_size: 0 }]
  while stack.pop() is some(frame) {
    part = @bodies[frame.chunk].get(frame.next) else {
      indent.truncate(frame.outer_indent_size)
      continue
    }

    stack.push(Frame { ..frame, next: frame.next + 1 })
    match part {
      :code(code, source) => {
        if text.size + indent.size + code.size + 1 > max_bytes { return none }
        text.add(indent)
        text.add(code)
        text.push('\n')
        sources.push(source)
      }
      :insertion(more, target) => {
        stack.push(Frame { chunk: target, next: 0, outer_indent_size: indent.size })
        indent.add(more)
      }
    }
  }

  Expansion { text, sources }
}
