// Turns the names in an outline into numbers, ready for expansion.
import ../syntax/reader { Line, Piece }
import ./expansion { Expansion, LinkedChunks, Part }
import ./meaning { is_defined, output_of, output_of_line, sources_of, text_of }
import ./outline { Outline, output_unfolds }

pub type Linker {
  chunks: LinkedChunks,
  pub readonly numbers: Map<Text, Size>,
  pub readonly pieces: ProofOnly<List<Piece>>,
}
  // Each numbered chunk expands to just what its name stands for.
  claim every name, number in @numbers {
    number < @chunks.bodies.size and @chunks.output(number) == output_of(@pieces, name)
  }

// A reference to an undefined chunk is left out.
pub fn Linker.new(outline: Outline) -> Linker {
  claim result.pieces == outline.pieces
  claim every name, _ in outline.chunks { result.numbers.has(name) }

  var linker = Linker { chunks: LinkedChunks(), numbers: Map(), pieces: outline.pieces }
  for count, at in outline.innermost_first {
    invariant every earlier in 0..count {
      linker.numbers.has(outline.chunks.key_at(outline.innermost_first[earlier]))
    }

    name = outline.chunks.key_at(at)
    body = linker.link_all(outline.chunks.value_at(at).lines)
    proof output_unfolds(outline, name)

    // A chunk that's only another name for its target shares that one's number. Otherwise each
    // output line could walk a long chain of them, and max_bytes wouldn't limit the time.
    linker.numbers[name] = if body is [:insertion("", target)] {
      target
    } else {
      linker.chunks.add(body)
    }
  }

  linker
}

fn Linker.link_all(self, lines: [Line]) -> List<Part> {
  proved require every line in lines { @can_link(line) }

  claim result.flat_map(part => @chunks.output_of_part(part))
    == lines.flat_map(line => output_of_line(@pieces, line, @pieces.size))
  claim every part in result { @chunks.can_insert(part) }

  var parts = List<Part>()
  for count, line in lines {
    // The parts so far expand to just what the lines so far do.
    invariant parts.flat_map(each => @chunks.output_of_part(each))
      == lines[..count].flat_map(done => output_of_line(@pieces, done, @pieces.size))

    if @link(line) is some(part) { parts.push(part) }
  }

  parts
}

fn Linker.link(self, line: Line) -> Part? {
  claim if @can_link(line) {
    output_of_line(@pieces, line, @pieces.size)
      == if result is some(part) { @chunks.output_of_part(part) } else { [] }
  }

  match line.content {
    :code(text) => :code(text, line.place)
    :reference(indent, name) => {
      target = try @numbers.get(name)

      // Empty chunks are dropped here. Otherwise 60 chunks that each include the next one twice
      // would take forever to write nothing.
      if @chunks.bodies[target].is_empty() { none } else { :insertion(indent, target) }
    }
  }
}

// Returns none if the text would be longer than max_bytes.
pub fn Linker.expand(self, name: Text, max_bytes: Size) -> Expansion? {
  require @numbers.has(name)

  spec wanted = output_of(@pieces, name)

  claim (result is none) == (text_of(wanted).size > max_bytes)
  claim if result is some(expansion) {
    expansion.text.bytes == text_of(wanted) and expansion.sources == sources_of(wanted)
  }

  @chunks.expand(@numbers[name], max_bytes)
}

// Any chunk that the line refers to has been numbered, or else is undefined.
spec fn Linker.can_link(self, line: Line) -> Bool {
  line.content is not :reference(_, name) or @numbers.has(name) or not is_defined(@pieces, name)
}
