// Turns the names in an outline into numbers, ready for expansion.
import ../syntax/reader { Line }
import ./expansion { Expansion, LinkedChunks, Part }
import ./outline { Outline }

pub type Linker { chunks: LinkedChunks, numbers: Map<Text, Size> }

// A reference to an undefined chunk is left out.
pub fn Linker.new(outline: Outline) -> Linker {
  var linker = Linker { chunks: LinkedChunks(), numbers: Map() }
  for at in outline.innermost_first {
    body = outline.chunks.value_at(at).lines.filter_map(line => linker.link(line))
    linker.numbers[outline.chunks.key_at(at)] = linker.chunks.add(body)
  }

  linker
}

fn Linker.link(self, line: Line) -> Part? {
  match line.content {
    :code(text) => :code(text, line.place)
    :reference(indent, name) => {
      target = try @numbers.get(name)

      // Empty chunks are dropped here. Otherwise 60 chunks that each include the next one twice
      // would take forever to write nothing.
      if @chunks.bodies[target].is_empty() { none } else { :insertion(indent, target) }
    }
  }
}

// Returns none if the text would be longer than max_bytes.
pub fn Linker.expand(self, name: Str, max_bytes: Size) -> Expansion? {
  require @numbers.has(name)

  @chunks.expand(@numbers[name], max_bytes)
}
