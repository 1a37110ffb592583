// What some pieces mean, by their names alone. The claims about a version are written in terms of
// these definitions, which are never compiled, and share nothing with the code that they judge.
import ../syntax/document { Place }
import ../syntax/reader { Line, Piece }
import ./chunk { Circle, Reference }

pub spec fn is_defined(pieces: [Piece], name: Text) -> Bool {
  any piece in pieces { piece.name == name }
}

pub spec fn has_short_names(pieces: [Piece]) -> Bool {
  every piece in pieces { piece.name.size <= 1000 }
}

pub spec fn is_root(name: Text) -> Bool {
  name.starts_with("file:") and not name.starts_with("file::")
}

// A chunk's own lines, before its references are expanded. An undefined chunk has none.
pub spec fn lines_of(pieces: [Piece], name: Text) -> [Line] {
  claim is_defined(pieces, name) or result.size == 0

  last = pieces.last() else return []
  earlier = lines_of(pieces[..pieces.size - 1], name)
  if last.name != name { return earlier }
  match last.operator {
    :define => last.lines + earlier
    :add => earlier + last.lines
    :replace => last.lines
  }
}

pub spec fn refers_to(pieces: [Piece], parent: Text, child: Text) -> Bool {
  any line in lines_of(pieces, parent) { line.content is :reference(_, name) and name == child }
}

// Whether a reference is really written in its parent, at its place, and hasn't been replaced.
pub spec fn is_real(reference: Reference, pieces: [Piece]) -> Bool {
  any line in lines_of(pieces, reference.parent) { is_made_by(reference, line) }
}

pub spec fn is_made_by(reference: Reference, line: Line) -> Bool {
  line.place == reference.place and line.content is :reference(_, name) and name == reference.name
}

pub spec fn is_undefined(reference: Reference, pieces: [Piece]) -> Bool {
  is_real(reference, pieces) and not is_defined(pieces, reference.name)
}

// Whether the references are real, and go once around a circle.
pub spec fn is_circle(references: [Reference], pieces: [Piece]) -> Bool {
  is_closed(references)
    and has_no_repeats(references)
    and every reference in references { is_real(reference, pieces) }
}

pub spec fn has_circle(pieces: [Piece]) -> Bool {
  any circle: Circle { is_circle(circle.references, pieces) }
}

// Each reference is to the parent of the next, and the last is to the parent of the first.
pub spec fn is_closed(references: [Reference]) -> Bool {
  references.size > 0 and every at, reference in references {
    reference.name == references[next_around(at, references.size)].parent
  }
}

pub spec fn next_around(at: Int, size: Int) -> Int {
  if at + 1 < size { at + 1 } else { 0 }
}

pub spec fn has_no_repeats(references: [Reference]) -> Bool {
  every j in 0..references.size {
    every i in 0..j { references[i].parent != references[j].parent }
  }
}

pub spec data OutputLine { text: [u8], source: Place }

// What a chunk expands to. Without a circle, chunks can't nest deeper than there are pieces, so the
// depth is only there to end the recursion. The lemma `output_unfolds` proves that.
pub spec fn output_of(pieces: [Piece], name: Text) -> [OutputLine] {
  output_to_depth(pieces, name, pieces.size)
}

pub spec fn output_to_depth(pieces: [Piece], name: Text, depth: Int) -> [OutputLine] {
  decreases (max(depth, 0), 0)

  if depth <= 0 { return [] }
  lines_of(pieces, name).flat_map(line => output_of_line(pieces, line, depth - 1))
}

pub spec fn output_of_line(pieces: [Piece], line: Line, depth: Int) -> [OutputLine] {
  decreases (max(depth, 0), 1)

  match line.content {
    :code(code) => [OutputLine { text: code.bytes, source: line.place }]
    :reference(indent, name) => indented(output_to_depth(pieces, name, depth), indent.bytes)
  }
}

pub spec fn indented(lines: [OutputLine], indent: [u8]) -> [OutputLine] {
  lines.map(line => OutputLine { text: indent + line.text, source: line.source })
}

pub spec fn text_of(lines: [OutputLine]) -> [u8] { lines.flat_map(line => line.text + ['\n']) }

pub spec fn sources_of(lines: [OutputLine]) -> [Place] { lines.map(line => line.source) }
