// What some pieces mean, by their names alone. The claims about a version are written in terms of
// these definitions, which are never compiled, and share nothing with the code that they judge.
import ../syntax/reader { Line, Piece }

pub spec fn is_defined(pieces: [Piece], name: Text) -> Bool {
  any piece in pieces { piece.name == name }
}

// A chunk's own lines, before its references are expanded. An undefined chunk has none.
pub spec fn lines_of(pieces: [Piece], name: Text) -> [Line] {
  claim is_defined(pieces, name) or result.size == 0

  last = pieces.last() else return []
  earlier = lines_of(pieces[..pieces.size - 1], name)
  if last.name != name { return earlier }
  match last.operator {
    :define => last.lines + earlier
    :add => earlier + last.lines
    :replace => last.lines
  }
}
