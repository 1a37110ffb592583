// All that the documents say about chunks, in the order that they say it.
import ../syntax/document { Document, InvalidDocument, Place }
import ../syntax/reader { Entry, Line, Piece, read_entries }
import ./meaning { has_short_names, is_defined, lines_of }

pub type History {
  pub readonly pieces: List<Piece>,
  pub readonly steps: Map<Text, Step>,
  pub readonly entries: ProofOnly<List<Entry>> = proof_only([]),  // All that was read, in order.
}
  claim every _, step in @steps { step.first_piece <= @pieces.size }
  claim @pieces == pieces_in(@entries)
  claim has_short_names(@pieces)
  claim every entry in @entries {
    if entry is :step(name, _) { @steps.has(name) }
  }
  // `steps` agrees with the markers on where each step ends, so pieces_through can go by it alone.
  claim every at in 0..@steps.size { ends_as_marked(@steps, at, @entries) }

// A step lasts until the next one begins, even in another document.
pub data Step { place: Place, first_piece: Size }

// What's needed to tell whether the next piece makes sense.
type Names {
  defined: Map<Text, Place> = Map(),
  awaited: Map<Text, Place> = Map(),  // In this step, these were added to before being defined.
}

pub fn read_history(documents: [Document]) -> History fails InvalidDocument {
  claim if succeeds { result.entries == entries_in(documents) }
  claim if succeeds {
    every document in documents { read_entries(document) succeeds }
  }

  check_document_names(documents)

  var history = History { pieces: [], steps: Map() }, names = Names {}
  for done, document in documents {
    invariant history.entries == entries_in(documents[..done])

    entries = read_entries(document)
    spec all = entries
    for at, entry in take entries {
      invariant history.entries == entries_in(documents[..done]) + all[..at]

      match take entry {
        :piece(piece) => {
          names.record(piece)
          history.add_piece(piece)
        }
        :step(name, place) => {
          // What comes before the first marker is part of the first step.
          if not history.steps.is_empty() { names.end_step() }
          history.begin_step(name, place)
        }
      }
    }
  }

  names.end_step()
  history
}

fn History.add_piece(edit self, take piece: Piece) {
  proved require piece.name.size <= 1000

  // These and begin_step's only say what's recorded, so that read_history can show that nothing is
  // skipped. History's own claims see to it that the steps end in the right places.
  claim @pieces == old @pieces + [old piece] and identical(@steps, old @steps)
  claim @entries == old @entries + [Entry.piece(old piece)]

  @entries = proof_only(@entries + [Entry.piece(piece)])
  @pieces.push(piece)
}

fn History.begin_step(edit self, name: Str, place: Place) {
  claim @pieces == old @pieces and fails == (old @steps).has(name)
  claim if succeeds { @entries == old @entries + [Entry.step(name, place)] }

  if @steps.get(name) is some(first) {
    fail InvalidDocument { place, reason: :duplicate_step(name, first.place) }
  }

  @steps[name] = Step { place, first_piece: @pieces.size }
  @entries = proof_only(@entries + [Entry.step(name, place)])
}

// Returns the pieces that had been written by the end of a step, or none if there's no such step.
pub fn History.pieces_through(self, step: Str) -> [Piece]? {
  from self

  claim (result is not none) == @steps.has(step)
  claim (result is none) == (marker_of(@entries, step) is none)

  // This is the rule for when a step ends, in terms of the markers that were read.
  claim if result is some(pieces) { pieces == pieces_in_step(@entries, step) }

  next = 1 + try @steps.position(step)
  if next < @steps.size { @pieces[..@steps.value_at(next).first_piece] } else { @pieces[..] }
}

// Returns the first step whose version has the piece at this position. What comes before every
// marker is part of the first step.
pub fn History.first_step_with(self, piece: Size) -> Text? {
  claim if result is some(step) {
    marker_of(@entries, step) is not none and piece < pieces_in_step(@entries, step).size
  }

  claim every at in 0..@steps.size {
    if piece < pieces_in_step(@entries, @steps.key_at(at)).size {
      result is some(step) and @steps.position(step) is some(found) and found <= at
    }
  }

  @steps.keys().first_where(step => @pieces_through(step) is some(pieces) and piece < pieces.size)
}

// A place names its document, so two with one name would make a source map ambiguous.
fn check_document_names(documents: [Document]) {
  var seen = Set<Text>()
  for document in documents {
    if seen.has(document.name) {
      place = Place { document: document.name, line: 1 }
      fail InvalidDocument { place, reason: :duplicate_document }
    }

    seen.add(document.name)
  }
}

fn Names.record(edit self, piece: Piece) {
  Piece { name, place, operator, .. } = piece
  match operator {
    :define => {
      if @defined.get(name) is some(first) {
        fail InvalidDocument { place, reason: :already_defined(name, first) }
      }

      @defined[name] = place
    }
    :add => if not @defined.has(name) and not @awaited.has(name) { @awaited[name] = place }
    :replace => if not @defined.has(name) {
      fail InvalidDocument { place, reason: :nothing_to_replace(name) }
    }
  }
}

// An addition that's still waiting would be lost from this step's version. Most likely its name is
// misspelled.
fn Names.end_step(edit self) {
  for name, place in @awaited {
    if not @defined.has(name) {
      fail InvalidDocument { place, reason: :nothing_to_add_to(name) }
    }
  }

  @awaited = Map()
}

// Returns the positions of the pieces that make up each chunk, in the order of its code.
pub fn gather(pieces: [Piece]) -> Map<Text, List<Int>> {
  claim has_all_in_force(result, pieces, pieces.size)
  claim every name, positions in result {
    has_only_in_force(positions, name, pieces, pieces.size) and is_in_order(positions, pieces)
  }

  claim result.size <= pieces.size and every name, _ in result { is_defined(pieces, name) }
  claim every piece in pieces { result.has(piece.name) }
  claim every name, positions in result { lines_at(pieces, positions) == lines_of(pieces, name) }

  var chunks = Map<Text, List<Int>>()
  for at, piece in pieces {
    invariant has_all_in_force(chunks, pieces, at)
    invariant every name, positions in chunks { has_only_in_force(positions, name, pieces, at) }
    invariant every _, positions in chunks { is_in_order(positions, pieces) }
    invariant chunks.size <= at and every name, _ in chunks { is_defined(pieces, name) }
    invariant every earlier in pieces[..at] { chunks.has(earlier.name) }
    invariant every name, positions in chunks {
      lines_at(pieces, positions) == lines_of(pieces[..at], name)
    }

    edit positions = chunks.get_or_insert(piece.name, [])
    match piece.operator {
      :define => positions.insert(0, at)
      :add => positions.push(at)
      :replace => positions = [at]
    }
  }

  chunks
}

// The claims above are written in terms of these definitions, which are never compiled.

pub spec fn entries_in(documents: [Document]) -> [Entry] {
  last = documents.last() else return []
  entries_in(documents[..documents.size - 1]) + (read_entries(last) catch _ { [] })
}

pub spec fn pieces_in(entries: [Entry]) -> [Piece] {
  entries.flat_map(entry => if entry is :piece(piece) { [piece] } else { [] })
}

// The pieces that come before the marker that follows the step's own.
pub spec fn pieces_in_step(entries: [Entry], step: Str) -> [Piece] {
  pieces_in(entries[..marker_after(entries, step) else entries.size])
}

pub spec fn marker_of(entries: [Entry], step: Str) -> Int? {
  entries.find_where(entry => entry is :step(name, _) and name == step)
}

spec fn marker_after(entries: [Entry], step: Str) -> Int? {
  start = 1 + try marker_of(entries, step)
  start + try entries[start..].find_where(entry => entry is :step(_, _))
}

// Whether the step after this one begins with the piece that follows the next marker, or else
// there's neither such a step nor such a marker.
spec fn ends_as_marked(steps: Map<Text, Step>, at: Int, entries: [Entry]) -> Bool {
  require 0 <= at < steps.size

  name = steps.key_at(at)
  marker_of(entries, name) is not none and match marker_after(entries, name) {
    some(end) =>
      at + 1 < steps.size and steps.value_at(at + 1).first_piece == pieces_in(entries[..end]).size
    none => at + 1 == steps.size
  }
}

pub spec fn lines_at(pieces: [Piece], positions: [Int]) -> [Line] {
  positions.flat_map(at => if 0 <= at < pieces.size { pieces[at].lines } else { [] })
}

// Whether a piece is among the first `count`, and none of those replaces it.
spec fn is_in_force(pieces: [Piece], at: Int, count: Int) -> Bool {
  0 <= at < count <= pieces.size and every later in at + 1..count {
    not (pieces[later].name == pieces[at].name and pieces[later].operator is :replace)
  }
}

spec fn has_all_in_force(chunks: Map<Text, List<Int>>, pieces: [Piece], count: Int) -> Bool {
  every at, piece in pieces {
    if is_in_force(pieces, at, count) {
      chunks.get(piece.name) is some(positions) and positions.has(at)
    }
  }
}

spec fn has_only_in_force(positions: [Int], name: Text, pieces: [Piece], count: Int) -> Bool {
  every at in positions { is_in_force(pieces, at, count) and pieces[at].name == name }
}

// No piece is repeated, a definition comes first, and the rest are in the order of the documents.
spec fn is_in_order(positions: [Int], pieces: [Piece]) -> Bool {
  every j in 0..positions.size {
    every i in 0..j {
      if is_definition(pieces, positions[i]) {
        positions[i] != positions[j]
      } else {
        positions[i] < positions[j] and not is_definition(pieces, positions[j])
      }
    }
  }
}

spec fn is_definition(pieces: [Piece], at: Int) -> Bool {
  pieces.get(at) is some(piece) and piece.operator is :define
}
