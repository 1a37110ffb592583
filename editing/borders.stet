// Finds the borders of a built file: its two ends, and wherever the next line is from another block
// or another copy of the block.
import ../syntax/document { Place }
import ../syntax/reader { Piece }

// The pairs of code lines that have only references between them in their block. They're neighbors
// in a file if those references put nothing out.
pub type BorderFinder { across_references: Set<(Place, Place)> }

pub fn BorderFinder.new(pieces: [Piece]) -> BorderFinder {
  var across_references = Set<(Place, Place)>()
  for piece in pieces {
    var above: Int? = none
    for at, line in piece.lines {
      if line.content is not :code(_) { continue }
      if above is some(last) and last + 1 < at {
        across_references.add((piece.lines[last].place, line.place))
      }

      above = at
    }
  }

  BorderFinder { across_references }
}

// Takes a file's source map. The item at n says whether there's a border below its first n lines.
pub fn BorderFinder.borders(self, sources: [Place]) -> List<Bool> {
  List.filled_by(sources.size + 1, at => {
    at == 0 or at == sources.size or not @is_next_in_block(sources[at - 1], sources[at])
  })
}

// A copy has all of its block's code, in order. So a line that follows the one above it in their
// block is in the same copy too.
fn BorderFinder.is_next_in_block(self, above: Place, below: Place) -> Bool {
  (below.line == above.line + 1 and below.document == above.document)
    or @across_references.has((above, below))
}
