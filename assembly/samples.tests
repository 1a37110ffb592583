// Builds small documents for tests.
import ../syntax/document { Document }
import ../syntax/reader { Piece, read_pieces }

// Puts each block between fences, so the first header is on line 2.
pub fn document_of(name: Str, blocks: [Str]) -> Document {
  Document { name, text: blocks.map(block => "```\n{block}\n```\n").join("") }
}

pub fn pieces_of(blocks: [Str]) -> List<Piece> { read_pieces(document_of("a.md", blocks)) }
