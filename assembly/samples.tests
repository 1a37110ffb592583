// Builds small documents for tests.
import ../syntax/document { Document }
import ../syntax/reader { Piece, read_entries }

// Puts each block between fences, so the first header is on line 2. A comment is left as prose.
pub fn document_of(name: Str, blocks: [Str]) -> Document {
  texts =
    blocks.map(block => if block.starts_with("<!--") { "{block}\n" } else { "```\n{block}\n```\n" })
  Document { name, text: texts.join("") }
}

pub fn pieces_of(blocks: [Str]) -> List<Piece> {
  entries = read_entries(document_of("a.md", blocks))
  entries.filter_map(entry => if entry is :piece(piece) { piece } else { none })
}
