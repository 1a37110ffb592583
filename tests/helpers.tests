// Writes small documents for the tests in this folder, and reads them.
import tangle { Book, Document, Reason }

// Puts some lines between bare fences. The last one's ending may be left out.
pub fn block(lines: Str) -> Text { "```\n{lines.trim_suffix("\n")}\n```\n" }

pub fn marker(name: Str) -> Text { "<!-- step: {name} -->\n" }

pub fn text_of(lines: [Text]) -> Text { text_with(lines, []) }

// Returns the text of the lines, with each of the numbered ones and its ending changed to some
// text.
pub fn text_with(lines: [Text], changes: [(Int, Str)]) -> Text {
  var texts = lines.map(line => "{line}\n")
  for (number, text) in changes { texts[number - 1] = text }
  texts.join("")
}

pub fn document_of(text: Str) -> Document { Document { name: "d.md", text } }

pub fn book_of(text: Str) -> Book { tangle.parse([document_of(text)]) }

// Returns the line that's refused and the reason, or none if the document is accepted.
pub fn refusal(text: Str) -> (Int, Reason)? {
  _ = book_of(text) catch e { return (e.place.line, e.reason) }
  none
}

// The same for a whole book, as its author is told.
pub fn refusal_message(documents: [Document]) -> Text? {
  _ = tangle.parse(documents) catch e { return "{e}" }
  none
}
