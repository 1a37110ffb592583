import ../syntax/document { Reason }
import ./samples { document_of }

// A header gets a block of three lines, so they're on lines 2, 5, 8 and so on.
fn gathered(headers: [Str]) -> Map<Text, List<Int>> {
  gather(read_history([document_of("a.md", headers)]).pieces)
}

fn refusal(headers: [Str]) -> (Int, Reason)? {
  _ = gathered(headers) catch e { return (e.place.line, e.reason) }
  none
}

test "additions follow their definition, in order" {
  chunks = gathered(["<<a>>=", "<<b>>=", "<<a>>+=", "<<b>>+=", "<<a>>+="])
  expect chunks["a"] == [0, 2, 4] and chunks["b"] == [1, 3]
}

test "an addition may be written before its definition" {
  expect gathered(["<<a>>+=", "<<a>>+=", "<<a>>=", "<<a>>+="])["a"] == [2, 0, 1, 3]
}

test "a replacement discards all that came before it" {
  expect gathered(["<<a>>+=", "<<a>>=", "<<a>>+=", "<<a>>:=", "<<a>>+="])["a"] == [3, 4]
}

test "documents count in the order that they're given" {
  history = read_history([document_of("z.md", ["<<a>>="]), document_of("b.md", ["<<a>>+="])])
  expect history.pieces.map(piece => "{piece.place}") == ["z.md:2", "b.md:2"]
}

test "a chunk is defined only once" {
  first = Place { document: "a.md", line: 2 }
  expect refusal(["<<a>>=", "<<a>>:=", "<<a>>="]) == (8, :already_defined("a", first))
}

test "an addition or a replacement needs a definition" {
  expect refusal(["<<a>>=", "<<b>>+=", "<<b>>+="]) == (5, :nothing_to_add_to("b"))
  expect refusal(["<<a>>:=", "<<a>>="]) == (2, :nothing_to_replace("a"))
}

test "two documents can't share a name" {
  twice = [document_of("a.md", []), document_of("a.md", [])]
  expect read_history(twice) fails InvalidDocument { reason: :duplicate_document, .. }
}

test "an addition can't wait for a definition in a later step" {
  expect refusal(["<<a>>+=", "<!-- step: two -->", "<<a>>="]) == (2, :nothing_to_add_to("a"))
}

test "two steps can't share a name" {
  first = Place { document: "a.md", line: 1 }
  expect refusal(["<!-- step: a -->", "<!-- step: a -->"]) == (2, :duplicate_step("a", first))
}

test "an addition before the first step can wait for a definition in that step" {
  expect gathered(["<<a>>+=", "<!-- step: one -->", "<<a>>="])["a"] == [1, 0]
}
