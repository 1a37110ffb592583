import ../syntax/document { Reason }
import ./samples { document_of }

// A header gets a block of three lines, so they're on lines 2, 5, 8 and so on.
fn gathered(headers: [Str]) -> Map<Text, List<Int>> {
  gather(read_history([document_of("a.md", headers)]).pieces)
}

fn refusal(headers: [Str]) -> (Int, Reason)? {
  _ = gathered(headers) catch e { return (e.place.line, e.reason) }
  none
}

test "additions follow their definition, in order" {
  chunks = gathered(["<<a>>=", "<<b>>=", "<<a>>+=", "<<b>>+=", "<<a>>+="])
  expect chunks["a"] == [0, 2, 4] and chunks["b"] == [1, 3]
}

test "an addition may be written before its definition" {
  expect gathered(["<<a>>+=", "<<a>>+=", "<<a>>=", "<<a>>+="])["a"] == [2, 0, 1, 3]
}

test "a replacement discards all that came before it" {
  expect gathered(["<<a>>+=", "<<a>>=", "<<a>>+=", "<<a>>:=", "<<a>>+="])["a"] == [3, 4]
}

test "documents count in the order that they're given" {
  history = read_history([document_of("z.md", ["<<a>>="]), document_of("b.md", ["<<a>>+="])])
  expect history.pieces.map(piece => "{piece.place}") == ["z.md:2", "b.md:2"]
}

test "a chunk is defined only once" {
  first = Place { document: "a.md", line: 2 }
  expect refusal(["<<a>>=", "<<a>>:=", "<<a>>="]) == (8, :already_defined("a", first))
}

test "an addition or a replacement needs a definition" {
  expect refusal(["<<a>>=", "<<b>>+=", "<<b>>+="]) == (5, :nothing_to_add_to("b"))
  expect refusal(["<<a>>:=", "<<a>>="]) == (2, :nothing_to_replace("a"))
}

test "two documents can't share a name" {
  twice = [document_of("a.md", []), document_of("a.md", [])]
  expect read_history(twice) fails InvalidDocument { reason: :duplicate_document, .. }
}

test "an addition can't wait for a definition in a later step" {
  headers: List<Str> = ["<<a>>+=", "<!-- step: one -->", "<!-- step: two -->", "<<a>>="]
  expect refusal(headers) == (2, :nothing_to_add_to("a"))
}

test "two steps can't share a name" {
  first = Place { document: "a.md", line: 1 }
  expect refusal(["<!-- step: a -->", "<!-- step: a -->"]) == (2, :duplicate_step("a", first))
}

test "an addition before the first step can wait for a definition in that step" {
  expect gathered(["<<a>>+=", "<!-- step: one -->", "<<a>>="])["a"] == [1, 0]
}

// Whether a version that has these headers can make sense of the chunk.
fn makes_sense(headers: [Text], name: Str) -> Bool {
  own = headers.filter_map(header => header.strip_prefix("<<{name}>>"))
  own.is_empty()
    or (own.count(operator => operator == "=") == 1
      and own.first_where(operator => operator != "+=") == "=")
}

test "a short book is accepted just when each of its versions makes sense" {
  set_time_limit(120s)
  items = List.filled_by(5, at => {
    copy each("<<a>>=", "<<a>>+=", "<<a>>:=", "<<b>>=", "<<b>>+=", "<!-- step: {at} -->")
  })

  // A version ends at any marker but the first, or with the book.
  markers = List.filled_by(items.size, at => at).filter(at => items[at].starts_with("<!--"))
  ends = markers.filter(at => at != markers[0]) + [items.size]
  is_good = ends.all(end => makes_sense(items[..end], "a") and makes_sense(items[..end], "b"))
  expect (refusal(items.map(item => item[..])) is none) == is_good
}
