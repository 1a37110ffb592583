import ./samples { pieces_of }

fn outline_of(blocks: [Str]) -> Outline { Outline.new(pieces_of(blocks)) }

fn circle_in(blocks: [Str]) -> Circle? {
  _ = outline_of(blocks) catch Circle(circle) { return circle }
  none
}

fn members(circle: Circle) -> List<Text> { circle.references.map(reference => reference.parent) }

test "a chunk has the lines of all its pieces" {
  chunk = outline_of(["<<a>>+=\ny", "<<a>>=\nx"]).chunks["a"]
  expect chunk.place.line == 6
  expect chunk.lines.map(line => line.content) == [:code("x"), :code("y")]
}

test "a chunk that's included twice isn't a circle" {
  outline = outline_of(["<<a>>=\n<<b>>\n<<c>>", "<<b>>=\n<<c>>", "<<c>>=\n<<undefined>>"])
  expect outline.innermost_first == [2, 1, 0]
}

test "a circle is named in full, without the chunks that lead into it" {
  circle = try circle_in(["<<in>>=\n<<a>>", "<<a>>=\n<<b>>", "<<b>>=\n<<c>>", "<<c>>=\nx\n<<a>>"])
  expect "{circle}"
    == "chunks include each other: <<a>> includes <<b>> at a.md:7, "
      + "<<b>> includes <<c>> at a.md:11, <<c>> includes <<a>> at a.md:16"
}

test "a chunk can't include itself" { expect members(try circle_in(["<<a>>=\n<<a>>"])) == ["a"] }

test "an addition can close a circle, and a replacement can open it" {
  closed: List<Str> = ["<<a>>=\n<<b>>", "<<b>>=", "<<b>>+=\n<<a>>"]
  expect members(try circle_in(closed)) == ["a", "b"]
  expect circle_in(closed + ["<<a>>:="]) is none
}
