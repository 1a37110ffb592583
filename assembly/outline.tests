import ./samples { pieces_of }

fn outline_of(blocks: [Str]) -> Outline { Outline.new(pieces_of(blocks)) }

fn circle_in(blocks: [Str]) -> Circle? {
  _ = outline_of(blocks) catch Circle(circle) { return circle }
  none
}

fn members(circle: Circle) -> List<Text> { circle.references.map(reference => reference.parent) }

test "a chunk has the lines of all its pieces" {
  chunk = outline_of(["<<a>>+=\ny", "<<a>>=\nx"]).chunks["a"]
  expect chunk.place.line == 6
  expect chunk.lines.map(line => line.content) == [:code("x"), :code("y")]
}

test "a chunk that's included twice isn't a circle" {
  outline = outline_of(["<<a>>=\n<<b>>\n<<c>>", "<<b>>=\n<<c>>", "<<c>>=\n<<undefined>>"])
  expect outline.innermost_first == [2, 1, 0]
}

test "a circle is named in full, without the chunks that lead into it" {
  circle = try circle_in(["<<in>>=\n<<a>>", "<<a>>=\n<<b>>", "<<b>>=\n<<c>>", "<<c>>=\nx\n<<a>>"])
  expect "{circle}"
    == "chunks include each other: <<a>> includes <<b>> at a.md:7, "
      + "<<b>> includes <<c>> at a.md:11, <<c>> includes <<a>> at a.md:16"
}

test "a chunk can't include itself" { expect members(try circle_in(["<<a>>=\n<<a>>"])) == ["a"] }

test "an addition can close a circle, and a replacement can open it" {
  closed: List<Str> = ["<<a>>=\n<<b>>", "<<b>>=", "<<b>>+=\n<<a>>"]
  expect members(try circle_in(closed)) == ["a", "b"]
  expect circle_in(closed + ["<<a>>:="]) is none
}

test "a chunk is unused if no root leads to it" {
  outline = outline_of(["<<b>>=", "<<file: f>>=\n<<b>>", "<<c>>=\n<<d>>\n<<b>>", "<<d>>="])
  expect outline.unused().map(chunk => (chunk.name, chunk.place.line)) == [("c", 9), ("d", 14)]
}

test "each reference to an undefined chunk is listed, but only a used one is a gap" {
  outline = outline_of(["<<file: f>>=\n<<x>>\n<<x>>", "<<spare>>=\n<<y>>"])
  expect outline.undefined().map(each => (each.name, each.place.line))
    == [("x", 3), ("x", 4), ("y", 8)]
  expect outline.gaps().map(each => each.place.line) == [3, 4]
}

test "a reference that was replaced no longer counts" {
  outline = outline_of(["<<file: f>>=\n<<a>>\n<<x>>", "<<a>>=", "<<file: f>>:="])
  expect outline.undefined().is_empty()
  expect outline.unused().map(chunk => chunk.name) == ["a"]
}
