import ./assembly/samples { document_of }

fn latest_of(blocks: [Str]) -> Version { parse([document_of("a.md", blocks)]).latest() }

test "a file is assembled from several documents, and each line leads back to its own" {
  first = document_of("one.md", ["<<file: a.py>>=\ndef main():\n    <<read input>>"])
  second = document_of("two.md", ["<<read input>>=\nx = input()", "<<read input>>+=\nprint(x)"])
  [file] = parse([first, second]).latest().files() else panic("there's one root")
  expect file.path == "a.py"
  expect file.text == "def main():\n    x = input()\n    print(x)\n"
  expect file.sources.map(source => "{source}") == ["one.md:3", "two.md:3", "two.md:7"]
  expect file.source_of(1) == Place { document: "one.md", line: 3 }
  expect file.source_of(3) == Place { document: "two.md", line: 7 }
  expect file.source_of(each(0, 4, Int.min_value(), Int.max_value())) is none
}

test "each root becomes a file, even if it's empty or another includes it" {
  files = latest_of(["<<file: z>>=\n <<file: b>>", "<<file: b>>=\nx", "<<file: c>>="]).files()
  expect files.map(file => "{file.path}={file.text}") == ["z= x\n", "b=x\n", "c="]
}

test "no documents make no files" { expect parse([]).latest().files().is_empty() }

test "a file with a gap is refused, unless the caller accepts that" {
  version = latest_of(["<<file: f>>=\nx\n  <<later>>\ny"])
  expect version.files() fails Undefined { references: version.undefined() }
  expect version.files(:leave_out)[0].text == "x\ny\n"
}

test "an unused chunk doesn't stop a build, even if it has a gap" {
  version = latest_of(["<<file: f>>=\nx", "<<spare>>=\n<<later>>"])
  expect version.files()[0].text == "x\n"
  expect version.unused().map(chunk => chunk.name) == ["spare"]
  expect version.undefined().map(reference => reference.name) == ["later"]
}

test "an unused chunk's place is that of its latest replacement" {
  version = latest_of(["<<file: m>>=\nx", "<<a>>=", "<<a>>:=", "<<a>>+="])
  expect version.unused() == [Unused { name: "a", place: Place { document: "a.md", line: 9 } }]
}

test "a block in an HTML comment is a chunk like any other" {
  text = "```\n<<file: m>>=\nx\n```\n<!--\n```\n<<file: m>>+=\ny\n```\n-->\n"
  file = parse([Document { name: "d.md", text }]).latest().files()[0]
  expect file.text == "x\ny\n" and file.sources.map(source => source.line) == [3, 8]
}

test "a circle is refused, even if no file uses it" {
  expect latest_of(["<<file: f>>=\nx", "<<a>>=\n<<b>>", "<<b>>=\n<<a>>"]) fails Circle { .. }
}

fn texts_of(version: Version) -> List<Text> { version.files().map(file => file.text) }

test "a step has all that came before its end, and nothing later" {
  book = parse([
    document_of("one.md", ["<<file: f>>=\n<<a>>", "<!-- step: 1 -->", "<<a>>=\nfirst"]),
    document_of("two.md", [
      "<<a>>+=\nmore", "<!-- step: 2 -->", "<!-- step: 3 -->", "<<a>>:=\nnew",
    ]),
    document_of("three.md", ["<!-- step: 4 -->", "<<file: g>>=\n<<a>>"]),
  ])

  expect book.steps() == ["1", "2", "3", "4"]
  expect texts_of(book.at_step(each("1", "2"))) == ["first\nmore\n"]
  expect texts_of(book.at_step("3")) == ["new\n"]
  expect texts_of(book.at_step("4")) == ["new\n", "new\n"]
  expect book.latest().files() == book.at_step("4").files()
  expect book.at_step("5") fails UnknownStep { name: "5" }
}

test "a chunk from a later step is undefined in an earlier one" {
  blocks: List<Str> = ["<!-- step: 1 -->", "<<file: f>>=\n<<a>>", "<!-- step: 2 -->", "<<a>>=\nx"]
  book = parse([document_of("a.md", blocks)])
  expect book.at_step("1").files() fails Undefined { .. }
  expect book.at_step("1").files(:leave_out)[0].text == ""
  expect texts_of(book.at_step("2")) == ["x\n"]
}

test "a circle in a later step doesn't spoil an earlier one" {
  blocks: List<Str> = ["<!-- step: 1 -->", "<<a>>=", "<!-- step: 2 -->", "<<a>>+=\n<<a>>"]
  book = parse([document_of("a.md", blocks)])
  expect book.at_step("1").files().is_empty()
  expect book.at_step("2") fails Circle { .. }
}

test "max_bytes limits all the files together" {
  version = latest_of(["<<file: f>>=\n  <<a>>", "<<file: g>>=\n<<a>>", "<<a>>=\né"])
  expect version.files(max_bytes: 8).map(file => file.text) == ["  é\n", "é\n"]
  expect version.files(max_bytes: 7) fails TooLarge { max_bytes: 7 }
}

test "max_bytes stops a document that doubles a hundred times" {
  doubling = List.filled_by(100, n => "<<{n}>>=\n<<{n + 1}>>\n<<{n + 1}>>")
  blocks = doubling + ["<<100>>=\n", "<<file: f>>=\n<<0>>"]
  expect latest_of(blocks.map(block => block[..])).files(max_bytes: 10_000) fails TooLarge { .. }
}

test "a no-break space beside a reference or a path doesn't change what's built" {
  files = latest_of(["<<file:\u{a0}f>>=\n<<a>>\n<<a>>\u{a0}", "<<a>>=\nx"]).files()
  expect files.map(file => "{file.path}={file.text}") == ["f=x\nx\n"]
}

test "max_bytes soon stops a document that doubles a long chain of references" {
  doubling = List.filled_by(100, n => "<<{n}>>=\n<<{n + 1}>>\n<<{n + 1}>>")
  chain = List.filled_by(10_000, n => "<<{n + 100}>>=\n<<{n + 101}>>")
  blocks = doubling + chain + ["<<10100>>=\n", "<<file: f>>=\n<<0>>"]
  version = latest_of(blocks.map(block => block[..]))
  expect version.files(max_bytes: 500_000) fails TooLarge { .. }
}
