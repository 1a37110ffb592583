import ./assembly/samples { document_of }

fn latest_of(blocks: [Str]) -> Version { parse([document_of("a.md", blocks)]).latest() }

test "a file is assembled from several documents, and each line leads back to its own" {
  first = document_of("one.md", ["<<file: a.py>>=\ndef main():\n    <<read input>>"])
  second = document_of("two.md", ["<<read input>>=\nx = input()", "<<read input>>+=\nprint(x)"])
  [file] = parse([first, second]).latest().files() else panic("there's one root")
  expect file.path == "a.py"
  expect file.text == "def main():\n    x = input()\n    print(x)\n"
  expect file.sources.map(source => "{source}") == ["one.md:3", "two.md:3", "two.md:7"]
  expect file.source_of(1) == Place { document: "one.md", line: 3 }
  expect file.source_of(3) == Place { document: "two.md", line: 7 }
  expect file.source_of(each(0, 4, Int.min_value(), Int.max_value())) is none
}

test "each root becomes a file, even if it's empty or another includes it" {
  files = latest_of(["<<file: z>>=\n <<file: b>>", "<<file: b>>=\nx", "<<file: c>>="]).files()
  expect files.map(file => "{file.path}={file.text}") == ["z= x\n", "b=x\n", "c="]
}

test "no documents make no files" { expect parse([]).latest().files().is_empty() }

test "a file with a gap is refused, unless the caller accepts that" {
  version = latest_of(["<<file: f>>=\nx\n  <<later>>\ny"])
  expect version.files() fails Undefined { references: version.undefined() }
  expect version.files(:leave_out)[0].text == "x\ny\n"
}

test "an unused chunk doesn't stop a build, even if it has a gap" {
  version = latest_of(["<<file: f>>=\nx", "<<spare>>=\n<<later>>"])
  expect version.files()[0].text == "x\n"
  expect version.unused().map(chunk => chunk.name) == ["spare"]
  expect version.undefined().map(reference => reference.name) == ["later"]
}

test "a circle is refused, even if no file uses it" {
  expect latest_of(["<<file: f>>=\nx", "<<a>>=\n<<b>>", "<<b>>=\n<<a>>"]) fails Circle { .. }
}
