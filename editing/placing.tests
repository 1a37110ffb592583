import ../assembly/linking { Linker }
import ../assembly/samples { pieces_of }
import ./borders { BorderFinder }
import ./changes { find_changes }

// In the answer, 3- removes the document's line 3, and 3+x writes x below it.
fn placed(blocks: [Str], files: [(Str, Str)]) -> List<Text> {
  pieces = pieces_of(blocks)
  outline = Outline(pieces)
  var changes = Map<Text, Changes>()
  for (path, text) in files {
    built = Linker(outline).expand("file: {path}", 10_000) else panic("the samples are small")
    changes[path] =
      find_changes(path, built.text, BorderFinder(pieces).borders(built.sources), text)
  }

  edits = place_changes(outline, changes).entry_list().sorted_by(entry => entry.key.line)
  edits.flat_map(entry => {
    added = entry.value.added.map(code => "{entry.key.line}+{code}")
    if entry.value.is_removed { ["{entry.key.line}-"] + added } else { added }
  })
}

test "lines go outward until they have a chunk's indentation, and stay together" {
  blocks: List<Str> = [
    "<<file: f>>=\n <<a>>",
    "<<a>>=\n\t<<b>>\n<<empty>>",
    "<<b>>=\nx",
    "<<empty>>=",
  ]
  expect placed(blocks, [("f", " \tx\n\n \ty")]) == ["12+", "12+y"]
  expect placed(blocks, [("f", " \tx\n \ty\n  z")]) == ["7+\ty", "7+ z"]
  expect placed(blocks, [("f", " \tw\ny")]) == ["3+y", "12-", "12+w"]
}

test "lines can't go outward past the middle of a chunk" {
  blocks: List<Str> = ["<<file: f>>=\n <<a>>", "<<a>>=\n <<b>>\nz", "<<b>>=\nx"]
  expect placed(blocks, [("f", "  x\n y\nw\n z")]) fails :missing_indent("f", 3)
}

test "the top of a file is below the header of its definition or latest replacement" {
  expect placed(["<<file: f>>+=\nx", "<<file: f>>="], [("f", "top\nx")]) == ["6+top"]
  expect placed(["<<file: f>>=", "<<file: f>>:=", "<<file: f>>:="], [("f", "top")]) == ["8+top"]
}

test "lines go outward past a shared chunk, into the shared one that inserts it" {
  blocks: List<Str> = ["<<file: f>>=\n<<a>>\n1\n<<a>>", "<<a>>=\n<<b>>\nz", "<<b>>=\nx"]
  expect placed(blocks, [("f", "x\ny\nz\n1\nx\ny\nz")]) == ["9+y"]
  expect placed(blocks, [("f", "x\ny\nz\n1\nx\nz")]) fails :copies_differ("a", "f", "f")
  expect placed(blocks, [("f", "x\nz\n1\nw\nz")]) fails :copies_differ("b", "f", "f")
}

test "a root that's inserted needs the same edits as its own file" {
  blocks: List<Str> = ["<<file: f>>=\n <<file: g>>", "<<file: g>>=\nx"]
  expect placed(blocks, [("f", " y"), ("g", "y")]) == ["7-", "7+y"]
  expect placed(blocks, [("f", " x\n y")]) == ["3+ y"]
  expect placed(blocks, [("g", each("y", "x\ny", "y\nx"))]) fails :copies_differ(
    "file: g",
    "f",
    "g",
  )
}

test "so does one that's empty, or is only another name for a chunk" {
  (code, edited) = each(("", "y"), ("\n<<a>>", "x\ny"), ("\n<<a>>", "y\nx"))
  blocks: List<Str> = ["<<file: g>>={code}", "<<file: f>>=\n<<file: g>>", "<<a>>=\nx"]
  expect placed(blocks, [("g", edited)]) fails :copies_differ("file: g", "g", "f")
}

test "copies agree if they're left with the same lines, however the diff describes that" {
  // With this many changes in g, its diff is found in another way, and keeps y where f's keeps z.
  numbers = List.filled_by(600, n => "{n}")
  long = "<<file: g>>=\n<<a>>\n" + numbers.join("\n")
  blocks: List<Str> = ["<<a>>=\nx\ny\nz\nz\nend", "<<file: f>>=\n<<a>>", long]
  edited = "w\nz\ny\nend\n"
  edits = placed(blocks, [("f", edited), ("g", edited + numbers.reversed().join("\n"))])
  expect edits[..5] == ["3-", "3+w", "4-", "6-", "6+y"]
}

test "a blank line can't be written under a no-break space, but other lines can" {
  blocks: List<Str> = ["<<file: f>>=\n\u{a0}<<a>>", "<<a>>=\nx\ny"]
  expect placed(blocks, [("f", "\u{a0}x\n \n\u{a0}y")]) fails :unwritable_line("f", 2)
  expect placed(blocks, [("f", "\u{a0}x\n\u{a0}\n\u{a0} \n\u{a0}y")]) == ["7+", "7+ "]
}
