import ../assembly/samples { pieces_of }

fn layouts_for(blocks: [Str]) -> List<Layout> { layouts_of(Outline(pieces_of(blocks))) }

fn shared(blocks: [Str]) -> List<Bool> { layouts_for(blocks).map(layout => layout.is_shared()) }

test "a chunk is shared if the files have two copies, even through one reference" {
  expect shared(["<<file: f>>=\n<<a>>\n<<a>>", "<<a>>=\n<<b>>", "<<b>>=\nx"]) == [false, true, true]
}

test "a root's own file is a copy" {
  expect shared(["<<file: f>>=\n<<file: g>>", "<<file: g>>=\nx"]) == [false, true]
}

test "an unused chunk makes no copy" {
  expect shared(["<<file: f>>=\n<<a>>", "<<spare>>=\n<<a>>", "<<a>>=\nx"]) == [false, false, false]
}

test "a reference that puts nothing out isn't laid out" {
  layouts = layouts_for(["<<file: f>>=\n<<a>>\nx\n<<undefined>>", "<<a>>=\n<<b>>", "<<b>>="])
  expect layouts[0].lines
    == [LayoutLine { place: Place { document: "a.md", line: 4 }, insertion: none }]
}

test "a chunk that's only another name is passed over, but only if it's shared" {
  (references, target) = each((" <<a>>", 1), (" <<a>>\n <<a>>", 3))
  layouts =
    layouts_for(["<<file: f>>=\n{references}", "<<a>>=\n<<b>>", "<<b>>=\n<<c>>", "<<c>>=\nx"])
  expect layouts[0].lines[0].insertion == Insertion { indent: " ", target }
}
