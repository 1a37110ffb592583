import ./samples { pieces_of }

fn expand_main(blocks: [Str]) -> Expansion {
  Linker(Outline(pieces_of(blocks))).expand("main", 1000) else panic("the samples are small")
}

test "indentation adds up through nested references, and ends with each" {
  output = expand_main(["<<b>>=\n3\n 4", "<<main>>=\n1\n\t<<a>>\n6", "<<a>>=\n2\n  <<b>>\n5"])
  expect output.text == "1\n\t2\n\t  3\n\t   4\n\t5\n6\n"
  expect output.sources.map(source => source.line) == [8, 14, 3, 4, 16, 10]
}

test "an empty line is indented like any other" {
  expect expand_main(["<<main>>=\n  <<a>>", "<<a>>=\nx\n\ny"]).text == "  x\n  \n  y\n"
}

test "a chunk is indented anew at each reference" {
  expect expand_main(["<<main>>=\n <<a>>\n<<a>>\n\t<<a>>", "<<a>>=\nx"]).text == " x\nx\n\tx\n"
}

test "an empty chunk leaves no line" {
  expect expand_main(["<<main>>=\nx\n  <<a>>\ny", "<<a>>="]).text == "x\ny\n"
}

test "empty chunks take no time, however often they're included" {
  doubling = List.filled_by(100, n => "<<{n}>>=\n<<{n + 1}>>\n<<{n + 1}>>")
  blocks = doubling + ["<<100>>=", "<<main>>=\n<<0>>"]
  expect expand_main(blocks.map(block => block[..])).text == ""
}

// How many parts an expansion visits.
fn LinkedChunks.work_for(self, chunk: Size) -> Int {
  @bodies[chunk].sum(part => if part is :insertion(_, target) { 1 + @work_for(target) } else { 1 })
}

test "however chunks are nested, expansion does a bounded amount of work for each byte" {
  set_time_limit(120s)
  blocks = List.filled_by(5, n => {
    next = "<<{n + 1}>>"
    "<<{n}>>=\n" + each(next, " {next}", "{next}\n{next}", "\n{next}", "{next}\n<<undefined>>")
  })

  last = each("<<5>>=", "<<5>>=\n")
  linker = Linker(Outline(pieces_of(blocks.map(block => block[..]) + [last])))
  output = try linker.expand("0", 1000)
  expect linker.chunks.work_for(linker.numbers["0"]) <= 3 * output.text.size
}
