import ./reader { read_entries }

fn after_edit(text: Str, line: Int, line_edit: Edit) -> Text {
  document = Document { name: "a.md", text }
  pieces =
    read_entries(document).filter_map(entry => if entry is :piece(piece) { piece } else { none })

  edits = Edits.of_pairs([(Place { document: "a.md", line }, line_edit)])
  rewritten(document, pieces, edits).text
}

fn after_adding(text: Str, line: Int, added: List<Text>) -> Text {
  after_edit(text, line, Edit { added })
}

test "a line is replaced, deleted or followed" {
  text = "```\n<<a>>=\nx\n```"
  expect after_edit(text, 3, Edit { is_removed: true, added: ["y"] }) == "```\n<<a>>=\ny\n```"
  expect after_edit(text, 3, Edit { is_removed: true }) == "```\n<<a>>=\n```"
  expect after_adding(text, 3, ["y", "z"]) == "```\n<<a>>=\nx\ny\nz\n```"
  expect after_adding(text, 2, ["<<a>>"]) == "```\n<<a>>=\n@<<a>>\nx\n```"
}

test "a written line has spaces up to its fence's column, unless it's empty" {
  expect after_adding("1.\t```\n\t<<a>>=\n\tx\n\t```\n", 3, ["\ty", ""])
    == "1.\t```\n\t<<a>>=\n\tx\n    \ty\n\n\t```\n"
}

test "a written line ends as its header does, and other lines keep their endings" {
  expect after_adding("```\n<<a>>=\r\nx\n```\n", 3, ["y"]) == "```\n<<a>>=\r\nx\ny\r\n```\n"
  expect after_adding("```\r\n<<a>>=\nx\r\n```\r\n", 3, ["y"]) == "```\r\n<<a>>=\nx\r\ny\n```\r\n"
}

test "both fences grow just enough for a line that would close or interrupt the block" {
  line = each("````", "   ```` ", "````c", "- ````c")
  expect after_adding("\u{feff}```c ~\n \n<<a>>=\n ``` \n", 3, [line, "```"])
    == "\u{feff}`````c ~\n \n<<a>>=\n{line}\n```\n ````` \n"
  expect after_adding("~~~ `\n<<a>>=\n~~~", 2, ["~~~"]) == "~~~~ `\n<<a>>=\n~~~\n~~~~"
}

test "a closing fence only grows if it's too short" {
  text = "```\n<<a>>=\n`````"
  expect after_adding(text, 2, ["```"]) == "````\n<<a>>=\n```\n`````"
  expect after_adding(text, 2, ["`````"]) == "``````\n<<a>>=\n`````\n``````"
}

test "fences stay as they are for a line that they can hold" {
  line = each("``", "~~~", "    ```", "\t```c", "```x```", "x ```")
  expect after_adding("```\n<<a>>=\n```", 2, [line]) == "```\n<<a>>=\n{line}\n```"
}
