import ../assembly/samples { document_of }

test "the check on carrying back only passes documents that build what was handed in" {
  blocks: List<Str> = ["<!-- step: 1 -->", "<<file: f>>=\nx", "<<file: g>>=\ny", "<!-- step: 2 -->"]
  original = document_of("a.md", blocks + ["<<file: f>>+=\nlater"])
  version = parse([original]).at_step("1")
  edited = [EditedFile { path: "f", text: "w\r\n " }]
  right = original.text.replace("x", "w\n")
  expect builds_edits(version, [Document { name: "a.md", text: right }], version.files(), edited)

  wrong = each(
    original.text,
    right.replace("w\n", "w"),
    right.replace("y", "z"),
    right.replace("file: g", "file: h"),
    right.replace("file: g", "g"),
    right.replace("step: 1", "step: 0"),
    right + "```",
  )

  expect not builds_edits(
    version,
    [Document { name: "a.md", text: wrong }],
    version.files(),
    edited,
  )
}
