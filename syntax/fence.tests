test "three backticks or tildes open a block" {
  expect parse_fence("```") == Fence { margin: 0, marks: "```", language: "" }
  expect parse_fence("  ~~~~ C title") == Fence { margin: 2, marks: "~~~~", language: "c" }
}

test "prose doesn't open a block" {
  expect parse_fence(each("", "``", "```code``` in a line", "see ```", "-```", "1.", "- ")) is none
}

test "a list item's marker is part of the margin" {
  expect parse_fence("- ```c")?.margin == 2
  expect parse_fence(" 12. * ```c")?.margin == 7
}

test "a block is closed by at least as many of the same marks" {
  fence = try parse_fence("````c")
  expect ["````", "`````", "   ```` "].all(line => fence.is_closed_by(line))
  expect not ["```", "~~~~", "````c", "    ````", "\t````", ""].any(
    line => fence.is_closed_by(line)
  )
}

test "only the margin is removed from a line" {
  fence = try parse_fence("  ```")
  expect fence.without_margin("    x") == "  x"
  expect fence.without_margin(" x") == "x"
  expect fence.without_margin("\tx") == "\tx"
}

test "any line can be tried as a fence" (line: Text) {
  if parse_fence(line) is some(fence) {
    expect fence.is_closed_by(" ".repeat(fence.margin) + fence.marks)
  }
}
