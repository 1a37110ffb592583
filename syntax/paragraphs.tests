// Returns the number of lines in each paragraph.
fn sizes(text: Str) -> List<Int> { paragraphs_in(text.lines()).map(lines => lines.size) }

test "a paragraph goes on past a line that only resembles the start of another block" {
  line = each("b", "#b", "####### b", "-b", "*b*", "2. b", "+", "| b", "    - b", "\t> b", "**")
  expect sizes("a\n{line}\nc") == [3]
}

test "a heading, a rule or a comment is apart from the lines on both sides" {
  line = each("# b", "   ###### b", "---", "=", "* * *", "___", "<!-- b -->", "> ```", ">")
  expect sizes("a\n{line}\nc") == [1, 1, 1]
  expect sizes("a\n<!-- b\nc --> d\ne") == [1, 2, 1]
}

test "so is a fence, however far it's indented" {
  expect sizes("a\n{each("", "      ", "2. ")}```\nc") == [1, 1, 1]
}

test "each list item is a paragraph, with its later lines" {
  expect sizes("a\n- b\n  c\n+ d\ne\n  * f") == [1, 2, 2, 1]
  expect sizes("a\n1. b\n   3. c\n2. d\n10) e") == [1, 2, 1, 1]
  expect sizes("- # a\n  b") == [1, 1]
}

test "a block quote begins one, which goes on with or without its marks" {
  expect sizes("a\n> b\n>c\nd\n> > e\n> f\n>\n> g") == [1, 3, 2, 1, 1]
  expect sizes("- > a\n  > b\n  > - c") == [2, 1]
}

test "each row of a table is one" {
  expect sizes("a\nb\nc | d\n--|:-:\ne | f\ng") == [2, 1, 1, 1, 1]
  expect sizes("> | a |\n> | b |") == [1, 1]
}

test "indented code isn't part of the paragraph below it" { expect sizes("    a\nb\nc") == [1, 2] }

test "the paragraphs have all the lines, in order" (lines: List<Text>) {
  texts = lines.map(line => line[..])
  expect paragraphs_in(texts).flat_map(paragraph => copy paragraph) == texts
}
