test "a header defines, adds or replaces" {
  expect parse_header("<<read input>>=") == Header { name: "read input", operator: :define }
  expect parse_header("<<read input>>+=") == Header { name: "read input", operator: :add }
  expect parse_header("<<read input>>:=") == Header { name: "read input", operator: :replace }
}

test "spacing doesn't count in a header" {
  expect parse_header(" << read \t input >> += ") == Header { name: "read input", operator: :add }
}

test "a root's name has one spelling" {
  expect parse_header(each("<<file:a.c>>=", "<< file:  a.c >>="))?.name == "file: a.c"
}

test "a header with no name, or with code after it, only resembles one" {
  line = each("<<>>=", "<< >>+=", "<<a>>= 1", "<<a>>:= // new")
  expect parse_header(line) is none and resembles_header(line)
}

test "code doesn't resemble a header" {
  expect not resembles_header(each("x >>= 1", "<<Size:8>> = Packet", "<<a>>", ""))
}

test "a reference keeps its indentation exactly" {
  expect parse_content("<<a>>") == :reference("", "a")
  expect parse_content("\t  <<größe  lesen>> ") == :reference("\t  ", "größe lesen")
  expect parse_content("<<print a List<Int>>>") == :reference("", "print a List<Int>")
}

test "code that only looks like a reference is kept as it is" {
  line = each("(a<<8)|(b>>8)", "f(<<a>>)", "<<a>> <<b>>", "<<<1, 2>>>", "<<>>", "@<<<<", "  ", "")
  expect parse_content(line) == :code(line)
}

test "an @ escapes a reference, a header or another escape" {
  expect parse_content("  @<<1, 2>>") == :code("  <<1, 2>>")
  expect parse_content("@<<a>>=") == :code("<<a>>=")
  expect parse_content("@@<<a>>") == :code("@<<a>>")
}
