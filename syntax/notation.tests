test "a header defines, adds or replaces" {
  expect parse_header("<<read input>>=") == Header { name: "read input", operator: :define }
  expect parse_header("<<read input>>+=") == Header { name: "read input", operator: :add }
  expect parse_header("<<read input>>:=") == Header { name: "read input", operator: :replace }
}

test "spacing doesn't count in a header" {
  expect parse_header(" << read \t input >> += ") == Header { name: "read input", operator: :add }
}

test "a root's name has one spelling" {
  expect parse_header(each("<<file:a.c>>=", "<< file:  a.c >>="))?.name == "file: a.c"
}

test "a reference keeps its indentation exactly" {
  expect parse_content("<<a>>") == :reference("", "a")
  expect parse_content("\t  <<größe  lesen>> ") == :reference("\t  ", "größe lesen")
  expect parse_content("<<print a List<Int>>>") == :reference("", "print a List<Int>")
}

test "code that only looks like a reference is kept as it is" {
  line = each("(a<<8)|(b>>8)", "f(<<a>>)", "<<a>> <<b>>", "<<<1, 2>>>", "<<>>", "@<<<<", "  ", "")
  expect parse_content(line) == :code(line)
}

test "an @ escapes a reference, a header or another escape" {
  expect parse_content("  @<<1, 2>>") == :code("  <<1, 2>>")
  expect parse_content("@<<a>>=") == :code("<<a>>=")
  expect parse_content("@@<<a>>") == :code("@<<a>>")
}

test "code is escaped if it would be read as a reference, a header or an escape" {
  indent = each("", " \t", "\u{a0}", "\u{feff}")
  code = each("<<a>>", "<< a >> += ", "@<<a>>", "@@<<a>>:=")
  expect escaped(indent + code) == "{indent}@{code}"
}

test "other code is written as it is" {
  code = each("", "f(<<a>>)", "x @<<a>>", "@property", "@ <<a>>", "@<<<<", "<<a>>= 1", "<<>>")
  expect escaped(code) == code
}

test "any line of five scraps reads back once it's escaped, and isn't a header" {
  scraps: List<Str> = ["", " ", "\u{200b}", "@", "<", "<<a>>", "=", "x"]
  for number in 0..scraps.size.pow(5) {
    code = List.filled_by(5, at => scraps[number / scraps.size.pow(at) % scraps.size]).join("")
    expect parse_content(escaped(code)) == :code(code) and parse_header(escaped(code)) is none
  }
}

test "no character can hide a header from the escape" {
  for number in 0..0x10000 {
    char = Char.of(u32(number)) else continue
    expect parse_header(escaped("{char}<<a>>={char}")) is none
  }
}
