test "a header with no name, or with code after it, only resembles one" {
  line = each("<<>>=", "<< >>+=", "<<a>>= 1", "<<a>>:= // new")
  expect parse_header(line) is none and resembles_header(line)
}

test "code doesn't resemble a header" {
  expect not resembles_header(each("x >>= 1", "<<Size:8>> = Packet", "<<a>>", ""))
}
