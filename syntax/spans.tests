fn mentions_in(text: Str) -> List<(Int, Int)> { find_mentions(text.lines()).keys() }

test mentions_in {
  "`<a>` `b` ``<c>``" => [(0, 1), (0, 12)]
  "a\n\n\nb `<\nc`"   => [(3, 3)]
  "`<a>"              => []
  "`<a>``"            => []
  "`a`<b>`c`"         => []
  "`` `<a>` ``"       => []
  "`` `<a>`"          => [(0, 4)]
  "`<a\n\nb`"         => []
  "\\`<a>`"           => []
  "\\\\`<a>`"         => [(0, 3)]
  "`<a>\\`"           => [(0, 1)]
}

test "a backtick in a fenced block doesn't pair with one in the prose" {
  expect mentions_in("`<a\n~~~\n`\n~~~\n`<b>`") == [(4, 1)]
}
