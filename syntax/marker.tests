test "a marker names a step" {
  expect parse_marker(each("<!-- step: Read it -->", " <!--Step:Read  it--> ")) == "Read it"
}

test "other comments, and mentions of a marker, are only prose" {
  line = each("", "<!-- step through this -->", "Write `<!-- step: a -->` first.", "<!-- éééé -->")
  expect parse_marker(line) is none and not resembles_marker(line)
}

test "a marker with no name, or that shares its line, only resembles one" {
  line =
    each("<!-- step: -->", "<!-- step: a", "# A <!-- step: a -->", "<!-- step: a --><!-- b -->")
  expect parse_marker(line) is none and resembles_marker(line)
}
