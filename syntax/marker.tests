test "a marker names a step" {
  expect parse_marker(each("<!-- step: Read it -->", " <!--Step:Read  it--> ")) == "Read it"
}

test "other comments, and mentions of a marker, are only prose" {
  mention = each("Write `<!-- step: a -->` first.", "`a`, ``<!-- step: a -->``, `<!-- step: b -->`")
  line = each("", "<!-- go through this -->", mention, "<!-- éééé -->")
  expect parse_marker(line) is none and not resembles_marker(line)
}

test "a marker with no name, or that shares its line, only resembles one" {
  line =
    each("<!-- step: -->", "<!-- step: a", "# A <!-- step: a -->", "<!-- step: a --><!-- b -->")
  expect parse_marker(line) is none and resembles_marker(line)
}

test "so does one that's mistyped" {
  line = each(
    "<!-- step : two -->",
    "<!--- step: two --->",
    "<!-- step two -->",
    "<!-- step through this -->",
    "<!-- Step 2: the end -->",
    "<!-- step two: the end -->",
    "<!-- stpe: two -->",
    "<-- step: two -->",
    "<!— step: two —>",
    "`code`<!-- step: two -->",
  )

  expect parse_marker(line) is none and resembles_marker(line)
}

test "a comment that's about something else doesn't" {
  comment =
    each("steps to take", "stepper motor", "TODO: a step", "next step: test", "setup: a", "")
  expect not resembles_marker("<!-- {comment} -->")
}

test "a comment is followed onto later lines, up to its end" {
  expect resembles_marker_at(["<!--", "", "step: two", "-->"], 0)
  expect not resembles_marker_at(["<!--", "steps", "to take", "-->"], 0)
  expect not resembles_marker_at(["<!--", "-->", "Step 2: the end"], 0)
  expect not resembles_marker_at(["<!--", "```", "<<step two>>="], 0)
  expect not resembles_marker_at(["A comment begins with <!--", "<!-- step: two -->"], 0)
}
