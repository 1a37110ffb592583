test "a marker names a step" {
  expect parse_marker(each("<!-- step: Read it -->", " <!--Step:Read  it--> ")) == "Read it"
}

test "other comments, and mentions of a marker, are only prose" {
  mention = each("Write `<!-- step: a -->` first.", "`a`, ``<!-- step: a -->``, `<!-- step: b -->`")
  line = each("", "<!-- go through this -->", mention, "<!-- éééé -->")
  expect parse_marker(line) is none and not resembles_marker(line)
}

test "a marker with no name, or that shares its line, only resembles one" {
  line =
    each("<!-- step: -->", "<!-- step: a", "# A <!-- step: a -->", "<!-- step: a --><!-- b -->")
  expect parse_marker(line) is none and resembles_marker(line)
}

test "so does one that's mistyped" {
  line = each(
    "<!-- step : two -->",
    "<!--- step: two --->",
    "<!-- step two -->",
    "<!-- step through this -->",
    "<!-- Step 2: the end -->",
    "<!-- step two: the end -->",
    "<!-- stpe: two -->",
    "<-- step: two -->",
    "<!— step: two —>",
    "`code`<!-- step: two -->",
  )

  expect parse_marker(line) is none and resembles_marker(line)
}

test "a comment that's about something else doesn't" {
  comment =
    each("steps to take", "stepper motor", "TODO: a step", "next step: test", "setup: a", "")
  expect not resembles_marker("<!-- {comment} -->")
}

fn begins_with_marker(lines: [Str]) -> Bool { resembles_marker_at(lines, 0, find_mentions(lines)) }

test "a comment is followed onto later lines, up to its end" {
  expect begins_with_marker(["<!--", "", "step: two", "-->"])
  expect not begins_with_marker(["<!--", "steps", "to take", "-->"])
  expect not begins_with_marker(["<!--", "-->", "Step 2: the end"])
  expect not begins_with_marker(["<!--", "```", "<<step two>>="])
  expect not begins_with_marker(["A comment begins with <!--", "<!-- step: two -->"])
}

test "a mention may end its line, if its span goes on below" {
  line = each("`<!-- step: a -->", " `<-- step: a -->")
  expect not begins_with_marker([line, "b`"])
  expect begins_with_marker([line, "b"])
}
