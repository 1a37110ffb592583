// A chunk's name can have at most 1,000 bytes.
import tangle { Book, Document }
import tasks

fn parse(header: Str, code: Str = "") -> Book {
  tangle.parse([Document { name: "d.md", text: "```\n{header}\n{code}```\n" }])
}

fn refusal(header: Str, code: Str = "") -> Text? {
  _ = parse(header, code) catch e { return "{e}" }
  none
}

const too_long = "d.md:2: a chunk's name can't have more than 1000 bytes"

fn letters(count: Int) -> Text { "n".repeat(count) }

test "a small document can't take gigabytes, by having a huge name" {
  expect refusal("<<{letters(100_000)}>>=", "<<u>>\n".repeat(20_000)) == too_long
}

test "a name can have 1,000 bytes, once its spacing is evened out" {
  name = each(letters(1000), " {letters(1000)} ", "file: {letters(994)}", "a   {letters(998)}")
  expect refusal("<<{name}>>=") is none
}

test "a longer name is refused, whatever else is wrong with it" {
  name = each(
    letters(1001),
    "é".repeat(501),
    "file: {letters(995)}",
    "file:{letters(995)}",
    "file: ../{letters(995)}",
  )

  expect refusal("<<{name}>>{each("=", "+=", ":=")}") == too_long
}

test "the undefined references in a chunk with the longest name are listed in under 100 MB" {
  version = parse("<<{letters(1000)}>>=", "<<u>>\n".repeat(20_000)).latest()
  limits = tasks.Limits { memory: 100_000_000 }
  expect tasks.isolated(limits: limits, () => version.undefined().size) == 20_000
}

test "a reference to a longer name is just undefined" {
  version = parse("<<file: f>>=", "<<{letters(1001)}>>\n").latest()
  expect version.undefined().map(reference => reference.name) == [letters(1001)]
}
