// A chunk's name can have at most 1,000 bytes.
import tasks
import ./helpers { block, book_of, document_of, refusal_message }

const too_long = "d.md:2: a chunk's name can't have more than 1000 bytes"

fn letters(count: Int) -> Text { "n".repeat(count) }

test "a small document can't take gigabytes, by having a huge name" {
  text = block("<<{letters(100_000)}>>=\n" + "<<u>>\n".repeat(20_000))
  expect refusal_message([document_of(text)]) == too_long
}

test "a name can have 1,000 bytes, once its spacing is evened out" {
  name = each(letters(1000), " {letters(1000)} ", "file: {letters(994)}", "a   {letters(998)}")
  expect book_of(block("<<{name}>>=")) succeeds
}

test "a longer name is refused, whatever else is wrong with it" {
  name = each(
    letters(1001),
    "é".repeat(501),
    "file: {letters(995)}",
    "file:{letters(995)}",
    "file: ../{letters(995)}",
  )

  text = block("<<{name}>>{each("=", "+=", ":=")}")
  expect refusal_message([document_of(text)]) == too_long
}

test "the undefined references in a chunk with the longest name are listed in under 100 MB" {
  version = book_of(block("<<{letters(1000)}>>=\n" + "<<u>>\n".repeat(20_000))).latest()
  limits = tasks.Limits { memory: 100_000_000 }
  expect tasks.isolated(limits: limits, () => version.undefined().size) == 20_000
}

test "a reference to a longer name is just undefined" {
  version = book_of(block("<<file: f>>=\n<<{letters(1001)}>>")).latest()
  expect version.undefined().map(reference => reference.name) == [letters(1001)]
}
