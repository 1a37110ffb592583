// Prose can mention a marker at the start of a span of code. Anywhere else, one is refused.
import tangle { Book, Document }

fn parse(text: Str) -> Book { tangle.parse([Document { name: "d.md", text }]) }

// Returns the line whose marker is refused, if any.
fn refused_line(text: Str) -> Int? {
  _ = parse(text) catch e {
    expect e.reason is :malformed_step
    return e.place.line
  }

  none
}

test "a marker can be mentioned after a span that wraps, or a backtick that opens none" {
  text = each(
    "Run `make\nall`, then write `<!-- step: name -->`.\n",
    "Type `` ` ``, then write `<!-- step: name -->`.\n",
    "- the ` key\n- write `<!-- step: name -->`\n",
  )

  expect parse(text).steps() == []
}

test "a marker right after a span that wraps is refused" {
  expect refused_line("Run `make\nall`<!-- step: two --> and `ls`.\n") == 2
}

test "a marker on a line to itself begins a step, even between backticks" {
  expect parse("Run `make\n<!-- step: two -->\nall`.\n").steps() == ["two"]
}
