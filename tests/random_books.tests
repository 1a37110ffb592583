// Draws random books, along with the blocks that they were written from, for the models to work on.
import random
import tangle { Document, Place }

pub data Line { indent: Text, text: Text, is_reference: Bool, place: Place }
pub data Block { name: Text, operator: Text, step: Int, header: Place, lines: List<Line> }

// Step 0 is what comes before the first marker.
pub data Sample {
  documents: List<Document>,
  blocks: List<Block> = [],
  last_step: Int = 0,
  mistakes: List<Mistake> = [],
}

// What might have been typed in place of one line.
pub data Mistake { place: Place, text: Text }

pub const names: List<Text> = ["file: f", "file: g", "a", "b", "c d", "é"]
const indents: List<Text> = ["", "", " ", "    ", "\t", " \t"]
const code: List<Text> = ["", "x", "y = 1 ", "ü", "a << b >> c", "f(<<a>>)", "<!-- step: 1 -->"]

const prose: List<Text> = [
  "Prose about <<a>>.",
  "<!--\nsteps to take\n-->",
  "```sh\nmake\n<<a>>\n```",
  "```markdown\n# Title\n```",
  "`````markdown\n<!-- step: 1 -->\n```c\n<<a>>=\n```\n`````",
]

pub fn pick(edit rng: random.Rng, choices: [Text]) -> Text { choices[rng.below(choices.size)] }

fn Sample.write(edit self, line: Str) -> Place {
  edit document = @documents[@documents.size - 1]
  document.text.add("{line}\n")
  Place { document: document.name, line: document.text.count("\n") }
}

fn Sample.write_prose(edit self, text: Str) {
  for at, line in text.lines() {
    place = @write(line)
    is_closing = text.starts_with("```") and at == text.count("\n")
    if is_closing { @mistakes.push(Mistake { place, text: "" }) }
  }
}

fn Sample.write_marker(edit self) {
  @last_step += 1
  place = @write("<!-- step: {@last_step} -->")
  for text in ["<!-- step : N -->", "<!--- step: N --->", "<!--\nstep: N\n-->", "<!-- step N -->"] {
    @mistakes.push(Mistake { place, text: text.replace("N", "{@last_step}") })
  }
}

fn Sample.write_block(edit self, edit rng: random.Rng, number: Int, operator: Str) {
  margin = pick(edit rng, ["", "  "])
  fence = pick(edit rng, ["```", "~~~~"])
  _ = @write("{margin}{fence}c")
  header = @write("{margin}<<{names[number]}>>{operator}")
  for ending in [">> {operator} y", ">>+ =", ">>+", ">{operator}", ">>={operator}"] {
    @mistakes.push(Mistake { place: header, text: "{margin}<<{names[number]}{ending}" })
  }

  var lines = List<Line>()
  for _ in 0..rng.below(4) {
    // Most references are to later names, or nearly every book would have a circle.
    targets = if rng.below(12) == 0 { names[..] } else { names[number + 1..] }
    is_reference = not targets.is_empty() and rng.below(2) == 0
    text = pick(edit rng, if is_reference { targets } else { code[..] })
    indent = pick(edit rng, indents)
    place = @write(margin + indent + if is_reference { "<<{text}>>" } else { text })
    lines.push(Line { indent, text, is_reference, place })
  }

  closing = @write("{margin}{fence}")
  @mistakes.push(Mistake { place: closing, text: "" })
  @blocks.push(Block { name: names[number], operator, step: @last_step, header, lines })
}

pub fn random_sample(seed: Int) -> Sample {
  var rng = random.new(u64(seed))
  var sample = Sample { documents: [Document { name: "0.md", text: "" }] }
  for n in 1..rng.below(30) {
    match rng.below(8) {
      0 => sample.documents.push(Document { name: "{n}.md", text: "" })
      1 => sample.write_prose(pick(edit rng, prose))
      2 => sample.write_marker()
      else => {
        number = rng.below(names.size)
        if sample.blocks.any(block => block.name == names[number]) {
          sample.write_block(edit rng, number, pick(edit rng, ["+=", "+=", ":="]))
        } else {
          if rng.below(5) == 0 { sample.write_block(edit rng, number, "+=") }
          sample.write_block(edit rng, number, "=")
        }
      }
    }
  }

  sample
}

pub const few_lines: List<Text> = ["x", "x", "y", "z"]

// The root f and the chunk a may have several blocks, and the chunks a and b may be shared.
pub fn repetitive_sample(edit rng: random.Rng) -> Sample {
  chunks: List<Text> = ["file: f", "a", "b", "undefined"]
  var blocks = List<Block>(), texts = List<Text>()
  for number, name in chunks[..3] {
    for count in 0..=rng.below(3 - number) {
      operator = if count == 0 { "=" } else { "+=" }
      texts.extend(["```c", "<<{name}>>{operator}"])
      header = Place { document: "a.md", line: texts.size }
      var lines = List<Line>()
      for _ in 0..rng.below(4) {
        is_reference = rng.below(3) == 0
        text = pick(edit rng, if is_reference { chunks[number + 1..] } else { few_lines[..] })
        texts.push(if is_reference { "<<{text}>>" } else { text })
        lines.push(Line {
          indent: "",
          text,
          is_reference,
          place: Place { ..header, line: texts.size },
        })
      }

      texts.push("```")
      blocks.push(Block { name, operator, step: 0, header, lines })
    }
  }

  Sample { documents: [Document { name: "a.md", text: texts.join("\n") + "\n" }], blocks }
}
