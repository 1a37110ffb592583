// Compares the package with a slow, plain model, on random books. The model never reads Markdown:
// it works from the blocks that the documents were written from.
import random
import tangle { Circle, Document, InvalidDocument, Place, Undefined, Version }

pub data Line { indent: Text, text: Text, is_reference: Bool, place: Place }
pub data Block { name: Text, operator: Text, step: Int, header: Place, lines: List<Line> }

// Step 0 is what comes before the first marker.
pub data Sample {
  documents: List<Document>,
  blocks: List<Block> = [],
  last_step: Int = 0,
  mistakes: List<Mistake> = [],
}

// What might have been typed in place of one line.
pub data Mistake { place: Place, text: Text }

const names: List<Text> = ["file: f", "file: g", "a", "b", "c d", "é"]
const indents: List<Text> = ["", "", " ", "    ", "\t", " \t"]
const code: List<Text> = ["", "x", "y = 1 ", "ü", "a << b >> c", "f(<<a>>)", "<!-- step: 1 -->"]

const prose: List<Text> = [
  "Prose about <<a>>.",
  "<!--\nsteps to take\n-->",
  "```sh\nmake\n<<a>>\n```",
  "```markdown\n# Title\n```",
  "`````markdown\n<!-- step: 1 -->\n```c\n<<a>>=\n```\n`````",
]

pub fn pick(edit rng: random.Rng, choices: [Text]) -> Text { choices[rng.below(choices.size)] }

fn Sample.write(edit self, line: Str) -> Place {
  edit document = @documents[@documents.size - 1]
  document.text.add("{line}\n")
  Place { document: document.name, line: document.text.count("\n") }
}

fn Sample.write_prose(edit self, text: Str) {
  for at, line in text.lines() {
    place = @write(line)
    is_closing = text.starts_with("```") and at == text.count("\n")
    if is_closing { @mistakes.push(Mistake { place, text: "" }) }
  }
}

fn Sample.write_marker(edit self) {
  @last_step += 1
  place = @write("<!-- step: {@last_step} -->")
  for text in ["<!-- step : N -->", "<!--- step: N --->", "<!--\nstep: N\n-->", "<!-- step N -->"] {
    @mistakes.push(Mistake { place, text: text.replace("N", "{@last_step}") })
  }
}

fn Sample.write_block(edit self, edit rng: random.Rng, number: Int, operator: Str) {
  margin = pick(edit rng, ["", "  "])
  fence = pick(edit rng, ["```", "~~~~"])
  _ = @write("{margin}{fence}c")
  header = @write("{margin}<<{names[number]}>>{operator}")
  for ending in [">> {operator} y", ">>+ =", ">>+", ">{operator}", ">>={operator}"] {
    @mistakes.push(Mistake { place: header, text: "{margin}<<{names[number]}{ending}" })
  }

  var lines = List<Line>()
  for _ in 0..rng.below(4) {
    // Most references are to later names, or nearly every book would have a circle.
    targets = if rng.below(12) == 0 { names[..] } else { names[number + 1..] }
    is_reference = not targets.is_empty() and rng.below(2) == 0
    text = pick(edit rng, if is_reference { targets } else { code[..] })
    indent = pick(edit rng, indents)
    place = @write(margin + indent + if is_reference { "<<{text}>>" } else { text })
    lines.push(Line { indent, text, is_reference, place })
  }

  closing = @write("{margin}{fence}")
  @mistakes.push(Mistake { place: closing, text: "" })
  @blocks.push(Block { name: names[number], operator, step: @last_step, header, lines })
}

pub fn random_sample(seed: Int) -> Sample {
  var rng = random.new(u64(seed))
  var sample = Sample { documents: [Document { name: "0.md", text: "" }] }
  for n in 1..rng.below(30) {
    match rng.below(8) {
      0 => sample.documents.push(Document { name: "{n}.md", text: "" })
      1 => sample.write_prose(pick(edit rng, prose))
      2 => sample.write_marker()
      else => {
        number = rng.below(names.size)
        if sample.blocks.any(block => block.name == names[number]) {
          sample.write_block(edit rng, number, pick(edit rng, ["+=", "+=", ":="]))
        } else {
          if rng.below(5) == 0 { sample.write_block(edit rng, number, "+=") }
          sample.write_block(edit rng, number, "=")
        }
      }
    }
  }

  sample
}

pub fn lines_of(blocks: [Block], name: Str) -> List<Line> {
  own = blocks.filter(block => block.name == name)
  kept = own[(own.find_last_where(block => block.operator == ":=") else 0)..]
  ordered =
    kept.filter(block => block.operator != "+=") + kept.filter(block => block.operator == "+=")
  ordered.flat_map(block => block.lines)
}

fn expanded(blocks: [Block], name: Str) -> List<(Text, Place)> {
  var output = List<(Text, Place)>()
  for line in lines_of(blocks, name) {
    if line.is_reference {
      for (text, place) in expanded(blocks, line.text) { output.push((line.indent + text, place)) }
    } else {
      output.push((line.indent + line.text, line.place))
    }
  }

  output
}

// Returns the names that a chunk includes, directly or not.
fn included_by(blocks: [Block], name: Str) -> Set<Text> {
  var found = Set<Text>()
  for _ in names {
    for parent in found.keys() + [copy name] {
      for line in lines_of(blocks, parent) {
        if line.is_reference { found.add(line.text) }
      }
    }
  }

  found
}

fn check_circle(circle: Circle, blocks: [Block]) {
  references = circle.references
  expect references.size > 0
  expect Set.of(references.map(reference => reference.name)).size == references.size
  for at, reference in references {
    expect reference.name == references[(at + 1) % references.size].parent
    expect lines_of(blocks, reference.parent).any(line => {
      line.is_reference and line.text == reference.name and line.place == reference.place
    })
  }
}

type Outcome = complete | has_gaps | circle

fn check_version(version: Version, blocks: [Block]) -> Outcome {
  expect not names.any(name => included_by(blocks, name).has(name))

  defined = Set.of(blocks.map(block => block.name)).keys()
  roots = defined.filter(name => name.starts_with("file: "))
  used = roots + roots.flat_map(root => included_by(blocks, root).keys())
  expect version.unused().map(chunk => chunk.name) == defined.filter(name => not used.has(name))

  undefined = defined
    .flat_map(name => lines_of(blocks, name))
    .filter(line => line.is_reference and not defined.has(line.text))
  expect version.undefined().map(each => (each.name, each.place))
    == undefined.map(line => (line.text, line.place))

  files = version.files(:leave_out)
  expect files.map(file => "file: {file.path}") == roots
  for at, file in files {
    lines = expanded(blocks, roots[at])
    expect file.text == lines.map(line => "{line.0}\n").join("")
    expect file.sources == lines.map(line => line.1)
  }

  if used.all(name => defined.has(name)) {
    expect version.files() == files
    return :complete
  }

  expect version.files() fails Undefined { .. }
  :has_gaps
}

// The step after the last stands for the whole book.
fn check_step(sample: Sample, step: Int) -> Outcome {
  book = tangle.parse(sample.documents)
  blocks = sample.blocks.filter(block => block.step <= step)
  version = (if step > sample.last_step {
    book.latest()
  } else {
    book.at_step("{step}")
  }) catch Circle(circle) {
    check_circle(circle, blocks)
    return :circle
  }

  check_version(version, blocks)
}

test "every version of a random book agrees with the model" {
  set_time_limit(120s)
  var outcomes = List<Outcome>()
  for seed in 0..1000 {
    sample = random_sample(seed)
    for step in 1..=sample.last_step + 1 { outcomes.push(check_step(sample, step)) }
  }

  // The books have to be varied for this test to mean much.
  for outcome in Outcome.all { expect outcomes.count(each => each == outcome) >= 100 }
}

fn with_mistake(document: Document, mistake: Mistake) -> Document {
  if document.name != mistake.place.document { return document }
  var lines = document.text.lines()
  lines[mistake.place.line - 1] = mistake.text
  Document { name: document.name, text: lines.join("\n") }
}

test "a random book is refused if any header or marker is mistyped, or a closing fence is lost" {
  set_time_limit(120s)
  for seed in 0..100 {
    sample = random_sample(seed)
    for mistake in sample.mistakes {
      documents = sample.documents.map(document => with_mistake(document, mistake))
      if mistake.text.is_empty() {
        expect tangle.parse(documents) fails InvalidDocument { .. }
      } else {
        reason: tangle.Reason = if mistake.text.starts_with("<!") {
          :malformed_step
        } else {
          :malformed_header
        }

        expect tangle.parse(documents) fails InvalidDocument { place: mistake.place, reason }
      }
    }
  }
}
