// Compares the package with a slow, plain model, on random books. The model never reads Markdown:
// it works from the blocks that the documents were written from.
import tangle { Circle, Place, Undefined, Version }
import ./random_books { Block, Line, Sample, names, random_sample }

pub fn lines_of(blocks: [Block], name: Str) -> List<Line> {
  own = blocks.filter(block => block.name == name)
  kept = own[(own.find_last_where(block => block.operator == ":=") else 0)..]
  ordered =
    kept.filter(block => block.operator != "+=") + kept.filter(block => block.operator == "+=")
  ordered.flat_map(block => block.lines)
}

fn expanded(blocks: [Block], name: Str) -> List<(Text, Place)> {
  var output = List<(Text, Place)>()
  for line in lines_of(blocks, name) {
    if line.is_reference {
      for (text, place) in expanded(blocks, line.text) { output.push((line.indent + text, place)) }
    } else {
      output.push((line.indent + line.text, line.place))
    }
  }

  output
}

// Returns the names that a chunk includes, directly or not.
fn included_by(blocks: [Block], name: Str) -> Set<Text> {
  var found = Set<Text>()
  for _ in names {
    for parent in found.keys() + [copy name] {
      for line in lines_of(blocks, parent) {
        if line.is_reference { found.add(line.text) }
      }
    }
  }

  found
}

fn check_circle(circle: Circle, blocks: [Block]) {
  references = circle.references
  expect references.size > 0
  expect Set.of(references.map(reference => reference.name)).size == references.size
  for at, reference in references {
    expect reference.name == references[(at + 1) % references.size].parent
    expect lines_of(blocks, reference.parent).any(line => {
      line.is_reference and line.text == reference.name and line.place == reference.place
    })
  }
}

type Outcome = complete | has_gaps | circle

fn check_version(version: Version, blocks: [Block]) -> Outcome {
  expect not names.any(name => included_by(blocks, name).has(name))

  defined = Set.of(blocks.map(block => block.name)).keys()
  roots = defined.filter(name => name.starts_with("file: "))
  used = roots + roots.flat_map(root => included_by(blocks, root).keys())
  expect version.unused().map(chunk => chunk.name) == defined.filter(name => not used.has(name))

  undefined = defined
    .flat_map(name => lines_of(blocks, name))
    .filter(line => line.is_reference and not defined.has(line.text))
  expect version.undefined().map(each => (each.name, each.place))
    == undefined.map(line => (line.text, line.place))

  files = version.files(:leave_out)
  expect files.map(file => "file: {file.path}") == roots
  for at, file in files {
    lines = expanded(blocks, roots[at])
    expect file.text == lines.map(line => "{line.0}\n").join("")
    expect file.sources == lines.map(line => line.1)
  }

  if used.all(name => defined.has(name)) {
    expect version.files() == files
    return :complete
  }

  expect version.files() fails Undefined { .. }
  :has_gaps
}

// The step after the last stands for the whole book.
fn check_step(sample: Sample, step: Int) -> Outcome {
  book = tangle.parse(sample.documents)
  blocks = sample.blocks.filter(block => block.step <= step)
  version = (if step > sample.last_step {
    book.latest()
  } else {
    book.at_step("{step}")
  }) catch Circle(circle) {
    check_circle(circle, blocks)
    return :circle
  }

  check_version(version, blocks)
}

test "every version of a random book agrees with the model" {
  set_time_limit(120s)
  var outcomes = List<Outcome>()
  for seed in 0..1000 {
    sample = random_sample(seed)
    for step in 1..=sample.last_step + 1 { outcomes.push(check_step(sample, step)) }
  }

  // The books have to be varied for this test to mean much.
  for outcome in Outcome.all { expect outcomes.count(each => each == outcome) >= 100 }
}
