// Compares carrying back with a slow, plain model, on random edits to random books. It takes the
// package's diff as given, and tie_model.tests checks that.
import random
import tangle { Document, EditedFile, Place, RefusedEdit, Revision, Version }
import ../editing/changes { Changes, NewLine, find_changes }
import ./helpers { text_of }
import ./model { lines_of }
import ./random_books { Block, Sample, pick, random_sample }

// One copy of a chunk in a file. A root's own copy has no reference.
data Instance { name: Text, path: Text, indent: Text, reference: Place?, edits: List<Edit> = [] }

// With no code, it removes the line at the place. Otherwise it writes the code below that.
data Edit { place: Place, code: Text? }

// A built line, with the numbers of the copies that it's in, from the root's inward.
pub data Output { text: Text, place: Place, trail: List<Int> }

pub data Model {
  blocks: List<Block>,
  copies: List<Instance> = [],
  files: Map<Text, List<Output>> = Map(),
  faults: List<RefusedEdit> = [],
}

const typed: List<Text> = [
  "", " \t", "x", "new", " new", "\tnew ", "<<a>>", "@<<b>>+=", "```", "````c", "~~~~~",
  "<!-- step: 1 -->",
]

pub fn model_of(blocks: [Block]) -> Model {
  var model = Model { blocks }
  for name in Set.of(blocks.map(block => block.name)) {
    path = name.strip_prefix("file: ") else continue
    model.files[path] = []
    model.expand(Instance { name, path, indent: "", reference: none }, [])
  }

  model
}

fn Model.expand(edit self, instance: Instance, outer: [Int]) {
  trail = outer + [@copies.size]
  @copies.push(instance)
  for line in lines_of(@blocks, instance.name) {
    indent = instance.indent + line.indent
    if line.is_reference {
      @expand(Instance { ..instance, name: line.text, indent, reference: line.place }, trail)
    } else {
      @files[instance.path].push(Output { text: indent + line.text, place: line.place, trail })
    }
  }
}

// The item at n says whether there's a border below the file's first n lines.
pub fn Model.borders(self, path: Str) -> List<Bool> {
  origins = @files[path].map(output => {
    block = @blocks.find_where(each => each.lines.any(line => line.place == output.place))
    (block, copy output.trail)
  })

  List.filled_by(origins.size + 1, at => {
    at == 0 or at == origins.size or origins[at - 1] != origins[at]
  })
}

fn Model.place_file(edit self, path: Str, changes: Changes) {
  built = @files[path]
  for number, change in changes {
    if number == 0 {
      root = @copies.find_where(each => each.path == path) else panic("it was expanded")
      block = @blocks.last_where(each => each.name == @copies[root].name and each.operator != "+=")
        else panic("it's defined")
      @write(root, copy block.header, change.added)
      continue
    }

    above = built[number - 1]
    var depth = above.trail.size - 1, place = above.place
    if change.fate is not :kept {
      @copies[above.trail[depth]].edits.push(Edit { place, code: none })
    }

    if change.fate is :replaced(line) { @write(above.trail[depth], place, [line]) }
    while @copies[above.trail[depth]].reference is some(reference) {
      instance = @copies[above.trail[depth]]
      is_last = not built[number..].any(later => later.trail.has(above.trail[depth]))
      is_shared = @copies.count(each => each.name == instance.name) > 1
      lacks = change.added.any(line => lacks_indent(line.text, instance.indent))
      if not (is_last and (lacks or is_shared)) { break }
      place = reference
      depth -= 1
    }

    @write(above.trail[depth], place, change.added)
  }
}

fn lacks_indent(text: Str, indent: Str) -> Bool {
  not text.is_blank() and not text.starts_with(indent)
}

fn Model.write(edit self, number: Int, place: Place, lines: [NewLine]) {
  edit instance = @copies[number]
  for line in lines {
    if lacks_indent(line.text, instance.indent) {
      @faults.push(:missing_indent(instance.path, line.number))
    }

    instance.edits.push(Edit { place, code: line.text.trim_prefix(instance.indent) })
  }
}

// Returns all the edits, each once.
fn Model.compare_copies(edit self) -> List<Edit> {
  var edits = List<Edit>()
  for at, instance in @copies {
    earlier = @copies[..at].filter(each => each.name == instance.name)
    if earlier.is_empty() { edits.extend(instance.edits) }
    for other in earlier {
      if @lines_after(other) == @lines_after(instance) { continue }
      @faults.push(:copies_differ(instance.name, other.path, instance.path))
    }
  }

  edits
}

// Returns the lines that a copy's edits leave its chunk with, and whether each is a reference.
fn Model.lines_after(self, instance: Instance) -> List<(Text, Bool)> {
  own = lines_of(@blocks, instance.name)
  at_top = instance.edits.filter(line_edit => not own.any(line => line.place == line_edit.place))
  var lines = at_top.filter_map(line_edit => (copy try line_edit.code, false))
  for line in own {
    here = instance.edits.filter(line_edit => line_edit.place == line.place)
    is_kept = here.all(line_edit => line_edit.code is not none)
    if is_kept { lines.push((line.indent + line.text, line.is_reference)) }
    lines.append(here.filter_map(line_edit => (copy try line_edit.code, false)))
  }

  lines
}

// This only knows the lines that are in `typed`, and the fences that a Sample has.
fn revised(document: Document, blocks: [Block], edits: [Edit]) -> Document {
  var texts = document.text.lines().map(line => "{line}\n")
  for block in blocks.filter(each => each.header.document == document.name) {
    opening = block.header.line - 2
    margin = if texts[opening].starts_with(" ") { "  " } else { "" }
    var fence: Text = texts[opening].trim().trim_suffix("c")
    for line_edit in edits {
      if line_edit.place != block.header
          and not block.lines.any(line => line.place == line_edit.place) {
        continue
      }

      code = line_edit.code else {
        texts[line_edit.place.line - 1].clear()
        continue
      }

      bare = code.trim_start()
      var column = margin.size
      for blank in code.bytes[..code.size - bare.size] {
        column += if blank == '\t' { 4 - column % 4 } else { 1 }
      }

      while column <= margin.size + 3 and bare.starts_with(fence) { fence += copy fence[..1] }
      written = if bare is "<<a>>" | "@<<b>>+=" { code.replace("<<", "@<<") } else { code }
      texts[line_edit.place.line - 1].add(
        if code.is_empty() { "\n" } else { "{margin}{written}\n" }
      )
    }

    texts[opening] = "{margin}{fence}c\n"
    texts[opening + block.lines.size + 2] = "{margin}{fence}\n"
  }

  Document { name: document.name, text: texts.join("") }
}

fn built_text(lines: [Output]) -> Text { text_of(lines.map(line => line.text)) }

// Returns the document's text once f has these changes, or none if they're refused.
pub fn outcome_of(sample: Sample, changes: Changes) -> Text? {
  var model = model_of(sample.blocks)
  model.place_file("f", changes)
  edits = model.compare_copies()
  if model.faults.is_empty() {
    revised(sample.documents[0], model.blocks, edits).text
  } else {
    none
  }
}

// Most edits depend only on a line's source, or the copies of a shared chunk would seldom agree.
fn random_edits(edit rng: random.Rng, model: Model) -> List<EditedFile> {
  var files = List<EditedFile>(), seeds = Map<Place, Int>()
  for path, built in model.files {
    if rng.below(10) == 0 { continue }
    var lines: List<Text> = if rng.below(6) == 0 { [pick(edit rng, typed)] } else { [] }
    for line in built {
      seed = if rng.below(30) == 0 { 0 } else { seeds.get_or_insert(line.place, rng.below(9999)) }
      var own = random.new(u64(seed))
      if own.below(4) > 0 { lines.push(line.text) }
      while own.below(3) == 0 {
        depth = if own.below(4) == 0 { own.below(line.trail.size) } else { line.trail.size - 1 }
        lines.push(model.copies[line.trail[depth]].indent + pick(edit own, typed))
      }
    }

    ending = pick(edit rng, ["\n", "\r\n"])
    files.push(EditedFile { path, text: lines.map(line => line + ending).join("") })
  }

  files
}

fn evened(text: Str) -> List<Text> {
  text.lines().map(line => if line.is_blank() { "" } else { line })
}

// The step after the last stands for the whole book.
fn version_of(documents: [Document], sample: Sample, step: Int) -> Version {
  book = tangle.parse(documents)
  if step > sample.last_step { book.latest() } else { book.at_step("{step}") }
}

type Outcome = circle | unchanged | revised | revised_shared | missing_indent | copies_differ

fn check_edits(edit rng: random.Rng, sample: Sample, step: Int) -> Outcome {
  version = version_of(sample.documents, sample, step) catch _ { return :circle }
  var model = model_of(sample.blocks.filter(block => block.step <= step))
  unedited = model.files.map((path, lines) => EditedFile { path, text: built_text(lines) })
  expect version.carry_back(unedited, :leave_out) == Revision { documents: [], step: none }

  edited = random_edits(edit rng, model)
  for file in edited {
    built = built_text(model.files[file.path])
    model.place_file(file.path, find_changes(file.path, built, model.borders(file.path), file.text))
  }

  edits = model.compare_copies()
  result = version.carry_back(edited, :leave_out) catch RefusedEdit(refusal) {
    expect model.faults.has(refusal)
    return if refusal is :missing_indent(_, _) { :missing_indent } else { :copies_differ }
  }

  expect model.faults == []
  documents = sample.documents.map(document => revised(document, model.blocks, edits))
  expect result.documents == documents.filter(document => not sample.documents.has(document))

  first = model.blocks.first_where(block => edits.any(line_edit => {
    line_edit.place == block.header or block.lines.any(line => line.place == line_edit.place)
  }))

  expect result.step
    == if first is some(block) and sample.last_step > 0 { "{max(block.step, 1)}" } else { none }

  rebuilt = version_of(documents, sample, step).files(:leave_out)
  expect rebuilt.size == unedited.size
  for at, file in rebuilt {
    match edited.first_where(each => each.path == file.path) {
      some(given) => expect evened(file.text) == evened(given.text)
      none => expect file.text == unedited[at].text
    }
  }

  if edits.is_empty() { return :unchanged }
  all_edits = model.copies.sum(instance => instance.edits.size)
  if all_edits > edits.size { :revised_shared } else { :revised }
}

test "random edits to every version of a random book land as the model says" {
  set_time_limit(120s)
  var outcomes = List<Outcome>()
  for seed in 0..2000 {
    sample = random_sample(seed)
    var rng = random.new(u64(seed))
    for step in 1..=sample.last_step + 1 { outcomes.push(check_edits(edit rng, sample, step)) }
  }

  // The edits have to be varied for this test to mean much.
  for outcome in Outcome.all { expect outcomes.count(each => each == outcome) >= 50 }
}

test "any text that's handed in is built again, or refused for a CR" (lines: List<Text>) {
  document = Document { name: "a.md", text: "1. ```\n   <<file: f>>=\n   x\n   ```" }
  text = text_of(lines)
  version = tangle.parse([document]).latest()
  result = version.carry_back([EditedFile { path: "f", text }]) catch RefusedEdit(refusal) {
    expect refusal is :lone_cr("f", _) and text.replace("\r\n", "").has('\r')
    return
  }

  rebuilt = tangle.parse([result.documents.first() else document]).latest().files()[0].text
  expected = text.replace("\r\n", "\n")
    .split('\n')
    .map(line => if line.trim_chars(ascii_set(" \t")).is_empty() { "" } else { line })

  expect rebuilt == expected.join("\n")
}
