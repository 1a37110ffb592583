// Decides where in the documents each change to a built file lands. A Change is what happened to a
// line of a built file, and an Edit is what has to be done to a line of a document.
import ../assembly/chunk { Chunk }
import ../assembly/outline { Outline }
import ../syntax/document { Place }
import ../syntax/notation { Content }
import ../syntax/roots { path_in }
import ../syntax/writer { Edit, Edits }
import ./changes { Changes, NewLine, is_spaces_and_tabs }
import ./layout { Layout, layouts_of }
import ./refusal { RefusedEdit }

// One copy of a chunk, in the file of the chunk `root`, and the edits to its own blocks.
type ChunkCopy { chunk: Size, root: Size, edits: Edits = Map() }

// A copy that the walk is partway through.
type Frame {
  chunk_copy: ChunkCopy,
  next: Size = 0,
  outer_indent_size: Size,  // The indentation goes back to this size when the copy ends.
}

// Goes through each file as expansion does, with its own stack, so chunks can nest to any depth.
type Walk {
  chunks: read Map<Text, Chunk>,
  layouts: [Layout],
  first_copies: Map<Size, ChunkCopy> = Map(),
  stack: List<Frame> = [],
  indent: Text = "",
}

// The changes are listed by path. Every file is walked, since it may have an unedited copy of a
// chunk that's edited elsewhere.
pub fn place_changes(outline: Outline, changes: Map<Text, Changes>) -> Edits fails RefusedEdit {
  layouts = layouts_of(outline)
  var walk = Walk { chunks: outline.chunks, layouts }
  for chunk, layout in layouts {
    // The walk won't come to these copies, which have no edits.
    if layout.is_skipped() and layout.host is some(root) { walk.record(ChunkCopy { chunk, root }) }
  }

  unedited = Changes()
  for root in 0..outline.chunks.size {
    path = path_in(outline.chunks.key_at(root)) else continue
    walk.walk_file(root, changes.get(path) else unedited)
  }

  var edits = Edits()
  for _, first in walk.first_copies {
    for place, line_edit in first.edits { edits[place] = line_edit }
  }

  edits
}

fn Walk.walk_file(edit self, root: Size, changes: Changes) {
  @begin_copy(root, root, "")
  if changes.get(0) is some(top) { @write(@chunks.value_at(root).place, top.added) }

  var number = 0
  while not @stack.is_empty() {
    edit frame = @stack[@stack.size - 1]
    source = @layouts[frame.chunk_copy.chunk].lines.get(frame.next) else {
      @end_copy()
      continue
    }

    frame.next += 1
    if source.insertion is some(insertion) {
      @begin_copy(insertion.target, root, insertion.indent)
      continue
    }

    number += 1
    change = changes.get(number) else continue
    if change.fate is not :kept {
      frame.chunk_copy.edits[source.place] = Edit { is_removed: true }
    }

    if change.fate is :replaced(line) { @write(source.place, [line]) }
    if not change.added.is_empty() { @add_below(change.added) }
  }
}

// Places the lines that were left over below the line that the walk has just passed.
fn Walk.add_below(edit self, lines: [NewLine]) {
  var common_indent_size = @indent.size
  for line in lines {
    if line.text.is_empty() { continue }
    common_indent_size = min(common_indent_size, line.text.common_prefix(@indent).size)
  }

  loop {
    frame = @stack[@stack.size - 1]
    layout = @layouts[frame.chunk_copy.chunk]
    ends_insertion = @stack.size > 1 and frame.next == layout.lines.size
    if not (ends_insertion and (layout.is_shared() or common_indent_size < @indent.size)) {
      @write(layout.lines[frame.next - 1].place, lines)
      return
    }

    @end_copy()
  }
}

// Adds lines to the current copy, below a place.
fn Walk.write(edit self, place: Place, lines: [NewLine]) {
  edit current = @stack[@stack.size - 1].chunk_copy
  path = path_of(@chunks, current.root)
  for line in lines {
    current.edits.get_or_insert(place, Edit {}).added.push(code_of(path, line, @indent))
  }
}

fn code_of(path: Str, line: NewLine, indent: Str) -> Text fails RefusedEdit {
  if not line.text.is_empty() {
    return line.text.strip_prefix(indent) else fail :missing_indent(path, line.number)
  }

  // With a no-break space before it, the line wouldn't be blank when it's built.
  if not is_spaces_and_tabs(indent) { fail :unwritable_line(path, line.number) }
  ""
}

fn Walk.begin_copy(edit self, chunk: Size, root: Size, indent: Str) {
  @stack.push(Frame { chunk_copy: ChunkCopy { chunk, root }, outer_indent_size: @indent.size })
  @indent.add(indent)
}

fn Walk.end_copy(edit self) {
  frame = @stack.pop() else panic("a copy has begun")
  @indent.truncate(frame.outer_indent_size)
  @record(take frame.chunk_copy)
}

// Keeps the first copy of each chunk, and refuses a later one that differs. Among equal lines, a
// diff can describe one edit in two ways, so it's enough that they leave the same lines.
fn Walk.record(edit self, take later: ChunkCopy) {
  first = @first_copies.get(later.chunk) else {
    @first_copies[later.chunk] = later
    return
  }

  chunk = @chunks.value_at(later.chunk)
  if first.edits == later.edits { return }
  if contents_after(chunk, first.edits) == contents_after(chunk, later.edits) { return }
  fail RefusedEdit.copies_differ(
    @chunks.key_at(later.chunk),
    path_of(@chunks, min(first.root, later.root)),
    path_of(@chunks, max(first.root, later.root)),
  )
}

fn contents_after(chunk: Chunk, edits: Edits) -> List<Content> {
  unedited = Edit {}
  var contents = (edits.get(chunk.place) else unedited).added.map(code => Content.code(code))
  for line in chunk.lines {
    line_edit = edits.get(line.place) else unedited
    if not line_edit.is_removed { contents.push(line.content) }
    for code in line_edit.added { contents.push(:code(code)) }
  }

  contents
}

fn path_of(chunks: Map<Text, Chunk>, root: Size) -> Str {
  path_in(chunks.key_at(root)) else panic("only a root has a file")
}
