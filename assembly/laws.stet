// What a version's files and the steps' folders should be, and the proof that such files neither
// lose an author's code nor make any up. Nothing here is compiled.
import ../syntax/document { Place }
import ../syntax/reader { Line, Piece }
import ../syntax/roots { is_safe_path, path_in }
import ../tangle { Book, Circle, FailedStep, File, IfUndefined, Reference, StepFault }
import ./clashes { paths_clash }
import ./meaning {
  OutputLine, is_root, lines_of, output_of, output_of_line, output_to_depth, refers_to, sources_of,
  text_of,
}
import ./outline { Outline, output_unfolds, references_lead_inward, use_spreads_from_roots }

pub spec fn are_files_of(files: [File], root_names: [Text], pieces: [Piece]) -> Bool {
  files.size == root_names.size and every at, file in files {
    path_in(root_names[at]) == file.path
      and file.text.bytes == text_of(output_of(pieces, root_names[at]))
      and file.sources == sources_of(output_of(pieces, root_names[at]))
  }
}

pub spec fn size_of(root_names: [Text], pieces: [Piece]) -> Int {
  root_names.sum(name => text_of(output_of(pieces, name)).size)
}

// A file, as a proof describes it.
pub spec data Contents { path: [u8], text: [u8], sources: [Place] }

pub spec fn contents_of(file: File) -> Contents {
  Contents { path: file.path.bytes, text: file.text.bytes, sources: file.sources }
}

// The roots' files, as `are_files_of` has them, but in a folder.
pub spec fn in_folder(folder: Text, root_names: [Text], pieces: [Piece]) -> [Contents] {
  root_names.map(name => Contents {
    path: folder.bytes + ['/'] + (path_in(name) else "").bytes,
    text: text_of(output_of(pieces, name)),
    sources: sources_of(output_of(pieces, name)),
  })
}

// No file can overwrite another, or take the place of its folder.
pub spec fn can_coexist(files: [File]) -> Bool {
  every j in 0..files.size {
    every i in 0..j { not paths_clash(files[i].path.bytes, files[j].path.bytes) }
  }
}

// The files are all that these steps' folders should have, in order, and nothing is wrong with
// them.
pub spec fn are_folders(
  book: Book,
  files: [File],
  steps: [Text],
  if_undefined: IfUndefined,
  max_bytes: Int,
) -> Bool {
  (every step in steps { builds(book, step, if_undefined) })
    and files.map(file => contents_of(file)) == steps.flat_map(step => folder_of(book, step))
    and files.sum(file => file.text.size) <= max_bytes
    and can_coexist(files)
}

pub spec fn folder_of(book: Book, step: Text) -> [Contents] {
  version = book.at_step(step) catch _ { return [] }
  root_names = version.outline.chunks.keys().filter(name => is_root(name))
  in_folder(step, root_names, version.outline.pieces)
}

// Whether the step can be built alone, given enough bytes.
pub spec fn builds(book: Book, step: Text, if_undefined: IfUndefined) -> Bool {
  version = book.at_step(step) catch _ { return false }
  if_undefined is :leave_out or not any reference: Reference { version.outline.is_gap(reference) }
}

// Whether the step has this fault, and those before it have none.
pub spec fn is_first_failure(
  book: Book,
  failure: FailedStep,
  if_undefined: IfUndefined,
  max_bytes: Int,
) -> Bool {
  steps = book.history.steps.keys()
  steps.find(failure.step) is some(at) and any earlier: List<File> {
    are_folders(book, earlier, steps[..at], if_undefined, max_bytes)
      and is_fault(book, failure.reason, failure.step, earlier, if_undefined, max_bytes)
  }
}

// Whether the step really has this fault, after the earlier steps' files.
pub spec fn is_fault(
  book: Book,
  fault: StepFault,
  step: Text,
  earlier: [File],
  if_undefined: IfUndefined,
  max_bytes: Int,
) -> Bool {
  folder = folder_of(book, step)
  match fault {
    :circle(circle) =>
      book.at_step(step) fails Circle { references } and references == circle.references
    :undefined(undefined) => {
      version = book.at_step(step) catch _ { return false }
      not builds(book, step, if_undefined) and every reference: Reference {
        undefined.references.has(reference) == version.outline.is_gap(reference)
      }
    }
    :too_large(too_large) => too_large.max_bytes == max_bytes
      and earlier.sum(file => file.text.size) + folder.sum(file => file.text.size) > max_bytes
    :unsafe_path(_) | :clashing_paths(_, _) => is_path_fault(fault, folder, earlier)
  }
}

// Whether one of the folder's paths really is unsafe, or clashes with one that comes before it.
pub spec fn is_path_fault(fault: StepFault, folder: [Contents], earlier: [File]) -> Bool {
  match fault {
    :unsafe_path(path) => not is_safe_path(path) and any file in folder { file.path == path.bytes }
    :clashing_paths(path, earlier_path) => paths_clash(earlier_path.bytes, path.bytes)
      and any at, file in folder {
        file.path == path.bytes
          and (earlier.any(each => each.path == earlier_path)
            or folder[..at].any(each => each.path == earlier_path.bytes))
      }
    else => false
  }
}

// Each line of code is in a file, unless its block was replaced or its chunk is listed as unused.
pub spec fn has_all_code(files: [File], outline: Outline) -> Bool {
  every at, piece in outline.pieces {
    if outline.uses(piece.name) and not is_replaced(outline.pieces, at) {
      every line in piece.lines {
        if line.content is :code(_) {
          any file in files { file.sources.has(line.place) }
        }
      }
    }
  }
}

pub spec fn has_no_other_code(files: [File], pieces: [Piece]) -> Bool {
  every file in files {
    every source in file.sources { has_code_at(pieces, source) }
  }
}

spec fn is_replaced(pieces: [Piece], at: Int) -> Bool {
  require 0 <= at < pieces.size

  any later in at + 1..pieces.size {
    pieces[later].name == pieces[at].name and pieces[later].operator is :replace
  }
}

// Whether one of the pieces has a line of code at this place.
spec fn has_code_at(pieces: [Piece], place: Place) -> Bool {
  any piece in pieces {
    any line in piece.lines { line.place == place and line.content is :code(_) }
  }
}

spec fn is_in_a_root(outline: Outline, place: Place) -> Bool {
  any name, _ in outline.chunks {
    is_root(name) and has_source(output_of(outline.pieces, name), place)
  }
}

spec fn has_source(lines: [OutputLine], place: Place) -> Bool {
  any line in lines { line.source == place }
}

pub proof fn files_have_all_code(files: [File], outline: Outline) {
  require are_files_of(files, outline.chunks.keys().filter(name => is_root(name)), outline.pieces)

  claim has_all_code(files, outline)

  prove every place: Place {
    if is_in_a_root(outline, place) {
      any file in files { file.sources.has(place) }
    }
  }

  prove every at, piece in outline.pieces {
    every line in piece.lines {
      if outline.uses(piece.name)
          and not is_replaced(outline.pieces, at)
          and line.content is :code(_) {
        is_in_a_root(outline, line.place)
      }
    }
  } by {
    no_code_is_lost(outline, at, line)
  }
}

pub proof fn files_have_no_other_code(files: [File], root_names: [Text], pieces: [Piece]) {
  require are_files_of(files, root_names, pieces)

  claim has_no_other_code(files, pieces)

  prove every at, file in files {
    every source in file.sources { has_code_at(pieces, source) }
  } by {
    no_code_is_made_up(pieces, root_names[at], pieces.size)
  }
}

proof fn no_code_is_lost(outline: Outline, at: Int, line: Line) {
  spec pieces = outline.pieces

  require 0 <= at < pieces.size and pieces[at].lines.has(line) and line.content is :code(_)
  require not is_replaced(pieces, at) and outline.uses(pieces[at].name)

  claim is_in_a_root(outline, line.place)

  only_a_replacement_drops_lines(pieces, at, line)
  output_has_line(outline, pieces[at].name, line, line.place)
  output_reaches_a_root(outline, pieces[at].name, line.place)
}

proof fn only_a_replacement_drops_lines(pieces: [Piece], at: Int, line: Line) {
  require 0 <= at < pieces.size and pieces[at].lines.has(line) and not is_replaced(pieces, at)
  decreases pieces.size

  claim lines_of(pieces, pieces[at].name).has(line)

  if at < pieces.size - 1 {
    only_a_replacement_drops_lines(pieces[..pieces.size - 1], at, line)
  }
}

proof fn output_has_line(outline: Outline, name: Text, line: Line, place: Place) {
  spec pieces = outline.pieces

  require lines_of(pieces, name).has(line)
  require has_source(output_of_line(pieces, line, pieces.size), place)

  claim has_source(output_of(pieces, name), place)

  output_unfolds(outline, name)
}

proof fn output_reaches_a_root(outline: Outline, name: Text, place: Place) {
  spec pieces = outline.pieces

  require outline.uses(name) and has_source(output_of(pieces, name), place)
  decreases pieces.size - outline.rank_of(name)

  claim is_in_a_root(outline, place)

  use_spreads_from_roots(outline, name)
  if pieces.first_where(piece => outline.uses(piece.name) and refers_to(pieces, piece.name, name))
        is some(parent)
      and lines_of(pieces, parent.name)
          .first_where(each => each.content is :reference(_, inner) and inner == name)
        is some(line) {
    references_lead_inward(outline, parent.name, line)
    output_has_line(outline, parent.name, line, place)
    output_reaches_a_root(outline, parent.name, place)
  }
}

proof fn no_code_is_made_up(pieces: [Piece], name: Text, depth: Int) {
  decreases depth

  claim every output in output_to_depth(pieces, name, depth) { has_code_at(pieces, output.source) }

  if depth <= 0 { return }
  lines_come_from_pieces(pieces, name)
  prove every line in lines_of(pieces, name) {
    every output in output_of_line(pieces, line, depth - 1) { has_code_at(pieces, output.source) }
  } by {
    if line.content is :reference(_, inner) { no_code_is_made_up(pieces, inner, depth - 1) }
  }
}

proof fn lines_come_from_pieces(pieces: [Piece], name: Text) {
  decreases pieces.size

  claim every line in lines_of(pieces, name) {
    any piece in pieces { piece.lines.has(line) }
  }

  if pieces.size > 0 { lines_come_from_pieces(pieces[..pieces.size - 1], name) }
}
