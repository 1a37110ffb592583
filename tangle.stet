// Assembles the named code chunks of Markdown documents into files, with a map back to the prose.
// It also carries edits in those files back to the documents.
//
//     book = tangle.parse([tangle.Document { name: "guide.md", text }])
//     for file in book.latest().files() { Console.print("{file.path}\n{file.text}") }
//
// README.md describes the notation.

pub module

import system
import ./assembly/chunk { list_references }
import ./assembly/clashes { check_roots, has_no_clash }
import ./assembly/files { expand_roots }
import ./assembly/folders { build_folders }
import ./assembly/history {
  History, entries_in, marker_of, pieces_in, pieces_in_step, read_history,
}
import ./assembly/laws {
  are_files_of, are_folders, can_coexist, has_all_code, has_no_other_code, is_first_failure,
  size_of,
}
import ./assembly/meaning {
  has_circle, has_short_names, is_circle, is_defined, is_root, is_undefined,
}
import ./assembly/outline { Outline }
import ./editing/refusal
import ./editing/revising { builds_edits, have_paths_of, revise }
import ./syntax/document
import ./syntax/reader { read_entries }
import ./syntax/roots

pub type Document = document.Document
pub type Place = document.Place
pub type InvalidDocument = document.InvalidDocument
pub type Reason = document.Reason
pub type Reference = chunk.Reference
pub type Circle = chunk.Circle
pub type Unused = outline.Unused
pub type FilePath = roots.FilePath
pub type RefusedEdit = refusal.RefusedEdit

// Documents that have been parsed. Its versions share their text.
pub type Book { internal readonly history: History, documents: Frozen<List<Document>> }
  claim has_no_clash(@history.pieces)

// The chunks as they stood at the end of a step, or of the whole book. They have no circle.
pub type Version {
  internal readonly outline: Outline,
  internal readonly documents: Frozen<List<Document>>,
  internal readonly step: Text?,
}
  claim has_no_clash(@outline.pieces)
  claim has_short_names(@outline.pieces)

// What a root chunk expands to. Every line of the text ends with LF, and has one item in `sources`.
pub data File { path: FilePath, text: Text, sources: List<Place> }

// The whole text of a built file, as it is after editing.
pub data EditedFile { path: Text, text: Text }

// The documents that an edit changes, in the book's order, and the earliest step that has one of
// the edited blocks. There's no such step if nothing changes, or the book has no steps.
pub data Revision { documents: List<Document>, step: Text? }

// What to do where a file needs a chunk that isn't defined.
pub type IfUndefined = refuse | leave_out

pub data Undefined { references: List<Reference> }

Undefined is Shown {
  fn text(self) -> Text { "some chunks aren't defined: {list_references(@references)}" }
}

pub data UnknownStep { name: Text }

UnknownStep is Shown {
  fn text(self) -> Text { "there's no step named \"{@name}\"" }
}

pub data TooLarge { max_bytes: Size }

TooLarge is Shown {
  fn text(self) -> Text {
    "the files would be larger than max_bytes, which is {@max_bytes}"
  }
}

// The earliest step whose folder can't be given.
pub data FailedStep { step: Text, reason: StepFault }

// The first three are what building the step alone fails with. A path here has its step's folder.
pub type StepFault =
  | circle(Circle)
  | undefined(Undefined)
  | too_large(TooLarge)
  | unsafe_path(path: Text)
  | clashing_paths(path: Text, earlier_path: Text)

FailedStep is Shown {
  fn text(self) -> Text {
    why = match @reason {
      :circle(circle) => "{circle}"
      :undefined(undefined) => "{undefined}"
      :too_large(too_large) => "{too_large}"
      :unsafe_path(path) => "\"{path}\" isn't a plain relative path, so the step needs another name"
      :clashing_paths(path, earlier_path) =>
        "\"{path}\" clashes with \"{earlier_path}\", since some disks can't hold both"
    }

    "at the step \"{@step}\", {why}"
  }
}

// Reads the documents as one book, in the order given.
pub fn parse(documents: [Document]) -> Book fails InvalidDocument {
  claim if succeeds { result.history.entries == entries_in(documents) }

  // No document is skipped for having a fault.
  claim if succeeds {
    every document in documents { read_entries(document) succeeds }
  }

  history = read_history(documents)
  check_roots(history.pieces)
  Book { history, documents: Frozen.of(copy documents) }
}

// Returns the version that has everything in the book.
pub fn Book.latest(self) -> Version fails Circle {
  spec pieces = pieces_in(@history.entries)

  claim if succeeds { result.outline.pieces == pieces }
  claim fails == has_circle(pieces)
  claim if fails circle { is_circle(circle.references, pieces) }

  Version { outline: Outline(@history.pieces), documents: @documents, step: none }
}

// Returns the names of the book's steps, in order.
pub fn Book.steps(self) -> List<Text> { @history.steps.keys() }

// Returns the version that a reader has at the end of a step.
pub fn Book.at_step(self, name: Str) -> Version fails UnknownStep | Circle {
  spec pieces = pieces_in_step(@history.entries, name)
  spec is_known = marker_of(@history.entries, name) is not none

  claim if succeeds { result.outline.pieces == pieces }
  claim (fails UnknownStep { .. }) == not is_known
  claim (fails Circle { .. }) == (is_known and has_circle(pieces))
  claim if fails Circle { references } { is_circle(references, pieces) }

  outline = Outline(@history.pieces_through(name) else fail UnknownStep { name })
  Version { outline, documents: @documents, step: name }
}

// Returns the files of each step in turn, in a folder that has the step's name. The options are
// those of `Version.files`, and max_bytes limits the text of all the steps' files together.
pub fn Book.step_files(
  self,
  if_undefined: IfUndefined = :refuse,
  max_bytes: Size = system.default_decode_limit,
) -> List<File> fails FailedStep {
  claim if succeeds {
    are_folders(self, result, @history.steps.keys(), if_undefined, max_bytes)
  }

  // The steps before the one that fails could have been given, and its fault is real.
  claim if fails failure { is_first_failure(self, failure, if_undefined, max_bytes) }

  build_folders(self, if_undefined, max_bytes)
}

// Returns every reference to a chunk that this version doesn't define.
pub fn Version.undefined(self) -> List<Reference> {
  claim every reference: Reference {
    result.has(reference) == is_undefined(reference, @outline.pieces)
  }

  // Each has a copy of its parent's name, so a long one could fill the memory.
  claim every reference in result { reference.parent.size <= 1000 }

  @outline.undefined()
}

// Returns the chunks that end up in none of this version's files.
pub fn Version.unused(self) -> List<Unused> {
  claim every name: Text {
    result.any(each => each.name == name)
      == (is_defined(@outline.pieces, name) and not @outline.uses(name))
  }

  @outline.unused()
}

// Expands every root chunk, in the order that their first blocks appear.
//
// A page of chunks that each include the next one twice can expand to terabytes. So for documents
// that you don't trust, pass max_bytes, which limits the text of all the files together. It doesn't
// limit the size of an Undefined failure.
pub fn Version.files(
  self,
  if_undefined: IfUndefined = :refuse,
  max_bytes: Size = system.default_decode_limit,
) -> List<File> fails Undefined | TooLarge {
  spec pieces = @outline.pieces
  spec root_names = @outline.chunks.keys().filter(name => is_root(name))
  spec is_refused = if_undefined is :refuse
    and any reference: Reference { @outline.is_gap(reference) }

  claim if succeeds { are_files_of(result, root_names, pieces) }
  claim (fails Undefined { .. }) == is_refused
  claim if fails Undefined { references } {
    every reference: Reference { references.has(reference) == @outline.is_gap(reference) }
  }

  claim (fails TooLarge { .. }) == (not is_refused and size_of(root_names, pieces) > max_bytes)

  // No code is left out silently, and none comes from outside this version, as a later step's
  // would.
  claim if succeeds {
    has_all_code(result, @outline) and has_no_other_code(result, pieces)
  }

  // No file can overwrite another, or take the place of its folder.
  claim if succeeds { can_coexist(result) }

  if if_undefined is :refuse {
    references = @outline.gaps()
    if not references.is_empty() { fail Undefined { references } }
  }

  expand_roots(@outline, max_bytes)
}

// Works out the documents that would build the edited files. They're compared with what `files`
// returns for the same options, and a file that isn't given counts as unedited. README.md says
// where each edit lands.
pub fn Version.carry_back(
  self,
  edited: [EditedFile],
  if_undefined: IfUndefined = :refuse,
  max_bytes: Size = system.default_decode_limit,
) -> Revision fails Undefined | TooLarge | RefusedEdit {
  claim (fails Undefined { .. }) == (@files(if_undefined, max_bytes) fails Undefined { .. })
  claim (fails TooLarge { .. }) == (@files(if_undefined, max_bytes) fails TooLarge { .. })
  claim if succeeds {
    @files(if_undefined, max_bytes) succeeds
      and have_paths_of(edited, @files(if_undefined, max_bytes))
      and builds_edits(self, result.documents, @files(if_undefined, max_bytes), edited)
  }

  revise(self, @files(if_undefined, max_bytes), edited)
}

// Returns where a line of the file was written, or none if the file has no such line. The first is
// line 1, as in a compiler's messages.
pub fn File.source_of(self, line: Int) -> Place? {
  claim result == if 1 <= line <= @sources.size { @sources[line - 1] } else { none }

  if line < 1 { none } else { @sources.get(line - 1) }
}
