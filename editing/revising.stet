// Works out the documents that would build a version's edited files.
import ../assembly/history { History, read_history }
import ../syntax/reader { Piece }
import ../syntax/writer { Edits, is_edited, rewritten }
import ../tangle { Document, EditedFile, File, RefusedEdit, Revision, Version, parse }
import ./borders { BorderFinder }
import ./changes { Changes, comparable_lines, find_changes }
import ./placing { place_changes }

// `built` has the version's files as they were before the edits.
pub fn revise(version: Version, built: [File], edited: [EditedFile]) -> Revision fails RefusedEdit {
  claim if succeeds {
    have_paths_of(edited, built) and builds_edits(version, result.documents, built, edited)
  }

  // A version doesn't keep the book's blocks, which would cost every build their memory.
  history = read_history(version.documents.value) catch _ { panic("these documents were accepted") }
  changes = changes_in(built, edited, BorderFinder(history.pieces))
  revision = write_edits(version.documents.value, history, place_changes(version.outline, changes))

  // The caller will overwrite its prose with these, so a bug here mustn't get that far.
  if not builds_edits(version, revision.documents, built, edited) {
    panic("the new documents build other files")
  }

  revision
}

// Compares each edited file with the one that was built. The changes are listed by path.
fn changes_in(built: [File], edited: [EditedFile], finder: BorderFinder) -> Map<Text, Changes>
    fails RefusedEdit {
  claim if succeeds { have_paths_of(edited, built) }

  var positions = Map<Text, Size>()
  for at, file in built { positions[file.path] = at }

  var changes = Map<Text, Changes>()
  for file in edited {
    at = positions.get(file.path) else fail :unknown_path(file.path)
    if changes.has(file.path) { fail :repeated_path(file.path) }
    borders = finder.borders(built[at].sources)
    changes[file.path] = find_changes(file.path, built[at].text, borders, file.text)
  }

  changes
}

// Rewrites each document that has an edited block.
fn write_edits(originals: [Document], history: History, edits: Edits) -> Revision {
  var edited_pieces = Map<Text, List<Piece>>(), step: Text? = none
  for at, piece in history.pieces {
    if not is_edited(piece, edits) { continue }
    if edited_pieces.is_empty() { step = history.first_step_with(at) }
    edited_pieces.get_or_insert(piece.place.document, []).push(piece)
  }

  documents = originals.filter_map(each => rewritten(each, try edited_pieces.get(each.name), edits))
  Revision { documents, step }
}

// Whether the book is accepted with the revised documents in place of its own, and the same
// version of it then builds the edited files, and the others as they were built before.
pub fn builds_edits(
  version: Version,
  revised: [Document],
  built: [File],
  edited: [EditedFile],
) -> Bool {
  var documents = Map.of(version.documents.value, each => (each.name, each))
  for each in revised { documents[each.name] = each }

  rebuilt = {
    book = parse(documents.values())
    new_version = if version.step is some(name) { book.at_step(name) } else { book.latest() }
    new_version.files(:leave_out)
  } catch _ {
    return false
  }

  if rebuilt.map(file => file.path) != built.map(file => file.path) { return false }
  texts = Map.of(edited, file => (file.path, file.text))
  for at, file in rebuilt {
    is_right = match texts.get(file.path) {
      some(text) => comparable_lines(file.text) == comparable_lines(text)
      none => file.text == built[at].text
    }

    if not is_right { return false }
  }

  true
}

// The claims above are written in terms of this definition, which is never compiled.

// Each edited file is one of those that were built, and none is given twice.
pub spec fn have_paths_of(edited: [EditedFile], built: [File]) -> Bool {
  every j, file in edited {
    (any each in built { each.path == file.path })
      and every i in 0..j { edited[i].path != file.path }
  }
}
