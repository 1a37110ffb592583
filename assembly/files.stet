// Builds a file from each of a version's roots.
import ../syntax/roots { path_in }
import ../tangle { File, TooLarge }
import ./laws {
  are_files_of, files_have_all_code, files_have_no_other_code, has_all_code, has_no_other_code,
  size_of,
}
import ./linking { Linker }
import ./meaning { is_root }
import ./outline { Outline }

// A reference to an undefined chunk is left out.
pub fn expand_roots(outline: Outline, max_bytes: Size) -> List<File> fails TooLarge {
  spec pieces = outline.pieces
  spec root_names = outline.chunks.keys().filter(name => is_root(name))

  claim fails == (size_of(root_names, pieces) > max_bytes)
  claim if succeeds { are_files_of(result, root_names, pieces) }
  claim if succeeds {
    has_all_code(result, outline) and has_no_other_code(result, pieces)
  }

  linker = Linker(outline)
  var files = List<File>(), room = max_bytes
  for number in 0..outline.chunks.size {
    spec done = outline.chunks.keys()[..number].filter(name => is_root(name))

    invariant are_files_of(files, done, pieces)
    invariant room == max_bytes - size_of(done, pieces)

    name = outline.chunks.key_at(number)
    path = path_in(name) else continue
    expansion = linker.expand(name, room) else fail TooLarge { max_bytes }
    room -= expansion.text.size
    files.push(File { path, text: take expansion.text, sources: take expansion.sources })
  }

  proof files_have_all_code(files, outline)
  proof files_have_no_other_code(files, root_names, pieces)
  files
}
