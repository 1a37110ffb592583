// Gathers the files of a book's steps, each in a folder that has its step's name.
import ../syntax/roots { FilePath }
import ../tangle {
  Book, Circle, FailedStep, File, IfUndefined, StepFault, TooLarge, Undefined, UnknownStep,
}
import ./clashes { Paths }
import ./laws {
  Contents, are_folders, builds, can_coexist, contents_of, folder_of, is_fault, is_first_failure,
  is_path_fault,
}

// The files so far, and the size of all their text.
type Folders { files: List<File> = [], paths: Paths, text_size: Size = 0 }
  claim can_coexist(@files)
  claim @paths.added == @files.map(file => file.path)
  claim @text_size == @files.sum(file => file.text.size)

pub fn build_folders(book: Book, if_undefined: IfUndefined, max_bytes: Size) -> List<File>
    fails FailedStep {
  spec steps = book.history.steps.keys()

  claim if succeeds { are_folders(book, result, steps, if_undefined, max_bytes) }
  claim if fails failure { is_first_failure(book, failure, if_undefined, max_bytes) }

  var folders = Folders { paths: Paths() }
  for done, step in book.steps() {
    invariant are_folders(book, folders.files, steps[..done], if_undefined, max_bytes)

    prove steps.find(step) == done
    spec earlier = folders.files
    {
      built = build_step(book, step, if_undefined, max_bytes, folders.text_size)
      folders.add(step, built)
    } catch reason {
      prove is_fault(book, reason, step, earlier, if_undefined, max_bytes)
      fail FailedStep { step, reason }
    }
  }

  take folders.files
}

// Builds a step alone, in what's left of max_bytes once the earlier steps have used theirs.
fn build_step(
  book: Book,
  step: Text,
  if_undefined: IfUndefined,
  max_bytes: Size,
  used: Size,
) -> List<File> fails StepFault {
  claim if succeeds {
    builds(book, step, if_undefined)
      and moved_into(step, result) == folder_of(book, step)
      and used + result.sum(file => file.text.size) <= max_bytes
  }

  claim if fails reason {
    every earlier: List<File> {
      if earlier.sum(file => file.text.size) == used {
        is_fault(book, reason, step, earlier, if_undefined, max_bytes)
      }
    }
  }

  book.at_step(step).files(if_undefined, max_bytes - used) catch failure {
    match take failure {
      Circle(circle) => fail :circle(circle)
      Undefined(undefined) => fail :undefined(undefined)
      TooLarge(_) => fail :too_large(TooLarge { max_bytes })
      UnknownStep(_) => panic("the book lists this step")
    }
  }
}

// Adds a step's files, in its folder.
fn Folders.add(edit self, step: Text, take built: List<File>) fails StepFault {
  spec before = old @files
  spec folder = moved_into(step, old built)

  claim if succeeds {
    @files.map(file => contents_of(file)) == before.map(file => contents_of(file)) + folder
      and @text_size == old @text_size + (old built).sum(file => file.text.size)
  }

  claim if fails reason { is_path_fault(reason, folder, before) }

  for count, file in take built {
    invariant @files.map(each => contents_of(each))
      == before.map(each => contents_of(each)) + folder[..count]
    invariant can_coexist(@files) and @paths.added == @files.map(each => each.path)
    invariant @text_size == @files.sum(each => each.text.size)

    // A step may have any name, even one such as "..", which leads out of the caller's folder.
    joined = "{step}/{file.path}"
    prove joined.bytes == folder[count].path
    path = FilePath.of(joined) else fail :unsafe_path(joined)

    // One version's files never clash, but those of the steps "a" and "A" would.
    if @paths.add(path) is some(at) {
      earlier = @files[at]
      prove before.any(each => each.path == earlier.path)
        or folder[..count].any(each => each.path == earlier.path.bytes)
      fail :clashing_paths(path, earlier.path)
    }

    @text_size += file.text.size
    @files.push(File { path, text: take file.text, sources: take file.sources })
  }
}

// The claims above are written in terms of this definition, which is never compiled.

spec fn moved_into(folder: Text, files: [File]) -> [Contents] {
  files.map(file => Contents { ..contents_of(file), path: folder.bytes + ['/'] + file.path.bytes })
}
