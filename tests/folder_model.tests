// Compares the steps' folders with a slow, plain model, which builds each step alone.
import random
import tangle {
  Book, Circle, Document, FailedStep, File, IfUndefined, StepFault, TooLarge, Undefined,
}
import ./clashes { is_at_or_in }
import ./random_books { random_sample }

// A sample's roots are f and g.
const plain_names: List<Text> = ["a", "A", "a.", "a/f", "a/b", "A/g/c", "a b"]
const unsafe_names: List<Text> = ["..", "/a", "a: b"]

// Gives some of a sample's steps other names, in place of their numbers.
fn random_book(seed: Int) -> Book {
  var rng = random.new(u64(seed)), names = plain_names + unsafe_names
  rng.shuffle(edit names)

  var documents = random_sample(seed).documents
  for at, name in names {
    if rng.below(5) == 0 { continue }
    for edit document in documents {
      document.text = document.text.replace("step: {at + 1} ", "step: {name} ")
    }
  }

  tangle.parse(documents)
}

fn model_of(book: Book, if_undefined: IfUndefined, max_bytes: Size) -> List<File> fails FailedStep {
  var files = List<File>()
  for step in book.steps() {
    alone = book.at_step(step).files(if_undefined) catch failure {
      match failure {
        Circle(circle) => fail FailedStep { step, reason: :circle(circle) }
        Undefined(undefined) => fail FailedStep { step, reason: :undefined(undefined) }
        else => panic("{failure}")
      }
    }

    if (files + alone).sum(file => file.text.size) > max_bytes {
      fail FailedStep { step, reason: :too_large(TooLarge { max_bytes }) }
    }

    for file in alone {
      path = "{step}/{file.path}"
      if unsafe_names.has(step) { fail FailedStep { step, reason: :unsafe_path(path) } }
      for earlier in files {
        if is_at_or_in(path, earlier.path) or is_at_or_in(earlier.path, path) {
          fail FailedStep { step, reason: :clashing_paths(path, earlier.path) }
        }
      }

      files.push(File { ..file, path })
    }
  }

  files
}

fn kind_of(fault: StepFault) -> Text {
  match fault {
    :circle(_) => "circle"
    :undefined(_) => "undefined"
    :too_large(_) => "too large"
    :unsafe_path(_) => "unsafe"
    :clashing_paths(_, _) => "clash"
  }
}

// Returns the kind of outcome.
fn check_folders(book: Book, if_undefined: IfUndefined, max_bytes: Size) -> Text {
  expected = model_of(book, if_undefined, max_bytes) catch failure {
    expect book.step_files(if_undefined, max_bytes) fails FailedStep {
      step: failure.step,
      reason: failure.reason,
    }

    return kind_of(failure.reason)
  }

  expect book.step_files(if_undefined, max_bytes) == expected
  if expected.size > 2 { "several files" } else { "few files" }
}

test "the folders of a random book agree with the model" {
  set_time_limit(120s)
  var counts = Map<Text, Int>()
  for seed in 0..1000 {
    book = random_book(seed)
    for if_undefined in IfUndefined.all {
      for max_bytes in [seed % 20, 1_000_000] {
        counts.increment(check_folders(book, if_undefined, max_bytes))
      }
    }
  }

  // The books have to be varied for this test to mean much.
  expect counts.size == 7 and counts.all((_, count) => count >= 50)
}
