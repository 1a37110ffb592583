// Prints the program in tutorial.md as it stands after each step, with the source of each line.
import tangle

const tutorial: Str = embed "tutorial.md"

fn print_file(file: tangle.File) {
  for at, line in file.text.lines() { Console.print("{"{file.sources[at]}".pad_end(15)}| {line}") }
}

fn main() {
  book = tangle.parse([tangle.Document { name: "tutorial.md", text: tutorial }])
  for step in book.steps() {
    version = book.at_step(step)
    for file in version.files() {
      Console.print("== {file.path} after the step \"{step}\"")
      print_file(file)
    }

    for chunk in version.unused() { Console.print("{chunk.place}: <<{chunk.name}>> is unused") }
  }
}
