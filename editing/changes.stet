// Finds what happened to each line of a built file when it was edited.
import ../syntax/notation { indent_of }
import ./refusal { RefusedEdit }
import ./runs { find_runs }

// A line of the edited text. The first is line 1.
pub data NewLine { number: Int, text: Text }

pub type Fate = kept | deleted | replaced(NewLine)

// What became of a built line, and the new lines that were left over right below it.
pub data Change { fate: Fate = :kept, added: List<NewLine> = [] }

// The key is a built line's number, or 0 for the top of the file.
pub type Changes = Map<Int, Change>

// borders[n] says whether there's one below the first n built lines.
pub fn find_changes(path: Str, built: Str, borders: [Bool], edited: Str) -> Changes
    fails RefusedEdit {
  require borders.size == comparable_lines(built).size + 1

  before = comparable_lines(built)
  after = comparable_lines(edited)
  if after.find_where(line => line.has('\r')) is some(at) { fail :lone_cr(path, at + 1) }

  var changes = Changes()
  for run in find_runs(before, after, borders) {
    for offset in 0..max(run.old_size, run.new_size) {
      old_at = run.old_start + offset
      if offset >= run.new_size {
        changes[old_at + 1] = Change { fate: :deleted }
        continue
      }

      line = NewLine { number: run.new_start + offset + 1, text: after[run.new_start + offset] }
      if offset >= run.old_size {
        changes.get_or_insert(run.old_start + run.old_size, Change {}).added.push(line)
      } else if line.text != before[old_at] {  // A long diff can pair two equal lines.
        changes[old_at + 1] = Change { fate: :replaced(line) }
      }
    }
  }

  changes
}

// Returns the lines without their endings, and with every blank one empty. Str.lines would drop a
// byte order mark, which is code here.
pub fn comparable_lines(text: Str) -> List<Str> {
  text.split_inclusive('\n').map(whole => {
    line = whole.strip_suffix("\r\n") else whole.trim_suffix("\n")
    if is_spaces_and_tabs(line) { line[..0] } else { line }
  })
}

pub fn is_spaces_and_tabs(text: Str) -> Bool { indent_of(text).size == text.size }
