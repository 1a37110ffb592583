// Finds what happened to each line of a built file when it was edited.
import diff
import ../syntax/notation { indent_of }
import ./refusal { RefusedEdit }
import ./ties { Run, best_runs }

// A line of the edited text. The first is line 1.
pub data NewLine { number: Int, text: Text }

pub type Fate = kept | deleted | replaced(NewLine)

// What became of a built line, and the new lines that were left over right below it.
pub data Change { fate: Fate = :kept, added: List<NewLine> = [] }

// The key is a built line's number, or 0 for the top of the file.
pub type Changes = Map<Int, Change>

// borders[n] says whether there's one below the first n built lines.
pub fn find_changes(path: Str, built: Str, borders: [Bool], edited: Str) -> Changes
    fails RefusedEdit {
  require borders.size == comparable_lines(built).size + 1

  before = comparable_lines(built)
  after = comparable_lines(edited)
  if after.find_where(line => line.has('\r')) is some(at) { fail :lone_cr(path, at + 1) }

  var changes = Changes()
  for run in best_runs(before, after, borders) else approximate_runs(before, after) {
    for offset in 0..max(run.old_size, run.new_size) {
      old_at = run.old_start + offset
      if offset >= run.new_size {
        changes[old_at + 1] = Change { fate: :deleted }
        continue
      }

      line = NewLine { number: run.new_start + offset + 1, text: after[run.new_start + offset] }
      if offset >= run.old_size {
        changes.get_or_insert(run.old_start + run.old_size, Change {}).added.push(line)
      } else if line.text != before[old_at] {  // A long diff can pair two equal lines.
        changes[old_at + 1] = Change { fate: :replaced(line) }
      }
    }
  }

  changes
}

// Returns the lines without their endings, and with every blank one empty. Str.lines would drop a
// byte order mark, which is code here.
pub fn comparable_lines(text: Str) -> List<Str> {
  text.split_inclusive('\n').map(whole => {
    line = whole.strip_suffix("\r\n") else whole.trim_suffix("\n")
    if is_spaces_and_tabs(line) { line[..0] } else { line }
  })
}

pub fn is_spaces_and_tabs(text: Str) -> Bool { indent_of(text).size == text.size }

// This takes little time for any number of changes, but knows nothing of borders.
fn approximate_runs(before: [Str], after: [Str]) -> List<Run> {
  var runs = List<Run>(), run = Run { old_start: 0, new_start: 0 }
  for item in diff.items(before, after) {
    match item {
      :removed(_) => run.old_size += 1
      :added(_) => run.new_size += 1
      :same(old_at, new_at) => {
        add_run(edit runs, run, before, after)
        run = Run { old_start: old_at + 1, new_start: new_at + 1 }
      }
    }
  }

  add_run(edit runs, run, before, after)
  runs
}

// If the first of two equal lines is changed, the diff may add a line above them and delete the
// second, which could be in another block. So a run moves up to the last one, if that pairs lines.
fn add_run(edit runs: List<Run>, run: Run, before: [Str], after: [Str]) {
  if run.old_size == 0 and run.new_size == 0 { return }
  if edit runs.last() is some(last) {
    gap = run.old_start - (last.old_start + last.old_size)
    can_join = if last.new_size > last.old_size {
      run.new_size == 0 and can_move_up(before, run.old_start, run.old_size, gap)
    } else {
      last.old_size > last.new_size
        and run.old_size == 0
        and can_move_up(after, run.new_start, run.new_size, gap)
    }

    if can_join {
      last.old_size += run.old_size
      last.new_size += run.new_size
      return
    }
  }

  runs.push(run)
}

// Whether the same lines are left if `size` are taken out at `start`, or `gap` lines above it.
fn can_move_up(lines: [Str], start: Int, size: Int, gap: Int) -> Bool {
  lines[start - gap..start] == lines[start + size - gap..start + size]
}
