// The diff for a file that's too much for exact_diff.stet. It takes the standard library's, and
// joins some of its runs so that more lines pair off.
import diff
import ./runs { Run }

pub fn approximate_runs(before: [Str], after: [Str]) -> List<Run> {
  var runs = List<Run>(), run = Run { old_start: 0, new_start: 0 }
  for item in diff.items(before, after) {
    match item {
      :removed(_) => run.old_size += 1
      :added(_) => run.new_size += 1
      :same(old_at, new_at) => {
        add_run(edit runs, run, before, after)
        run = Run { old_start: old_at + 1, new_start: new_at + 1 }
      }
    }
  }

  add_run(edit runs, run, before, after)
  runs
}

// If the first of two equal lines is changed, the diff may add a line above them and delete the
// second, which could be in another block. So a run moves up to the last one, if that pairs lines.
fn add_run(edit runs: List<Run>, run: Run, before: [Str], after: [Str]) {
  if run.old_size == 0 and run.new_size == 0 { return }
  if edit runs.last() is some(last) {
    gap = run.old_start - (last.old_start + last.old_size)
    can_join = if last.new_size > last.old_size {
      run.new_size == 0 and can_move_up(before, run.old_start, run.old_size, gap)
    } else {
      last.old_size > last.new_size
        and run.old_size == 0
        and can_move_up(after, run.new_start, run.new_size, gap)
    }

    if can_join {
      last.old_size += run.old_size
      last.new_size += run.new_size
      return
    }
  }

  runs.push(run)
}

// Whether the same lines are left if `size` are taken out at `start`, or `gap` lines above it.
fn can_move_up(lines: [Str], start: Int, size: Int, gap: Int) -> Bool {
  lines[start - gap..start] == lines[start + size - gap..start + size]
}
