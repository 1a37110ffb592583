// Finds the runs of lines that differ between a built file and the edited one. There are two ways:
//
// - exact_diff.stet finds a shortest diff, and chooses among those by README.md's rule for ties. It
//   gives up if the file has too many changes or ties to search.
// - approximate_diff.stet then takes over, for the whole file. It's quick for any number of
//   changes, but knows nothing of borders, and its diff may not be the shortest.
import ./approximate_diff { approximate_runs }
import ./exact_diff { exact_runs }

// Some built lines, and the edited ones that took their place. Positions count from 0.
pub data Run { old_start: Int, old_size: Int = 0, new_start: Int, new_size: Int = 0 }

// Returns the runs in order. borders[n] says whether there's one below the first n old lines.
pub fn find_runs(before: [Str], after: [Str], borders: [Bool]) -> List<Run> {
  require borders.size == before.size + 1

  exact_runs(before, after, borders) else approximate_runs(before, after)
}
