type Item = Int where 0 <= it <= 2
type Items = List<Item> where it.size <= 12

// Returns the distance between each start of the old list and each start of the new one.
fn plain_distances(before: [Int], after: [Int]) -> List<List<Int>> {
  var rows: List<List<Int>> = [List.filled_by(after.size + 1, size => size)]
  for old_at, old_item in before {
    var row: List<Int> = [old_at + 1]
    for at, item in after {
      row.push(
        if item == old_item { rows[old_at][at] } else { 1 + min(row[at], rows[old_at][at + 1]) }
      )
    }

    rows.push(row)
  }

  rows
}

test "each distance is as a plain table has it" (was: Items, now: Items) {
  (before, after) = (was.map(item => Int(item)), now.map(item => Int(item)))
  rows = plain_distances(before, after)
  total = rows[before.size][after.size]
  expect measure(before, after, total - 1) is none

  distances = try measure(before, after, total)
  expect distances.total() == total
  for old_size, row in rows {
    for new_size, distance in row {
      for edits in -1..=total {
        expect distances.is_within(old_size, new_size, edits) == (distance <= edits)
      }
    }
  }
}
