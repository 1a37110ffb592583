// Measures how far the start of one list is from the start of another, in edits. An edit removes an
// item or adds one. This is the search from Myers's diff, with all that it learns on the way kept.

// For each number of edits, and each number of those that are removals, the most old items that
// they can get past.
pub type Distances { reach: List<List<Int>> }

// Returns none if the whole lists are more than max_edits apart.
pub fn measure(before: [Int], after: [Int], max_edits: Int) -> Distances? {
  var distances = Distances { reach: [] }
  for edits in 0..=max_edits {
    row = List.filled_by(edits + 1, removals => {
      by_removing = if removals > 0 { distances.reach[edits - 1][removals - 1] + 1 } else { 0 }
      by_adding = if removals < edits { distances.reach[edits - 1][removals] } else { 0 }
      var old_at = max(by_removing, by_adding), new_at = old_at + edits - 2 * removals
      while old_at < before.size and new_at < after.size and before[old_at] == after[new_at] {
        old_at += 1
        new_at += 1
      }

      old_at
    })

    distances.reach.push(row)
    if distances.is_within(before.size, after.size, edits) { return distances }
  }

  none
}

// Returns the number of edits in a shortest diff of the whole lists.
pub fn Distances.total(self) -> Int { @reach.size - 1 }

// Whether the first old_size old items can become the first new_size new ones, in at most so many
// edits.
pub fn Distances.is_within(self, old_size: Int, new_size: Int, edits: Int) -> Bool {
  require edits <= @total()

  growth = new_size - old_size
  if edits < growth.abs() { return false }
  removals = (edits - growth) / 2
  old_size <= @reach[2 * removals + growth][removals]
}
