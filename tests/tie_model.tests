// The rule for ties, as README.md words it. This tries every diff, so the files have to be short.
import random
import tangle { EditedFile, RefusedEdit }
import ../editing/changes { Change, Changes, NewLine, find_changes }
import ./edit_model { model_of, outcome_of }
import ./helpers { text_of }
import ./random_books { few_lines, pick, repetitive_sample }

// The old lines old_start..old_end give way to the new ones new_start..new_end. Either may be none.
data Gap { old_start: Int, old_end: Int, new_start: Int, new_end: Int }

fn Gap.old_size(self) -> Int { @old_end - @old_start }
fn Gap.new_size(self) -> Int { @new_end - @new_start }

// Returns every diff of the lines from these positions on, as the gaps around its kept lines.
fn all_diffs(before: [Text], after: [Text], old_start: Int, new_start: Int) -> List<List<Gap>> {
  var diffs: List<List<Gap>> = [
    [Gap { old_start, old_end: before.size, new_start, new_end: after.size }],
  ]
  for old_end in old_start..before.size {
    for new_end in new_start..after.size {
      if before[old_end] != after[new_end] { continue }
      for rest in all_diffs(before, after, old_end + 1, new_end + 1) {
        diffs.push([Gap { old_start, old_end, new_start, new_end }] + rest)
      }
    }
  }

  diffs
}

// A lower rank is better. borders[n] says whether there's one below the first n old lines.
fn rank(gaps: [Gap], borders: [Bool]) -> (Int, Int, Int, Int) {
  uneven = gaps.filter(gap => gap.old_size() != gap.new_size())
  (
    gaps.sum(gap => gap.old_size() + gap.new_size()),
    List.filled_by(borders.size, at => at).count(at => {
      borders[at] and uneven.any(gap => gap.old_start < at < gap.old_end)
    }),
    -gaps.sum(gap => min(gap.old_size(), gap.new_size())),
    gaps
      .filter(gap => not borders[gap.old_end])
      .sum(gap => max(gap.new_size() - gap.old_size(), 0)),
  )
}

fn changes_of(gaps: [Gap], after: [Text]) -> Changes {
  var changes = Changes()
  for gap in gaps {
    var lines = List.filled_by(gap.new_size(), offset => {
      NewLine { number: gap.new_start + offset + 1, text: after[gap.new_start + offset] }
    })

    for number in gap.old_start + 1..=gap.old_end {
      changes[number] = Change {
        fate: if lines.is_empty() { :deleted } else { :replaced(lines.remove(0)) },
      }
    }

    if not lines.is_empty() { changes.get_or_insert(gap.old_end, Change {}).added = lines }
  }

  changes
}

// Returns the changes of each diff that the rule allows.
fn allowed_changes(before: [Text], after: [Text], borders: [Bool]) -> List<Changes> {
  diffs = all_diffs(before, after, 0, 0)
  best = diffs.map(gaps => rank(gaps, borders)).min() else panic("there's always a diff")
  diffs.filter(gaps => rank(gaps, borders) == best).map(gaps => changes_of(gaps, after))
}

test "the diff is one that the rule allows, wherever the borders are" {
  set_time_limit(120s)
  for seed in 0..5000 {
    var rng = random.new(u64(seed))
    kinds = 2 + rng.below(4)
    before = List.filled_by(rng.below(9), _ => "{rng.below(kinds)}")
    after = List.filled_by(rng.below(9), _ => "{rng.below(kinds)}")
    borders =
      List.filled_by(before.size + 1, at => at == 0 or at == before.size or rng.below(2) == 0)
    expect allowed_changes(before, after, borders)
      .has(find_changes("f", text_of(before), borders, text_of(after)))
  }
}

test "among many equal lines, edits land by the rule for ties" {
  set_time_limit(120s)
  var accepted = 0, refused = 0
  for seed in 0..3000 {
    var rng = random.new(u64(seed))
    sample = repetitive_sample(edit rng)
    model = model_of(sample.blocks)
    before = model.files["f"].map(output => output.text)
    if before.size > 7 { continue }

    after = List.filled_by(rng.below(8), _ => pick(edit rng, few_lines))
    edited = EditedFile { path: "f", text: text_of(after) }
    outcome: Text? = {
      revision = tangle.parse(sample.documents).latest().carry_back([edited], :leave_out)
      some(copy (revision.documents.first() else sample.documents[0]).text)
    } catch RefusedEdit(_) {
      none
    }

    allowed = allowed_changes(before, after, model.borders("f"))
    expect allowed.map(changes => outcome_of(sample, changes)).has(outcome)
    if outcome is none { refused += 1 } else { accepted += 1 }
  }

  expect accepted >= 2000 and refused >= 50
}
