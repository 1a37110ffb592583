import ./approximate_diff { approximate_runs }
import ./runs { Run }

// The built lines are all from one block.
fn changes_in_block(built: Str, edited: Str) -> Changes {
  size = built.count("\n")
  find_changes("f", built, List.filled_by(size + 1, at => at == 0 or at == size), edited)
}

// Each letter stands for a line. In the answer, 2=y replaces line 2, and 2+y adds a line below it.
fn summary(built: Str, edited: Str) -> Text {
  var parts = List<Text>()
  for number, change in changes_in_block(text_of(built), text_of(edited)) {
    match change.fate {
      :kept => {}
      :deleted => parts.push("{number}-")
      :replaced(line) => parts.push("{number}={line.text}")
    }

    for line in change.added { parts.push("{number}+{line.text}") }
  }

  parts.join(" ")
}

fn text_of(letters: Str) -> Text { letters.char_list().map(letter => "{letter}\n").join("") }

test summary {
  "abc", "abc"   => ""
  "abc", "xabyc" => "0+x 2+y"
  "abcd", "axd"  => "2=x 3-"
  "abc", "axyzc" => "2=x 2+y 2+z"
  "ab", ""       => "1- 2-"
  "", "xy"       => "0+x 0+y"
}

test "one of several equal lines is replaced where it stands" {
  expect summary("axxxbxxc", "ayxxbyxc") == "2=y 6=y"
  expect summary("ayxxbyxc", "axxxbxxc") == "2=x 6=x"
}

test "an approximate diff does that too, for a line that's changed to or from an equal one" {
  (was, now) = each(("axxxbxxc", "ayxxbyxc"), ("ayxxbyxc", "axxxbxxc"))
  runs = approximate_runs(text_of(was).lines(), text_of(now).lines())
  expect runs == [1, 5].map(at => Run { old_start: at, old_size: 1, new_start: at, new_size: 1 })
}

test "line endings and the spacing of blank lines make no difference" {
  edited = each("a\r\n\r\nb\r\n", "a\n \t\nb", "a\n  \r\nb\n")
  expect changes_in_block("a\n  \nb\n", edited).is_empty()
}

test "any other spacing does, and so does a byte order mark" {
  edited = each("a \n\n", "a\n\u{a0}\n", "a\n\u{c}\n", "\u{feff}a\n\n", "a\n")
  expect changes_in_block("a\n\n", edited).size == 1
}

test "a CR alone is refused, even at the end" {
  edited = each("a\nb\rc\n", "a\nb\r", "a\r\n\r\r\n", "a\n \r")
  expect changes_in_block("a\n", edited) fails :lone_cr("f", 2)
}

type Letter = a | b | c
type Letters = List<Letter> where it.size <= 12

fn longest_common(old_letters: [Letter], new_letters: [Letter]) -> Int {
  var row = List.filled(new_letters.size + 1, 0)
  for old_letter in old_letters {
    above = copy row
    for at, letter in new_letters {
      row[at + 1] = if letter == old_letter { above[at] + 1 } else { max(above[at + 1], row[at]) }
    }
  }

  row[new_letters.size]
}

test "the changes give the edited text, and keep all that can be kept" (
  was: Letters,
  now: Letters,
) {
  built = was.map(letter => "{letter}\n").join("")
  changes = changes_in_block(built, now.map(letter => "{letter}\n").join(""))

  var lines = List<NewLine>(), kept = 0
  for number in 0..=was.size {
    change = changes.get(number) else Change {}
    if change.fate is :replaced(line) { lines.push(line) }
    if change.fate is :kept and number > 0 {
      lines.push(NewLine { number: lines.size + 1, text: "{was[number - 1]}" })
      kept += 1
    }

    lines.extend(change.added)
  }

  expect lines == List.filled_by(now.size, at => NewLine { number: at + 1, text: "{now[at]}" })
  expect kept == longest_common(was, now)
}

test "an approximate diff of short files does both too" (was: Letters, now: Letters) {
  before = was.map(letter => letter.name)
  after = now.map(letter => letter.name)
  runs = approximate_runs(before, after)

  var lines = List<Str>(), old_at = 0
  for run in runs {
    lines.extend(before[old_at..run.old_start])
    lines.extend(after[run.new_start..run.new_start + run.new_size])
    old_at = run.old_start + run.old_size
  }

  expect lines + before[old_at..] == after
  expect was.size - runs.sum(run => run.old_size) == longest_common(was, now)
}
