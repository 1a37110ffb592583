import system { FakeLog, FakeStdout }

test "the demo prints each step with its sources" {
  var stdout = FakeStdout.new()
  code = with Console = edit stdout, Log = FakeLog.new() { main() }
  expect code == 0
  expect stdout.out.utf8_lossy().lines() == [
    "== count.py after the step \"total\"",
    "tutorial.md:33 | import sys",
    "tutorial.md:7  | ",
    "tutorial.md:8  | def main():",
    "tutorial.md:28 |     words = sys.stdin.read().split()",
    "tutorial.md:21 |     print(len(words), \"words\")",
    "tutorial.md:11 | ",
    "tutorial.md:12 | main()",
    "== count.py after the step \"commonest\"",
    "tutorial.md:33 | import sys",
    "tutorial.md:55 | from collections import Counter",
    "tutorial.md:7  | ",
    "tutorial.md:8  | def main():",
    "tutorial.md:28 |     words = sys.stdin.read().split()",
    "tutorial.md:42 |     for word, count in Counter(words).most_common(3):",
    "tutorial.md:48 |         print(count, word)",
    "tutorial.md:11 | ",
    "tutorial.md:12 | main()",
    "tutorial.md:61: <<ignore case>> is unused",
  ]
}
