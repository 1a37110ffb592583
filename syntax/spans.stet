// Finds the spans of code in prose, as Markdown does, to tell where the notation is only mentioned.
import ./paragraphs { paragraphs_in }

// Where a span's code begins with a <, as the position of a line and of a byte in it.
pub type Mentions = Set<(Int, Int)>

// Some backticks in a row. Outside a span, a backslash before them makes the first one plain text.
type Backticks { line: Int, end: Int, size: Int, is_escaped: Bool }

pub fn find_mentions(lines: [Str]) -> Mentions {
  var mentions = Mentions(), end = 0

  // Nearly all of a document has nothing to find, so only the passage around each `< is divided.
  while lines[end..].find_where(line => line.contains("`<")) is some(gap) {
    found = end + gap
    var start = if lines[..found].find_last_where(ends_passage) is some(above) {
      above + 1
    } else {
      0
    }

    end = if lines[found..].find_where(ends_passage) is some(size) {
      found + size
    } else {
      lines.size
    }

    for paragraph in paragraphs_in(lines[start..end]) {
      for (line, at) in span_starts(paragraph) {
        if paragraph[line].get(at) == '<' { mentions.add((start + line, at)) }
      }

      start += paragraph.size
    }
  }

  mentions
}

// A line of no-break spaces isn't blank to Markdown.
fn ends_passage(line: Str) -> Bool { line.trim().is_empty() }

// A run of backticks opens a span only if one of the same length follows, and the first such closes
// it.
fn span_starts(paragraph: [Str]) -> List<(Int, Int)> {
  runs = backticks_in(paragraph)
  var last_of_size = Map<Int, Int>()
  for at, run in runs { last_of_size[run.size] = at }

  var starts = List<(Int, Int)>(), open_size: Int? = none
  for at, run in runs {
    if open_size is some(size) {
      if run.size == size { open_size = none }
      continue
    }

    size = if run.is_escaped { run.size - 1 } else { run.size }
    if last_of_size.get(size) is some(last) and last > at {
      starts.push((run.line, run.end))
      open_size = size
    }
  }

  starts
}

fn backticks_in(paragraph: [Str]) -> List<Backticks> {
  var runs = List<Backticks>()
  for line, text in paragraph {
    var end = 0
    while text.bytes[end..].find('`') is some(gap) {
      start = end + gap
      backslashes = start - text[..start].trim_end_chars("\\").size
      end = text.bytes.skip(start, "`")
      runs.push(Backticks { line, end, size: end - start, is_escaped: backslashes % 2 == 1 })
    }
  }

  runs
}
