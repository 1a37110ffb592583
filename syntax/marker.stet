// Recognizes the comment that begins a step of a tutorial: <!-- step: name -->
import ./notation { single_spaced }

const keyword = "step:"

// Returns the step's name.
pub fn parse_marker(line: Str) -> Text? {
  comment = (try (try line.trim().strip_prefix("<!--")).strip_suffix("-->")).trim()
  if not starts_with_keyword(comment) or comment.contains("-->") { return none }
  name = single_spaced(comment[keyword.size..])
  if name.is_empty() { none } else { name }
}

// Whether the line was probably meant as a marker, even if it has no name or shares its line.
// Prose can mention one between backticks.
pub fn resembles_marker(line: Str) -> Bool {
  parts = line.split_text("<!--")
  for at in 1..parts.size {
    if starts_with_keyword(parts[at].trim_start()) and not parts[at - 1].ends_with("`") {
      return true
    }
  }

  false
}

fn starts_with_keyword(comment: Str) -> Bool {
  comment.first_bytes(keyword.size).equals_no_case_ascii(keyword)
}
