// Recognizes the lines that have a meaning in a chunk's block: headers and references.
import unicode
import ./roots { path_in }

pub const blanks = ascii_set(" \t")
const content_starts = ascii_set("<@")

pub table Operator | symbol: Str {
  define           | "="
  add              | "+="
  replace          | ":="
}

// The first line of a chunk's block, such as <<read input>>+=
pub data Header { name: Text, operator: Operator }

// A line below a header.
pub type Content = code(Text) | reference(indent: Text, name: Text)

pub fn parse_header(line: Str) -> Header? {
  text = trimmed(line)
  for operator in Operator.all {
    bracketed = text.strip_suffix(operator.symbol) else continue
    if parse_name(trimmed(bracketed)) is some(name) { return Header { name, operator } }
  }

  none
}

pub fn parse_content(line: Str) -> Content {
  // A reference has all the spaces before its brackets, and code loses at most an escaping @.
  claim match result {
    :reference(indent, _) => indent.is_blank() and line.starts_with(indent + "<<")
    :code(text) => text == line
      or (line.bytes.find_in(content_starts) is some(at)
        and line[..at].is_blank()
        and is_unescaped(text, line, at))
  }

  start = line.bytes.find_in(content_starts) else return :code(line)
  indent = line[..start]
  rest = line[start..]
  if not indent.is_blank() { return :code(line) }
  if rest.starts_with("<<") and parse_name(trimmed(rest)) is some(name) {
    return :reference(indent, name)
  }

  if is_escaped(rest) { :code("{indent}{rest[1..]}") } else { :code(line) }
}

// Returns what to write in a block for a line of code, so that it isn't read as notation.
pub fn escaped(code: Str) -> Text {
  start = code.bytes.find_in(content_starts) else return code
  with_escape = "{code[..start]}@{code[start..]}"
  if code[..start].is_blank() and is_escaped(with_escape[start..]) { with_escape } else { code }
}

pub fn indent_of(line: Str) -> Str { line[..line.skip(0, blanks)] }

// An @ only escapes what would otherwise be notation, so code such as Perl's @<<<< is left alone.
fn is_escaped(text: Str) -> Bool {
  bare = text.trim_start_chars("@")
  text.starts_with("@")
    and bare.starts_with("<<")
    and (parse_name(trimmed(bare)) is not none or parse_header(bare) is not none)
}

// Reads <<name>>. Spacing doesn't count, so that names which look alike are the same name.
fn parse_name(text: Str) -> Text? {
  inside = try (try text.strip_prefix("<<")).strip_suffix(">>")

  // These are code, such as CUDA's <<<grid, block>>>.
  if inside.starts_with("<") or inside.contains("<<") or inside.contains(">>") { return none }

  name = single_spaced(inside)
  if name.is_empty() { return none }
  if path_in(name) is some(path) { "file: {trimmed(path)}" } else { name }
}

pub fn single_spaced(text: Str) -> Text { trimmed(text).words().list().join(" ") }

// Text that's pasted from a web page often has no-break spaces, or ones that have no width.
pub fn trimmed(text: Str) -> Str {
  unicode.trim_where(
    text,
    c => c.is_space() or c is '\u{200b}'..='\u{200d}' | '\u{2060}' | '\u{feff}',
  )
}

// The claims above are written in terms of these definitions, which are never compiled.

pub spec fn is_all_blanks(text: [u8]) -> Bool {
  every byte in text { byte == ' ' or byte == '\t' }
}

// The @ is before brackets or another @, so a decorator such as @property keeps its own.
spec fn is_unescaped(text: [u8], line: [u8], at: Int) -> Bool {
  line.get(at) == '@'
    and line.get(at + 1) is some('<' | '@')
    and text == line[..at] + line[at + 1..]
}
