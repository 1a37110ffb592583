// Recognizes the lines that have a meaning in a chunk's block: headers and references.
import unicode
import ./roots { path_in }

pub const blanks = ascii_set(" \t")
const content_starts = ascii_set("<@")
const comment_ends = ascii_set("*/->)} \t")
const template_comment_ends = ascii_set_where(byte => byte == '#' or comment_ends.has(byte))

pub table Operator | symbol: Str {
  define           | "="
  add              | "+="
  replace          | ":="
}

// The first line of a chunk's block, such as <<read input>>+=
pub data Header { name: Text, operator: Operator }

// A line below a header.
pub type Content = code(Text) | reference(indent: Text, name: Text)

pub fn parse_header(line: Str) -> Header? {
  text = trimmed(line)
  for operator in Operator.all {
    bracketed = text.strip_suffix(operator.symbol) else continue
    if parse_name(trimmed(bracketed)) is some(name) { return Header { name, operator } }
  }

  none
}

// Whether the line was probably meant as a header, even if it has no name, has code after it, or
// has a mistake in its brackets or its operator.
pub fn resembles_header(line: Str) -> Bool {
  text = trimmed(line)
  if not text.starts_with("<<") {
    return text.first_chars(2).has('<')
      and Operator.all.any(operator => text.ends_with(">{operator.symbol}"))
  }

  squeezed = text.words().list().join("")
  has_operator = [">=", ">+", ">:"].any(start => squeezed.contains(start)) or text.ends_with("=")
  has_operator and not is_bit_string(text)
}

// Whether the line would be a header if it had an operator, perhaps in place of its last character.
pub fn lacks_operator(line: Str) -> Bool {
  text = trimmed(line)
  (_, after) = text.cut_last_text(">>")
  text.starts_with("<<")
    and after is some(rest)
    and rest.char_count() <= 1
    and not is_bit_string(text)
}

// Erlang and Elixir have lines such as <<1, 2>> and <<Size:8, Rest/binary>> = Packet. One that
// stands alone and has a letter may well be a name, such as <<phase 1: setup>>.
fn is_bit_string(text: Str) -> Bool {
  (inside, after) = text.trim_prefix("<<").cut_text(">>")
  has_sizes = inside.bytes.any(byte => byte.is_digit()) or inside.ends_with("binary")
  after is some(rest)
    and (rest == "." or rest.starts_with(" = ") or (rest == "" and not has_letter(inside)))
    and (inside.has(':') or inside.has(','))
    and has_sizes
    and path_in(inside.trim_start()) is none
}

// Whether a header follows something else on the line, such as a fence or the start of a comment.
// The end of that comment may come after it.
pub fn ends_with_header(line: Str) -> Bool {
  line.bytes.find_bytes("<<") is some(start)
    and parse_header(line[start..].trim_end_chars(comment_ends)) is not none
}

// Whether the line ends with a header in a template's comment, as in {# <<a>>= #}
pub fn ends_with_template_header(line: Str) -> Bool {
  line.bytes.find_bytes("<<") is some(start)
    and line[..start].contains("\{#")
    and parse_header(line[start..].trim_end_chars(template_comment_ends)) is not none
}

// Whether the line has only a header between a pair of quotes, as in title="<<a>>=". The name may
// have quotes too, so this works outward from the brackets.
pub fn has_header_in_quotes(line: Str) -> Bool {
  parts = line.split_text("<<")
  for at in 1..parts.size {
    (name, some(after_name)) = parts[at].cut_text(">>") else continue
    (operator, some(after)) = after_name.cut('=') else continue
    quote = trimmed(parts[at - 1]).last_bytes(1)
    is_quoted = quote is "\"" | "'" and trimmed(after).starts_with(quote)
    if is_quoted and parse_header("<<{name}>>{operator}=") is not none { return true }
  }

  false
}

// Returns the part of a line of prose that may be a header, if all the rest is markup, as in
// ### <<a>>= or <b><<a>>=</b>. Words or backticks around a header make it only a mention.
pub fn without_markup(line: Str) -> Str {
  (before, header, after) = cut_around_header(line) else return line
  if is_markup(before) and is_markup(after) { header } else { line }
}

// Whether the line has a header between backticks, and all the rest is markup, as in ### `<<a>>=`
pub fn is_header_in_backticks(line: Str) -> Bool {
  (before, header, after) = cut_around_header(line) else return false
  (opening, closing) = (trimmed(before), trimmed(after))
  opening.ends_with("`")
    and closing.starts_with("`")
    and is_markup(opening.trim_end_chars("`"))
    and is_markup(closing.trim_start_chars("`"))
    and parse_header(header) is not none
}

// Whether the line is only - or only =, which makes the line above it a heading.
pub fn is_underline(line: Str) -> Bool {
  marks = trimmed(line)
  marks.get(0) is some('-' | '=') and marks.bytes.all(mark => mark == marks[0])
}

// Returns the part of a line that may be a header, between the parts before and after it.
fn cut_around_header(line: Str) -> (Str, Str, Str)? {
  start = try line.bytes.find_bytes("<<")
  after_name = try line[start..].cut_last_text(">>").1
  after = try after_name.cut('=').1
  (line[..start], line[start..line.size - after.size], after)
}

// Whether the text has no backtick, and no letter outside an HTML tag.
fn is_markup(text: Str) -> Bool {
  not text.has('`') and not text.split('>').any(part => has_letter(part.cut('<').0))
}

fn has_letter(text: Str) -> Bool { text.chars.any(unicode.is_letter) }

pub fn parse_content(line: Str) -> Content {
  // A reference has all the spaces before its brackets, and code loses at most an escaping @.
  claim match result {
    :reference(indent, _) => indent.is_blank() and line.starts_with(indent + "<<")
    :code(text) => text == line
      or (line.bytes.find_in(content_starts) is some(at)
        and line[..at].is_blank()
        and is_unescaped(text, line, at))
  }

  start = line.bytes.find_in(content_starts) else return :code(line)
  indent = line[..start]
  rest = line[start..]
  if not indent.is_blank() { return :code(line) }
  if rest.starts_with("<<") and parse_name(trimmed(rest)) is some(name) {
    return :reference(indent, name)
  }

  if is_escaped(rest) { :code("{indent}{rest[1..]}") } else { :code(line) }
}

// Returns what to write in a block for a line of code, so that it isn't read as notation.
pub fn escaped(code: Str) -> Text {
  start = code.bytes.find_in(content_starts) else return code
  with_escape = "{code[..start]}@{code[start..]}"
  if code[..start].is_blank() and is_escaped(with_escape[start..]) { with_escape } else { code }
}

pub fn indent_of(line: Str) -> Str { line[..line.skip(0, blanks)] }

// An @ only escapes what would otherwise be notation, so code such as Perl's @<<<< is left alone.
fn is_escaped(text: Str) -> Bool {
  bare = text.trim_start_chars("@")
  text.starts_with("@")
    and bare.starts_with("<<")
    and (parse_name(trimmed(bare)) is not none or parse_header(bare) is not none)
}

// Reads <<name>>. Spacing doesn't count, so that names which look alike are the same name.
fn parse_name(text: Str) -> Text? {
  inside = try (try text.strip_prefix("<<")).strip_suffix(">>")

  // These are code, such as CUDA's <<<grid, block>>>.
  if inside.starts_with("<") or inside.contains("<<") or inside.contains(">>") { return none }

  name = single_spaced(inside)
  if name.is_empty() { return none }
  if path_in(name) is some(path) { "file: {trimmed(path)}" } else { name }
}

pub fn single_spaced(text: Str) -> Text { trimmed(text).words().list().join(" ") }

// Text that's pasted from a web page often has no-break spaces, or ones that have no width.
fn trimmed(text: Str) -> Str {
  unicode.trim_where(
    text,
    c => c.is_space() or c is '\u{200b}'..='\u{200d}' | '\u{2060}' | '\u{feff}',
  )
}

// The claims above are written in terms of these definitions, which are never compiled.

pub spec fn is_all_blanks(text: [u8]) -> Bool {
  every byte in text { byte == ' ' or byte == '\t' }
}

// The @ is before brackets or another @, so a decorator such as @property keeps its own.
spec fn is_unescaped(text: [u8], line: [u8], at: Int) -> Bool {
  line.get(at) == '@'
    and line.get(at + 1) is some('<' | '@')
    and text == line[..at] + line[at + 1..]
}
