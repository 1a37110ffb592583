// Recognizes the lines that have a meaning in a chunk's block: headers and references.
import unicode
import ./roots { path_in }

pub const blanks = ascii_set(" \t")
const comment_ends = ascii_set("*/->)} \t")

pub table Operator | symbol: Str {
  define           | "="
  add              | "+="
  replace          | ":="
}

// The first line of a chunk's block, such as <<read input>>+=
pub data Header { name: Text, operator: Operator }

// A line below a header.
pub type Content = code(Text) | reference(indent: Text, name: Text)

pub fn parse_header(line: Str) -> Header? {
  trimmed = line.trim()
  for operator in Operator.all {
    bracketed = trimmed.strip_suffix(operator.symbol) else continue
    if parse_name(bracketed.trim_end()) is some(name) { return Header { name, operator } }
  }

  none
}

// Whether the line was probably meant as a header, even if it has no name, has code after it, or
// has a mistake in its brackets or its operator.
pub fn resembles_header(line: Str) -> Bool {
  text = line.trim()
  if not text.starts_with("<<") {
    return text.first_chars(2).has('<')
      and Operator.all.any(operator => text.ends_with(">{operator.symbol}"))
  }

  squeezed = text.words().list().join("")
  has_operator = [">=", ">+", ">:"].any(start => squeezed.contains(start)) or text.ends_with("=")
  has_operator and not is_bit_string(text)
}

// Whether the line would be a header if it had an operator, perhaps in place of its last character.
pub fn lacks_operator(line: Str) -> Bool {
  text = line.trim()
  (_, after) = text.cut_last_text(">>")
  text.starts_with("<<")
    and after is some(rest)
    and rest.char_count() <= 1
    and not is_bit_string(text)
}

// Erlang and Elixir have lines such as <<1, 2>> and <<Size:8, Rest/binary>> = Packet.
fn is_bit_string(text: Str) -> Bool {
  (inside, after) = text.trim_prefix("<<").cut_text(">>")
  has_sizes = inside.bytes.any(byte => byte.is_digit()) or inside.ends_with("binary")
  after is some(rest)
    and (rest is "" | "." or rest.starts_with(" = "))
    and (inside.has(':') or inside.has(','))
    and has_sizes
    and path_in(inside.trim_start()) is none
}

// Whether a header follows something else on the line, such as a fence or the start of a comment.
// The end of that comment may come after it.
pub fn ends_with_header(line: Str) -> Bool {
  line.bytes.find_bytes("<<") is some(start)
    and parse_header(line[start..].trim_end_chars(comment_ends)) is not none
}

// Returns the part of a line of prose that may be a header, if all the rest is markup, as in
// ### <<a>>= or <b><<a>>=</b>. Words or backticks around a header make it only a mention.
pub fn without_markup(line: Str) -> Str {
  start = line.bytes.find_bytes("<<") else return line
  after_name = line[start..].cut_last_text(">>").1 else return line
  after = after_name.cut('=').1 else return line
  if is_markup(line[..start]) and is_markup(after) {
    line[start..line.size - after.size]
  } else {
    line
  }
}

// Whether the text has no backtick, and no letter outside an HTML tag.
fn is_markup(text: Str) -> Bool {
  not text.has('`')
    and not text.split('>').any(part => part.cut('<').0.chars.any(unicode.is_letter))
}

pub fn parse_content(line: Str) -> Content {
  // A reference has all the blanks before its brackets, and code loses at most an escaping @.
  claim match result {
    :reference(indent, _) => is_all_blanks(indent) and line.starts_with(indent + "<<")
    :code(text) => text == line or is_unescaped(text, line, indent_of(line).size)
  }

  indent = indent_of(line)
  rest = line[indent.size..]
  if parse_name(rest.trim_end()) is some(name) { return :reference(indent, name) }
  if is_escaped(rest) { :code("{indent}{rest[1..]}") } else { :code(line) }
}

pub fn indent_of(line: Str) -> Str { line[..line.skip(0, blanks)] }

// An @ only escapes what would otherwise be notation, so code such as Perl's @<<<< is left alone.
fn is_escaped(text: Str) -> Bool {
  bare = text.trim_start_chars("@")
  text.starts_with("@")
    and bare.starts_with("<<")
    and (parse_name(bare.trim_end()) is not none or parse_header(bare) is not none)
}

// Reads <<name>>. Spacing doesn't count, so that names which look alike are the same name.
fn parse_name(text: Str) -> Text? {
  inside = try (try text.strip_prefix("<<")).strip_suffix(">>")

  // These are code, such as CUDA's <<<grid, block>>>.
  if inside.starts_with("<") or inside.contains("<<") or inside.contains(">>") { return none }

  name = single_spaced(inside)
  if name.is_empty() { return none }
  if path_in(name) is some(path) { "file: {path}" } else { name }
}

pub fn single_spaced(text: Str) -> Text { text.words().list().join(" ") }

// The claims above are written in terms of these definitions, which are never compiled.

pub spec fn is_all_blanks(text: [u8]) -> Bool {
  every byte in text { byte == ' ' or byte == '\t' }
}

spec fn is_unescaped(text: [u8], line: [u8], at: Int) -> Bool {
  line.get(at) == '@' and text == line[..at] + line[at + 1..]
}
