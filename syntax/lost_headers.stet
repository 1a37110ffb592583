// Recognizes the lines that seem to be meant as a header, but are mistyped or in the wrong place.
// Ignoring one would lose a chunk's code. reader.stet decides which of them are refused.
import unicode
import ./notation { Operator, parse_header, trimmed }
import ./roots { path_in }

const comment_ends = ascii_set("*/->)} \t")
const template_comment_ends = ascii_set_where(byte => byte == '#' or comment_ends.has(byte))

// Whether the line was probably meant as a header, even if it has no name, has code after it, or
// has a mistake in its brackets or its operator.
pub fn resembles_header(line: Str) -> Bool {
  text = trimmed(line)
  if not text.starts_with("<<") {
    return text.first_chars(2).has('<')
      and Operator.all.any(operator => text.ends_with(">{operator.symbol}"))
  }

  squeezed = text.words().list().join("")
  has_operator = [">=", ">+", ">:"].any(start => squeezed.contains(start)) or text.ends_with("=")
  has_operator and not is_bit_string(text)
}

// Whether the line would be a header if it had an operator, perhaps in place of its last character.
pub fn lacks_operator(line: Str) -> Bool {
  text = trimmed(line)
  (_, after) = text.cut_last_text(">>")
  text.starts_with("<<")
    and after is some(rest)
    and rest.char_count() <= 1
    and not is_bit_string(text)
}

// Erlang and Elixir have lines such as <<1, 2>> and <<Size:8, Rest/binary>> = Packet. One that
// stands alone and has a letter may well be a name, such as <<phase 1: setup>>.
fn is_bit_string(text: Str) -> Bool {
  (inside, after) = text.trim_prefix("<<").cut_text(">>")
  has_sizes = inside.bytes.any(byte => byte.is_digit()) or inside.ends_with("binary")
  after is some(rest)
    and (rest == "." or rest.starts_with(" = ") or (rest == "" and not has_letter(inside)))
    and (inside.has(':') or inside.has(','))
    and has_sizes
    and path_in(inside.trim_start()) is none
}

// Whether a header follows something else on the line, such as a fence or the start of a comment.
// The end of that comment may come after it.
pub fn ends_with_header(line: Str) -> Bool { has_header_before(line, comment_ends) }

// The same for a template's comment, as in {# <<a>>= #}. It's a separate test because a # only ends
// a comment after {#, and because such a comment only counts on a block's first line, while the
// others count on its fence too.
pub fn ends_with_template_header(line: Str) -> Bool {
  line.cut_text("<<") is (before, some(_))
    and before.contains("\{#")
    and has_header_before(line, template_comment_ends)
}

// Whether the line's first << begins a header, and only bytes from the set come after that.
fn has_header_before(line: Str, ending: AsciiSet) -> Bool {
  line.bytes.find_bytes("<<") is some(start)
    and parse_header(line[start..].trim_end_chars(ending)) is not none
}

// Whether the line has only a header between a pair of quotes, as in title="<<a>>=". The name may
// have quotes too, so this works outward from the brackets.
pub fn has_header_in_quotes(line: Str) -> Bool {
  parts = line.split_text("<<")
  for at in 1..parts.size {
    (name, some(after_name)) = parts[at].cut_text(">>") else continue
    (operator, some(after)) = after_name.cut('=') else continue
    quote = trimmed(parts[at - 1]).last_bytes(1)
    is_quoted = quote is "\"" | "'" and trimmed(after).starts_with(quote)
    if is_quoted and parse_header("<<{name}>>{operator}=") is not none { return true }
  }

  false
}

// Returns the part of a line of prose that may be a header, if all the rest is markup, as in
// ### <<a>>= or <b><<a>>=</b>. Words or backticks around a header make it only a mention.
pub fn without_markup(line: Str) -> Str {
  (before, header, after) = cut_around_header(line) else return line
  if is_markup(before) and is_markup(after) { header } else { line }
}

// Whether the line has a header between backticks, and all the rest is markup, as in ### `<<a>>=`
pub fn is_header_in_backticks(line: Str) -> Bool {
  (before, header, after) = cut_around_header(line) else return false
  (opening, closing) = (trimmed(before), trimmed(after))
  opening.ends_with("`")
    and closing.starts_with("`")
    and is_markup(opening.trim_end_chars("`"))
    and is_markup(closing.trim_start_chars("`"))
    and parse_header(header) is not none
}

// Returns the part of a line that may be a header, between the parts before and after it.
fn cut_around_header(line: Str) -> (Str, Str, Str)? {
  start = try line.bytes.find_bytes("<<")
  after_name = try line[start..].cut_last_text(">>").1
  after = try after_name.cut('=').1
  (line[..start], line[start..line.size - after.size], after)
}

// Whether the text has no backtick, and no letter outside an HTML tag.
fn is_markup(text: Str) -> Bool {
  not text.has('`') and not text.split('>').any(part => has_letter(part.cut('<').0))
}

fn has_letter(text: Str) -> Bool { text.chars.any(unicode.is_letter) }
