// The documents that callers pass in, and what can be wrong with one.

// The name is only a label, for source maps and messages. The text is Markdown.
pub data Document { name: Text, text: Text }

// A line of a document. The first is line 1.
pub data Place { document: Text, line: Int }

Place is Shown {
  fn text(self) -> Text { "{@document}:{@line}" }
}

pub data InvalidDocument { place: Place, reason: Reason }

pub type Reason =
  | unclosed_block
  | malformed_header
  | misplaced_header
  | malformed_step
  | lone_cr
  | name_too_long(max_bytes: Size)
  | unsafe_path(path: Text)
  | clashing_roots(path: Text, earlier_path: Text, first: Place)
  | duplicate_document
  | duplicate_step(name: Text, first: Place)
  | already_defined(name: Text, first: Place)
  | nothing_to_add_to(name: Text)
  | nothing_to_replace(name: Text)

InvalidDocument is Shown {
  fn text(self) -> Text { "{@place}: {explain(@reason)}" }
}

fn explain(reason: Reason) -> Text {
  match reason {
    :unclosed_block => "this code block is never closed"
    :malformed_header => "a chunk's header is <<name>> and then =, += or :=, on a line to itself"
    :misplaced_header => "a chunk's header has to be the first line of a fenced code block"
    :malformed_step => "a step's marker is <!-- step: name -->, on a line to itself"
    :lone_cr => "a line has to end with LF or CR LF, and this one has a CR alone"
    :name_too_long(max_bytes) => "a chunk's name can't have more than {max_bytes} bytes"
    :unsafe_path(path) => "\"{path}\" isn't a plain relative path, such as src/main.c"
    :clashing_roots(path, earlier_path, first) =>
      "\"{path}\" clashes with \"{earlier_path}\" at {first}, since some disks can't hold both"
    :duplicate_document => "an earlier document has the same name"
    :duplicate_step(name, first) => "the step \"{name}\" already began at {first}"
    :already_defined(name, first) => "<<{name}>> is already defined at {first}, so use += or :="
    :nothing_to_add_to(name) =>
      "<<{name}>> is added to, but isn't defined in this step or an earlier one"
    :nothing_to_replace(name) => "<<{name}>> is replaced before it's defined"
  }
}
