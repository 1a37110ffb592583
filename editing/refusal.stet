// Why edited files can't be carried back to the prose.

// A line is one of the edited text's, and the first is line 1.
pub type RefusedEdit =
  | unknown_path(path: Text)
  | repeated_path(path: Text)
  | lone_cr(path: Text, line: Int)
  | missing_indent(path: Text, line: Int)
  | unwritable_line(path: Text, line: Int)
  | copies_differ(name: Text, first_path: Text, second_path: Text)

RefusedEdit is Shown {
  fn text(self) -> Text {
    match self {
      :unknown_path(path) => "\"{path}\" isn't one of this version's files"
      :repeated_path(path) => "\"{path}\" is given twice"
      :lone_cr(path, line) =>
        "{path}:{line}: a line has to end with LF or CR LF, and this one has a CR alone"
      :missing_indent(path, line) =>
        "{path}:{line}: this line lacks the indentation of the chunk that it's in"
      :unwritable_line(path, line) =>
        "{path}:{line}: this line can't be written in its chunk so that it builds as it is"
      :copies_differ(name, first_path, second_path) =>
        "<<{name}>> needs the same edits in every copy, but one in \"{first_path}\" differs from "
          + "one in \"{second_path}\""
    }
  }
}
