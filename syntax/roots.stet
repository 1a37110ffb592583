// A root is a chunk whose name gives the file that it expands to, as in <<file: src/main.c>>.

// A path that stays inside the folder that it's joined to.
pub type FilePath = Text where is_safe_path(it)

pub const dots_and_spaces = ascii_set(". ")

// Returns the path in a root's name, which may not be safe, or none for any other chunk.
pub fn path_in(name: Str) -> Str? {
  path = try name.strip_prefix("file:")

  // A name such as file::open is an ordinary one.
  if path.starts_with(":") { none } else { path.trim_start() }
}

// Windows takes a backslash for a separator and a colon for a drive, and ignores the dots and
// spaces that end a name. ./a and a//b are refused too, as other spellings of a and a/b.
pub fn is_safe_path(path: Str) -> Bool {
  claim if result {
    not path.starts_with("/") and every part in path.parts('/') { part != ".." }
  }

  // Nor can it leave on Windows, as ..\a, C:a and ".. /a" would, or be cut short by a NUL.
  claim if result {
    not path.has('\\') and not path.has(':') and not path.has_controls()
  }

  claim if result {
    every part in path.parts('/') { is_more_than_dots(part) }
  }

  // Any other path is accepted.
  claim result
    or path.has('\\')
    or path.has(':')
    or path.has_controls()
    or any part in path.parts('/') { not is_more_than_dots(part) }

  not path.has('\\')
    and not path.has(':')
    and not path.has_controls()
    and path.split('/').all(part => part.bytes.any(byte => not dots_and_spaces.has(byte)))
}

spec fn is_more_than_dots(part: [u8]) -> Bool {
  any byte in part { byte != '.' and byte != ' ' }
}
