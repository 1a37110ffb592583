// Two roots clash if some disk can't hold both of their files.
import ../syntax/reader { Piece }
import ../syntax/roots { path_in }

// The claims are written in terms of these definitions, which are never compiled.

pub spec fn has_no_clash(pieces: [Piece]) -> Bool {
  every a in pieces {
    every b in pieces {
      if a.name != b.name and path_in(a.name) is some(one) and path_in(b.name) is some(other) {
        not paths_clash(one.bytes, other.bytes)
      }
    }
  }
}

// The paths are alike as far as both go, so they're one file, or one is a folder of the other.
pub spec fn paths_clash(a: [u8], b: [u8]) -> Bool {
  every at in 0..min(a.parts('/').size, b.parts('/').size) {
    on_disk(a.parts('/')[at]) == on_disk(b.parts('/')[at])
  }
}

// All that's left of a part, on a disk that ignores case and the dots and spaces that end a name.
spec fn on_disk(part: [u8]) -> [u8] {
  size = 1 + (part.find_last_where(byte => byte != '.' and byte != ' ') else -1)
  part[..size].map(byte => byte.lower_ascii())
}
