// Two paths clash if some disk can't hold both of their files.
import sorted { SortedMap, lt }
import ../syntax/document { InvalidDocument, Reason }
import ../syntax/reader { Piece }
import ../syntax/roots { dots_and_spaces, path_in }

// The keys of some paths, in order. Sorting them saves listing each path's folders, whose total
// size would grow with the square of its depth. It's a map because a SortedSet has no claims.
type Keys = SortedMap<List<u8>, ()>

// Paths of which no two clash, in the order that they were added.
pub type Paths { keys: Keys, pub readonly added: List<Text> = [] }
  claim are_apart(@keys)
  claim every path in @added {
    any entry in @keys.entries() { entry.key == key_for(path.bytes) }
  }
  claim every entry in @keys.entries() {
    any path in @added { entry.key == key_for(path.bytes) }
  }

pub fn Paths.new() -> Paths {
  claim result.added.size == 0

  Paths { keys: Keys.new() }
}

// Adds a path, unless it clashes with one that's there, as it would with itself. It then returns
// the position of the first such.
pub fn Paths.add(edit self, path: Str) -> Int? {
  claim result == (old @added).find_where(other => paths_clash(other.bytes, path.bytes))
  claim @added == if result is none { old @added + [path] } else { old @added }

  key = key_of(path)
  if has_overlap(@keys, key) {
    return @added.find_where(other => overlap(key_of(other), key))
  }

  _ = @keys.put(key, ())
  @added.push(path)
  none
}

// Refuses the first root that clashes with an earlier one.
pub fn check_roots(pieces: [Piece]) fails InvalidDocument {
  claim succeeds == has_no_clash(pieces)

  // Each root's first piece is listed by its name, in the same order as its path.
  var paths = Paths(), first_pieces = Map<Str, Int>()
  for at, piece in pieces {
    invariant has_no_clash(pieces[..at])
    invariant every name, _ in first_pieces {
      any earlier in pieces[..at] { earlier.name == name }
    }

    invariant every earlier in pieces[..at] {
      if path_in(earlier.name) is some(other) {
        first_pieces.has(earlier.name) and paths.added.has(other)
      }
    }

    invariant every other in paths.added {
      any earlier in pieces[..at] { path_in(earlier.name) == other }
    }

    path = path_in(piece.name) else continue
    if first_pieces.has(piece.name) { continue }
    if paths.add(path) is some(root) {
      first = pieces[first_pieces.value_at(root)]
      reason: Reason = :clashing_roots(path, paths.added[root], first.place)
      fail InvalidDocument { place: piece.place, reason }
    }

    first_pieces[piece.name] = at
  }
}

// Every part of a key ends with a slash, so two paths clash just when their keys overlap.
fn key_of(path: Str) -> List<u8> {
  claim result == key_for(path.bytes)

  var key = List<u8>()
  for part in path.split('/') {
    key.extend(part.bytes.trim_end_chars(dots_and_spaces).lower_ascii())
    key.push('/')
  }

  key
}

fn overlap(a: [u8], b: [u8]) -> Bool { a.starts_with(b) or b.starts_with(a) }

// The keys don't overlap each other, so if any overlaps this one, a neighbor of it does.
fn has_overlap(keys: Keys, key: List<u8>) -> Bool {
  proved require are_apart(keys)

  claim result == any entry in keys.entries() { are_nested(entry.key, key) }

  before = keys.iter().less_than(key).descending().first()
  after = keys.iter().at_least(key).first()

  // No key sorts between this one and the neighbor before it.
  prove every entry in keys.entries() {
    if lt(entry.key, key) {
      before is some(last)
        and not lt(last.key, entry.key)
        and lt(last.key, key)
        and keys.entries().has(last)
    }
  }

  // Nor does one sort between it and the neighbor after it.
  prove every entry in keys.entries() {
    if not lt(entry.key, key) {
      after is some(next) and not lt(entry.key, next.key) and not lt(next.key, key)
    }
  }

  // The keys that begin alike sort together, so any overlap reaches a neighbor.
  prove every entry in keys.entries() {
    if are_nested(entry.key, key) {
      (before is some(last) and last.key.is_prefix_of(key))
        or (after is some(next) and key.is_prefix_of(next.key))
    }
  } by {
    prefix_spans(entry.key, key, key)
    prefix_spans(key, key, entry.key)
    if before is some(last) { prefix_spans(entry.key, last.key, key) }
    if after is some(next) { prefix_spans(key, next.key, entry.key) }
  }

  (before is some(last) and overlap(last.key, key))
    or (after is some(next) and overlap(next.key, key))
}

// The claims above are written in terms of these definitions, which are never compiled.

pub spec fn has_no_clash(pieces: [Piece]) -> Bool {
  every a in pieces {
    every b in pieces {
      if a.name != b.name and path_in(a.name) is some(one) and path_in(b.name) is some(other) {
        not paths_clash(one.bytes, other.bytes)
      }
    }
  }
}

// The paths are alike as far as both go, so they're one file, or one is a folder of the other.
pub spec fn paths_clash(a: [u8], b: [u8]) -> Bool { are_alike(a.parts('/'), b.parts('/')) }

spec fn are_alike(a: [List<u8>], b: [List<u8>]) -> Bool {
  every at in 0..min(a.size, b.size) { on_disk(a[at]) == on_disk(b[at]) }
}

// All that's left of a part, on a disk that ignores case and the dots and spaces that end a name.
spec fn on_disk(part: [u8]) -> [u8] {
  size = 1 + (part.find_last_where(byte => byte != '.' and byte != ' ') else -1)
  part[..size].map(byte => byte.lower_ascii())
}

spec fn key_for(path: [u8]) -> [u8] { joined(path.parts('/')) }

spec fn joined(parts: [List<u8>]) -> [u8] { parts.flat_map(part => on_disk(part) + ['/']) }

spec fn are_nested(a: [u8], b: [u8]) -> Bool { a.is_prefix_of(b) or b.is_prefix_of(a) }

spec fn are_apart(keys: Keys) -> Bool {
  keys.is_valid() and every a in keys.entries() {
    every b in keys.entries() { a.key == b.key or not are_nested(a.key, b.key) }
  }
}

proof fn keys_tell_clashes(a: [u8], b: [u8]) {
  about paths_clash(a, b)

  claim paths_clash(a, b) == are_nested(key_for(a), key_for(b))

  keys_overlap(a.parts('/'), b.parts('/'))
}

proof fn keys_overlap(a: [List<u8>], b: [List<u8>]) {
  require every part in a { not part.has('/') }
  require every part in b { not part.has('/') }
  decreases a.size

  claim are_alike(a, b) == are_nested(joined(a), joined(b))

  if a.size == 0 or b.size == 0 { return }
  keys_overlap(a[1..], b[1..])
  first_part_leads(a)
  first_part_leads(b)
  first_parts_decide(on_disk(a[0]), on_disk(b[0]), joined(a[1..]), joined(b[1..]))
}

proof fn first_part_leads(parts: [List<u8>]) {
  require parts.size > 0 and not parts[0].has('/')

  claim joined(parts) == on_disk(parts[0]) + ['/'] + joined(parts[1..])
  claim not on_disk(parts[0]).has('/')
}

proof fn first_parts_decide(a: [u8], b: [u8], after_a: [u8], after_b: [u8]) {
  require not a.has('/') and not b.has('/')

  claim (a + ['/'] + after_a).is_prefix_of(b + ['/'] + after_b)
    == (a == b and after_a.is_prefix_of(after_b))
}

// The keys that begin with `a` sort together, starting at `a`.
proof fn prefix_spans(a: [u8], b: [u8], c: [u8]) {
  require a.is_prefix_of(c)

  claim not c.less(a)
  claim if not b.less(a) and not c.less(b) { a.is_prefix_of(b) }
}
