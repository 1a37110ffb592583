// Two roots clash if some disk can't hold both of their files.
import sorted { SortedMap, lt }
import ../syntax/document { InvalidDocument, Place }
import ../syntax/reader { Piece }
import ../syntax/roots { dots_and_spaces, path_in }

// Each root's name, by its path's key. Sorting the keys saves listing each path's folders, whose
// total size would grow with the square of its depth.
type Roots = SortedMap<List<u8>, Text>

// Paths of which no two clash.
pub type Paths { by_key: Roots, pub readonly added: ProofOnly<List<Text>> = proof_only([]) }
  claim are_apart(@by_key)
  claim every path in @added {
    any entry in @by_key.entries() { entry.key == key_for(path.bytes) }
  }
  claim every entry in @by_key.entries() {
    any path in @added { entry.key == key_for(path.bytes) }
  }

pub fn Paths.new() -> Paths {
  claim result.added.size == 0

  Paths { by_key: Roots.new() }
}

// Adds a path, or returns false if it clashes with one that's there, as it would with itself.
pub fn Paths.add(edit self, path: Str) -> Bool {
  claim result == every other in old @added { not paths_clash(other.bytes, path.bytes) }
  claim @added == if result { old @added + [path] } else { old @added }

  key = key_of(path)
  if has_overlap(@by_key, key) { return false }
  _ = @by_key.put(key, path)
  @added = proof_only(@added + [path])
  true
}

pub fn is_clash(a: Str, b: Str) -> Bool {
  claim result == paths_clash(a.bytes, b.bytes)

  overlap(key_of(a), key_of(b))
}

// Refuses the first root that clashes with an earlier one.
pub fn check_roots(pieces: [Piece]) fails InvalidDocument {
  claim succeeds == has_no_clash(pieces)

  var roots = Roots.new()
  for at, piece in pieces {
    invariant are_apart(roots)
    invariant has_all_roots(roots, pieces[..at]) and has_only_roots(roots, pieces[..at])

    path = path_in(piece.name) else continue
    key = key_of(path)
    if roots.get(key) == piece.name { continue }
    if has_overlap(roots, key) { refuse_clash(pieces[..at], path, piece.place) }
    _ = roots.put(key, piece.name)
  }
}

// Names the first of the earlier roots that the path clashes with.
fn refuse_clash(earlier: [Piece], path: Str, place: Place) fails InvalidDocument {
  claim fails == any piece in earlier {
    path_in(piece.name) is some(other) and are_nested(key_for(other.bytes), key_for(path.bytes))
  }

  key = key_of(path)
  for piece in earlier {
    if path_in(piece.name) is some(other) and overlap(key_of(other), key) {
      fail InvalidDocument { place, reason: :clashing_roots(path, other, piece.place) }
    }
  }
}

// Every part of a key ends with a slash, so two paths clash just when their keys overlap.
fn key_of(path: Str) -> List<u8> {
  claim result == key_for(path.bytes)

  var key = List<u8>()
  for part in path.split('/') {
    key.extend(part.bytes.trim_end_chars(dots_and_spaces).lower_ascii())
    key.push('/')
  }

  key
}

fn overlap(a: [u8], b: [u8]) -> Bool { a.starts_with(b) or b.starts_with(a) }

// The roots' keys don't overlap each other, so if any overlaps this one, a neighbor of it does.
fn has_overlap(roots: Roots, key: List<u8>) -> Bool {
  proved require are_apart(roots)

  claim result == any entry in roots.entries() { are_nested(entry.key, key) }

  before = roots.iter().less_than(key).descending().first()
  after = roots.iter().at_least(key).first()

  // No key sorts between this one and either neighbor.
  prove every entry in roots.entries() {
    if lt(entry.key, key) {
      before is some(last)
        and not lt(last.key, entry.key)
        and lt(last.key, key)
        and roots.entries().has(last)
    }
  }

  prove every entry in roots.entries() {
    if not lt(entry.key, key) {
      after is some(next) and not lt(entry.key, next.key) and not lt(next.key, key)
    }
  }

  prove every entry in roots.entries() {
    if are_nested(entry.key, key) {
      (before is some(last) and last.key.is_prefix_of(key))
        or (after is some(next) and key.is_prefix_of(next.key))
    }
  } by {
    prefix_spans(entry.key, key, key)
    prefix_spans(key, key, entry.key)
    if before is some(last) { prefix_spans(entry.key, last.key, key) }
    if after is some(next) { prefix_spans(key, next.key, entry.key) }
  }

  (before is some(last) and overlap(last.key, key))
    or (after is some(next) and overlap(next.key, key))
}

// The claims above are written in terms of these definitions, which are never compiled.

pub spec fn has_no_clash(pieces: [Piece]) -> Bool {
  every a in pieces {
    every b in pieces {
      if a.name != b.name and path_in(a.name) is some(one) and path_in(b.name) is some(other) {
        not paths_clash(one.bytes, other.bytes)
      }
    }
  }
}

// The paths are alike as far as both go, so they're one file, or one is a folder of the other.
pub spec fn paths_clash(a: [u8], b: [u8]) -> Bool { are_alike(a.parts('/'), b.parts('/')) }

spec fn are_alike(a: [List<u8>], b: [List<u8>]) -> Bool {
  every at in 0..min(a.size, b.size) { on_disk(a[at]) == on_disk(b[at]) }
}

// All that's left of a part, on a disk that ignores case and the dots and spaces that end a name.
spec fn on_disk(part: [u8]) -> [u8] {
  size = 1 + (part.find_last_where(byte => byte != '.' and byte != ' ') else -1)
  part[..size].map(byte => byte.lower_ascii())
}

spec fn key_for(path: [u8]) -> [u8] { joined(path.parts('/')) }

spec fn joined(parts: [List<u8>]) -> [u8] { parts.flat_map(part => on_disk(part) + ['/']) }

spec fn are_nested(a: [u8], b: [u8]) -> Bool { a.is_prefix_of(b) or b.is_prefix_of(a) }

spec fn are_apart(roots: Roots) -> Bool {
  roots.is_valid() and every a in roots.entries() {
    every b in roots.entries() { a.key == b.key or not are_nested(a.key, b.key) }
  }
}

spec fn has_all_roots(roots: Roots, pieces: [Piece]) -> Bool {
  every piece in pieces {
    if path_in(piece.name) is some(path) {
      any entry in roots.entries() {
        entry.key == key_for(path.bytes) and entry.value == piece.name
      }
    }
  }
}

spec fn has_only_roots(roots: Roots, pieces: [Piece]) -> Bool {
  every entry in roots.entries() {
    any piece in pieces {
      path_in(piece.name) is some(path) and entry.key == key_for(path.bytes)
    }
  }
}

proof fn keys_tell_clashes(a: [u8], b: [u8]) {
  about paths_clash(a, b)

  claim paths_clash(a, b) == are_nested(key_for(a), key_for(b))

  keys_overlap(a.parts('/'), b.parts('/'))
}

proof fn keys_overlap(a: [List<u8>], b: [List<u8>]) {
  require every part in a { not part.has('/') }
  require every part in b { not part.has('/') }
  decreases a.size

  claim are_alike(a, b) == are_nested(joined(a), joined(b))

  if a.size == 0 or b.size == 0 { return }
  keys_overlap(a[1..], b[1..])
  first_part_leads(a)
  first_part_leads(b)
  first_parts_decide(on_disk(a[0]), on_disk(b[0]), joined(a[1..]), joined(b[1..]))
}

proof fn first_part_leads(parts: [List<u8>]) {
  require parts.size > 0 and not parts[0].has('/')

  claim joined(parts) == on_disk(parts[0]) + ['/'] + joined(parts[1..])
  claim not on_disk(parts[0]).has('/')
}

proof fn first_parts_decide(a: [u8], b: [u8], after_a: [u8], after_b: [u8]) {
  require not a.has('/') and not b.has('/')

  claim (a + ['/'] + after_a).is_prefix_of(b + ['/'] + after_b)
    == (a == b and after_a.is_prefix_of(after_b))
}

// The keys that begin with `a` sort together, starting at `a`.
proof fn prefix_spans(a: [u8], b: [u8], c: [u8]) {
  require a.is_prefix_of(c)

  claim not c.less(a)
  claim if not b.less(a) and not c.less(b) { a.is_prefix_of(b) }
}
