// How a version's chunks are laid out in its files. Unlike the linker, this keeps the place of each
// reference, and tells a shared chunk from one that has a single copy.
import ../assembly/chunk { target_of }
import ../assembly/outline { Outline }
import ../syntax/document { Place }
import ../syntax/roots { path_in }

// A line of a chunk that puts something out. An insertion names its chunk by number.
pub data LayoutLine { place: Place, insertion: Insertion? }
pub data Insertion { indent: Text, target: Size }

pub data Layout {
  lines: List<LayoutLine> = [],
  copies: Int = 0,  // A root's own file is one. The count stops at 2, since it could be enormous.
  host: Size? = none,  // This is a root whose file inserts the chunk.
}

pub fn Layout.is_shared(self) -> Bool { @copies > 1 }

// No edit can land in an inserted copy of a chunk that's empty, or that's shared and only another
// name for its target. So no line inserts one. Otherwise, as in the linker, the time could be far
// out of proportion to the files' size.
pub fn Layout.is_skipped(self) -> Bool { @lines.is_empty() or @stand_in() is not none }

fn Layout.stand_in(self) -> Size? {
  [line] = @lines else return none
  insertion = try line.insertion
  if @is_shared() and insertion.indent.is_empty() { insertion.target } else { none }
}

// Returns each chunk's layout, at its number.
pub fn layouts_of(outline: Outline) -> List<Layout> {
  var layouts = count_copies(outline)
  for number in outline.innermost_first {
    for line in outline.chunks.value_at(number).lines {
      :reference(indent, _) = line.content else {
        layouts[number].lines.push(LayoutLine { place: line.place, insertion: none })
        continue
      }

      target = target_of(outline.chunks, line) else continue
      if layouts[target].lines.is_empty() { continue }
      insertion = Insertion { indent, target: layouts[target].stand_in() else target }
      layouts[number].lines.push(LayoutLine { place: line.place, insertion })
    }
  }

  layouts
}

fn count_copies(outline: Outline) -> List<Layout> {
  var layouts = List.filled(outline.chunks.size, Layout {})
  for _, number in reverse outline.innermost_first {
    is_root = path_in(outline.chunks.key_at(number)) is not none
    if is_root { layouts[number].copies = min(layouts[number].copies + 1, 2) }

    host = (if is_root { some(number) } else { layouts[number].host }) else continue
    for line in outline.chunks.value_at(number).lines {
      target = target_of(outline.chunks, line) else continue
      layouts[target].copies = min(layouts[target].copies + layouts[number].copies, 2)
      layouts[target].host = host
    }
  }

  layouts
}
