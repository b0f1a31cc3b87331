// Finds out whether the file already has a change's new lines, as it does once a partial patch has
// been applied.
import ./items { Item }
import ./old_text { OldText }
import ./passages { Change }

// All that the paste shows of old lines, even in the blank rows that a passage's ends leave out.
pub type LeftSide {
  cells: List<OldText?>,    // none where the rows are interrupted
  offsets: Map<Int, Size>,  // how many cells come before each marked line of the paste
}

pub fn LeftSide.new(items: [Item]) -> LeftSide {
  var cells = List<OldText?>(), offsets = Map<Int, Size>()
  for item in items {
    if item is :pair(pair) {
      if not pair.is_unchanged() { offsets[pair.first_line] = cells.size }
      if pair.has_old() { cells.push(pair.before) }
    } else {
      cells.push(none)
    }
  }

  LeftSide { cells, offsets }
}

// Whether the file has a copy of `added` at the change's place, or touching it, that the paste
// doesn't show. `added` and `lines` are visible lines, and the change starts at `start`.
pub fn LeftSide.finds_unshown_copy(
  self,
  added: [List<u8>],
  change: Change,
  start: Size,
  lines: [List<u8>],
) -> Bool {
  if added.is_empty() { return false }
  shift = (@offsets.get(change.first_line()) else panic("a change starts on a marked row")) - start
  (size, end) = (added.size, start + change.old_lines().size)
  for (nearest, step) in [(start, size), (end, size), (start - size, -size), (end - size, -size)] {
    // It makes no difference which side of a copy the lines go, so those that it shows are skipped.
    var first: Int = nearest
    while 0 <= first <= lines.size - size and lines[first..first + size] == added {
      is_shown = every at in first..first + size {
        @cells.get(at + shift) is some(some(cell)) and cell.fits(lines[at])
      }

      if not is_shown { return true }
      first += step
    }
  }

  false
}
