// Decides where in the file each change of a passage goes.
import ./old_text { places }
import ./passages { Passage }

// Lines count from 0, and name where the change's old lines start.
pub type Placement =
  | at(Size)
  | several(List<Size>)
  | nowhere
  | unanchored  // It adds lines, and no old line shows where.

// Returns a placement for each change.
pub fn place_changes(passage: Passage, lines: [List<u8>]) -> List<Placement> {
  if passage.old_lines.is_empty() and not lines.is_empty() {
    return passage.changes.map(_ => Placement.unanchored)
  }

  starts = places(passage.old_lines, lines)
  passage.changes.map(change => placement(starts, change.offset))
}

// Places a change that's `offset` lines into a run which fits at each of `starts`.
fn placement(starts: [Size], offset: Size) -> Placement {
  match starts {
    [] => :nowhere
    [start] => :at(start + offset)
    else => :several(starts.map(start => start + offset))
  }
}
