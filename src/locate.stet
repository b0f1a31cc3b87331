// Decides where in the file each change of a passage goes.
import ./old_text { OldText, fits_at, places }
import ./passages { Change, Passage, is_within }

// The lines on each side of a change that have to fit if its whole passage doesn't, most first.
const context_sizes = [48, 12, 3]

// Lines count from 0, and name where the change's old lines start.
pub type Placement =
  | at(Size)
  | by_context(Size)  // The whole passage doesn't fit, but the lines around the change do.
  | answered(start: Size, line: Int)  // by the answer for the change at that line of the paste
  | several(List<Size>)
  | nowhere
  | unanchored  // It adds lines, and no old line shows where.

pub fn Placement.start(self) -> Size? {
  match self {
    :at(start) | :by_context(start) | :answered(start, _) => start
    :several(_) | :nowhere | :unanchored => none
  }
}

pub fn Placement.starts(self) -> List<Size> {
  match self {
    :at(start) | :by_context(start) | :answered(start, _) => [start]
    :several(starts) => starts
    :nowhere | :unanchored => []
  }
}

// Whether this is one of the change's places, in a file of that many lines.
pub fn Placement.has(self, start: Int, line_count: Int) -> Bool {
  match self {
    :at(only) | :by_context(only) | :answered(only, _) => start == only
    :several(starts) => starts.any(each => each == start)
    :nowhere => false
    :unanchored => 0 <= start <= line_count
  }
}

// Where each change starts with any margin or tab size that fits, by its first line in the paste.
// It's empty if the paste has just one reading.
pub data RivalStarts { by_line: Map<Int, List<Size>> = Map() }

fn RivalStarts.for_change(self, change: Change) -> [Size] {
  @by_line.get(change.first_line()) else []
}

pub spec fn finds_its_lines(change: Change, lines: [List<u8>], start: Size) -> Bool {
  start + change.removed().size <= lines.size
    and every at, cell in change.removed() { cell.fits(lines[start + at]) }
}

// Returns a placement for each change.
pub fn place_changes(passage: Passage, lines: [List<u8>], rivals: RivalStarts) -> List<Placement> {
  claim result.size == passage.changes.size

  // Wherever a change is placed, the lines that it removes are there.
  claim every at in 0..result.size {
    if result[at].start() is some(start) { finds_its_lines(passage.changes[at], lines, start) }
  }

  // If the passage fits in two places, no change of it gets a place, and each lists every fit.
  claim every at in 0..result.size {
    every one: Size, other: Size {
      if one != other
          and fits_at(passage.old_lines, lines, one)
          and fits_at(passage.old_lines, lines, other) {
        result[at].start() is none
          and (passage.old_lines.is_empty()
            or (result[at] is :several(listed) and listed.has(one + passage.changes[at].offset)))
      }
    }
  }

  // If it fits in just one, each change goes there, unless another margin or tab size disagrees.
  claim if not passage.old_lines.is_empty() and places(passage.old_lines, lines) is [fit] {
    every at, change in passage.changes {
      if are_all(rivals.for_change(change), fit + change.offset) {
        result[at] is :at(start) and start == fit + change.offset
      }
    }
  }

  // No change is placed against another margin or tab size, and one that's listed has their places.
  claim if not passage.old_lines.is_empty() {
    every at, change in passage.changes { heeds(result[at], rivals.for_change(change)) }
  }

  claim every fit: Size {
    if not passage.old_lines.is_empty() and fits_at(passage.old_lines, lines, fit) {
      every each in result { each is :at(_) | :several(_) }
    }
  }

  // If it fits anywhere, a change is only ever placed there.
  claim every at in 0..result.size {
    every fit: Size {
      if fits_at(passage.old_lines, lines, fit) and result[at].start() is some(start) {
        start == fit + passage.changes[at].offset
      }
    }
  }

  if passage.old_lines.is_empty() and not lines.is_empty() {
    return passage.changes.map(_ => Placement.unanchored)
  }

  starts = places(passage.old_lines, lines)
  passage.changes.map(change => {
    found = if starts.is_empty() {
      place_alone(change, passage, lines)
    } else {
      placement(starts, change.offset)
    }

    with_rivals(found, rivals.for_change(change))
  })
}

spec fn are_all(rivals: [Size], start: Int) -> Bool {
  every rival in rivals { rival == start }
}

spec fn heeds(placed: Placement, rivals: [Size]) -> Bool {
  (if placed.start() is some(start) { are_all(rivals, start) })
    and if placed is :several(listed) {
      every rival in rivals { listed.has(rival) }
    }
}

// Lists all of the places if the readings disagree about where a change starts.
fn with_rivals(found: Placement, rivals: [Size]) -> Placement {
  claim heeds(result, rivals)
  claim result == found or result is :several(_)
  claim if found.start() is some(start) and are_all(rivals, start) { result == found }
  claim if found is :several(own) {
    result is :several(listed) and every start in own { listed.has(start) }
  }

  stands = match found {
    :at(start) | :by_context(start) | :answered(start, _) => rivals.all(rival => rival == start)
    :several(_) => rivals.is_empty()

    // It isn't put where only a less likely reading has it, and one place is no choice to list.
    :nowhere | :unanchored => rivals.all(rival => rival == rivals[0])
  }

  if stands { return found }
  var starts = found.starts() + rivals
  starts.sort()
  starts.dedup()
  :several(starts)
}

// Each answer is one of its change's places, where its old lines fit, and no two of them split a
// passage that fits as a whole.
pub spec fn are_allowed(
  starts: Map<Int, Int>,
  passage: Passage,
  lines: [List<u8>],
  rivals: RivalStarts,
) -> Bool {
  every at, change in passage.changes {
    if starts.get(change.first_line()) is some(start) {
      0 <= start <= lines.size
        and finds_its_lines(change, lines, start)
        and place_changes(passage, lines, rivals) returns _
        and place_changes(passage, lines, rivals)[at].has(start, lines.size)
        and if fits_at(passage.old_lines, lines, start - change.offset) {
          are_all_at(start - change.offset, starts, passage)
        }
    }
  }
}

spec fn are_all_at(fit: Int, starts: Map<Int, Int>, passage: Passage) -> Bool {
  every change in passage.changes {
    if starts.get(change.first_line()) is some(start) { start == fit + change.offset }
  }
}

// Returns a placement for each change. `starts` has the answered ones, by their first line in the
// paste. If the whole passage fits where one was put, the others go with it.
pub fn place_as_answered(
  passage: Passage,
  lines: [List<u8>],
  rivals: RivalStarts,
  starts: Map<Int, Int>,
) -> List<Placement> {
  proved require are_allowed(starts, passage, lines, rivals)
  claim result.size == passage.changes.size
  claim every at in 0..result.size {
    if result[at].start() is some(start) { finds_its_lines(passage.changes[at], lines, start) }
  }

  // An answered change goes where it was put.
  claim every at, change in passage.changes {
    if starts.get(change.first_line()) is some(start) { result[at].start() == start }
  }

  // If the whole passage fits there, so do the others.
  claim every lead in passage.changes {
    if starts.get(lead.first_line()) is some(start)
        and not passage.old_lines.is_empty()
        and fits_at(passage.old_lines, lines, start - lead.offset) {
      every at, change in passage.changes {
        result[at].start() == start - lead.offset + change.offset
      }
    }
  }

  // That's the only way for an unanswered change to differ from what the search found.
  claim every at, change in passage.changes {
    starts.has(change.first_line())
      or result[at] == place_changes(passage, lines, rivals)[at]
      or any lead in passage.changes {
        starts.get(lead.first_line()) is some(start)
          and fits_at(passage.old_lines, lines, start - lead.offset)
      }
  }

  found = place_changes(passage, lines, rivals)
  lead = passage.changes.first_where(change => starts.has(change.first_line())) else return found
  fit = (starts.get(lead.first_line()) else panic("it was answered")) - lead.offset
  fits_whole = fits_at(passage.old_lines, lines, fit)
  List.filled_by(found.size, at => {
    change = passage.changes[at]
    if starts.get(change.first_line()) is some(start) {
      Placement.answered(start, change.first_line())
    } else if fits_whole and found[at] is :several(_) {
      :answered(fit + change.offset, lead.first_line())
    } else {
      found[at]
    }
  })
}

// Places a change that's `offset` lines into a run which fits at each of `starts`.
fn placement(starts: [Size], offset: Size) -> Placement {
  match starts {
    [] => :nowhere
    [start] => :at(start + offset)
    else => :several(starts.map(start => start + offset))
  }
}

// The file may have moved on since the comparison was made, or the passage may be two excerpts with
// only a blank line between them.
fn place_alone(change: Change, passage: Passage, lines: [List<u8>]) -> Placement {
  proved require is_within(change, passage.old_lines)
  claim if result.start() is some(start) { finds_its_lines(change, lines, start) }

  run = passage.old_lines
  old_count = change.old_lines().size
  end = change.offset + old_count

  // If blank lines part excerpts, these may be all of the change's own lines. Whatever else fits,
  // it could then belong at any of their places.
  own_above = size_before_blank(run[..change.offset].last_items(context_sizes[0]).reversed())
  own_below = size_before_blank(run[end..].first_items(context_sizes[0]))
  excerpt = run[change.offset - own_above..end + own_below]
  if excerpt.is_empty() { return :nowhere }
  for (above, below) in contexts(run[..change.offset], run[end..]) {
    if above + below == 0 { continue }
    found = placement(places(run[change.offset - above..end + below], lines), above)
    if found is :at(start) {
      if is_part_of_more(change, start, passage, lines) { return :nowhere }
      var starts = Set.of(places(excerpt, lines).map(place => Size(place + own_above)))
      starts.extend(starts_suggested_above(run[..change.offset], start, lines))
      for other_end in ends_suggested_below(run[end..], start + old_count, lines) {
        starts.add(max(other_end - old_count, 0))
      }

      starts.add(start)
      return if starts.size == 1 { :by_context(start) } else { :several(starts.keys().sorted()) }
    }

    if found is :several(_) { return found }
  }

  :nowhere
}

// Whether only blank rows part the change from another, and the file has their old lines with
// nothing between. They're then parts of one, as when the blanks that end a line wrap to a new row.
fn is_part_of_more(change: Change, start: Size, passage: Passage, lines: [List<u8>]) -> Bool {
  at = passage.changes.partition_point(other => other.offset < change.offset)
  [at - 1, at + 1].any(neighbor => {
    other = passage.changes.get(neighbor) else return false
    (upper, lower) = if neighbor < at { (other, change) } else { (change, other) }
    above = upper.old_lines()
    first = if neighbor < at { start - above.size } else { start }
    passage.old_lines[upper.offset + above.size..lower.offset].all(line => line.shown.is_empty())
      and other.old_lines().any(line => not line.shown.is_empty())
      and fits_at(above + lower.old_lines(), lines, first)
  })
}

// Returns how many lines to take from above and below a change, for each try.
fn contexts(above: [OldText], below: [OldText]) -> List<(Int, Int)> {
  var sizes = context_sizes.map(size => (min(size, above.size), min(size, below.size)))
  least = context_sizes[context_sizes.size - 1]
  sizes.push(
    (
      size_before_blank(above.last_items(least).reversed()),
      size_before_blank(below.first_items(least)),
    )
  )
  sizes.dedup()
  sizes
}

fn size_before_blank(run: [OldText]) -> Size {
  run.find_where(line => line.shown.is_empty()) else run.size
}

// If the change's true place was edited, a twin of it may be all that still fits. What gives that
// away is context that stops fitting at the twin, and goes on fitting somewhere else. These two
// return where the change would start, or end, at each such place.
fn starts_suggested_above(above: [OldText], start: Size, lines: [List<u8>]) -> List<Size> {
  for size in 1..=min(above.size, context_sizes[0]) {
    run = above.last_items(size)
    if is_telling(run, above) and not fits_at(run, lines, start - size) {
      return places(run, lines).map(place => place + size)
    }
  }

  []
}

fn ends_suggested_below(below: [OldText], end: Size, lines: [List<u8>]) -> List<Size> {
  for size in 1..=min(below.size, context_sizes[0]) {
    run = below[..size]
    if is_telling(run, below) and not fits_at(run, lines, end) { return places(run, lines) }
  }

  []
}

// A single line, with or without blank ones, is too often found by chance. So it's only looked for
// if it's all of the context.
fn is_telling(run: [OldText], context: [OldText]) -> Bool {
  run.size == context.size or run.count(line => not line.shown.is_empty()) >= 2
}
