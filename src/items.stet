// Tells the comparison's rows from the prose around them, and both from lines that may be damaged
// rows.
import ./columns { Ruler, is_blank }
import ./doubts { Doubt }
import ./folds
import ./joints { would_overflow }
import ./layout { Layout }
import ./original { Original }
import ./pairs { Pair }
import ./rows { Row, is_break, is_fence }
import ./sides { Sides }
import ./strays
import ./wraps { Group, Wrapping }

pub type Item = pair(Pair) | prose | damaged(line: Int)

pub fn read_items(wrapping: Wrapping, layout: Layout, sides: Sides, file: Original) -> List<Item> {
  found = pairs.read_groups(wrapping, sides, file)
  lines = lines_of(wrapping.groups, found)
  stray_lines = strays.find(lines, layout.gutter, file)
  var by_group = classify(found, stray_lines, wrapping, layout)
  if strays.is_crooked(lines, stray_lines, file) or strays.has_only_code_marks(lines, file) {
    doubt_gutter(edit by_group)
  }

  doubt_lines_above_prose(edit by_group, wrapping, sides, file.ruler)
  with_each_unread_row(by_group, wrapping.groups)
}

fn lines_of(groups: [Group], found: [Pair?]) -> List<strays.Line> {
  var lines = List<strays.Line>()
  for at, group in groups {
    for row in group.rows {
      lines.push(strays.Line { row, is_read: found[at] is not none })
    }
  }

  lines
}

// Returns one item for each group. `found` has the pair that each shows, if any.
fn classify(
  take found: List<Pair?>,
  stray_lines: Set<Int>,
  wrapping: Wrapping,
  layout: Layout,
) -> List<Item> {
  extent = Extent.new(wrapping.groups, found, layout.ruler)
  var by_group = List<Item>()
  for at, read in take found {
    group = wrapping.groups[at]
    is_damaged = group.rows.any(row => stray_lines.has(row.number)) or match by_group.last() {
      some(:pair(above)) if above.has_new() => is_blank_tail(at, extent, wrapping, layout)
        or (read is none and could_be_tail(at, above, extent, wrapping, layout.ruler))
      some(:damaged(_)) => read is none and not is_break(group.rows[0].shown)
      else => false
    }

    by_group.push(match take read {
      _ if is_damaged => :damaged(group.rows[0].number)
      some(pair) => :pair(pair)
      none => :prose
    })
  }

  by_group
}

// How far the rows that were read go: their greatest width, and the position of their last group.
data Extent { width: Int = 0, last_at: Int = 0 }

fn Extent.new(groups: [Group], found: [Pair?], ruler: Ruler) -> Extent {
  var extent = Extent {}
  for at, group in groups {
    if found[at] is none or is_blank(group.rows[0].shown) { continue }
    extent = Extent { width: max(extent.width, ruler.width(group.rows[0].shown)), last_at: at }
  }

  extent
}

// Whether the group is just blanks that were broken off the row above, though it reads as a row.
fn is_blank_tail(at: Int, extent: Extent, wrapping: Wrapping, layout: Layout) -> Bool {
  (head, tail) = (wrapping.groups[at - 1].last_row(), wrapping.groups[at].rows[0])
  folds.is_blank_tail(head, tail, extent.width, layout)
}

// Mail may have broken the row above, and left the end of its new line in this group. Only the
// words that close a paste count as prose, if they'd have fitted on that row.
fn could_be_tail(at: Int, above: Pair, extent: Extent, wrapping: Wrapping, ruler: Ruler) -> Bool {
  (head, tail) = (wrapping.groups[at - 1].last_row(), wrapping.groups[at].rows[0])
  not is_break(tail.shown)
    and (at < extent.last_at
      or wrapping.is_folded
      or is_blank(above.after)
      or would_overflow(head.shown, tail.shown, extent.width, ruler))
}

// If the gutter may be chance, so may every row.
fn doubt_gutter(edit by_group: List<Item>) {
  for edit item in by_group {
    if edit item is :pair(pair) {
      pair.doubts.push(Doubt { line: pair.first_line, flaw: :crooked })
    }
  }
}

fn doubt_lines_above_prose(
  edit by_group: List<Item>,
  wrapping: Wrapping,
  sides: Sides,
  ruler: Ruler,
) {
  groups = wrapping.groups
  for at in 1..by_group.size {
    if by_group[at] is :prose
        and edit by_group[at - 1] is :pair(above)
        and above.has_new()
        and could_follow_gap(
          groups[at - 1].last_row(),
          groups[at].rows[0],
          wrapping.is_folded,
          sides,
          ruler,
        ) {
      above.doubts.push(Doubt { line: above.first_line, flaw: :may_go_on })
    }
  }
}

// Whether what looks like prose had room on the right side of the row above, where it may have
// stood after a wide gap. An ellipsis is only suspected if the paste is known to be broken.
fn could_follow_gap(above: Row, row: Row, is_folded: Bool, sides: Sides, ruler: Ruler) -> Bool {
  text = row.shown.trim()
  if is_fence(text) or (is_break(text) and not is_folded) { return false }
  ruler.width(above.right) + ruler.width(text) <= sides.right_width
}

// A pair stands for all of its group's rows, but prose and damage go by the row.
fn with_each_unread_row(take by_group: List<Item>, groups: [Group]) -> List<Item> {
  var by_row = List<Item>()
  for at, item in take by_group {
    match item {
      :pair(_) => by_row.push(item)
      :prose => by_row.grow_by(groups[at].rows.size, :prose)
      :damaged(_) => by_row.append(groups[at].rows.map(row => Item.damaged(row.number)))
    }
  }

  by_row
}
