// Reads a paste with one layout, and the original file's help, as passages of changes.
import ./bare
import ./clipping { Edge }
import ./doubts { Doubt }
import ./folds
import ./items { Item, read_items }
import ./layout { Layout }
import ./margins
import ./original { Original }
import ./pairs { Pair }
import ./passages { Passage, is_kept, is_marked }
import ./repeats { LeftSide }
import ./rows { Row }
import ./severed
import ./sides { Sides }
import ./wraps

pub data Reading {
  layout: Layout,
  file: Original,  // as the layout's ruler shows it
  sides: Sides,
  edge: Edge,
  left_side: LeftSide,
  passages: List<Passage>,
  damaged_lines: List<Int>,
}

// Returns none if no change is marked in the gutter, or in a row that was broken before it. `best`
// is none for a paste that has no gutter.
pub fn read_as(best: Layout?, paste: [[u8]], take file: Original) -> Reading? {
  claim if result is some(reading) { reading.file.lines == (old file).lines }

  found = best else layout.placeholder()
  file.set_ruler(found.ruler)
  lines = margins.clean(paste, found.margin, found.ruler)
  cut: List<Row> = if best is none { [] } else { folds.unfold(lines, found, file) }
  measured = sides.measure(cut, found, file)
  unread = severed.find(paste, cut, found.gutter, file)
  items = if unread.is_empty() {
    items_in(cut, found, measured, file)
  } else {
    unread.map(line => Item.damaged(line))
  }

  reading = Reading.new(items, cut, found, measured, file)
  if reading.passages.is_empty() and reading.damaged_lines.is_empty() { none } else { reading }
}

fn items_in(cut: [Row], found: Layout, measured: Sides, file: Original) -> List<Item> {
  wrapping = wraps.gather(cut, measured, file)
  var items = read_items(wrapping, found, measured, file)
  clipping.doubt_at_window(edit items, wrapping, measured)
  items
}

fn Reading.new(
  take items: List<Item>,
  cut: [Row],
  found: Layout,
  measured: Sides,
  take file: Original,
) -> Reading {
  claim result.file.lines == (old file).lines

  // No marked or damaged row that was read is lost, and nor is any doubt about it.
  claim every item in old items { is_passed_on(item, result.passages, result.damaged_lines) }

  // That includes the doubt about a new line that reaches the edge. However long other new lines
  // are, one that's just as wide as the left side, or as the gutter allows, is at an edge too.
  claim every item in old items {
    if item is :pair(pair)
        and pair.has_new()
        and pair.open_end is some(piece)
        and is_at_edge(found.ruler.width(piece), found, measured) {
      is_kept(
        Pair { ..pair, doubts: [Doubt { line: pair.first_line, flaw: :clipped }] },
        result.passages,
      )
    }
  }

  edge = Edge.new(cut, measured, found, file)
  prove every end: Int {
    if is_at_edge(end, found, measured) { edge.is_reached_at(end) }
  }

  damaged_lines = items.filter_map(item => if item is :damaged(line) { line } else { none })
  left_side = LeftSide.new(items)
  doubt_new_lines(edit items, found, edge)
  split = bare.split_each(passages.split(items), file.shown)
  Reading { layout: found, file, sides: measured, edge, left_side, passages: split, damaged_lines }
}

spec fn is_at_edge(end: Int, found: Layout, measured: Sides) -> Bool {
  end >= measured.right_width or end == measured.left_width or end == found.gutter.side_width()
}

spec fn is_passed_on(item: Item, split: [Passage], damaged_lines: [Int]) -> Bool {
  match item {
    :pair(pair) => not is_marked(pair) or is_kept(pair, split)
    :damaged(line) => damaged_lines.has(line)
    :prose => true
  }
}

fn doubt_new_lines(edit items: List<Item>, found: Layout, edge: Edge) {
  claim passages.keeps_pairs(items, old items)
  claim every item in items {
    if item is :pair(pair)
        and pair.has_new()
        and pair.open_end is some(piece)
        and edge.is_reached_at(found.ruler.width(piece)) {
      pair.doubts.has(Doubt { line: pair.first_line, flaw: :clipped })
    }
  }

  clipping.doubt_at_edge(edit items, edge, found.ruler)
  doubt_indentation(edit items, found)
}

fn doubt_indentation(edit items: List<Item>, found: Layout) {
  claim passages.keeps_pairs(items, old items)

  flaw = found.indentation.flaw else return
  for edit item in items {
    if edit item is :pair(pair) and pair.has_new() and not pair.after.is_empty() {
      pair.doubts.push(Doubt { line: pair.first_line, flaw })
    }
  }
}
