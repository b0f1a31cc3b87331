// Reads a paste, with the original file's help, as passages of changes.
import ./bare
import ./clipping { Edge }
import ./columns { Ruler, TabSize }
import ./doubts { Doubt }
import ./folds
import ./items { Item, read_items }
import ./layout { Layout }
import ./locate { RivalStarts }
import ./margins
import ./original { Original }
import ./pairs { Pair }
import ./passages { Passage, is_kept, is_marked }
import ./readings { Reading }
import ./repeats { LeftSide }
import ./rivals
import ./rows { Row }
import ./severed
import ./sides { Sides }
import ./wraps

pub data Comparison {
  file: Original,
  sides: Sides,
  edge: Edge,
  left_side: LeftSide,
  passages: List<Passage>,
  damaged_lines: List<Int>,
  rival_starts: RivalStarts = RivalStarts {},
  loose_lines: Set<Int> = Set(),  // of rows that may be apart with another margin or tab size
}

// Returns none if the paste has no change marked in a gutter, or in a row that was broken before
// it. If it fits the file with several margins or tab sizes, each change has the places of them
// all, and it's read with one that has the `answered` places. Those are by a change's line in the
// paste.
pub fn read_paste(
  paste: [u8],
  contents: [u8],
  tab_size: TabSize?,
  answered: Map<Int, Int> = Map(),
) -> Comparison? {
  claim if result is some(compared) { compared.file.lines.flat_map(line => line) == contents }

  file = Original.new(contents, Ruler {})
  best = layout.find(paste.lines(), file, tab_size)
  likeliest = try read_as(best, paste.lines(), file)
  found = best else return likeliest
  if readings.are_pinned(likeliest.passages, likeliest.file) { return likeliest }
  others = rivals.find(paste.lines(), found, likeliest.file, tab_size).filter_map(rival => {
    read_as(rival.layout, rival.paste.map(line => line[..]), file)
  })

  if others.is_empty() { return likeliest }
  counts_unchanged = likeliest.sides.keeps_tabs or not found.may_have_false_margin()
  (ways, weighed) = best_fitting([likeliest] + others, counts_unchanged)
  var chosen = ways[readings.choose(weighed, answered)]
  chosen.loose_lines =
    Set.of(ways.flat_map(way => way.passages.flat_map(passage => readings.loose_lines(passage))))
  chosen.rival_starts = readings.starts_in(weighed, chosen.passages)
  chosen
}

// Keeps the ways to read the paste that fit as well as the first, and weighs each. But if a paste
// has its tabs, a margin under which more of its rows line up and fit is the true one.
fn best_fitting(
  take ways: List<Comparison>,
  counts_unchanged: Bool,
) -> (List<Comparison>, List<Reading>) {
  claim every way in result.0 { (old ways).has(way) }

  var kept = List<Comparison>(), weighed = List<Reading>(), least = 0
  for way in take ways {
    fitting = readings.fit_count(way.passages, way.file.shown, counts_unchanged)
    is_best = match kept.first() {
      some(first) => way.sides.keeps_tabs
        and fitting > least
        and way.damaged_lines.size < first.damaged_lines.size
      none => true
    }

    if is_best {
      kept.clear()
      weighed.clear()
      least = fitting
    }

    if fitting < least { continue }
    weighed.push(Reading.new(way.passages, way.file.shown, fitting))
    kept.push(way)
  }

  (kept, weighed)
}

fn read_as(best: Layout?, paste: [[u8]], original: Original) -> Comparison? {
  claim if result is some(compared) { compared.file.lines == original.lines }

  found = best else layout.placeholder()
  file = original.with_ruler(found.ruler)
  lines = margins.clean(paste, found.margin, found.ruler)
  cut: List<Row> = if best is none { [] } else { folds.unfold(lines, found, file) }
  compared = sides.compared_rows(cut, found.ruler)
  measured = sides.measure(compared, found, file)
  unread = severed.find(paste, cut, found.gutter, file)
  items = if unread.is_empty() {
    wrapping = wraps.gather(cut, measured, file)
    var read = read_items(wrapping, found, measured, file)
    clipping.doubt_at_window(edit read, wrapping, measured)
    read
  } else {
    unread.map(line => Item.damaged(line))
  }

  made = Comparison.new(items, compared, found, measured, file)
  if made.passages.is_empty() and made.damaged_lines.is_empty() { none } else { made }
}

fn Comparison.new(
  take items: List<Item>,
  compared: [Row],
  found: Layout,
  measured: Sides,
  take file: Original,
) -> Comparison {
  claim result.file.lines == (old file).lines

  // No marked or damaged row that was read is lost, and nor is any doubt about it.
  claim every item in old items { is_passed_on(item, result.passages, result.damaged_lines) }

  // That includes the doubt about a new line that reaches the edge. However long other new lines
  // are, one that's just as wide as the left side, or as the gutter allows, is at an edge too.
  claim every item in old items {
    if item is :pair(pair)
        and pair.has_new()
        and pair.open_end is some(piece)
        and is_at_edge(found.ruler.width(piece), found, measured) {
      is_kept(
        Pair { ..pair, doubts: [Doubt { line: pair.first_line, flaw: :clipped }] },
        result.passages,
      )
    }
  }

  edge = Edge.new(compared, measured, found, file)
  prove every end: Int {
    if is_at_edge(end, found, measured) { edge.is_reached_at(end) }
  }

  damaged_lines = items.filter_map(item => if item is :damaged(line) { line } else { none })
  left_side = LeftSide.new(items)
  clipping.doubt_at_edge(edit items, edge, found.ruler)
  doubt_indentation(edit items, found)
  split = bare.split_each(passages.split(items), file.shown)
  Comparison { file, sides: measured, edge, left_side, passages: split, damaged_lines }
}

spec fn is_at_edge(end: Int, found: Layout, measured: Sides) -> Bool {
  end >= measured.right_width or end == measured.left_width or end == found.gutter.side_width()
}

spec fn is_passed_on(item: Item, split: [Passage], damaged_lines: [Int]) -> Bool {
  match item {
    :pair(pair) => not is_marked(pair) or is_kept(pair, split)
    :damaged(line) => damaged_lines.has(line)
    :prose => true
  }
}

fn doubt_indentation(edit items: List<Item>, found: Layout) {
  claim passages.keeps_pairs(items, old items)

  flaw = found.indentation.flaw else return
  for edit item in items {
    if edit item is :pair(pair) and pair.has_new() and not pair.after.is_empty() {
      pair.doubts.push(Doubt { line: pair.first_line, flaw })
    }
  }
}
