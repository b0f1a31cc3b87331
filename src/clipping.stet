// Decides whether a new line may have been clipped. Most tools leave no sign of that, so a line is
// only taken to be whole if text that went on would have shown. There are three ways to fail that:
// - `doubt_at_edge`: it ends at or near a column where the right side may end.
// - `doubt_at_window`: its row is about the widest, so a window may have cut it.
// - `flaws_in_gap`: the lines around its place suggest that it went on after a wide gap.
// A row that mail broke at a gap has no known end, so pairs.stet gives it the flaw `lost_gap`.
import ./columns {
  Counting, Ruler, blanks, ends_in_blank, indent_size, spread, usual_tab_size, without_spaces,
}
import ./doubts { Doubt, Flaw }
import ./items { Item }
import ./layout { Layout }
import ./original { Original }
import ./pairs { Pair }
import ./passages { keeps_pairs }
import ./plain_diff
import ./rows { Row }
import ./sides { Sides, is_compared }
import ./tabs
import ./wraps { Wrapping }

// A cut in a gap of two spaces, or after one space before a wide character, leaves this much room.
const edge_margin = 2
const max_unseen_margin = 8

const min_window_row = 78  // No window is taken to have cut a narrower row.
const window_margin = 2  // A cut in a small gap leaves a row this much short of the window's edge.

const wide_gap = "   "
const neighbor_count = 3  // on each side of a change

pub data Edge {
  width: Int,
  // Where else the side may end, if the lines that go further were completed by hand, or the
  // paste has a margin.
  other_widths: List<Int> = [],
  may_drop_tabs: Bool,  // A tab that didn't fit may have been dropped, with all that followed it.
  // A line may have been wider when it was cut than it's shown.
  may_have_shrunk_tabs: Bool = false,
  keeps_trailing_blanks: Bool = false,  // If not, a line that was cut in a gap looks whole.
}

pub spec fn Edge.is_reached_at(self, end: Int) -> Bool { end >= @width or @other_widths.has(end) }

pub fn Edge.new(cut: [Row], sides: Sides, layout: Layout, file: Original) -> Edge {
  claim result.width == sides.right_width
  claim result.is_reached_at(sides.left_width) and result.is_reached_at(layout.gutter.side_width())

  compared = cut.filter(row => is_compared(row, file.ruler))
  Edge {
    width: sides.right_width,
    other_widths: [
      sides.left_width,
      layout.gutter.side_width(),
      sides.seen_edge else sides.right_width,
    ] + margin_edges(compared, layout, file),
    may_drop_tabs: sides.keeps_tabs or file.lines.any(line => has_inner_tab(line)),
    may_have_shrunk_tabs: may_have_shrunk_tabs(compared, layout),
    keeps_trailing_blanks: sides.keeps_trailing_blanks,
  }
}

// Returns the right side's widths if the paste has a margin that can't be seen.
// Only old text shows where the left side starts. Without any, a margin makes the sides seem wider
// than they are. The paste of a file with no text may well be whole and unaltered, so only the
// likeliest edge is suspected then.
fn margin_edges(compared: [Row], layout: Layout, file: Original) -> List<Int> {
  gutter = layout.gutter
  if compared.any(row => not row.left.is_empty()) or gutter.mark_column == plain_diff.mark_column {
    return []
  }

  widest = compared.map(row => file.ruler.width(row.right)).max() else 0
  var edges = List<Int>()
  if widest <= plain_diff.side_width < gutter.side_width() { edges.push(plain_diff.side_width) }
  if file.shown.any(line => not line.is_empty()) {
    edges.push(max(widest, gutter.side_width() - max_unseen_margin))
  }

  edges
}

// Whether the rows may have been cut with tabs of 8, which were then expanded to fewer columns.
// Those with much more text than others would have come out of line.
fn may_have_shrunk_tabs(compared: [Row], layout: Layout) -> Bool {
  ruler = layout.ruler
  ruler.tab_size is 2 | 4
    and (ruler.width(layout.margin) + layout.gutter.right_column) % ruler.tab_size == 0
    and not compared.any(row => row.has_tabs)
    and spread(compared.map(row => without_spaces(row.left).size)) < 2 * usual_tab_size
}

fn has_inner_tab(line: [u8]) -> Bool { line.trim().has('\t') }

pub fn doubt_at_edge(edit items: List<Item>, edge: Edge, ruler: Ruler) {
  claim keeps_pairs(items, old items)

  // A new line that reaches an edge is in doubt, unless the paste shows that it ends there.
  claim every item in items {
    if item is :pair(pair)
        and pair.has_new()
        and pair.open_end is some(piece)
        and edge.is_reached_at(ruler.width(piece)) {
      pair.doubts.has(Doubt { line: pair.first_line, flaw: :clipped })
    }
  }

  for edit item in items {
    if edit item is :pair(pair)
        and pair.has_new()
        and pair.open_end is some(piece)
        and edge.may_have_cut(piece, ruler) {
      pair.doubts.push(Doubt { line: pair.first_line, flaw: :clipped })
    }
  }
}

// `text` is a right cell, with any blanks that it was pasted with.
fn Edge.may_have_cut(self, text: [u8], ruler: Ruler) -> Bool {
  claim if @is_reached_at(ruler.width(text)) { result }

  @is_near(text, ruler)
    or (@may_have_shrunk_tabs
      and @is_near(tabs.in_every_gap(text, ruler), Ruler { ..ruler, tab_size: usual_tab_size }))
}

fn Edge.is_near(self, text: [u8], ruler: Ruler) -> Bool {
  claim if @is_reached_at(ruler.width(text)) { result }

  // Only the old lines show how the tool counts, and they may all be ASCII.
  ruler.width(text) >= @width
    or @is_just_after(text, ruler)
    or (not text.is_ascii()
      and Counting.all.any(counting => @is_just_after(text, Ruler { ..ruler, counting })))
    or text.trim_end_chars(blanks).ends_with("…")
}

fn Edge.is_just_after(self, text: [u8], ruler: Ruler) -> Bool {
  claim if @other_widths.has(ruler.width(text)) { result }

  end = ruler.width(text)
  could_be_tab = @may_drop_tabs or has_inner_tab(text) or ends_in_blank(text)
  reach = max(end + edge_margin, if could_be_tab { ruler.next_tab_stop(end) } else { 0 })
  @widths_for(end).any(width => reach >= width)
}

// Returns the widths that may have cut a line which ends in this column. `diff` sometimes allows
// one column more than its gutter suggests.
fn Edge.widths_for(self, end: Int) -> List<Int> {
  (@other_widths + [@width]).filter(width => end <= width + 1)
}

// No window is suspected if the rows kept their tabs, which a screen doesn't, or were wrapped or
// broken where they'd have been cut.
pub fn doubt_at_window(edit items: List<Item>, wrapping: Wrapping, sides: Sides) {
  if not (sides.keeps_tabs or wrapping.is_folded or wrapping.wraps) {
    doubt_widest_rows(edit items)
  }
}

// A pager or a narrow window may have cut the rows short of the right side's own edge. It leaves no
// sign of that, except that no row goes much further than one that it cut.
fn doubt_widest_rows(edit items: List<Item>) {
  claim items.size == (old items).size
  claim every at, item in old items {
    items[at]
      == if item is :pair(pair) and may_be_at_window_edge(pair, old items) {
        :pair(Pair {
          ..pair,
          doubts: pair.doubts + [Doubt { line: pair.first_line, flaw: :clipped }],
        })
      } else {
        item
      }
  }

  widest = items.map(item => if item is :pair(pair) { pair.row_width } else { 0 }).max() else 0
  for edit item in items {
    if edit item is :pair(pair)
        and pair.has_new()
        and pair.row_width >= max(min_window_row, widest - window_margin) {
      pair.doubts.push(Doubt { line: pair.first_line, flaw: :clipped })
    }
  }
}

spec fn may_be_at_window_edge(pair: Pair, items: [Item]) -> Bool {
  pair.has_new() and pair.row_width >= 78 and every item in items {
    if item is :pair(other) { other.row_width < pair.row_width + 3 }
  }
}

// Once a paste has lost its trailing blanks, a line that was cut in a wide gap looks whole. So it's
// compared with its neighbors. `text` is the pair's new line, as it would go into the patch.
pub fn flaws_in_gap(
  pair: Pair,
  text: [u8],
  edge: Edge,
  neighbors: Set<Neighbor>,
  ruler: Ruler,
) -> List<Flaw> {
  could_look_whole = pair.open_end is not none and not edge.keeps_trailing_blanks
  if could_look_whole and edge.may_hide_gap(text, neighbors, ruler) { [:clipped] } else { [] }
}

// What a line of the file near a change suggests about a side of this width.
pub type Neighbor { width: Int, is_cut_in_gap: Bool, is_near_edge: Bool, indent: Int, gaps: Int }

// Returns the neighbors of a change to the file's lines `start..end`.
pub fn Edge.neighbors_of(self, start: Size, end: Int, file: Original) -> Set<Neighbor> {
  nearby = file.shown[max(start - neighbor_count, 0)..min(end + neighbor_count, file.shown.size)]
  @neighbors(nearby, file.ruler)
}

// Most lines suggest the same, so even a long change has few of these. `lines` are visible ones.
fn Edge.neighbors(self, lines: [List<u8>], ruler: Ruler) -> Set<Neighbor> {
  var found = Set<Neighbor>()
  for width in Set.of(@other_widths + [@width]) {
    for line in lines {
      cut_at = ruler.seek(line, width).at
      found.add(Neighbor {
        width,
        is_cut_in_gap: cut_at < line.size and line[..cut_at].ends_with(wide_gap),
        is_near_edge: ruler.width(line) + ruler.tab_size >= width,
        indent: indent_size(line),
        gaps: wide_gap_count(line),
      })
    }
  }

  found
}

fn Edge.may_hide_gap(self, text: [u8], neighbors: Set<Neighbor>, ruler: Ruler) -> Bool {
  widths = @widths_for(ruler.width(text))
  shown = ruler.visible(text)
  neighbors.any(neighbor => widths.has(neighbor.width) and neighbor.suggests_gap(shown, ruler))
}

fn Neighbor.suggests_gap(self, shown: [u8], ruler: Ruler) -> Bool {
  if @is_cut_in_gap { return true }

  // One more level of indentation would take a line past the edge.
  if shown.is_empty() { return @indent + ruler.tab_size >= @width }

  // The neighbor has a further column, as for a comment, which a small edit would push past the
  // edge.
  @is_near_edge and @indent == indent_size(shown) and @gaps > wide_gap_count(shown)
}

fn wide_gap_count(shown: [u8]) -> Int {
  shown.trim().chunks_by(byte => byte == ' ').count(run => run.starts_with(wide_gap))
}
