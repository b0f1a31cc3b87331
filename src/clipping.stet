// Decides whether a new line may have been clipped. Most tools leave no sign of that, so a line is
// only taken to be whole if text that went on would have shown.
import ./columns { Counting, Ruler, blanks, ends_in_blank, indent_size, usual_tab_size }
import ./original { Original }
import ./rows { Gutter }
import ./sides { Sides }
import ./tabs

// A cut in a gap of two spaces, or after one space before a wide character, leaves this much room.
const edge_margin = 2
const wide_gap = "   "

pub data Edge {
  width: Int,
  // Where else the side may end, if the lines that go further were completed by hand, or the
  // paste has a margin.
  other_widths: List<Int> = [],
  may_drop_tabs: Bool,  // A tab that didn't fit may have been dropped, with all that followed it.
  may_have_shrunk_tabs: Bool = false,
}

pub spec fn Edge.is_reached_at(self, end: Int) -> Bool { end >= @width or @other_widths.has(end) }

pub fn Edge.new(sides: Sides, gutter: Gutter, file: Original) -> Edge {
  claim result.width == sides.right_width
  claim result.is_reached_at(sides.left_width) and result.is_reached_at(gutter.side_width())

  Edge {
    width: sides.right_width,
    other_widths: [sides.left_width, gutter.side_width(), sides.seen_edge else sides.right_width]
      + sides.margin_edges,
    may_drop_tabs: sides.keeps_tabs or file.lines.any(line => has_inner_tab(line)),
    may_have_shrunk_tabs: sides.may_have_shrunk_tabs,
  }
}

// Returns the widths that may have cut a line which ends in this column. `diff` sometimes allows
// one column more than its gutter suggests.
fn Edge.widths_for(self, end: Int) -> List<Int> {
  (@other_widths + [@width]).filter(width => end <= width + 1)
}

fn has_inner_tab(line: [u8]) -> Bool { line.trim().has('\t') }

// `text` is a right cell, with any blanks that it was pasted with.
pub fn Edge.may_have_cut(self, text: [u8], ruler: Ruler) -> Bool {
  claim if @is_reached_at(ruler.width(text)) { result }

  @is_near(text, ruler)
    or (@may_have_shrunk_tabs
      and @is_near(tabs.in_every_gap(text, ruler), Ruler { ..ruler, tab_size: usual_tab_size }))
}

fn Edge.is_near(self, text: [u8], ruler: Ruler) -> Bool {
  claim if @is_reached_at(ruler.width(text)) { result }

  // Only the old lines show how the tool counts, and they may all be ASCII.
  ruler.width(text) >= @width
    or @is_just_after(text, ruler)
    or (not text.is_ascii()
      and Counting.all.any(counting => @is_just_after(text, Ruler { ..ruler, counting })))
    or text.trim_end_chars(blanks).ends_with("…")
}

fn Edge.is_just_after(self, text: [u8], ruler: Ruler) -> Bool {
  claim if @other_widths.has(ruler.width(text)) { result }

  end = ruler.width(text)
  could_be_tab = @may_drop_tabs or has_inner_tab(text) or ends_in_blank(text)
  reach = max(end + edge_margin, if could_be_tab { ruler.next_tab_stop(end) } else { 0 })
  @widths_for(end).any(width => reach >= width)
}

// What a line of the file near a change suggests about a side of this width.
pub type Neighbor { width: Int, is_cut_in_gap: Bool, is_near_edge: Bool, indent: Int, gaps: Int }

// Most lines suggest the same, so even a long change has few of these. `lines` are visible ones.
pub fn Edge.neighbors(self, lines: [List<u8>], ruler: Ruler) -> Set<Neighbor> {
  var found = Set<Neighbor>()
  for width in Set.of(@other_widths + [@width]) {
    for line in lines {
      cut_at = ruler.seek(line, width).at
      found.add(Neighbor {
        width,
        is_cut_in_gap: cut_at < line.size and line[..cut_at].ends_with(wide_gap),
        is_near_edge: ruler.width(line) + ruler.tab_size >= width,
        indent: indent_size(line),
        gaps: wide_gap_count(line),
      })
    }
  }

  found
}

// Once a paste has lost its trailing blanks, a line that was cut in a wide gap looks whole. So it's
// compared with its neighbors.
pub fn Edge.may_hide_gap(self, text: [u8], neighbors: Set<Neighbor>, ruler: Ruler) -> Bool {
  widths = @widths_for(ruler.width(text))
  shown = ruler.visible(text)
  neighbors.any(neighbor => widths.has(neighbor.width) and neighbor.suggests_gap(shown, ruler))
}

fn Neighbor.suggests_gap(self, shown: [u8], ruler: Ruler) -> Bool {
  if @is_cut_in_gap { return true }

  // One more level of indentation would take a line past the edge.
  if shown.is_empty() { return @indent + ruler.tab_size >= @width }

  // The neighbor has a further column, as for a comment, which a small edit would push past the
  // edge.
  @is_near_edge and @indent == indent_size(shown) and @gaps > wide_gap_count(shown)
}

fn wide_gap_count(shown: [u8]) -> Int {
  shown.trim().chunks_by(byte => byte == ' ').count(run => run.starts_with(wide_gap))
}
