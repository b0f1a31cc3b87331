// What a paste shows about its two sides: where they end, and what became of their blanks.
import ./columns { Ruler, blanks, ends_in_blank, is_blank, without_blanks }
import ./layout { Layout, are_alike }
import ./original { Original }
import ./rows { Row }

const max_gutter_offset = 4  // How far off center a gutter is believed to be.

pub data Sides {
  left_width: Int,
  right_width: Int,
  seen_edge: Int?,          // Unchanged rows were cut at this width on the right.
  is_right_narrower: Bool,  // An unchanged row shows less on the right than on the left.
  keeps_tabs: Bool,         // If not, spaces in a new line may stand for tabs.
  // Some right cell ends in blanks of its own, and no gap was dropped.
  keeps_trailing_blanks: Bool,
  is_padded: Bool,  // Blanks were added after the right side's text.
}

// Whether the row surely belongs to the comparison, since it has a mark or a line on both sides.
pub fn is_compared(row: Row, ruler: Ruler) -> Bool {
  row.mark is some(mark) and (mark != :unmarked or are_alike(row.left, ruler.visible(row.right)))
}

pub fn measure(cut: [Row], layout: Layout, file: Original) -> Sides {
  compared = cut.filter(row => is_compared(row, file.ruler))
  unchanged = compared.filter(row => row.mark == :unmarked)
  padded_count = unchanged.count(row => shows_padding(row, file))
  keeps_tabs = compared.any(row => row.has_tabs)
  is_padded = not keeps_tabs and 2 * padded_count > unchanged.size
  is_right_narrower = shows_narrower_right(compared, unchanged, file)
  drops_gaps = compared.any(row => row.fold is some(fold) and fold.lost_gap)
  edge = seen_edge(unchanged, is_right_narrower, layout, file)
  Sides {
    left_width: left_width(compared, layout, file),
    right_width: right_width(compared, unchanged, edge, layout, file),
    seen_edge: edge,
    is_right_narrower,
    keeps_tabs,
    keeps_trailing_blanks: not is_padded
      and not drops_gaps
      and compared.any(row => ends_in_blank(row.right)),
    is_padded,
  }
}

// Whether blanks follow an unchanged row's whole line. If it was cut in a gap, they're its own.
fn shows_padding(row: Row, file: Original) -> Bool {
  ends_in_blank(row.right) and file.index.has(row.left) and not row.left.starts_with(row.right)
}

// A row that continues a changed line can look unchanged by chance, with less on its right. So a
// row only counts if it starts a line of the file, or its left cell is wider than any on the right.
fn shows_narrower_right(compared: [Row], unchanged: [Row], file: Original) -> Bool {
  ruler = file.ruler
  shorter = unchanged.filter(row => ruler.visible(row.right).size < row.left.size)
  if shorter.is_empty() { return false }
  widest = compared.map(row => ruler.width(ruler.visible(row.right))).max() else 0
  shorter.any(row => file.index.has_start(row.left) or ruler.width(row.left) > widest)
}

// The gutter is taken to be central, unless two lines of the file were cut short at the same place.
fn left_width(compared: [Row], layout: Layout, file: Original) -> Int {
  widest = compared.map(row => file.ruler.width(row.left)).max() else 0
  central = layout.gutter.side_width()
  cut_count = compared.count(row => {
    file.ruler.width(row.left) == widest and is_cut_short(row.left, central, file)
  })

  if cut_count >= 2 { widest } else { max(widest, central) }
}

fn seen_edge(unchanged: [Row], is_narrower: Bool, layout: Layout, file: Original) -> Int? {
  cells = unchanged.map(row => file.ruler.visible(row.right))
  is_seen = is_narrower or cells.any(cell => is_cut_short(cell, layout.gutter.side_width(), file))
  if is_seen { cells.map(cell => file.ruler.width(cell)).max() } else { none }
}

// Too great a width would pass a clipped line as whole. So one cut line is enough to lower it, and
// a new line outside ASCII, whose width depends on who counted it, can't raise it. Nor can one
// that was rejoined, whose gap may have come out too wide.
fn right_width(
  compared: [Row],
  unchanged: [Row],
  edge: Int?,
  layout: Layout,
  file: Original,
) -> Int {
  ruler = file.ruler
  measurable = unchanged.list() + compared.filter(row => row.right.is_ascii() and row.fold is none)
  widest = measurable.map(row => ruler.width(ruler.visible(row.right))).max() else 0
  max(widest, edge else layout.gutter.side_width())
}

// Whether a cell stops in the middle of a line of the file, a little before a side this wide would.
fn is_cut_short(cell: [u8], side_width: Int, file: Original) -> Bool {
  file.ruler.width(cell) >= side_width - max_gutter_offset
    and file.index.has_start(cell)
    and not file.could_show(cell, side_width)
}

// Returns a row's right cell without any padding.
pub fn Sides.new_text(self, row: Row) -> List<u8> {
  claim without_blanks(result) == without_blanks(row.right)

  copy if @is_padded { row.right.trim_end_chars(blanks) } else { row.right }
}

// Returns how far a row goes. Its trailing blanks count, unless they may be padding.
pub fn Sides.row_width(self, row: Row, ruler: Ruler) -> Int {
  has_no_right = is_blank(row.right) and not (row.mark is some(mark) and mark.has_new())
  ruler.width(if @is_padded or has_no_right { row.shown.trim_end_chars(blanks) } else { row.shown })
}
