// Rows that were padded with tabs don't stay in line if the tabs are then shown in another way. The
// right side may then seem to start a tab stop late, which takes as much off each new line.
import ./columns { Ruler, blanks, indent_size, spread, usual_tab_size }
import ./rows { Gutter, Row }

// Whether a screen's tabs are 4 or 8 wide, its stops are at multiples of this.
pub const screen_stop_spacing = 4

// `diff` starts the right side two columns after the mark, and a shift adds at least one stop.
const min_shifted_distance = 2 + screen_stop_spacing

// An unchanged row's width on the left, and the column where it has the right side start.
pub data UnchangedRow { width: Int, right_column: Int }

// Whether the marked rows may have their right side start elsewhere than the gutter says. `paste`
// has the lines without their margin, which was `margin_width` columns wide.
pub fn is_suspected(
  marked: [Row],
  unchanged: [UnchangedRow],
  gutter: Gutter,
  paste: [List<u8>],
  margin_width: Int,
  ruler: Ruler,
) -> Bool {
  if marked.any(row => row.has_tabs) {
    return marked.any(row => is_belied_by_tabs(paste[row.number - 1], gutter, ruler))
  }

  column = gutter.right_column
  if (column + margin_width) % min(ruler.tab_size, screen_stop_spacing) != 0 { return false }
  is_far = column - gutter.mark_column >= min_shifted_distance
  has_small_tabs = ruler.tab_size < usual_tab_size
  if margin_width == 0 {
    return is_far and (has_small_tabs or not vouch_for(column, unchanged))
  }

  // A margin takes up a part of a line's first tab, which then looks like a smaller one.
  is_far or has_small_tabs
}

fn vouch_for(right_column: Int, unchanged: [UnchangedRow]) -> Bool {
  agreeing = unchanged.filter(row => row.right_column == right_column)
  unchanged.all(row => row.right_column >= right_column)
    and spread(agreeing.map(row => row.width)) >= usual_tab_size
}

// A tab after the mark leads to the right side, so that can't start later. If it starts between two
// stops, a tab in the indentation is one that stands for spaces, as the padding's tabs do.
fn is_belied_by_tabs(line: [u8], gutter: Gutter, ruler: Ruler) -> Bool {
  mark_at = ruler.seek(line, gutter.mark_column).at
  (before, after) = (line[..mark_at], line[mark_at + 1..])
  if after.starts_with("\t") and gutter.right_column > ruler.next_tab_stop(gutter.mark_column + 1) {
    return true
  }

  right = ruler.from_column(line, gutter.right_column)
  gutter.right_column % ruler.tab_size != 0
    and right[..indent_size(right)].has('\t')
    and before[before.trim_end_chars(blanks).size..].has('\t')
}
