// Tells a blank row that holds the blanks at the end of a wrapped old line from a blank line.
import ./columns { is_blank, without_spaces }
import ./original { Original, without_ending }
import ./rows { Row }

// What follows a line's text in the file.
data Sequel {
  blank_width: Int,  // of the blanks that it ends in
  blank_lines: Int,
  next: List<u8>,  // the next line with text, if there is one
}

// Has the lines whose blanks go past the edge, and any that look the same, without their spaces.
pub type Spills { side_width: Int, sequels: Map<List<u8>, List<Sequel>> }

pub fn Spills.new(file: Original, side_width: Int) -> Spills {
  var sequels = Map<List<u8>, List<Sequel>>()
  widths = file.lines.map(line => file.ruler.width(without_ending(line)))
  for at, shown in file.shown {
    if not shown.is_empty() and widths[at] > max(side_width, file.ruler.width(shown)) {
      sequels[without_spaces(shown)] = []
    }
  }

  if sequels.is_empty() { return Spills { side_width, sequels } }
  for at, shown in file.shown {
    edit found = sequels.get(without_spaces(shown)) else continue
    below = file.shown[at + 1..]
    blank_lines = below.find_where(line => not line.is_empty()) else below.size
    blank_width = widths[at] - file.ruler.width(shown)
    found.push(Sequel { blank_width, blank_lines, next: below.get(blank_lines) else [] })
  }

  Spills { side_width, sequels }
}

// Returns how many of the rows `below` belong to the old line that `above` shows. A row that the
// file could have as a blank line isn't counted.
pub fn Spills.count(self, above: [Row], below: [Row], file: Original) -> Int {
  last = above.find_last_where(row => not row.left.is_empty()) else return 0
  blank_rows = below.find_where(row => not is_blank(row.shown)) else below.size
  if blank_rows == 0 { return 0 }
  sequels = @sequels.get(without_spaces(above.flat_map(row => row.left))) else return 0
  end = below.find_where(row => row.mark is none or not row.left.is_empty()) else below.size
  next = below.get(end)?.left else []
  possible = sequels.filter(sequel => sequel.next.starts_with(next))
  blank_width = possible.map(sequel => sequel.blank_width).max() else return 0
  needed = last + (file.ruler.width(above[last].left) + blank_width).ceil_div(@side_width)
  spare = below[..end].count(row => could_be_blank_line(row))
    - (possible.map(sequel => sequel.blank_lines).max() else 0)
  max(min(min(needed - above.size, spare), blank_rows), 0)
}

// The row has no old text. New text with no mark goes on from the row above.
fn could_be_blank_line(row: Row) -> Bool {
  if row.mark == :unmarked { is_blank(row.right) } else { row.mark != :added }
}
