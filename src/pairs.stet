// Reads rows as pairs of an old line and a new one, and tells them from the text around them.
import ./columns { Ruler, blanks, is_blank }
import ./doubts { Doubt }
import ./joints { would_overflow }
import ./layout { Layout, are_alike, free_marks }
import ./old_text { OldText }
import ./original { Original }
import ./rows { Mark, Row }
import ./sides { Sides }

const stray_mark_distance = 4    // How far a miscounted character may have pushed a mark.
const min_stray_mark_column = 8  // A symbol further left is a bullet or a quotation mark.
const separator_symbols = ascii_set("`~.-=*_ ")

pub data Pair {
  first_line: Int,  // in the paste
  last_line: Int,
  mark: Mark,
  before: OldText,
  after: List<u8>,  // the new line, as it was pasted
  doubts: List<Doubt> = [],
}

pub fn Pair.is_unchanged(self) -> Bool { @mark is :unmarked | :left_only }
pub fn Pair.has_old(self) -> Bool { @mark != :added }
pub fn Pair.has_new(self) -> Bool { not @is_unchanged() and @mark != :removed }

pub type Item = pair(Pair) | prose | damaged(line: Int)

pub fn read_items(cut: [Row], layout: Layout, sides: Sides, file: Original) -> List<Item> {
  ruler = file.ruler
  found = cut.map(row => pair_of(row, sides, ruler))
  widest = found.filter_map(pair => ruler.width(cut[(try pair).first_line - 1].shown)).max() else 0
  var items = List<Item>()
  for at, row in cut {
    if found[at] is some(pair) {
      items.push(:pair(pair))
      continue
    }

    // Mail may have broken the row above, and left the end of its new line here.
    is_between_rows = found.get(at + 1) is some(some(_)) and not is_blank(cut[at + 1].shown)
    could_be_tail = match items.last() {
      some(:pair(above)) if above.has_new() => is_between_rows
        or is_blank(above.after)
        or would_overflow(cut[at - 1].shown, row.shown, widest, ruler)
      some(:damaged(_)) => true
      else => false
    }

    is_damaged = (could_be_tail and not is_separator(row.shown)) or is_like_row(row, layout, file)
    items.push(if is_damaged { :damaged(row.number) } else { :prose })
  }

  items
}

fn pair_of(row: Row, sides: Sides, ruler: Ruler) -> Pair? {
  mark = try row.mark
  if mark == :unmarked and not show_same_line(row.left, ruler.visible(row.right), sides, ruler) {
    return none
  }

  Pair {
    first_line: row.number,
    last_line: row.number,
    mark,
    before: OldText.new(row.left, ruler, sides.left_width),
    after: sides.new_text(row),
  }
}

// Whether two cells are equal, but for what the narrower side clipped.
fn show_same_line(left: [u8], right: [u8], sides: Sides, ruler: Ruler) -> Bool {
  if left == right { return true }
  are_alike(left, right)
    and (OldText.new(left, ruler, sides.left_width).fits(right)
      or OldText.new(right, ruler, sides.right_width).fits(left))
}

// A code fence, a rule or an ellipsis between two excerpts.
fn is_separator(shown: [u8]) -> Bool {
  text = shown.trim()
  text == "…".bytes or (text.size >= 3 and text.all(byte => separator_symbols.has(byte)))
}

// Whether a line that isn't a pair may still show a change: its two sides differ and it has no
// mark, or it has a mark outside the gutter.
fn is_like_row(row: Row, layout: Layout, file: Original) -> Bool {
  if not is_blank(row.right) { return true }
  if file.index.has_start(file.ruler.visible(row.shown)) { return false }  // It quotes the file.
  free_marks(row.shown, file.ruler).any(((at, column)) => {
    left = row.shown[..at].trim_end_chars(blanks)
    (column - layout.gutter.mark_column).abs() <= stray_mark_distance
      or (column >= min_stray_mark_column and (at - left.size > 1 or file.index.has_start(left)))
  })
}
