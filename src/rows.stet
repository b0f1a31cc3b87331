// Cuts the lines of a paste into a left cell, a mark and a right cell.
import ./columns { Ruler, blanks, is_blank, without_blanks }

// What a row has in the gutter. The symbols are those of `diff -y`.
pub table Mark  | symbol: u8 {
  unmarked      | ' '
  changed       | '|'
  removed       | '<'
  added         | '>'
  left_only     | '('   // unchanged, and shown once
  loses_newline | '/'   // changed, and the new line ends the file without a newline
  gains_newline | '\\'  // changed, and the old line ends the file without a newline
}

pub fn Mark.has_new(self) -> Bool { self is :changed | :added | :loses_newline | :gains_newline }

pub fn mark_of(symbol: u8) -> Mark? { Mark.all.first_where(mark => mark.symbol == symbol) }

// Where the marks are, and where the right side starts.
pub data Gutter { mark_column: Int, right_column: Int }
  where 1 <= mark_column and mark_column + 2 <= right_column

// The room that each side has if the gutter is central. `diff` sometimes allows one column more.
pub fn Gutter.side_width(self) -> Int { 2 * @mark_column + 1 - @right_column }

pub data Row {
  number: Int,      // its line in the paste, from 1
  shown: List<u8>,  // the whole line, with its tabs expanded
  mark: Mark?,      // none if the line isn't a row of two columns, and then both cells are empty
  left: List<u8>,   // only what's visible, since the file has the exact text
  right: List<u8>,  // as it was pasted, with any tabs and trailing blanks
  has_tabs: Bool,
  fold: Fold? = none,  // set if the end of the right cell was taken from the paste's next line
}

pub data Fold {
  is_sure: Bool = true,
  // Nothing shows how wide the gap at the break was, or so where the row ended.
  lost_gap: Bool = false,
  is_in_indent: Bool = false,  // The break came before the right cell's text.
}

pub fn Row.last_number(self) -> Int {
  if @fold is none { @number } else { @number + 1 }
}

pub fn cut(line: [u8], number: Int, ruler: Ruler, gutter: Gutter) -> Row {
  claim without_blanks(line).ends_with(without_blanks(result.right))

  shown = ruler.expand(line)
  has_tabs = line.has('\t')
  right = ruler.from_column(line, gutter.right_column)
  if left_and_mark(shown, ruler, gutter) is some((left, mark)) and suits(mark, left, right) {
    return Row { number, shown, mark, left: copy left, right, has_tabs }
  }

  Row { number, shown, mark: none, left: [], right: [], has_tabs }
}

// Returns none unless the gutter is empty, or holds just a mark that stands free of the left cell.
fn left_and_mark(shown: [u8], ruler: Ruler, gutter: Gutter) -> ([u8], Mark)? {
  start = ruler.seek(shown, gutter.mark_column)
  left = shown[..start.at]
  if start.column == gutter.mark_column and not left.ends_with(" ") { return none }
  if start.column > gutter.mark_column or shown.has('\r') { return none }
  middle = shown[start.at..ruler.seek(shown, gutter.right_column).at]
  mark = match middle.trim_end_chars(blanks) {
    [] => Mark.unmarked
    [symbol] => try mark_of(symbol)
    else => return none
  }

  (left.trim_end_chars(blanks), mark)
}

// A mark for a line that only one side has needs the other side to be empty.
fn suits(mark: Mark, left: [u8], right: [u8]) -> Bool {
  match mark {
    :added => left.is_empty()
    :removed | :left_only => is_blank(right)
    :unmarked | :changed | :loses_newline | :gains_newline => true
  }
}

// A code fence, or an ellipsis between two excerpts. Neither is joined to a broken row.
pub fn is_break(shown: [u8]) -> Bool {
  text = shown.trim().replace("…", "...")
  is_fence(text) or (text.starts_with("...") and text.all(byte => byte is '.' | ' '))
}

pub fn is_fence(shown: [u8]) -> Bool { shown.trim().starts_with("```") }
