// Measures text in screen columns. Text is bytes throughout, since a file needn't be UTF-8.
import unicode

pub const blanks = ascii_set(" \t")

pub type TabSize = Int where 1 <= it <= 64  // Wider than any editor offers, and cheap to expand.

pub const usual_tab_size = 8

// How the tool that lined up the columns counted a character outside ASCII.
pub type Counting =
  | by_width    // as a terminal does, and `diff` in a UTF-8 locale
  | as_nothing  // as `diff` does in the C locale
  | as_one      // as most scripts do
  | by_bytes    // as C's printf does, and `expand` and `fold`

pub data Ruler { tab_size: TabSize = 8, counting: Counting = :by_width }

// A byte offset in a line, and the column that it's in. Both count from 0.
pub data Position { at: Size = 0, column: Int = 0 }

pub fn Ruler.next_tab_stop(self, column: Int) -> Int { (column / @tab_size + 1) * @tab_size }

// Returns the position after the character at `from`.
fn Ruler.step(self, text: [u8], from: Position) -> Position {
  byte = text[from.at]
  if byte == '\t' {
    return Position { at: from.at + 1, column: @next_tab_stop(from.column) }
  }

  if byte is ' '..='~' { return Position { at: from.at + 1, column: from.column + 1 } }
  (char, size) = text.decode_char(from.at)
    else return Position { at: from.at + 1, column: from.column + Int(@counting == :by_bytes) }

  width = match @counting {
    :by_width => unicode.char_width(char)
    :as_nothing => 0
    :as_one => 1
    :by_bytes => size
  }

  Position { at: from.at + size, column: from.column + width }
}

// Returns the first position that's in `column` or past it, or else the end of the text.
pub fn Ruler.seek(self, text: [u8], column: Int) -> Position {
  var position = Position {}
  while position.at < text.size and position.column < column { position = @step(text, position) }
  position
}

// Returns the column where the text ends, if it starts in `column`.
pub fn Ruler.column_after(self, text: [u8], column: Int) -> Int {
  var position = Position { column }
  while position.at < text.size { position = @step(text, position) }
  position.column
}

pub fn Ruler.width(self, text: [u8]) -> Int { @column_after(text, 0) }

// Returns the text as a screen shows it, with spaces for its tabs.
pub fn Ruler.expand(self, text: [u8]) -> List<u8> {
  claim without_blanks(result) == without_blanks(text)

  if not text.has('\t') { return copy text }
  var shown = List<u8>(), position = Position {}
  while position.at < text.size {
    invariant without_blanks(shown) == without_blanks(text[..position.at])

    next = @step(text, position)
    if text[position.at] == '\t' {
      shown.append(spaces(next.column - position.column))
    } else {
      shown.extend(text[position.at..next.at])
    }

    position = next
  }

  shown
}

// Returns all that a reader can see of the text: its tabs are expanded, and no blanks trail it.
pub fn Ruler.visible(self, text: [u8]) -> List<u8> {
  claim without_blanks(result) == without_blanks(text)

  @expand(text.trim_end_chars(blanks))
}

// Returns the text from `column` on, with its tabs. The rest of a tab that began earlier is spaces.
pub fn Ruler.from_column(self, text: [u8], column: Int) -> List<u8> {
  claim without_blanks(text).ends_with(without_blanks(result))

  start = @seek(text, column)
  if start.column < column { [] } else { spaces(start.column - column) + text[start.at..] }
}

pub fn spaces(count: Int) -> List<u8> {
  claim without_blanks(result).size == 0

  List.filled(count, u8(' '))
}

pub fn without_spaces(text: [u8]) -> List<u8> { text.filter(byte => byte != ' ') }

pub fn is_blank(text: [u8]) -> Bool { indent_size(text) == text.size }

pub fn ends_in_blank(text: [u8]) -> Bool { text.last() is some(byte) and blanks.has(byte) }

// The number of blank bytes that the text starts with.
pub fn indent_size(text: [u8]) -> Int { text.skip(0, blanks) }

// How far the greatest of these widths or sizes is from the least.
pub fn spread(sizes: [Int]) -> Int { (sizes.max() else 0) - (sizes.min() else 0) }

// All of a text but its spacing, which is the only part of a new line that's ever inferred.
pub spec fn without_blanks(text: [u8]) -> [u8] { text.filter(byte => byte != ' ' and byte != '\t') }
