// Finds the lines that aren't rows of the comparison, but may show a change all the same. Any other
// line that isn't a row is taken for prose, and nobody is told about it.
import ./columns { blanks, indent_size, is_blank, without_spaces }
import ./layout { are_alike, free_marks }
import ./original { Original }
import ./rows { Gutter, Row, is_break, mark_of }

const change_symbols = ascii_set("|<>")

const stray_mark_distance = 4    // How far a miscounted character may have pushed a mark.
const min_stray_mark_column = 8  // A symbol further left is most likely prose.

// A line of the paste, and whether it was read as a row.
pub data Line { row: read Row, is_read: Bool }

fn Line.is_full_row(self) -> Bool { @is_read and not is_blank(@row.shown) }

fn Line.is_marked(self) -> Bool { @is_read and @row.mark != :unmarked }

// Mail that's written in HTML has no-break spaces in its gaps.
fn Line.text(self) -> List<u8> { @row.shown.replace("\u{a0}", " ") }

// Returns their numbers in the paste. Lines are compared without their spaces, since a slip that
// moves a mark often changes those too.
pub fn find(lines: [Line], gutter: Gutter, file: Original) -> Set<Int> {
  var found = Set<Int>(), follows_prose = false
  for at, line in lines {
    if is_blank(line.row.shown) { continue }
    is_quotation = follows_prose
      and line.text().trim().starts_with(">")
      and not (lines.get(at + 1) is some(below) and below.is_full_row())
    is_stray = not line.is_read
      and ((leads_with_mark(line) and not is_quotation) or is_like_row(line, gutter, file))
    is_tail = (at > 0 and is_one_row(lines[at - 1], line, is_stray, file))
      or (at > 1 and is_parted_by_blanks(lines[at - 2], lines[at - 1], line, gutter))
    if is_tail { found.add(lines[at - 1].row.number) }
    if is_stray or (is_tail and not line.is_read) { found.add(line.row.number) }
    follows_prose = not (line.is_read or is_stray or is_tail)
      and not (is_break(line.row.shown) or shows_line_twice(line, file))
  }

  found
}

// Whether so much is out of line that the gutter may be the wrong one, or not straight. Only an
// unchanged row speaks for it, since that shows where both sides start.
pub fn is_crooked(lines: [Line], strays: Set<Int>, file: Original) -> Bool {
  var aligned = 0, misaligned = 0, has_plain_slip = false
  for line in lines {
    is_slipped = not line.is_read and shows_line_twice(line, file)
    if is_slipped or strays.has(line.row.number) { misaligned += 1 }
    is_unchanged = line.is_read and line.row.mark is some(:unmarked | :left_only)
    if is_unchanged and not line.row.left.is_empty() { aligned += 1 }

    // Nothing in such a row can have been measured differently, so its padding was altered.
    if is_slipped and line.row.shown.is_ascii() and not line.row.has_tabs { has_plain_slip = true }
  }

  misaligned >= 2 and (has_plain_slip or 2 * misaligned > aligned)
}

// Whether each mark that follows a line of the file may be a symbol of that line's own code.
pub fn has_only_code_marks(lines: [Line], file: Original) -> Bool {
  known = lines.filter(line => line.is_marked() and file.index.has_start(line.row.left))
  not known.is_empty() and known.all(line => file.index.has_start(line.row.shown.trim_end()))
}

// That's all that's left of a row which lost the blanks before its mark, or was broken there.
fn leads_with_mark(line: Line) -> Bool {
  line.text().words().first() is some([symbol]) and mark_of(symbol) is not none
}

// That's an unchanged row which doesn't line up.
fn shows_line_twice(line: Line, file: Original) -> Bool {
  text = without_spaces(line.text())
  half = text[..text.size / 2]
  text == half.list() + half and file.squeezed.has_start(half)
}

// Whether it has a line of the file beside different text, or a mark outside the gutter.
fn is_like_row(line: Line, gutter: Gutter, file: Original) -> Bool {
  if not is_blank(line.row.right) and file.index.has_start(line.row.left) { return true }
  text = line.text()
  if text.ends_with(" <") { return true }
  if file.squeezed.has_start(without_spaces(text)) { return false }  // It quotes the file.
  if has_other_side(text, file) or has_mark_in_gutter(text, gutter, file) { return true }
  free_marks(text, file.ruler).any(((at, column)) => {
    left = without_spaces(text[..at])
    has_gap = text[..at].ends_with("  ")
    (column - gutter.mark_column).abs() <= stray_mark_distance
      or (column >= min_stray_mark_column and (has_gap or file.squeezed.has_start(left)))
      or (not left.is_empty() and file.squeezed.has(left))
  })
}

// Whether the start of a line of the file is followed by a mark in the gutter, whatever touches it.
fn has_mark_in_gutter(text: [u8], gutter: Gutter, file: Original) -> Bool {
  at = file.ruler.seek(text, gutter.mark_column).at
  text.get(at) is some(symbol)
    and change_symbols.has(symbol)
    and file.index.has_start(text[..at].trim_end_chars(blanks))
}

// Whether the text starts as a line of the file does, and has something else after a gap or a mark.
fn has_other_side(text: [u8], file: Original) -> Bool {
  left = file.index.known_start(text).trim_end_chars(blanks)
  rest = text[left.size..]
  gap = indent_size(rest)
  symbol = rest.get(gap) else return false
  is_mark = change_symbols.has(symbol)
  if left.is_empty() { return is_mark and gap >= min_stray_mark_column }
  (gap >= 2 or (gap == 1 and is_mark)) and not are_alike(left.trim(), rest.trim())
}

// A tool that pads a blank row takes it as far as the gutter. So fewer blanks than that, between
// two marked rows, were broken off one of them.
fn is_parted_by_blanks(above: Line, middle: Line, below: Line, gutter: Gutter) -> Bool {
  above.is_marked()
    and below.is_marked()
    and is_blank(middle.row.shown)
    and 0 < middle.row.shown.size < gutter.mark_column
}

// Whether the two lines could be one row, which was broken before its mark.
fn is_one_row(head: Line, tail: Line, is_stray: Bool, file: Original) -> Bool {
  if head.row.shown.is_empty() { return false }

  // A symbol in the tail's code may have landed in the gutter.
  is_chance_row = tail.is_marked() and not file.index.has_start(tail.row.left)
  if is_blank(head.row.shown) { return is_stray or is_chance_row }
  if head.is_read or not file.squeezed.has_start(without_spaces(head.text())) { return false }
  if tail.is_read {
    return is_chance_row or (tail.is_marked() and tail.row.left.is_empty())
  }

  leads_with_mark(tail)
    or (not free_marks(tail.text(), file.ruler).is_empty()
      and not file.squeezed.has_start(without_spaces(tail.text())))
}
