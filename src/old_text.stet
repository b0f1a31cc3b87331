// What the left side shows of a line, and where in the file a run of such lines fits.
import ./columns { Ruler, blanks, indent_size, without_spaces }

pub data OldText {
  shown: List<u8>,
  room: Int,               // the columns between its end and the side's edge
  wrapped: List<u8> = [],  // what later rows show of it, without spaces, which wrapping can lose
}

pub fn OldText.new(cell: [u8], ruler: Ruler, side_width: Int) -> OldText {
  room = side_width - ruler.width(cell)
  stem = without_ellipsis(cell)

  // Three dots short of the edge are code.
  if stem.size < cell.size and (room <= 0 or not cell.ends_with("...")) {
    return OldText { shown: stem, room: 0 }
  }

  OldText { shown: cell, room }
}

pub fn OldText.of_pieces(pieces: [List<u8>], ruler: Ruler, side_width: Int) -> OldText {
  if pieces is [cell] { return OldText.new(cell, ruler, side_width) }
  OldText { shown: pieces[0], room: 0, wrapped: without_spaces(pieces[1..].flatten()) }
}

// Removes the sign that some tools put where they clip a line.
pub fn without_ellipsis(cell: [u8]) -> [u8] {
  (cell.strip_suffix("…") else cell.strip_suffix("...") else cell).trim_end_chars(blanks)
}

// Whether a visible line of the file would be shown this way, whole or clipped.
pub fn OldText.fits(self, line: [u8]) -> Bool {
  hidden = line.strip_prefix(@shown) else return false
  if not @wrapped.is_empty() { return without_spaces(hidden) == @wrapped }
  gap = indent_size(hidden)
  next = hidden.get(gap) else return true
  gap + (if next < 0x80 { 1 } else { 2 }) > @room  // A wide character needs two columns.
}

pub fn fits_at(run: [OldText], lines: [List<u8>], start: Int) -> Bool {
  0 <= start <= lines.size - run.size
    and every at in 0..run.size { run[at].fits(lines[start + at]) }
}

// Returns each line of the file, counted from 0, at which the run could start.
pub fn places(run: [OldText], lines: [List<u8>]) -> List<Size> {
  claim every start: Size { result.has(start) == fits_at(run, lines, start) }

  var found = List<Size>()
  for start in 0..lines.size + 1 {
    if fits_at(run, lines, start) { found.push(start) }
  }

  found
}
