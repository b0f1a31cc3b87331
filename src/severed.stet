// Recognizes a paste whose rows were all broken before the gutter. The pieces that have the marks
// line up as if they were rows, so whatever gutter was found in it is a false one.
import ./columns { ends_in_blank, indent_size, is_blank, spaces, without_spaces }
import ./layout { are_alike, free_marks }
import ./margins
import ./old_text { without_ellipsis }
import ./original { Original }
import ./rows { Gutter, Row }

const max_pieces = 8        // How many lines are searched for a row's mark or right side.
const broken_per_whole = 2  // With more broken rows than this, whole ones are put down to chance.

// Returns the lines that may show a change, which is no lines if it isn't such a paste. `cut` has
// the rows as the best gutter reads them, and is empty if there's no gutter.
pub fn find(paste: [[u8]], cut: [Row], gutter: Gutter, file: Original) -> List<Int> {
  whole = Set.of(cut.filter(row => looks_whole(row, gutter, file)).map(row => row.number))
  if 2 * whole.size > paste.size { return [] }
  for margin in margins_to_try(paste, file) {
    pieces = pieces_of(paste, margin, file)
    has_stray_mark =
      pieces.any(piece => piece.is_change_at(0) and piece.indent != gutter.mark_column)

    // A row that was broken just after a true gutter looks much the same, but it's been rejoined.
    var explained = copy whole
    if not (whole.is_empty() and has_stray_mark) {
      explained.extend(rejoined_lines(cut, pieces, gutter, file))
    }

    broken = broken_rows(pieces, explained, file)
    whole_count = whole.size - broken.count(row => whole.has(row.last))
    doubts_gutter = has_stray_mark
      or has_mark_below_blank(pieces)
      or broken.any(row => row.is_change)
      or (not cut.is_empty()
        and broken.any(row => pieces[row.first - 1].width > gutter.mark_column))
    if doubts_gutter and broken.size > broken_per_whole * whole_count {
      return lines_to_list(pieces, broken)
    }
  }

  []
}

// Whether one line has both an old line's text and what belongs beside it.
fn looks_whole(row: Row, gutter: Gutter, file: Original) -> Bool {
  if row.left.is_empty() or not file.index.has_start(without_ellipsis(row.left)) { return false }
  if row.mark == :unmarked {
    return are_alike(row.left.trim(), row.shown[row.left.size..].trim())
  }

  // The mark may be a symbol of the file's own line.
  not file.index.has_start(row.shown[..file.ruler.seek(row.shown, gutter.mark_column + 1).at])
}

// The paste may have none of the file's text to show that it's quoted. The least quoting comes
// first, since more may take in the marks of added rows.
fn margins_to_try(paste: [[u8]], file: Original) -> List<List<u8>> {
  var found = margins.to_try(paste, file)
  found.push_unique("> ".bytes)
  found.sorted_by(margin => (margin.has('>'), margin.size))
}

// A line of the paste.
data Piece {
  text: List<u8>,  // without its spaces
  indent: Int,
  width: Int,
  has_trailing_blanks: Bool,
  marks: List<Size>,  // where `text` has a symbol that stood free, unless it's a line of the file
}

fn Piece.is_change_at(self, at: Size) -> Bool { @marks.has(at) and @text[at] != '(' }

fn Piece.new(line: [u8], file: Original) -> Piece {
  shown = file.ruler.visible(line)
  spaced = spaces(1) + shown
  found = if file.index.has(shown) { [] } else { free_marks(spaced, file.ruler) }
  Piece {
    text: without_spaces(shown),
    indent: indent_size(shown),
    width: file.ruler.width(shown),
    has_trailing_blanks: ends_in_blank(line),
    marks: found.map(((at, _)) => without_spaces(spaced[..at]).size),
  }
}

// A line outside the quotation counts as an empty one.
fn pieces_of(paste: [[u8]], margin: [u8], file: Original) -> List<Piece> {
  quoted = paste.map(line => if is_blank(margin) or line.starts_with(margin) { line } else { [] })
  margins.clean(quoted, margin, file.ruler).map(line => Piece.new(line, file))
}

// That's all that shows of a break in a row with no old text, once its trailing blanks are lost.
fn has_mark_below_blank(pieces: [Piece]) -> Bool {
  any at in 1..pieces.size {
    pieces[at - 1].text.is_empty() and pieces[at].is_change_at(0)
  }
}

// Returns both lines of each row that was rejoined, unless that's plainly a mistake: its left cell
// isn't the file's, or its tail starts past the gutter.
fn rejoined_lines(cut: [Row], pieces: [Piece], gutter: Gutter, file: Original) -> List<Int> {
  cut
    .filter(row => row.fold is not none and file.index.has_start(row.left))
    .filter(row => pieces[row.number].indent < gutter.mark_column)
    .flat_map(row => [row.number, row.last_number()])
}

// A row's lines in the paste, as far as its mark or the start of its right side.
data BrokenRow { first: Int, last: Int, is_change: Bool }

// None of them starts on one of the `explained` lines.
fn broken_rows(pieces: [Piece], explained: Set<Int>, file: Original) -> List<BrokenRow> {
  var found = List<BrokenRow>(), line = 1
  while line <= pieces.size {
    if not explained.has(line) and broken_row_from(line, pieces, file) is some(row) {
      found.push(row)
      line = row.last
    }

    line += 1
  }

  found
}

// Follows a line of the file from piece to piece, until a mark or its copy on the right comes next.
fn broken_row_from(first: Int, pieces: [Piece], file: Original) -> BrokenRow? {
  (head, below) = (pieces[first - 1], pieces[first..].first_items(max_pieces))
  if head.text.is_empty() {
    tail = try below.first()
    if not (head.has_trailing_blanks and tail.marks.has(0)) { return none }
    return BrokenRow { first, last: first + 1, is_change: tail.is_change_at(0) }
  }

  if head.marks.has(0) or not file.squeezed.has_start(head.text) { return none }
  var joined = copy head.text
  for offset, piece in below {
    (start, last) = (joined.size, first + offset + 1)
    joined.extend(piece.text)
    known = file.squeezed.known_start(joined).size
    if piece.marks.first_where(at => start + at <= known) is some(at) {
      return BrokenRow { first, last, is_change: piece.is_change_at(at) }
    }

    if known < joined.size {
      // The right side may start just as a clipped line goes on.
      is_unchanged = any at in start..=known { are_alike(joined[..at], joined[at..]) }
      return if is_unchanged { BrokenRow { first, last, is_change: false } } else { none }
    }
  }

  none
}

// Any symbol may be a change's mark, even if the start of its row wasn't found.
fn lines_to_list(pieces: [Piece], broken: [BrokenRow]) -> List<Int> {
  var listed = Set<Int>()
  for at, piece in pieces {
    if piece.marks.any(mark => piece.is_change_at(mark)) { listed.add(at + 1) }
  }

  for row in broken.filter(each => each.is_change) {
    for line in row.first..=row.last { listed.add(line) }
  }

  listed.keys().sorted()
}
