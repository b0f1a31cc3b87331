// Rejoins rows that were broken as a whole, by mail or by a narrow terminal, so that the end of the
// right side is on a line of its own. Such a tail looks like prose, so none is joined unless an
// unchanged row shows that the paste was broken, and how.
import ./columns {
  Ruler, blanks, ends_in_blank, indent_size, is_blank, spaces, without_blanks, without_spaces,
}
import ./joints { Rejoined, Wrapper, would_overflow }
import ./layout { Layout }
import ./original { Original }
import ./rows { Fold, Row, is_break }

// Cuts the paste into rows, with each broken one made whole.
pub fn unfold(paste: [List<u8>], layout: Layout, file: Original) -> List<Row> {
  // A marked row has the right cell of its own line of the paste, and all of the next if it's
  // broken.
  claim every row in result {
    if row.mark != :unmarked { is_as_pasted(row, layout.cut(paste), paste) }
  }

  ruler = file.ruler
  cut = layout.cut(paste)

  // The last pieces of a wrapped line can look like a broken row, but they start no line of the
  // file.
  proven = List.filled_by(cut.size, at => at).filter(at => {
    is_completed_by_tail(cut[at..], ruler) and file.index.has_start(cut[at].left)
  })

  if proven.is_empty() or could_be_repeats(proven.map(at => cut[at]), file) { return cut }
  width = cut.filter(row => row.mark is not none).map(row => ruler.width(row.shown)).max() else 0
  samples = proven.map(at => pieces_of(cut[at], cut[at + 1], ruler))
  lefts = Set.of(proven.map(at => cut[at].left))
  breaking = joints.learn(samples, width, ruler, text => {
    lefts.has(ruler.from_column(text, layout.gutter.right_column))
  })

  wrapper = Wrapper { breaking, width, ruler }
  words = file.words()
  drops_gaps =
    breaking == :at_spaces or proven.all(at => could_be_by_mail(cut[at], cut[at + 1], ruler))
  var whole = List<Row>(), at = 0
  while at < cut.size {
    invariant every each in whole {
      if each.mark != :unmarked { is_as_pasted(each, cut, paste) }
    }

    row = cut[at]
    lost_gap = drops_gaps and not ends_in_blank(row.shown)
    if is_completed_by_tail(cut[at..], ruler) {
      right = row.left + trailing_blanks(paste[at + 1])
      whole.push(Row { ..row, right, fold: Fold { lost_gap } })
      at += 2
    } else if has_tail(cut[at..], width, ruler) {
      joined = with_tail(cut[at..], paste[at + 1], wrapper, words, layout)
      whole.push(Row {
        ..row,
        right: joined.text,
        fold: Fold { is_sure: joined.is_sure, lost_gap, is_in_indent: is_blank(row.right) },
      })

      at += 2
    } else if cut.get(at + 1) is some(next) and is_blank_tail(row, next, width, layout) {
      whole.push(Row { ..row, right: row.right + paste[at + 1], fold: Fold {} })
      at += 2
    } else {
      whole.push(row)
      at += 1
    }
  }

  whole
}

spec fn is_as_pasted(row: Row, cut: [Row], paste: [List<u8>]) -> Bool {
  first = cut.get(row.number - 1) else return false
  if row.fold is none { return row.right == first.right }
  tail = paste.get(row.number) else return false
  without_blanks(row.right) == without_blanks(first.right) + without_blanks(tail)
}

// Whether the first row is unchanged, and the next line is just what its right side lacks.
fn is_completed_by_tail(cut: [Row], ruler: Ruler) -> Bool {
  [row, tail, ..] = cut else return false
  right = ruler.visible(row.right)
  row.mark == :unmarked
    and not is_blank(tail.shown)
    and not reaches_gutter(tail)
    and row.left.starts_with(right)
    and without_spaces(right + tail.shown) == without_spaces(row.left)
}

// Whether each of these rows and its tail could be two like lines of the file, whose right sides
// a window cut off.
fn could_be_repeats(heads: [Row], file: Original) -> Bool {
  if not heads.all(row => is_blank(row.right)) { return false }
  repeated = file.repeated_starts()
  heads.all(row => repeated.has_start(without_spaces(row.left)))
}

// Whether an unchanged row was broken as mail would: at a gap, which was dropped, or after a
// hyphen.
fn could_be_by_mail(row: Row, tail: Row, ruler: Ruler) -> Bool {
  right = ruler.visible(row.right)
  not ends_in_blank(row.shown)
    and indent_size(tail.shown) == 0
    and (right.is_empty() or right.ends_with("-") or row.left[right.size..].starts_with(" "))
}

// Whether the first row has a new line that the next line could be the end of.
fn has_tail(cut: [Row], width: Int, ruler: Ruler) -> Bool {
  [row, tail, ..] = cut else return false
  row.mark is some(mark)
    and mark.has_new()
    and (not is_row(cut[1..], ruler) or has_spare_line(cut[1..], ruler))
    and not is_blank(tail.shown)
    and not is_break(tail.shown)
    and would_overflow(row.shown, tail.shown, width, ruler)
}

// An unchanged row whose whole right side was moved looks like one line, twice. So in an odd number
// of such lines, the first is something else.
fn has_spare_line(cut: [Row], ruler: Ruler) -> Bool {
  var count = 1
  while count < cut.size and is_completed_by_tail(cut[count - 1..], ruler) { count += 1 }
  count > 1 and count % 2 == 1
}

// Whether the row is full, and the line below has only blanks, which had no room on it. A tool that
// pads a blank row takes it as far as the gutter.
pub fn is_blank_tail(row: Row, tail: Row, width: Int, layout: Layout) -> Bool {
  row_end = layout.ruler.width(row.shown)
  next_column = if tail.has_tabs { layout.ruler.next_tab_stop(row_end) } else { row_end + 1 }
  row.mark is not none
    and next_column > width
    and is_blank(tail.shown)
    and 0 < tail.shown.size < layout.gutter.mark_column
}

fn is_row(cut: [Row], ruler: Ruler) -> Bool {
  [row, ..] = cut else return false
  reaches_gutter(row) or is_completed_by_tail(cut, ruler)
}

// Whether the line has a mark or a right cell. A tail is too short for either.
fn reaches_gutter(row: Row) -> Bool {
  row.mark is some(mark) and (mark != :unmarked or not is_blank(row.right))
}

// Returns the first row's right cell, followed by `tail`, which is the paste's next line. Their
// tabs and trailing blanks are kept, since those may be the only sign that the new line was
// clipped.
fn with_tail(
  cut: [Row],
  tail: [u8],
  wrapper: Wrapper,
  words: Set<List<u8>>,
  layout: Layout,
) -> Rejoined {
  claim without_blanks(result.text) == without_blanks(cut[0].right) + without_blanks(tail)

  (row, ruler) = (cut[0], layout.ruler)
  lost_size = lost_spaces(row, cut[1], wrapper, words)
  row_end = ruler.width(row.shown)
  tail_column = row_end + (lost_size else 0)
  indent = indent_size(tail)
  gap = ruler.from_column(
    spaces(tail_column) + tail[..indent],
    max(row_end, layout.gutter.right_column),
  )

  lost_indent = is_blank(row.right) and wrapper.breaking != :at_edge
  below = cut[2..]
  blank_count = below.find_where(next => not is_blank(next.shown)) else below.size
  could_be_prose = not is_row(below[blank_count..], ruler)

  // A tail's tabs may have been measured from the start of its own line.
  lost_tabs = cut[1].has_tabs and tail_column % ruler.tab_size != 0
  Rejoined {
    text: row.right + gap + tail[indent..],
    is_sure: lost_size is not none and not (lost_indent or could_be_prose or lost_tabs),
  }
}

// Returns how many spaces were dropped where the row was broken, or none if that's unclear.
fn lost_spaces(row: Row, tail: Row, wrapper: Wrapper, words: Set<List<u8>>) -> Int? {
  if ends_in_blank(row.shown) { return 0 }
  gap = try wrapper.gap_between(row.shown, tail.shown, words)
  max(gap - indent_size(tail.shown), 0)
}

fn trailing_blanks(text: [u8]) -> [u8] { text[text.trim_end_chars(blanks).size..] }

fn pieces_of(row: Row, tail: Row, ruler: Ruler) -> List<List<u8>> {
  [ruler.visible(row.shown), ruler.visible(tail.shown)]
}
