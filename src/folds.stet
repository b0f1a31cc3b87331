// Rejoins rows that were broken as a whole, by mail or by a narrow terminal, so that the end of the
// right side is on a line of its own. Such a tail looks like prose, so none is joined unless an
// unchanged row shows that the paste was broken, and how.
import ./columns { Ruler, is_blank, without_spaces }
import ./joints { Wrapper, would_overflow }
import ./layout { Layout }
import ./original { Original }
import ./rows { Fold, Row, is_break }

pub fn unfold(take cut: List<Row>, layout: Layout, file: Original) -> List<Row> {
  ruler = file.ruler
  proven = List.filled_by(cut.size, at => at).filter(at => is_completed_by_tail(cut[at..], ruler))
  if proven.is_empty() { return cut }
  width = cut.filter(row => row.mark is not none).map(row => ruler.width(row.shown)).max() else 0
  samples = proven.map(at => pieces_of(cut[at], cut[at + 1], ruler))
  lefts = Set.of(proven.map(at => cut[at].left))
  breaking = joints.learn(samples, width, ruler, text => {
    lefts.has(ruler.from_column(text, layout.gutter.right_column))
  })

  wrapper = Wrapper { breaking, width, ruler }
  words = file.words()
  var whole = List<Row>(), at = 0
  while at < cut.size {
    row = cut[at]
    if is_completed_by_tail(cut[at..], ruler) {
      whole.push(Row { ..row, right: row.left, fold: Fold { is_sure: true } })
      at += 2
    } else if has_tail(cut[at..], width, ruler) {
      whole.push(with_tail(cut[at..], wrapper, words, layout))
      at += 2
    } else {
      whole.push(row)
      at += 1
    }
  }

  whole
}

// Whether the first row is unchanged, and the next line is just what its right side lacks.
fn is_completed_by_tail(cut: [Row], ruler: Ruler) -> Bool {
  [row, tail, ..] = cut else return false
  right = ruler.visible(row.right)
  row.mark == :unmarked
    and not is_blank(tail.shown)
    and row.left.starts_with(right)
    and without_spaces(right + tail.shown) == without_spaces(row.left)
}

// Whether the first row has a new line that the next line could be the end of.
fn has_tail(cut: [Row], width: Int, ruler: Ruler) -> Bool {
  [row, tail, ..] = cut else return false
  row.mark is some(mark)
    and mark.has_new()
    and not is_row(cut[1..], ruler)
    and not is_blank(tail.shown)
    and not is_break(tail.shown)
    and would_overflow(row.shown, tail.shown, width, ruler)
}

fn is_row(cut: [Row], ruler: Ruler) -> Bool {
  [row, ..] = cut else return false
  (row.mark is some(mark) and (mark != :unmarked or not is_blank(row.right)))
    or is_completed_by_tail(cut, ruler)
}

fn with_tail(cut: [Row], wrapper: Wrapper, words: Set<List<u8>>, layout: Layout) -> Row {
  (row, ruler) = (cut[0], layout.ruler)
  rejoined = wrapper.join(pieces_of(row, cut[1], ruler), words)
  lost_indent = is_blank(row.right) and wrapper.breaking != :at_edge
  below = cut[2..]
  blank_count = below.find_where(next => not is_blank(next.shown)) else below.size
  could_be_prose = not is_row(below[blank_count..], ruler)

  // A tail's tabs were measured from the start of its own line.
  lost_tabs = cut[1].has_tabs and wrapper.width % ruler.tab_size != 0
  Row {
    ..row,
    right: ruler.from_column(rejoined.text, layout.gutter.right_column),
    fold: Fold { is_sure: rejoined.is_sure and not (lost_indent or could_be_prose or lost_tabs) },
  }
}

fn pieces_of(row: Row, tail: Row, ruler: Ruler) -> List<List<u8>> {
  [ruler.visible(row.shown), ruler.visible(tail.shown)]
}
