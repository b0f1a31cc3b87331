// Finds how a paste is laid out. Code can have the gutter's symbols anywhere, so several layouts
// are tried, and the one that explains the most text, as lines of the original file, is chosen.
import ./columns {
  Counting, Ruler, TabSize, blanks, indent_size, is_blank, usual_tab_size, without_blanks,
}
import ./doubts { Flaw }
import ./margins
import ./old_text { without_ellipsis }
import ./original { Original }
import ./plain_diff
import ./rows { Gutter, Row }
import ./shifts { UnchangedRow }

pub const common_tab_sizes: List<TabSize> = [8, 4, 2]  // The earliest wins a tie.
const gutters_to_try = 6
const votes_for_known_left = 8

// Whether it's known where the right side starts, and so how far the new lines are indented.
pub table Indentation | flaw: Flaw? {
  known               | none
  unmeasured          | :unclear_indent  // The rows leave several columns possible.
  shifted             | :shifted         // They show one, but may have moved by a tab stop.
}

pub data Layout { margin: List<u8> = [], ruler: Ruler, gutter: Gutter, indentation: Indentation }

pub fn Layout.cut(self, paste: [List<u8>]) -> List<Row> {
  claim result.size == paste.size
  claim every at, row in result {
    row.number == at + 1
      and row.fold is none
      and without_blanks(paste[at]).ends_with(without_blanks(row.right))
  }

  List.filled_by(paste.size, at => rows.cut(paste[at], at + 1, @ruler, @gutter))
}

// Once tabs are expanded to 4 columns, an unchanged row's right side can start a stop before a
// marked row's. Taking as much off the left for a margin brings it back in line, which then proves
// nothing.
pub fn Layout.may_have_false_margin(self) -> Bool {
  not @margin.is_empty()
    and (@ruler.width(@margin) + @gutter.right_column) % shifts.screen_stop_spacing == 0
    and @gutter.mark_column != plain_diff.mark_column
}

// Returns none if no line of the paste has a mark in what could be a gutter.
pub fn find(paste: [[u8]], file: Original, tab_size: TabSize?) -> Layout? {
  var best: Scored? = none, seen = copy file
  for ruler in rulers_to_try(paste, file, tab_size) {
    seen.set_ruler(ruler)
    for margin in margins.to_try(paste, seen) { try_gutters(edit best, paste, margin, seen) }
  }

  best?.layout
}

// Returns the best layout that has this margin, and the file's ruler.
pub fn find_with(paste: [[u8]], margin: [u8], file: Original) -> Layout? {
  var best: Scored? = none
  try_gutters(edit best, paste, margin, file)
  best?.layout
}

// `known_size` is how much of all the lines, rows or not, starts a line of the file.
data Scored { layout: Layout, score: Int, known_size: Int }

fn try_gutters(edit best: Scored?, paste: [[u8]], margin: [u8], file: Original) {
  ruler = file.ruler
  lines = margins.clean(paste, margin, ruler)
  known_size = lines.sum(line => file.index.known_start(ruler.expand(line)).trim().size)
  for mark_column in likely_mark_columns(lines, file) {
    layout = with_marks_at(mark_column, lines, margin, file)
    inside = layout.cut(lines).filter(row => paste[row.number - 1].starts_with(margin))
    var score = inside.sum(row => explained_size(row, file, layout.gutter))

    // Marks that are nearer to the row's start than to its right side are most likely code.
    if layout.gutter.side_width() < 1 { score = score.ceil_div(2) }
    scored = Scored { layout, score, known_size }
    is_better = match best {
      some(held) => scored.beats(held, inside.any(row => row.has_tabs))
      none => score > 0
    }

    if is_better { best = scored }
  }
}

fn Scored.beats(self, other: Scored, has_tabs: Bool) -> Bool {
  (ruler, other_ruler) = (@layout.ruler, other.layout.ruler)
  if @score != other.score { return @score > other.score }
  if has_tabs {
    return ruler != other_ruler and is_plainer(@layout, other.layout)
  }

  // Rows that are out of line don't score, but they may be all that shows the tab size.
  ruler.tab_size != other_ruler.tab_size and @known_size > other.known_size
}

// Whether the rows would be those of a plain `diff -y`, where the other ruler has them wider. The
// other tab size stands if `diff` could have used it, which never has a mark at a stop of 8.
fn is_plainer(layout: Layout, other: Layout) -> Bool {
  (size, other_size) = (layout.ruler.tab_size, other.ruler.tab_size)
  plain = if size == usual_tab_size {
    plain_diff.mark_column
  } else {
    plain_diff.small_tabs_mark_column
  }

  layout.gutter.mark_column == plain
    and other.gutter.mark_column > plain
    and (size == other_size or other.gutter.mark_column % other_size == 0)
}

// Stands in for the layout of a paste that has no gutter, and so no rows.
pub fn placeholder() -> Layout {
  gutter = Gutter { mark_column: 1, right_column: 3 }
  Layout { ruler: Ruler {}, gutter, indentation: :unmeasured }
}

fn rulers_to_try(paste: [[u8]], file: Original, tab_size: TabSize?) -> List<Ruler> {
  has_tabs = file.has_tabs() or paste.any(line => line.has('\t'))
  sizes: List<TabSize> = match tab_size {
    some(size) => [size]
    none => if has_tabs { common_tab_sizes } else { [common_tab_sizes[0]] }
  }

  is_ascii = paste.all(line => line.is_ascii())
  countings = Counting.all.filter(counting => counting == :by_width or not is_ascii)
  sizes.flat_map(size => countings.map(counting => Ruler { tab_size: size, counting }))
}

// A symbol that stands free votes for its column if what's before it starts a line of the file. It
// votes weakly if it only follows a gap, so that a change is found even if its old line isn't. One
// that the file's line has too is most likely code, so it only puts its column at the end of the
// list.
fn likely_mark_columns(paste: [List<u8>], file: Original) -> List<Int> {
  var votes = Map<Int, Int>()
  for line in paste {
    shown = file.ruler.visible(line)
    if repeats_itself(shown) { continue }
    for (at, column) in free_marks(shown, file.ruler) {
      left = shown[..at].trim_end_chars(blanks)
      if not left.is_empty() and file.index.has_start(shown[..at + 1]) {
        _ = votes.get_or_insert(column, 0)
      } else if left.is_empty() or file.index.has_start(without_ellipsis(left)) {
        votes.get_or_insert(column, 0) += votes_for_known_left
      } else if at - left.size > 1 {
        votes.increment(column)
      }
    }
  }

  copy by_votes(votes).first_items(gutters_to_try)
}

// Whether the line is some text, a gap and that text again. All of its symbols are then code.
fn repeats_itself(shown: [u8]) -> Bool {
  text = shown.trim_start_chars(blanks)
  half = text[..text.size / 2].trim_end_chars(blanks)
  gap = text[half.size..text.size - half.size]
  gap.size >= 3 and is_blank(gap) and text.ends_with(half)
}

// Returns the offset and the column of each gutter symbol that has no text touching it.
pub fn free_marks(shown: [u8], ruler: Ruler) -> List<(Size, Int)> {
  var found = List<(Size, Int)>(), measured = 0, column = 0
  for at in 1..shown.size {
    is_free = shown[at - 1] == ' ' and is_blank(shown[at + 1..].first_items(1))
    if is_free and shown[at] != ' ' and rows.mark_of(shown[at]) is not none {
      column += ruler.width(shown[measured..at])
      measured = at
      found.push((at, column))
    }
  }

  found
}

// Works out where the right side starts. An unchanged row shows that exactly, as the distance
// between its two copies of a line. One that isn't in the file may have lost its indentation.
fn with_marks_at(mark_column: Int, paste: [List<u8>], margin: [u8], file: Original) -> Layout {
  ruler = file.ruler
  nearest = mark_column + 2
  narrow = Layout {
    ruler,
    gutter: Gutter { mark_column, right_column: nearest },
    indentation: :unmeasured,
  }

  cut = narrow.cut(paste).filter(row => not is_blank(row.right))
  var votes = Map<Int, Int>(), unchanged = List<UnchangedRow>()
  for row in cut {
    if row.mark == :unmarked
        and file.index.has_start(without_ellipsis(row.left))
        and are_alike(row.left.trim(), right_text(row, narrow).trim()) {
      distance = text_column(row, narrow) - indent_size(row.left)
      if distance < nearest { continue }
      votes.increment(distance)
      unchanged.push(UnchangedRow { width: ruler.width(row.left), right_column: distance })
    }
  }

  marked = cut.filter(row => row.mark != :unmarked)
  (right_column, is_measured) = match by_votes(votes).first() {
    some(column) => (column, true)
    none => right_column_from_marked(marked, narrow)
  }

  gutter = Gutter { mark_column, right_column }
  indentation: Indentation = if not is_measured {
    :unmeasured
  } else if shifts.is_suspected(marked, unchanged, gutter, paste, ruler.width(margin), ruler) {
    :shifted
  } else {
    :known
  }

  Layout { margin, ruler, gutter, indentation }
}

// With no unchanged row to go by, the right side starts where `diff` would start it: two or three
// columns after the mark, or at a tab stop. Returns the column, and whether it's the only one left.
fn right_column_from_marked(marked: [Row], narrow: Layout) -> (Int, Bool) {
  nearest = narrow.gutter.right_column
  tab_stop = narrow.ruler.next_tab_stop(nearest - 1)
  usual = Set.of([nearest, nearest + 1, tab_stop]).keys().sorted()
  possible = usual.filter(column => marked.all(row => column <= text_column(row, narrow)))
  if marked.any(row => row.has_tabs) and possible.has(tab_stop) { return (tab_stop, true) }
  keeping_indent = possible.filter(column => marked.any(row => {
    not row.left.is_empty() and column + indent_size(row.left) == text_column(row, narrow)
  }))

  if keeping_indent is [column] { return (column, true) }
  (possible[possible.size - 1], possible.size == 1)
}

fn right_text(row: Row, layout: Layout) -> List<u8> {
  layout.ruler.from_column(row.shown, layout.gutter.right_column)
}

// The column of the paste where the right cell's text starts.
fn text_column(row: Row, layout: Layout) -> Int {
  layout.gutter.right_column + indent_size(right_text(row, layout))
}

// Whether two cells could show the same line, in columns that differ in width. A lone symbol beside
// a longer line is a mark that's out of line, even if that line starts with it.
pub fn are_alike(left: [u8], right: [u8]) -> Bool {
  if left != right and right.trim() is [symbol] and rows.mark_of(symbol) is not none {
    return false
  }

  not left.is_empty()
    and not right.is_empty()
    and (left.starts_with(right) or right.starts_with(left))
}

// Scores a row by how many of its bytes, apart from spaces, are accounted for if it's read this
// way. A left cell counts once for starting a line of the file, and again if it stops where it
// should. A changed line that keeps its indentation settles a tie between two ways of counting.
fn explained_size(row: Row, file: Original, gutter: Gutter) -> Int {
  mark = row.mark else return 0

  // It may be a line of the file by itself, such as the tail of a broken row.
  if mark != :unmarked and file.index.has_start(row.shown.trim_end_chars(blanks)) { return 1 }
  left_size = row.left.count(byte => byte != ' ')
  var known_size = 0
  if file.index.has_start(without_ellipsis(row.left)) { known_size += left_size }
  if file.could_show(row.left, gutter.side_width()) { known_size += left_size }
  right = file.ruler.visible(row.right)
  keeps_indent = mark == :changed and left_size > 0 and indent_size(right) == indent_size(row.left)
  if mark != :unmarked { return known_size + 1 + Int(keeps_indent) }
  if not are_alike(row.left, right) { return 0 }
  known_size + min(left_size, right.count(byte => byte != ' '))
}

// Returns the columns with the most votes first, and of those that tie, the one furthest right.
fn by_votes(votes: Map<Int, Int>) -> List<Int> {
  votes.entry_list().sorted_by(entry => (-entry.value, -entry.key)).map(entry => entry.key)
}
