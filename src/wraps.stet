// Gathers the rows that show one line, where a side wrapped its lines instead of clipping them.
import ./columns { Ruler, ends_in_blank, is_blank, spaces, without_blanks, without_spaces }
import ./joints { Wrapper, would_overflow }
import ./original { Index, Original }
import ./rows { Mark, Row }
import ./sides { Sides }
import ./spills { Spills }

// A row, and the rows that continue it.
pub data Group { rows: [Row] } where not rows.is_empty()

pub fn Group.last_row(self) -> read Row { @rows[@rows.size - 1] }

pub data Wrapping {
  groups: List<Group>,
  right: Wrapper,
  words: Set<List<u8>>,  // of the file
  wraps: Bool,           // Some line surely does.
  is_folded: Bool,       // Some row was broken in two as a whole, and has been rejoined.
  never_clips: Bool,     // Some line wraps, and none of the file's is cut off.
  marks_once: Bool,      // A row that continues a change has no mark, so each mark starts a line.
}

pub fn gather(cut: [Row], sides: Sides, file: Original) -> Wrapping {
  spans = left_spans(cut, sides, file)
  repeats_marks =
    List.filled_by(cut.size, at => spans[at] > 1 and cut[at + 1].mark == :changed).has(true)
  spills = Spills.new(file, sides.left_width)
  var groups = List<Group>(), start = 0
  while start < cut.size {
    text_end = right_end(cut, start, start + spans[start], repeats_marks, sides, file)
    end = text_end + spills.count(cut[start..text_end], cut[text_end..], file)
    groups.push(Group { rows: cut[start..end] })
    start = end
  }

  wrapped = groups.filter(group => group.rows.size > 1)
  wraps = wrapped.any(group => group.surely_wraps(sides, file.ruler))
  Wrapping {
    right: right_wrapper(wrapped, sides, file),
    words: if wrapped.is_empty() { Set() } else { file.words() },
    wraps,
    is_folded: cut.any(row => row.fold is not none),
    never_clips: wraps and not groups.any(group => group.is_cut_off(sides, file)),
    marks_once: wrapped.any(group => group.is_marked_once(file.ruler)),
    groups,
  }
}

// A tool that marks each piece also leaves one unmarked if it's the same on both sides.
fn Group.is_marked_once(self, ruler: Ruler) -> Bool {
  @rows[0].mark is some(:changed | :added)
    and @rows[1..].any(row => row.mark == :unmarked and row.left != ruler.visible(row.right))
}

// Text on the right side alone, below a line that had room for it, is no sign of wrapping.
fn Group.surely_wraps(self, sides: Sides, ruler: Ruler) -> Bool {
  @left_pieces().size > 1
    or (@right_pieces(ruler) is [first, second, ..]
      and would_overflow(first, second, sides.right_width, ruler))
}

// Whether a side shows only the start of a line of the file.
fn Group.is_cut_off(self, sides: Sides, file: Original) -> Bool {
  left = @left_pieces()
  if left is [cell] {
    return file.ruler.width(cell) >= sides.left_width - 1 and file.index.has_only_start(cell)
  }

  @rows[0].mark == :unmarked and @right_pieces(file.ruler).size == 1
}

// Returns how many rows, from each one on, spell out one long line of the file on their left sides.
fn left_spans(cut: [Row], sides: Sides, file: Original) -> List<Int> {
  long = file.shown.filter(line => file.ruler.width(line) > sides.left_width)
  index = Index.new(long.map(line => without_spaces(line)))
  spans = List.filled_by(cut.size, at => left_span(cut[at..], index, sides, file))

  // A clipped line may end in just what the next line is, such as a bracket. So it takes a piece
  // that's no line of its own to show that the paste wraps.
  wraps = any at in 0..cut.size {
    spans[at] > 1 and not file.could_show(cut[at + 1].left, sides.left_width)
  }

  if wraps { spans } else { List.filled(cut.size, 1) }
}

fn left_span(cut: [Row], long_lines: Index, sides: Sides, file: Original) -> Int {
  first = cut[0]
  if not starts_line(cut, sides, file) { return 1 }
  var spelled = without_spaces(first.left), span = 1
  for at in 1..cut.size {
    row = cut[at]
    if not can_continue(first.mark, row) { break }
    if at == 1 and file.index.has(first.left) and file.index.has(row.left) { break }
    spelled.append(without_spaces(row.left))
    if not long_lines.has_start(spelled) { break }
    if not row.left.is_empty() and long_lines.has(spelled) { span = at + 1 }
  }

  span
}

// An empty left cell starts a wrapped line only if that line's indentation fills the whole row.
fn starts_line(cut: [Row], sides: Sides, file: Original) -> Bool {
  [first, next, ..] = cut else return false
  if not first.left.is_empty() { return file.index.has_start(first.left) }
  first.mark is some(mark)
    and mark != :added
    and not file.index.has_start(next.left)
    and file.index.has_start(spaces(sides.left_width) + next.left)
}

// Some tools mark only a line's first row, and others mark each by the sides that it has text on.
fn can_continue(mark: Mark?, row: Row) -> Bool {
  match mark {
    some(:removed | :left_only) =>
      row.mark == mark or (row.mark == :unmarked and is_blank(row.right))
    some(:changed) => row.mark is some(:unmarked | :changed | :removed)
    else => row.mark == :unmarked
  }
}

// Returns where the group ends, once it has the rows that go on only on the right side.
fn right_end(
  cut: [Row],
  start: Int,
  left_end: Int,
  repeats_marks: Bool,
  sides: Sides,
  file: Original,
) -> Int {
  first = cut[start]
  if first.mark is none | some(:removed | :left_only) { return left_end }
  if cut[start..left_end].all(row => is_blank(row.shown)) { return left_end }
  var end = left_end
  for at in left_end..cut.size {
    row = cut[at]
    if row.mark is none or not row.left.is_empty() { break }
    if is_blank(row.shown) { continue }  // A wide gap can fill a whole row.
    is_repeat = repeats_marks
      and first.mark == :changed
      and row.mark == :changed
      and at == end
      and would_overflow(
        file.ruler.visible(cut[at - 1].right),
        row.right,
        sides.right_width,
        file.ruler,
      )
    if row.mark != :unmarked and not is_repeat { break }
    end = at + 1
  }

  end
}

// The file shows how the left side was broken, and the right side is taken to be broken alike.
fn right_wrapper(wrapped: [Group], sides: Sides, file: Original) -> Wrapper {
  samples = wrapped.map(group => group.left_pieces()).filter(pieces => pieces.size > 1)
  breaking = joints.learn(samples, sides.left_width, file.ruler, text => file.index.has(text))

  // `right_width` errs on the narrow side, which would lose a space that fell on the edge.
  width = if sides.is_right_narrower {
    sides.right_width
  } else {
    max(sides.left_width, sides.right_width)
  }

  wrapper = Wrapper { breaking, width, ruler: file.ruler }
  breaks_early = wrapped.any(group => {
    pieces = group.right_pieces(file.ruler)
    any at in 1..pieces.size { wrapper.breaks_early(pieces[at - 1], pieces[at]) }
  })

  if breaking == :unknown and breaks_early {
    Wrapper { ..wrapper, breaking: :at_spaces }
  } else {
    wrapper
  }
}

// Each side has at least one piece, and no blank one after its last text.
pub fn Group.left_pieces(self) -> List<List<u8>> { without_blank_end(@rows.map(row => row.left)) }

pub fn Group.right_pieces(self, ruler: Ruler) -> List<List<u8>> {
  claim result.flat_map(piece => without_blanks(piece))
    == @rows.flat_map(row => without_blanks(row.right))
  claim result.size >= 1 and without_blanks(result[0]) == without_blanks(@rows[0].right)

  pieces = @rows.map(row => ruler.visible(row.right))
  proof flat_map_same(
    pieces,
    piece => without_blanks(piece),
    @rows,
    row => without_blanks(row.right),
  )
  without_blank_end(pieces)
}

fn without_blank_end(take pieces: List<List<u8>>) -> List<List<u8>> {
  claim result.flat_map(piece => without_blanks(piece))
    == (old pieces).flat_map(piece => without_blanks(piece))

  pieces.truncate((pieces.find_last_where(piece => not piece.is_empty()) else 0) + 1)
  pieces
}

// Whether the next row shows that a group's new line goes no further.
pub type Ending =
  | shown
  | not_shown  // The line may have been clipped, or the paste may stop short.
  | unclear    // The next row could be a new line of its own, or more of this one.

pub fn Wrapping.ending_of(self, at: Int, sides: Sides) -> Ending {
  next = (@groups.get(at + 1) else return :not_shown).rows[0]
  group = @groups[at]
  pieces = group.right_pieces(@right.ruler)
  if pieces.size == group.rows.size and @may_wrap_into(sides.new_text(group.last_row()), next) {
    return :unclear
  }

  if not @never_clips or next.mark is none or pieces[pieces.size - 1].ends_with("…") {
    return :not_shown
  }

  is_right_only = next.mark is some(:changed | :added) and next.left.is_empty()
  if @marks_once or not is_right_only or is_blank(next.right) { :shown } else { :not_shown }
}

// Where each piece has a mark, the next row's new text may be more of this cell's line, whatever
// old line stands beside it. `fold -s` leaves a blank at a break, and needs a column for it.
fn Wrapping.may_wrap_into(self, cell: [u8], next: Row) -> Bool {
  shows_break = ends_in_blank(cell) and @right.ruler.width(cell) < @right.width
  next.mark is some(mark)
    and mark.has_new()
    and not @marks_once
    and (@wraps or shows_break)
    and would_overflow(cell, next.right, @right.width - 1, @right.ruler)
}

// Whether a group may be only a part of a new line, or have parts of two. If the files were wrapped
// before they were compared, the marks go by pieces and not by lines.
pub fn Wrapping.may_be_misgrouped(self, at: Int, sides: Sides) -> Bool {
  rows = @groups[at].rows
  continues_unchanged = @groups.get(at - 1) is some(above)
    and above.rows[0].mark == :unmarked
    and @is_full(above.last_row(), sides)
    and @may_wrap_into(sides.new_text(above.last_row()), rows[0])
  continues_unchanged or any below in 1..rows.size {
    rows[below].mark != :unmarked
      and not is_blank(rows[below].right)
      and not @could_wrap(rows[below - 1], sides)
  }
}

fn Wrapping.is_full(self, row: Row, sides: Sides) -> Bool {
  @right.ruler.width(sides.new_text(row)) >= @right.width
}

fn Wrapping.could_wrap(self, row: Row, sides: Sides) -> Bool {
  @is_full(row, sides)
    or ends_in_blank(sides.new_text(row))
    or (@right.breaking == :at_spaces and not sides.keeps_trailing_blanks)
}
