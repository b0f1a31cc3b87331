// Reads rows as pairs of an old line and a new one.
import ./columns { ends_in_blank, without_blanks, without_spaces }
import ./doubts { Doubt, Flaw }
import ./layout { are_alike }
import ./old_text { OldText }
import ./original { Original }
import ./rows { Mark, is_break }
import ./sides { Sides }
import ./wraps { Wrapping }

const rule_symbols = ascii_set("-=*_~ ")

pub data Pair {
  first_line: Int,  // in the paste
  last_line: Int,
  mark: Mark,
  before: OldText,
  after: List<u8>,     // the new line, as it was pasted
  row_width: Int = 0,  // of its first row, without any margin or padding
  is_rejoined: Bool = false,
  lost_indent: Bool = false,  // It was broken before its text, and the blanks there were inferred.
  // the new line's last piece, unless the paste shows that it ends there
  open_end: List<u8>? = none,
  doubts: List<Doubt> = [],
}

pub fn Pair.is_unchanged(self) -> Bool { @mark is :unmarked | :left_only }
pub fn Pair.has_old(self) -> Bool { @mark != :added }
pub fn Pair.has_new(self) -> Bool { @mark.has_new() }
pub fn Pair.has_doubt(self, flaw: Flaw) -> Bool { @doubts.any(doubt => doubt.flaw == flaw) }

// Returns the pair that each group of rows shows, or none if it isn't a row of the comparison.
pub fn read_groups(wrapping: Wrapping, sides: Sides, file: Original) -> List<Pair?> {
  List.filled_by(wrapping.groups.size, at => pair_of(wrapping, at, sides, file))
}

fn pair_of(wrapping: Wrapping, at: Int, sides: Sides, file: Original) -> Pair? {
  // A new line is the right cells of its rows, in order, and nothing more.
  claim if result is some(pair) and pair.has_new() {
    without_blanks(pair.after)
      == wrapping.groups[at].rows.flat_map(row => without_blanks(row.right))
  }

  ruler = file.ruler
  group = wrapping.groups[at]
  line = group.rows[0].number
  mark = try group.rows[0].mark
  left = group.left_pieces()
  right = group.right_pieces(ruler)
  if mark == :unmarked and not show_same_line(left, right, sides, file) { return none }

  // A rule or an ellipsis may be repeated on each side.
  is_ornament =
    (is_break(left[0]) or is_rule(left[0])) and not file.could_show(left[0], sides.left_width)
  if mark == :unmarked and left.size == 1 and is_ornament { return none }
  var pair = Pair {
    first_line: line,
    last_line: group.last_row().last_number(),
    mark,
    before: OldText.of_pieces(left, ruler, sides.left_width),
    after: sides.new_text(group.rows[0]),
    row_width: sides.row_width(group.rows[0], ruler),
  }

  if not pair.has_new() { return pair }
  if group.rows[0].fold is some(fold) {
    pair.is_rejoined = true
    pair.lost_indent = fold.is_in_indent and (fold.lost_gap or not fold.is_sure)
    if fold.lost_gap { pair.doubts.push(Doubt { line, flaw: :lost_gap }) }
    if not fold.is_sure { pair.doubts.push(Doubt { line, flaw: :unclear_wrap }) }
  }

  if right.size > 1 {
    rejoined = wrapping.right.join(right, wrapping.words)
    pair.after = rejoined.text
    pair.is_rejoined = true
    if right[0].is_empty() and not (rejoined.is_sure and wrapping.right.breaking == :at_edge) {
      pair.lost_indent = true
    }

    // Where other lines are clipped, a piece that starts like an added row may be one that slipped.
    may_be_row = not wrapping.never_clips and right[1..].any(piece => piece.trim().starts_with(">"))
    if may_be_row or not rejoined.is_sure { pair.doubts.push(Doubt { line, flaw: :unclear_wrap }) }
  }

  // The row may have been broken just where the rest reads as the old line's end.
  if right.size == 1 and left.size == 2 and (wrapping.is_folded or ends_in_blank(pair.after)) {
    pair.doubts.push(Doubt { line, flaw: :may_go_on })
  }

  if wrapping.may_be_misgrouped(at, sides) { pair.doubts.push(Doubt { line, flaw: :unclear_wrap }) }
  match wrapping.ending_of(at, sides) {
    :shown => {}
    :not_shown => pair.open_end = sides.new_text(group.rows[right.size - 1])
    :unclear => pair.doubts.push(Doubt { line, flaw: :unclear_wrap })
  }

  pair
}

fn is_rule(cell: [u8]) -> Bool { cell.size >= 3 and cell.all(byte => rule_symbols.has(byte)) }

// Whether two sides' pieces are one line, but for how each side wrapped or clipped it.
fn show_same_line(left: [List<u8>], right: [List<u8>], sides: Sides, file: Original) -> Bool {
  if left == right { return true }
  if not are_alike(left[0], right[0]) { return false }
  whole_left = left.flatten()
  whole_right = right.flatten()
  if without_spaces(whole_left) == without_spaces(whole_right) { return true }

  // What stands below a right cell may be a row that slipped, unless the file's line goes on so.
  if right.size > 1 and not file.squeezed.has_start(without_spaces(whole_right)) { return false }
  (left is [cell] and OldText.new(cell, file.ruler, sides.left_width).fits(whole_right))
    or (right is [cell] and OldText.new(cell, file.ruler, sides.right_width).fits(whole_left))
}
