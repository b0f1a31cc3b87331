// Puts tabs back into a new line that was pasted with spaces, the way that the file has them.
import ./columns { Ruler, blanks, indent_size, spaces, without_blanks }
import ./original { without_ending }

const indent_search_lines = 500  // on each side of the change
const gap_search_lines = 3

// A run of blanks that leads to text. `start` and `end` are columns.
data Gap { at: Size, text: [u8], start: Int, end: Int }

// `near` is the file's line that the new line replaces, or else the one that it follows.
pub fn restore(text: [u8], lines: [List<u8>], near: Int, replaces: Bool, ruler: Ruler) -> List<u8> {
  // Only the choice between tabs and spaces is inferred. The line still looks as it was pasted.
  tested claim ruler.expand(result) == ruler.expand(text)

  // Nothing but blanks is ever copied from the file.
  claim without_blanks(result) == without_blanks(text)

  var restored = List<u8>(), copied = 0
  for gap in gaps(text, ruler) {
    invariant without_blanks(restored) == without_blanks(text[..copied])

    restored.extend(text[copied..gap.at])
    restored.append(
      if gap.at == 0 {
        indent_like(gap, lines, near, ruler)
      } else if gap.text == " ".bytes {
        space_like(gap, if replaces { lines.get(near) } else { none }, ruler)
      } else {
        gap_like(gap, lines, near, ruler)
      }
    )
    copied = gap.at + gap.text.size
  }

  restored + text[copied..]
}

// Returns the text with as many tabs as could have made its gaps, apart from single spaces.
pub fn in_every_gap(text: [u8], ruler: Ruler) -> List<u8> {
  var tabbed = List<u8>(), copied = 0
  for gap in gaps(text, ruler).filter(each => each.text.size > 1) {
    tabbed.extend(text[copied..gap.at])
    tabbed.append(tabs_for(gap, ruler))
    copied = gap.at + gap.text.size
  }

  tabbed + text[copied..]
}

// Copies the nearest indentation of the same width, or else follows the nearest line that's deep
// enough to show whether the file uses tabs.
fn indent_like(gap: Gap, lines: [List<u8>], near: Int, ruler: Ruler) -> List<u8> {
  claim if without_blanks(gap.text).size == 0 { without_blanks(result).size == 0 }

  var uses_tabs: Bool? = none
  for step in 0..2 * indent_search_lines {
    line = lines.get(outward(near, step)) else continue
    indent = line[..indent_size(line)]
    if indent == without_ending(line) { continue }
    width = ruler.width(indent)
    if width == gap.end { return copy indent }
    if uses_tabs is none and width >= ruler.tab_size { uses_tabs = indent.has('\t') }
  }

  if uses_tabs == true { tabs_for(gap, ruler) } else { copy gap.text }
}

// A single space is most likely just that, and may be in a string. So it takes more than a neighbor
// to make it a tab: the replaced line must have one in that column, and no wider.
fn space_like(gap: Gap, replaced: [u8]?, ruler: Ruler) -> List<u8> {
  claim without_blanks(result).size == 0

  line = replaced else return spaces(1)
  after = ruler.seek(line, gap.end)
  is_tab = after.column == gap.end
    and line[..after.at].strip_suffix("\t") is some(before)
    and ruler.width(before) == gap.start
  if is_tab { tabs_for(gap, ruler) } else { spaces(1) }
}

// Copies a neighbor's gap in the same columns. Failing that, a gap that ends at a tab stop becomes
// tabs if a neighbor lines up its text that way.
fn gap_like(gap: Gap, lines: [List<u8>], near: Int, ruler: Ruler) -> List<u8> {
  claim if without_blanks(gap.text).size == 0 { without_blanks(result).size == 0 }

  for step in 0..2 * gap_search_lines {
    line = lines.get(outward(near, step)) else continue
    inner = gaps(without_ending(line), ruler).filter(model => model.at > 0)
    if inner.first_where(model => model.start == gap.start and model.end == gap.end) is some(same) {
      return copy same.text
    }

    is_tabbed = gap.end % ruler.tab_size == 0
      and inner.any(model => model.text.has('\t') and (model.end == gap.end or gap.text.size > 1))
    if is_tabbed { return tabs_for(gap, ruler) }
  }

  copy gap.text
}

// Visits `middle`, the line before it, the line after it, and so on.
fn outward(middle: Int, step: Int) -> Int {
  if step % 2 == 0 { middle + step / 2 } else { middle - (step + 1) / 2 }
}

fn tabs_for(gap: Gap, ruler: Ruler) -> List<u8> {
  claim without_blanks(result).size == 0

  var text = List<u8>(), column = gap.start
  while ruler.next_tab_stop(column) <= gap.end {
    text.push('\t')
    column = ruler.next_tab_stop(column)
  }

  text + spaces(gap.end - column)
}

fn gaps(line: [u8], ruler: Ruler) -> List<Gap> {
  claim every gap in result {
    appears_at(line, gap.text, gap.at) and without_blanks(gap.text).size == 0
  }

  var found = List<Gap>(), at = 0, column = 0
  while line[at..].find_in(blanks) is some(word_size) {
    gap_at = at + word_size
    start = ruler.column_after(line[at..gap_at], column)
    at = line.skip(gap_at, blanks)
    if at == line.size { break }
    column = ruler.column_after(line[gap_at..at], start)
    found.push(Gap { at: gap_at, text: line[gap_at..at], start, end: column })
  }

  found
}
