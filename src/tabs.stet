// Puts tabs back into a new line that was pasted with spaces, the way that the file has them.
import ./columns { Ruler, blanks, indent_size, spaces }
import ./original { without_ending }

const indent_search_lines = 500  // on each side of the change
const gap_search_lines = 3

// A run of blanks that leads to text. `start` and `end` are columns.
data Gap { at: Size, text: [u8], start: Int, end: Int }

// `near` is the file's line that the new line replaces, or the one that it follows.
pub fn restore(text: [u8], lines: [List<u8>], near: Int, ruler: Ruler) -> List<u8> {
  // Only the choice between tabs and spaces is inferred. The line still looks as it was pasted.
  tested claim ruler.expand(result) == ruler.expand(text)

  var restored = List<u8>(), copied = 0
  for gap in gaps(text, ruler) {
    restored.extend(text[copied..gap.at])
    restored.append(
      if gap.at == 0 {
        indent_like(gap, lines, near, ruler)
      } else {
        gap_like(gap, lines, near, ruler)
      }
    )
    copied = gap.at + gap.text.size
  }

  restored + text[copied..]
}

// Copies the nearest indentation of the same width, or else follows the nearest line that's deep
// enough to show whether the file uses tabs.
fn indent_like(gap: Gap, lines: [List<u8>], near: Int, ruler: Ruler) -> List<u8> {
  var uses_tabs: Bool? = none
  for step in 0..2 * indent_search_lines {
    line = lines.get(outward(near, step)) else continue
    indent = line[..indent_size(line)]
    if indent == without_ending(line) { continue }
    width = ruler.width(indent)
    if width == gap.end { return copy indent }
    if uses_tabs is none and width >= ruler.tab_size { uses_tabs = indent.has('\t') }
  }

  if uses_tabs == true { tabs_for(gap, ruler) } else { copy gap.text }
}

// Copies a neighbor's gap in the same columns. Failing that, a gap that ends at a tab stop becomes
// tabs if a neighbor lines up its text that way.
fn gap_like(gap: Gap, lines: [List<u8>], near: Int, ruler: Ruler) -> List<u8> {
  for step in 0..2 * gap_search_lines {
    line = lines.get(outward(near, step)) else continue
    inner = gaps(without_ending(line), ruler).filter(model => model.at > 0)
    if inner.first_where(model => model.start == gap.start and model.end == gap.end) is some(same) {
      return copy same.text
    }

    is_tabbed = gap.end % ruler.tab_size == 0
      and inner.any(model => model.text.has('\t') and (model.end == gap.end or gap.text.size > 1))
    if is_tabbed { return tabs_for(gap, ruler) }
  }

  copy gap.text
}

// Visits `middle`, the line before it, the line after it, and so on.
fn outward(middle: Int, step: Int) -> Int {
  if step % 2 == 0 { middle + step / 2 } else { middle - (step + 1) / 2 }
}

fn tabs_for(gap: Gap, ruler: Ruler) -> List<u8> {
  var text = List<u8>(), column = gap.start
  while ruler.next_tab_stop(column) <= gap.end {
    text.push('\t')
    column = ruler.next_tab_stop(column)
  }

  text + spaces(gap.end - column)
}

fn gaps(line: [u8], ruler: Ruler) -> List<Gap> {
  var found = List<Gap>(), at = 0, column = 0
  for run in line.trim_end_chars(blanks).chunks_by(byte => blanks.has(byte)) {
    end = ruler.column_after(run, column)
    if blanks.has(run[0]) { found.push(Gap { at, text: run, start: column, end }) }
    at += run.size
    column = end
  }

  found
}
