// Writes out a change at its place in the file, and notes the doubts that only the place reveals.
import ./comparison { Comparison }
import ./doubts { Doubt, Note }
import ./original { ending, without_ending }
import ./passages { Change }
import ./patch { Edit }
import ./tabs

const neighbor_count = 3  // on each side of a change

pub data Draft { replacement: Edit, doubts: List<Doubt>, notes: List<Note> }

pub fn write(change: Change, start: Size, comparison: Comparison) -> Draft {
  file = comparison.file
  end = start + change.old_lines().size
  newline = newline_near(file.lines, start)
  neighbors = file.shown[..start].last_items(neighbor_count).list()
    + file.shown[start..].first_items(end - start + neighbor_count)
  last_new = change.pairs.find_last_where(pair => pair.has_new())
  var text = List<u8>(), doubts = List<Doubt>(), notes = List<Note>(), next_old = start

  // Lines can't be added after a last line until it has a newline.
  if start > 0 and ending(file.lines[start - 1]).is_empty() { text.extend(newline) }
  for at, pair in change.pairs {
    beside = if pair.has_old() { some(file.lines[next_old][..]) } else { none }
    if pair.has_old() { next_old += 1 }
    if not pair.has_new() { continue }
    line = if comparison.sides.keeps_tabs and not pair.is_rejoined {
      pair.after
    } else {
      tabs.restore(pair.after, file.lines, next_old - 1, file.ruler)
    }

    if line != pair.after { notes.push(Note { line: pair.first_line, inference: :tabs }) }
    if pair.is_rejoined {
      notes.push(Note { line: pair.first_line, inference: :rejoined })
    }

    if pair.open_end is not none
        and not comparison.sides.keeps_trailing_blanks
        and neighbors.any(neighbor => comparison.edge.may_hide_gap(line, neighbor, file.ruler)) {
      doubts.push(Doubt { line: pair.first_line, flaw: :clipped })
    }

    if pair.mark == :changed and beside is some(replaced) and without_ending(replaced) == line {
      doubts.push(Doubt { line: pair.first_line, flaw: :invisible })
    }

    ends_file = at == last_new and end == file.lines.size
    if pair.mark == :loses_newline and not ends_file {
      doubts.push(Doubt { line: pair.first_line, flaw: :misplaced_end })
    }

    lacks_newline = pair.mark == :loses_newline
      or (pair.mark == :changed and beside is some(replaced) and ending(replaced).is_empty())
    text.extend(line)
    if not (ends_file and lacks_newline) { text.extend(newline) }
  }

  Draft { replacement: Edit { start, end, text }, doubts, notes }
}

// A paste doesn't keep line endings, so new lines take the file's.
fn newline_near(lines: [List<u8>], start: Size) -> List<u8> {
  nearest = lines.first_items(start + 1).last_where(line => not ending(line).is_empty())
  if nearest is some(line) { ending(line) } else { "\n".bytes }
}
