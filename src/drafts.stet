// Writes out a change at its place in the file, and notes the doubts that only the place reveals.
import ./answers { Answers, takes_in_next }
import ./clipping { Neighbor }
import ./columns { without_blanks }
import ./comparison { Comparison }
import ./doubts { Doubt, Flaw, Note }
import ./original { ending, without_ending }
import ./pairs { Pair }
import ./passages { Change }
import ./patch { Edit }
import ./tabs

pub data Draft { replacement: Edit, doubts: List<Doubt>, notes: List<Note> }

// Blanks apart, the edit's text is the change's new lines, as they were answered or else pasted,
// each with a newline, and nothing else.
pub spec fn has_just_new_lines(
  made: Edit,
  change: Change,
  lines: [List<u8>],
  answers: Answers,
) -> Bool {
  is_written_with("\n", made, change, lines, answers)
    or is_written_with("\r\n", made, change, lines, answers)
}

// The line above gets a newline if it lacks one, and only the file's last line may be left without.
spec fn is_written_with(
  newline: [u8],
  made: Edit,
  change: Change,
  lines: [List<u8>],
  answers: Answers,
) -> Bool {
  is_unended = lines.get(made.start - 1) is some(above) and not above.ends_with("\n")
  expected = (if is_unended { newline } else { [] }) + new_lines_of(change.pairs, newline, answers)
  written = without_blanks(made.text)
  written == expected or (made.end == lines.size and written + newline == expected)
}

spec fn new_lines_of(run: [Pair], newline: [u8], answers: Answers) -> [u8] {
  run.flat_map(pair => if pair.mark == :removed {
    []
  } else {
    without_blanks(answers.lines.get(pair.first_line) else pair.after) + newline
  })
}

pub fn write(change: Change, start: Size, comparison: Comparison, answers: Answers) -> Draft {
  claim result.replacement.start == start
    and result.replacement.end == start + change.removed().size
  claim has_just_new_lines(result.replacement, change, comparison.file.lines, answers)

  file = comparison.file
  end = start + change.old_lines().size
  newline = newline_near(file.lines, start)
  neighbors = comparison.edge.neighbors_of(start, end, file)
  last_new = change.pairs.find_last_where(pair => pair.has_new())
  var text = List<u8>(), doubts = List<Doubt>(), notes = List<Note>(), next_old = start
  var added = List<List<u8>>()

  // Lines can't be added after a last line until it has a newline.
  if start > 0 and ending(file.lines[start - 1]).is_empty() { text.extend(newline) }
  spec opening = without_blanks(text)
  for at, pair in change.pairs {
    invariant without_blanks(text) == opening + new_lines_of(change.pairs[..at], newline, answers)
      or (last_new is some(last)
        and last < at
        and end == file.lines.size
        and without_blanks(text) + newline
          == opening + new_lines_of(change.pairs[..at], newline, answers))

    if pair.has_old() { next_old += 1 }
    if not pair.has_new() { continue }
    answer = answers.lines.get(pair.first_line)
    line = answer else new_line(pair, next_old - 1, comparison)
    replaced = if pair.mark == :changed { some(file.lines[next_old - 1][..]) } else { none }
    ends_file = at == last_new and end == file.lines.size
    flaws = flaws_of(pair, line, replaced, neighbors, comparison)
    doubts.append(flaws.map(flaw => Doubt { line: pair.first_line, flaw }))
    if pair.mark == :loses_newline and not ends_file {
      doubts.push(Doubt { line: pair.first_line, flaw: :misplaced_end })
    }

    if answer is not none {
      notes.push(Note { line: pair.first_line, inference: :answered })
      if takes_in_next(line, pair, change.pairs[at + 1..]) {
        doubts.push(Doubt { line: pair.first_line, flaw: :takes_in_next })
      }
    } else {
      if line != pair.after { notes.push(Note { line: pair.first_line, inference: :tabs }) }
      if pair.is_rejoined {
        notes.push(Note { line: pair.first_line, inference: :rejoined })
      }
    }

    lacks_newline =
      pair.mark == :loses_newline or (replaced is some(exact) and ending(exact).is_empty())
    added.push(file.ruler.visible(line))
    text.extend(line)
    if not (ends_file and lacks_newline) { text.extend(newline) }
  }

  loose = change.pairs.filter(pair => comparison.loose_lines.has(pair.first_line))
  doubts.append(loose.map(pair => Doubt { line: pair.first_line, flaw: :may_be_apart }))
  if comparison.left_side.finds_unshown_copy(added, change, start, file.shown) {
    doubts.push(Doubt { line: change.first_line(), flaw: :already_there })
  }

  Draft { replacement: Edit { start, end, text }, doubts, notes }
}

// `near` is the file's line that the new one replaces or follows.
fn new_line(pair: Pair, near: Int, comparison: Comparison) -> List<u8> {
  claim without_blanks(result) == without_blanks(pair.after)

  if comparison.sides.keeps_tabs and not pair.is_rejoined { return pair.after }
  tabs.restore(pair.after, comparison.file.lines, near, pair.has_old(), comparison.file.ruler)
}

fn flaws_of(
  pair: Pair,
  line: [u8],
  replaced: [u8]?,
  neighbors: Set<Neighbor>,
  comparison: Comparison,
) -> List<Flaw> {
  ruler = comparison.file.ruler
  var flaws = List<Flaw>()
  flaws.extend(clipping.flaws_in_gap(pair, line, comparison.edge, neighbors, ruler))

  if replaced is some(exact) {
    old_line = without_ending(exact)

    // If both sides show the same start of a longer line, the change is somewhere in the rest.
    is_past_edge = pair.before.wrapped.is_empty()
      and ruler.visible(line) == pair.before.shown
      and ruler.visible(old_line) != pair.before.shown
    if is_past_edge or line == old_line { flaws.push(:invisible) }
  }

  flaws
}

// A paste doesn't keep line endings, so new lines take the file's.
fn newline_near(lines: [List<u8>], start: Size) -> List<u8> {
  claim result == "\n".bytes or result == "\r\n".bytes

  nearest = lines.first_items(start + 1).last_where(line => not ending(line).is_empty())
  if nearest is some(line) { ending(line) } else { "\n".bytes }
}
