// Writes out a change at its place in the file, and notes the doubts that only the place reveals.
import ./answers { Answers, takes_in_next }
import ./clipping
import ./columns { Ruler, without_blanks }
import ./comparison { Comparison }
import ./doubts { Doubt, Note }
import ./original { ending, without_ending }
import ./pairs { Pair }
import ./passages { Change }
import ./patch { Edit }
import ./readings { Reading }
import ./tabs

pub data Draft { replacement: Edit, doubts: List<Doubt>, notes: List<Note> }

// Blanks apart, the edit's text is the change's new lines, as they were answered or else pasted,
// each with a newline, and nothing else.
pub spec fn has_just_new_lines(
  made: Edit,
  change: Change,
  lines: [List<u8>],
  answers: Answers,
) -> Bool {
  is_written_with("\n", made, change, lines, answers)
    or is_written_with("\r\n", made, change, lines, answers)
}

// The line above gets a newline if it lacks one, and only the file's last line may be left without.
spec fn is_written_with(
  newline: [u8],
  made: Edit,
  change: Change,
  lines: [List<u8>],
  answers: Answers,
) -> Bool {
  is_unended = lines.get(made.start - 1) is some(above) and not above.ends_with("\n")
  expected = (if is_unended { newline } else { [] }) + new_lines_of(change.pairs, newline, answers)
  written = without_blanks(made.text)
  written == expected or (made.end == lines.size and written + newline == expected)
}

spec fn new_lines_of(run: [Pair], newline: [u8], answers: Answers) -> [u8] {
  run.flat_map(pair => if pair.mark == :removed {
    []
  } else {
    without_blanks(answers.lines.get(pair.first_line) else pair.after) + newline
  })
}

pub fn write(change: Change, start: Size, comparison: Comparison, answers: Answers) -> Draft {
  claim result.replacement.start == start
    and result.replacement.end == start + change.removed().size
  claim has_just_new_lines(result.replacement, change, comparison.reading.file.lines, answers)

  (reading, lines) = (comparison.reading, comparison.reading.file.lines)
  end = start + change.old_lines().size
  added = new_lines(change, start, reading, answers)
  Draft {
    replacement: Edit { start, end, text: text_of(added, start, end, lines) },
    doubts: doubts_about_lines(added, start, end, reading)
      + doubts_about_place(added, change, start, comparison),
    notes: added.flat_map(line => notes_on(line)),
  }
}

// A line that the change adds.
data NewLine {
  text: List<u8>,  // as it goes into the patch, without a line ending
  is_answered: Bool,
  pair: read Pair,
  later: [Pair],    // the rest of the change
  replaced: [u8]?,  // the file's line, if the row is marked with a |
}

fn new_lines(change: Change, start: Size, reading: Reading, answers: Answers) -> List<NewLine> {
  claim every newline: List<u8> {
    lines_with(result, newline) == new_lines_of(change.pairs, newline, answers)
  }

  var added = List<NewLine>(), next_old = start
  for at, pair in change.pairs {
    invariant every newline: List<u8> {
      lines_with(added, newline) == new_lines_of(change.pairs[..at], newline, answers)
    }

    if pair.has_old() { next_old += 1 }
    if not pair.has_new() { continue }
    answer = answers.lines.get(pair.first_line)
    added.push(NewLine {
      text: answer else restored(pair, next_old - 1, reading),
      is_answered: answer is not none,
      pair,
      later: change.pairs[at + 1..],
      replaced: if pair.mark == :changed {
        some(reading.file.lines[next_old - 1][..])
      } else {
        none
      },
    })
  }

  added
}

spec fn lines_with(added: [NewLine], newline: [u8]) -> [u8] {
  added.flat_map(line => without_blanks(line.text) + newline)
}

// `near` is the file's line that the new one replaces or follows.
fn restored(pair: Pair, near: Int, reading: Reading) -> List<u8> {
  claim without_blanks(result) == without_blanks(pair.after)

  if reading.sides.keeps_tabs and not pair.is_rejoined { return pair.after }
  tabs.restore(pair.after, reading.file.lines, near, pair.has_old(), reading.file.ruler)
}

// Returns what replaces the file's `lines` from `start` to `end`.
fn text_of(added: [NewLine], start: Size, end: Int, lines: [List<u8>]) -> List<u8> {
  newline = newline_near(lines, start)
  var text = List<u8>()

  // Lines can't be added after a last line until it has a newline.
  if start > 0 and ending(lines[start - 1]).is_empty() { text.extend(newline) }
  spec opening = without_blanks(text)
  for at, line in added {
    invariant without_blanks(text) == opening + lines_with(added[..at], newline)
      or (at == added.size
        and end == lines.size
        and without_blanks(text) + newline == opening + lines_with(added, newline))

    text.extend(line.text)
    ends_file = at == added.size - 1 and end == lines.size
    if not (ends_file and line.lacks_newline()) { text.extend(newline) }
  }

  text
}

fn NewLine.lacks_newline(self) -> Bool {
  @pair.mark == :loses_newline or (@replaced is some(exact) and ending(exact).is_empty())
}

// A paste doesn't keep line endings, so new lines take the file's.
fn newline_near(lines: [List<u8>], start: Size) -> List<u8> {
  claim result == "\n".bytes or result == "\r\n".bytes

  nearest = lines.first_items(start + 1).last_where(line => not ending(line).is_empty())
  if nearest is some(line) { ending(line) } else { "\n".bytes }
}

fn doubts_about_lines(added: [NewLine], start: Size, end: Int, reading: Reading) -> List<Doubt> {
  (file, edge) = (reading.file, reading.edge)
  neighbors = edge.neighbors_of(start, end, file)
  var doubts = List<Doubt>()
  for at, line in added {
    pair = line.pair
    ends_file = at == added.size - 1 and end == file.lines.size
    var flaws = clipping.flaws_in_gap(pair, line.text, edge, neighbors, file.ruler)
    if line.shows_no_difference(file.ruler) { flaws.push(:invisible) }
    if pair.mark == :loses_newline and not ends_file { flaws.push(:misplaced_end) }
    if line.is_answered and takes_in_next(line.text, pair, line.later) {
      flaws.push(:takes_in_next)
    }

    doubts.append(flaws.map(flaw => Doubt { line: pair.first_line, flaw }))
  }

  doubts
}

fn NewLine.shows_no_difference(self, ruler: Ruler) -> Bool {
  old_line = without_ending(@replaced else return false)

  // If both sides show the same start of a longer line, the change is somewhere in the rest.
  is_past_edge = @pair.before.wrapped.is_empty()
    and ruler.visible(@text) == @pair.before.shown
    and ruler.visible(old_line) != @pair.before.shown
  is_past_edge or @text == old_line
}

// Another reading may put some of the rows elsewhere, or the file may already have the new lines.
fn doubts_about_place(
  added: [NewLine],
  change: Change,
  start: Size,
  comparison: Comparison,
) -> List<Doubt> {
  file = comparison.reading.file
  loose = change.pairs.filter(pair => comparison.rivals.loose_lines.has(pair.first_line))
  var doubts = loose.map(pair => Doubt { line: pair.first_line, flaw: :may_be_apart })
  visible = added.map(line => file.ruler.visible(line.text))
  if comparison.reading.left_side.finds_unshown_copy(visible, change, start, file.shown) {
    doubts.push(Doubt { line: change.first_line(), flaw: :already_there })
  }

  doubts
}

fn notes_on(added: NewLine) -> List<Note> {
  line = added.pair.first_line
  if added.is_answered { return [Note { line, inference: :answered }] }
  var notes = List<Note>()
  if added.text != added.pair.after { notes.push(Note { line, inference: :tabs }) }
  if added.pair.is_rejoined { notes.push(Note { line, inference: :rejoined }) }
  notes
}
