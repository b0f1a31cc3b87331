// Removes generated lines that start or end in ways which a reading of the paste could mistake.
import ./pastes { Diff, Row, changed, kept, new_file, old_file, removed, text_of }
import ./runs { run }

table Start | text: Str {
  tag       | "<"
  quote     | ">"
  cell      | "|"
  bracket   | "("
  word      | "a"
}

type Length = Int where 0 <= it <= 40
data Line { start: Start, length: Length, is_ascii: Bool }
type Lines = List<Line> where 1 <= it.size <= 6

fn Line.text(self, label: Int) -> Text {
  "{@start.text}{label}" + (if @is_ascii { "x" } else { "я" }).repeat(@length)
}

test "every line that's marked to go is removed, whatever it starts with" (lines: Lines) {
  gone = List.filled_by(lines.size, at => removed(lines[at].text(at)))
  rows = [kept("<ul>")] + gone + [kept("</ul>")]
  paste = Diff { tab_size: each(8, 4, 2) }.paste(each(gone, rows))
  outcome = run(old_file(rows), paste)
  expect outcome.patched == new_file(rows) and outcome.is_complete
}

const width = 20

// Wraps each side at its edge, marks a line's first row, and drops the blanks that end a row.
fn wrapped(rows: [Row]) -> Text {
  var paste = List<Text>()
  for row in rows {
    (left, right) = (row.before else "", row.after else "")
    for at in 0..max(max(left.size, right.size), 1).ceil_div(width) {
      mark = if at == 0 { row.mark } else { " " }
      paste.push("{piece(left, at).pad_end(width)} {mark} {piece(right, at)}".trim_end())
    }
  }

  text_of(paste)
}

fn piece(line: Str, at: Int) -> Str { line[min(at * width, line.size)..].first_bytes(width) }

type Fate = stays | goes | changes
data Padded { fate: Fate, length: Length, blank_count: Length, has_blank_line_below: Bool }
type PaddedLines = List<Padded> where it.size <= 6

test "a wrapped change is made whole, however many blanks its old lines end in" (
  lines: PaddedLines,
) {
  // The first row shows that the paste wraps, and that it marks each line once.
  var rows: List<Row> = [changed("the_first_line_is_long_enough_to_wrap", "short")]
  for at, line in lines {
    text = "old{at}" + "x".repeat(line.length) + " ".repeat(line.blank_count)
    rows.push(match line.fate {
      :stays => kept(text)
      :goes => removed(text)
      :changes => changed(text, "new{at}")
    })

    if line.has_blank_line_below { rows.push(kept("")) }
  }

  rows.push(kept("end"))
  outcome = run(old_file(rows), wrapped(rows))
  expect outcome.patched == new_file(rows) and outcome.is_complete
}

test "no part of a change is made if a blank row in it can't be explained" {
  blanks = " ".repeat(width + 1)
  middle: List<Row> = each([changed("b", "B{blanks}")], [removed("b"), removed(blanks)])
  rows = [kept("the_first_line_is_long_enough_to_wrap"), removed("a")] + middle + [removed("c")]
  outcome = run(old_file(rows), wrapped(rows))
  expect outcome.patched == old_file(rows) and not outcome.is_complete
}
