// Lays out generated changes in two columns, as a simple tool would, and expects the program to
// find its way back. Nothing here calls the program's own code to make the paste or the answer.
import tasks
import ./pastes { Row, added, changed, kept, new_file, old_file, removed, text_of }
import ./runs { run, try_run }

table Word | text: Str {
  name     | "total"
  long     | "a_rather_long_name"
  bar      | "|"
  less     | "<"
  greater  | ">"
  slash    | "/"
  bracket  | "("
}

data Line { is_indented: Bool, words: List<Word> } where words.size <= 6
type Step = keep(Line) | change(Line, Line) | remove(Line) | add(Line)
type Width = Int where 24 <= it <= 48
type Style = clips | wraps

// The label makes each line unique, so that the passage fits in only one place.
fn Line.text(self, label: Str) -> Text {
  indent = if @is_indented { "\t" } else { "" }
  "{indent}{label}" + @words.map(word => " {word.text}").join("")
}

// The first rows show the file's tabs, and how the tool breaks and marks a line that's too long.
fn rows_of(steps: [Step], width: Width) -> List<Row> {
  var rows: List<Row> = [changed("\t{"w".repeat(width - 11)} split", "short"), kept("\tstart")]
  for at, step in steps {
    rows.push(match step {
      :keep(line) => kept(line.text("k{at}."))
      :change(from, to) => changed(from.text("c{at}."), to.text("n{at}."))
      :remove(line) => removed(line.text("r{at}."))
      :add(line) => added(line.text("a{at}."))
    })
  }

  rows + [kept("end")]
}

fn shown(text: Text?) -> Text { (text else "").replace("\t", "        ") }

fn piece(text: Str, number: Int, width: Width) -> Text {
  text[min(number * width, text.size)..min((number + 1) * width, text.size)]
}

fn laid_out(rows: [Row], style: Style, width: Width, margin: Str) -> Text {
  var paste = ""
  for row in rows {
    (left, right) = (shown(row.before), shown(row.after))
    count = if style == :clips { 1 } else { max(left.size, right.size).ceil_div(width) }
    for number in 0..count {
      mark = if number == 0 { row.mark } else { " " }
      line = "{piece(left, number, width).pad_end(width)} {mark} {piece(right, number, width)}"
      paste.add("{margin}{line.trim_end()}\n")
    }
  }

  paste
}

// Returns the file as the patch leaves it, and how many changes were held back.
fn recovered(contents: Str, paste: [u8]) -> (Text, Int)? {
  try_run(contents, paste).map(outcome => (outcome.patched, outcome.listed.count("held back: ")))
}

// How many columns the row has, if its sides are clipped.
fn row_width(row: Row, width: Width) -> Int { laid_out([row], :clips, width, "").size - 1 }

// What `recovered` should return, if a change is held back just when a new line of it nears the
// edge. If no row is wrapped or broken, that may also be the edge of a window.
fn expected_of(rows: [Row], style: Style, width: Width, is_broken: Bool = false) -> (Text, Int) {
  at_window_edge = rows.filter(row => {
    not is_broken
      and row.after is not none
      and row_width(row, width) >= 78
      and not rows.any(other => row_width(other, width) >= row_width(row, width) + 3)
  })

  var expected = List<Text>(), held_count = 0
  for chunk in rows.chunks_by(row => row.mark == " ") {
    is_held = style == :clips
      and chunk[0].mark != " "
      and chunk.any(row => shown(row.after).size >= width - 2 or at_window_edge.has(row))
    if is_held { held_count += 1 }
    expected.append(chunk.filter_map(row => if is_held { row.before } else { row.after }))
  }

  (text_of(expected), held_count)
}

// A paste counts as broken before the gutter if its broken rows are more than twice as many as its
// whole rows with old text. No change is then read (see the open question in NOTES.md). Here only a
// last piece "e" can look broken, since it starts `end`, if a mark or that line comes next.
fn seems_broken(rows: [Row], style: Style, width: Width) -> Bool {
  paste = laid_out(rows, style, width, "")
  lines = paste.lines().map(line => line.trim())

  // With that piece on both sides, it looks like a whole row.
  like_pieces = paste.lines().count(line => line.starts_with("{"e".pad_end(width)}   e"))
  var broken = 0, whole = rows.count(row => row.before is not none) + like_pieces
  for at in 1..lines.size {
    if lines[at - 1] != "e" { continue }
    is_last_row = at == lines.size - 1
    if is_last_row or lines[at].starts_with(">") { broken += 1 }
    if is_last_row { whole -= 1 }
  }

  broken > 2 * whole
}

test "a wrapped paste is read unless too many of its last pieces look like broken rows" {
  (width, ends_in_e) = (27, Line { is_indented: false, words: [:name, :long] })
  other = each(
    Step.keep(ends_in_e),
    :remove(ends_in_e),
    :change(ends_in_e, ends_in_e),
    :add(Line { is_indented: true, words: [] }),
  )
  steps = List.filled(each(3..=11), Step.add(ends_in_e))
  rows = rows_of(each(steps, steps + [other], [other] + steps), width)
  expect recovered(old_file(rows), laid_out(rows, :wraps, width, each("", "> ")))
    == if seems_broken(rows, :wraps, width) { (old_file(rows), 0) } else { (new_file(rows), 0) }
}

test "a change is recovered exactly, unless a new line of it nears the edge" (
  steps: List<Step>,
  width: Width,
  style: Style,
  is_quoted: Bool,
) {
  rows = rows_of(steps, width)
  contents = old_file(rows)
  found = recovered(contents, laid_out(rows, style, width, if is_quoted { "> " } else { "" }))
  expect found
    == if seems_broken(rows, style, width) {
      (contents, 0)
    } else {
      expected_of(rows, style, width)
    }
}

test "a file that has the passage twice is left alone" (
  steps: List<Step>,
  width: Width,
  style: Style,
) {
  rows = rows_of(steps, width)
  contents = old_file(rows).repeat(2)
  change_count = rows.chunks_by(row => row.mark == " ").count(chunk => chunk[0].mark != " ")
  held_count = if seems_broken(rows, style, width) { 0 } else { change_count }
  expect recovered(contents, laid_out(rows, style, width, "")) == (contents, held_count)
}

test "a damaged paste neither crashes nor hangs the program" (
  steps: List<Step>,
  style: Style,
  damage: List<(u16, u8?)>,
) {
  rows = rows_of(steps, 24)
  var paste = laid_out(rows, style, 24, "").into_bytes()
  for (position, byte) in damage.first_items(12) {
    at = Int(position) % paste.size
    if byte is some(other) { paste[at] = other } else { _ = paste.remove(at) }
  }

  contents = old_file(rows)
  _ = tasks.isolated(limits: tasks.Limits { cpu: :total(10s) }, () => recovered(contents, paste))
}

// What broke the rows in two, after they were clipped.
table Breaker | is_at_space: Bool | keeps_blanks: Bool {
  fold        | false             | true
  terminal    | false             | false
  flowed_mail | true              | true
  mail        | true              | false
}

type GapSize = Int where 1 <= it <= 12

fn with_wide_gaps(rows: [Row], size: GapSize) -> List<Row> {
  rows.map(row => Row {
    ..row,
    after: row.after.map(text => if row.mark == " " {
      text
    } else {
      text.replace(" ", " ".repeat(size))
    }),
  })
}

// An unchanged row that's broken at any column. With one long word, it shows how.
fn long_row(width: Width) -> Row { kept("long. {"w".repeat(width)}") }

fn clipped_and_broken(rows: [Row], width: Width, breaker: Breaker, column: Int) -> Text {
  var lines = List<Text>()
  for row in rows {
    (left, right) = (piece(shown(row.before), 0, width), piece(shown(row.after), 0, width))
    line = "{left.pad_end(width)} {row.mark} {if breaker.keeps_blanks { right } else { right.trim_end() }}"
    if line.size <= column {
      lines.push(line)
      continue
    }

    at = if breaker.is_at_space and line[..column].find_last(' ') is some(space) {
      space + 1
    } else {
      column
    }

    lines.push(if breaker.keeps_blanks { line[..at] } else { line[..at].trim_end() })
    lines.push(if breaker == :mail { line[at..].trim_start() } else { line[at..] })
  }

  text_of(lines)
}

test "breaking the rows changes nothing, if their blanks are kept" (
  steps: List<Step>,
  width: Width,
  gap: GapSize,
  lost_columns: u8,
) {
  rows = [long_row(width)] + with_wide_gaps(rows_of(steps, width), gap)

  // Each line's first word stays on its row.
  column = 2 * width + 2 - Int(lost_columns) % (width - 14)
  paste = clipped_and_broken(rows, width, each(Breaker.fold, :flowed_mail), column)
  expect recovered(old_file(rows), paste) == expected_of(rows, :clips, width, is_broken: true)
}

// Such a line leaves no sign that it went on, once its trailing blanks are lost (see README.md).
fn is_cut_in_gap(row: Row, width: Width) -> Bool {
  piece(shown(row.after), 0, width).ends_with("   ")
}

// If what was broken off is just what the left side lacks, the paste is that of a wrapped old line.
fn looks_wrapped(row: Row, width: Width, breaker: Breaker, column: Int) -> Bool {
  paste = clipped_and_broken([row], width, breaker, column)
  [first, tail] = paste.lines() else return false
  row.mark == "|"
    and not first.ends_with(" ")
    and not tail.is_blank()
    and "{first[..width]}{tail}".replace(" ", "") == shown(row.before).replace(" ", "")
}

fn words_of(line: Str) -> Text { line.words().list().join(" ") }

test "however the rows are broken, a change is recovered whole or is listed" (
  steps: List<Step>,
  width: Width,
  gap: GapSize,
  lost_columns: u8,
  has_long_row: Bool,
  has_last_row: Bool,
) {
  breaker = each(Breaker.all)
  var rows = with_wide_gaps(rows_of(steps, width), gap)
  if has_long_row { rows.insert(0, long_row(width)) }
  if not has_last_row { _ = rows.pop() }
  if not breaker.keeps_blanks { rows.retain(row => not is_cut_in_gap(row, width)) }
  column = 2 * width + 2 - Int(lost_columns) % width
  if not has_long_row {
    rows.retain(row => not looks_wrapped(row, width, breaker, column))
  }

  (is_complete, listed) =
    expect_whole_or_listed(rows, clipped_and_broken(rows, width, breaker, column))
  expect not (is_complete and listed.contains("held back: "))
}

// Blanks apart, each change has to be made in full or not at all, and then the list can't be empty.
// Returns whether all of them were made, and the list.
fn expect_whole_or_listed(rows: [Row], paste: Str) -> (Bool, Text) {
  outcome = run(old_file(rows), paste)
  found = outcome.patched.lines().map(line => words_of(line))
  var expected = List<Text>(), is_complete = true
  for chunk in rows.chunks_by(row => row.mark == " ") {
    before = chunk.filter_map(row => row.before).map(line => words_of(line))
    after = chunk.filter_map(row => row.after).map(line => words_of(line))
    is_made = if after.is_empty() { not found.has(before[0]) } else { found.has(after[0]) }
    expected.append(if is_made { after } else { before })
    if not is_made { is_complete = false }
  }

  expect found == expected
  expect is_complete or not outcome.is_complete
  (is_complete, outcome.listed)
}

// What may take a row's mark out of the gutter.
type Slip = trimmed | squeezed | shifted | mark_touches | folded | mailed

// `column` is before the mark.
fn slipped(line: Str, slip: Slip, width: Width, column: Int) -> Text {
  gap = line.first_bytes(width + 1).bytes.find_last_where(byte => byte != ' ') else -1
  match slip {
    :trimmed => line.trim_start()
    :squeezed => words_of(line)
    :shifted => " ".repeat(column) + line
    :mark_touches => line.first_bytes(width + 2) + line[min(width + 3, line.size)..]
    :folded => "{line.first_bytes(column)}\n{line[min(column, line.size)..]}"
    :mailed => "{line[..gap + 1]}\n{line[gap + 1..].trim_start()}".trim_start_chars("\n")
  }
}

test "a change whose row slipped is recovered whole or is listed" (
  steps: List<Step>,
  last: Step,
  width: Width,
  slip: Slip,
  position: u8,
  column: u8,
) {
  rows = rows_of(steps.list() + [last], width) + [kept("after")]
  var lines = laid_out(rows, :clips, width, "").lines().map(line => "{line}")

  // The first row stays, so that the paste has a gutter.
  at = 1 + Int(position) % (rows.size - 1)
  line = slipped(lines[at], slip, width, 1 + Int(column) % width)

  // If only its right side moved, it's a true row of another comparison.
  if line.starts_with(lines[at].first_bytes(width + 3)) { return }
  lines[at] = line
  _ = expect_whole_or_listed(rows, text_of(lines))
}

// Pads each side as diff does, with tabs, and then turns each tab into four spaces.
fn with_short_tabs(row: Row, width: Width) -> Text {
  left = piece(shown(row.before), 0, width)
  right_column = (width + 3).round_up(8)
  tabs = "    ".repeat(right_column / 8 - left.size / 8 - 1)
  middle = if row.mark == " " { "    " } else { "      {row.mark}    " }
  "{left}{tabs}{middle}{piece(shown(row.after), 0, width)}".trim_end()
}

// If every row is broken sooner, its blanks look just like a margin and a blank row.
const min_fold_column = 9

test "no line is made up or moved when all of the rows slipped" (
  steps: List<Step>,
  width: Width,
  column: u8,
  blank_position: u8,
) {
  var rows = rows_of(steps, width)
  rows.insert(Int(blank_position) % rows.size, kept(""))
  lines = match each(some(Slip.folded), some(:mailed), none) {
    some(slip) => laid_out(rows, :clips, width, "").lines().map(line => if line.is_empty() {
      ""
    } else {
      slipped(line, slip, width, min_fold_column + Int(column) % (width + 1 - min_fold_column))
    })
    none => rows.map(row => with_short_tabs(row, width))
  }

  (contents, paste) = (old_file(rows), text_of(lines))
  (patched, _) = recovered(contents, paste) else return
  expect patched.lines().all(line => rows.any(row => row.before == line or row.after == line))
  _ = expect_whole_or_listed(rows, paste)
}

// Wraps a line as `fold` does, or `fold -s`.
fn folded(line: Str, width: Width, is_at_space: Bool) -> List<Text> {
  var pieces = List<Text>(), rest = line
  while rest.size > width {
    at = if is_at_space and rest[..width].find_last(' ') is some(space) { space + 1 } else { width }
    pieces.push(rest[..at])
    rest = rest[at..]
  }

  pieces + [rest]
}

fn pieces_of(lines: [Text], width: Width, is_at_space: Bool) -> List<Text> {
  lines.flat_map(line => folded(shown(line), width, is_at_space))
}

test "a change is recovered whole or is listed if the files were wrapped first" (
  steps: List<Step>,
  width: Width,
  is_at_space: Bool,
) {
  var rows = [long_row(width)] + rows_of(steps, width)

  // Nothing tells a new line that ends with a full piece from one that goes on beside an old line.
  rows.retain(row => {
    row.mark == " " or folded(shown(row.after), width, is_at_space).last()?.size != width
  })

  var paste = ""
  for chunk in rows.chunks_by(row => row.mark == " ") {
    lefts = pieces_of(chunk.filter_map(row => row.before), width, is_at_space)
    rights = pieces_of(chunk.filter_map(row => row.after), width, is_at_space)
    for at in 0..max(lefts.size, rights.size) {
      mark = if at >= lefts.size {
        ">"
      } else if at >= rights.size {
        "<"
      } else if chunk[0].mark == " " {
        " "
      } else {
        "|"
      }

      paste.add("{(lefts.get(at) else "").pad_end(width)} {mark} {rights.get(at) else ""}\n")
    }
  }

  _ = expect_whole_or_listed(rows, paste)
}

// Fills in a sheet truthfully. `pasted` has each row's lines of the paste, and the rows start after
// `skipped` lines of the file.
fn filled_in(asked: Str, rows: [Row], pasted: [Text], skipped: Int = 0) -> Text {
  var filled: Text = asked, number = 1, line = skipped + 1
  for at, row in rows {
    filled = filled.replace("\nplace {number}=\n", "\nplace {number}={line}\n")
    filled = filled.replace("\nline {number}=\n", "\nline {number}={row.after else ""}\n")
    number += pasted[at].lines().size
    if row.before is not none { line += 1 }
  }

  filled
}

test "a sheet that's filled in truthfully recovers every change, in the copy that was meant" (
  steps: List<Step>,
  width: Width,
  style: Style,
  is_quoted: Bool,
) {
  rows = rows_of(steps, width)
  pasted = rows.map(row => laid_out([row], style, width, if is_quoted { "> " } else { "" }))
  before = old_file(rows)
  (above, below) = each(("", ""), (before[..], ""), ("", before[..]))
  (contents, paste) = ("{above}{before}{below}", pasted.join(""))
  asked = run(contents, paste).asked

  // Many wrapped lines with a symbol in one column can keep every row from being read. There's then
  // nothing to ask, and the tests above judge the reading.
  is_unread = asked.contains("# not read: ") and not asked.contains("# held back: ")
  after = new_file(rows)
  answered = run(contents, paste, filled_in(asked, rows, pasted, above.lines().size))
  expect (answered.patched, answered.asked)
    == if is_unread { (contents, asked) } else { ("{above}{after}{below}", "") }
}

test "however the rows are broken, true answers are taken, and nothing is asked twice" (
  steps: List<Step>,
  width: Width,
  gap: GapSize,
  lost_columns: u8,
) {
  breaker = each(Breaker.all)
  rows = [long_row(width)] + with_wide_gaps(rows_of(steps, width), gap)
  column = 2 * width + 2 - Int(lost_columns) % width
  pasted = rows.map(row => clipped_and_broken([row], width, breaker, column))
  (contents, paste) = (old_file(rows), pasted.join(""))
  asked = run(contents, paste).asked
  answered = run(contents, paste, filled_in(asked, rows, pasted))
  expect answered.asked.lines().all(line => line.starts_with("#"))
  if answered.asked.is_empty() {
    for line in filled_in(asked, rows, pasted).lines().filter(each => each.starts_with("line ")) {
      expect answered.patched.lines().any(each => each == line.cut('=').1)
    }
  }
}

test "a sheet that comes back unfilled changes nothing, however the paste was damaged" (
  steps: List<Step>,
  style: Style,
  damage: List<(u16, u8)>,
) {
  rows = rows_of(steps, 24)
  var paste = laid_out(rows, style, 24, "").into_bytes()
  for (position, byte) in damage.first_items(12) { paste[Int(position) % paste.size] = byte }
  contents = old_file(rows)
  first = try_run(contents, paste) else return
  expect try_run(contents, paste, first.asked) is some(second)
    and (second.patched, second.asked) == (first.patched, first.asked)
}
