// Pastes parts of generated comparisons, whose files have few distinct lines. Passages then often
// fit in several places, or in the wrong one. The paste and the answers are made without the
// program.
import ./answers
import ./pastes { Row, added, changed, kept, removed, text_of }
import ./recover { Verdict }
import ./runs { Outcome, run }

// The last two look the same once they're clipped.
table Line | text: Str {
  first    | "first();"
  second   | "second();"
  close    | "}"
  blank    | ""
  long_yes | "a_long_call(with, yes);"
  long_no  | "a_long_call(with, no);"
}

type Step = keep(Line, Line) | change(Line) | remove(Line) | add
type Steps = List<Step> where it.size <= 40
type Context = Int where 1 <= it <= 5

const width = 16

// `place` is how many of the file's lines come before the row.
data Placed { place: Int, sides: Row }

fn Placed.is_marked(self) -> Bool { @sides.mark != " " }

// There's always a change, at any position.
fn rows_of(steps: Steps, position: u8) -> List<Placed> {
  var all_steps: List<Step> = copy steps, rows = List<Placed>()
  all_steps.insert(Int(position) % (steps.size + 1), :change(:first))
  for at, step in all_steps {
    place = rows.count(row => row.sides.before is not none)
    match step {
      :keep(one, other) => for offset, line in [one, other] {
        rows.push(Placed { place: place + offset, sides: kept(line.text) })
      }
      :change(line) => rows.push(Placed { place, sides: changed(line.text, "new{at}") })
      :remove(line) => rows.push(Placed { place, sides: removed(line.text) })
      :add => rows.push(Placed { place, sides: added("new{at}") })
    }
  }

  rows
}

fn old_lines(rows: [Placed]) -> List<Text> { rows.filter_map(row => row.sides.before) }

// Returns the runs of rows that are at most `context` rows from a marked one.
fn excerpts_of(rows: [Placed], context: Int) -> List<List<Placed>> {
  pasted = List.filled_by(rows.size, at => {
    near = rows[max(at - context, 0)..min(at + context + 1, rows.size)]
    if near.any(row => row.is_marked()) { some(rows[at]) } else { none }
  })

  pasted
    .split_where(row => row is none)
    .filter(part => not part.is_empty())
    .map(part => part.filter_map(row => row))
}

// Returns the row on each line of the paste, or none for a line between two excerpts.
fn parted(excerpts: [List<Placed>]) -> List<Placed?> {
  excerpts.flat_map(excerpt => excerpt.map(row => some(row)) + [none])
}

fn laid_out(row: Placed) -> Text {
  left = (row.sides.before else "").first_bytes(width).pad_end(width)
  "{left} {row.sides.mark} {(row.sides.after else "").first_bytes(width)}".trim_end()
}

fn run_on(file: [Text], paste: [Placed?], separator: Str, filled: Str = "") -> Outcome {
  run(
    text_of(file),
    text_of(paste.map(line => line.map(row => laid_out(row)) else separator)),
    filled,
  )
}

// Returns the file with just these rows' changes made.
fn with_changes(rows: [Placed], made: [Placed]) -> Text {
  text_of(rows.filter_map(row => if made.has(row) { row.sides.after } else { row.sides.before }))
}

fn rows_in(verdicts: [Verdict], paste: [Placed?]) -> List<Placed> {
  verdicts.flat_map(verdict => verdict.change.pairs.filter_map(pair => paste[pair.first_line - 1]))
}

fn shows(file: [Text], at: Int, line: Str) -> Bool {
  file.get(at) is some(actual) and actual.first_bytes(width) == line.first_bytes(width)
}

fn fits_of(lines: [Text], file: [Text]) -> List<Int> {
  var fits = List<Int>()
  for start in 0..file.size {
    if every at in 0..lines.size { shows(file, start + at, lines[at]) } { fits.push(start) }
  }

  fits
}

fn without_blank_ends(excerpt: [Placed]) -> List<Placed> {
  telling = List.filled_by(excerpt.size, at => at).filter(at => laid_out(excerpt[at]) != "")
  copy excerpt[telling[0]..telling[telling.size - 1] + 1]
}

test "each marked row is either changed at its own place or held back" (
  steps: Steps,
  position: u8,
  context: Context,
) {
  rows = rows_of(steps, position)
  paste = parted(each(excerpts_of(rows, context), excerpts_of(rows, 0), [
    rows.filter(row => row.is_marked()),
  ]))
  outcome = run_on(old_lines(rows), paste, "...")
  recovered = outcome.verdicts.filter(verdict => verdict.recovered() is not none)
  expect rows_in(outcome.verdicts, paste) == rows.filter(row => row.is_marked())
  expect outcome.patched == with_changes(rows, rows_in(recovered, paste))
  expect outcome.listed.count("held back: ") == outcome.verdicts.size - recovered.size
}

test "an excerpt is recovered if it fits once, and otherwise lists every fit" (
  steps: Steps,
  position: u8,
  context: Context,
  added_above: List<Line>,
  added_below: List<Line>,
) {
  rows = rows_of(steps, position)
  (above, below) = (added_above.map(line => "{line.text}"), added_below.map(line => "{line.text}"))
  file = above + old_lines(rows) + below

  // An excerpt with no unchanged row has rules of its own.
  excerpts = excerpts_of(rows, context)
    .map(excerpt => without_blank_ends(excerpt))
    .filter(excerpt => excerpt.any(row => not row.is_marked()))
  if excerpts.is_empty() { return }
  outcome = run_on(file, parted(excerpts), "...")

  var made = List<Placed>(), lists = List<Text>()
  for excerpt in excerpts {
    fits = fits_of(old_lines(excerpt), file)
    if fits.size == 1 {
      made.extend(excerpt)
      continue
    }

    for change in excerpt.chunks_by(row => row.is_marked()).filter(chunk => chunk[0].is_marked()) {
      places = fits.map(start => "f:{start + change[0].place - excerpt[0].place + 1}")
      lists.push("  its passage fits {fits.size} places: {places.join(", ")}")
    }
  }

  expect outcome.patched == text_of(above) + with_changes(rows, made) + text_of(below)
  expect outcome.listed.lines().filter(line => line.contains(" places: ")).join("\n")
    == lists.join("\n")
}

// How many lines of the passage fit without a break around a change, if it starts at the file's
// line `start`. It has `offset` of the passage's lines above it.
fn support(passage: [Text], offset: Int, file: [Text], start: Int) -> Int {
  var first = offset, end = offset
  while first > 0 and shows(file, start + first - 1 - offset, passage[first - 1]) { first -= 1 }
  while end < passage.size and shows(file, start + end - offset, passage[end]) { end += 1 }
  end - first
}

test "a change goes to its own place when only blank lines part the excerpts" (
  steps: Steps,
  position: u8,
  context: Context,
) {
  rows = rows_of(steps, position)
  (file, paste) = (old_lines(rows), parted(excerpts_of(rows, context)))

  // If the paste fits as one passage, it's also a true comparison of that place.
  blank = Placed { place: 0, sides: kept("") }
  whole = old_lines(without_blank_ends(paste.map(row => row else blank)))
  if paste.count(row => row is none) > 1 and not fits_of(whole, file).is_empty() { return }
  outcome = run_on(file, paste, "")
  recovered = outcome.verdicts.filter(verdict => verdict.recovered() is not none)
  expect outcome.patched == with_changes(rows, rows_in(recovered, paste))
}

table Drift | growth: Int {
  inserted  | 1
  edited    | 0
  deleted   | -1
}

test "in a file that has moved on, a change goes to its own place unless another fits better" (
  steps: Steps,
  position: u8,
  drift: Drift,
  drift_position: u8,
) {
  rows = rows_of(steps, position)
  var file = old_lines(rows)
  at = Int(drift_position) % file.size
  if drift != :inserted { _ = file.remove(at) }
  if drift != :deleted { file.insert(at, "later();") }
  passage = without_blank_ends(rows)
  for verdict in run_on(file, parted([passage]), "...").verdicts {
    made = verdict.recovered() else continue
    place = passage[verdict.change.first_line() - 1].place
    has_moved = place > at or (place == at and drift == :inserted)
    own = if has_moved { place + drift.growth } else { place }
    (lines, offset) = (old_lines(passage), place - passage[0].place)
    expect made.start == own
      or support(lines, offset, file, made.start) > support(lines, offset, file, own)
  }
}

test "a place is taken just if the excerpt fits there, and then all of it goes there" (
  steps: Steps,
  position: u8,
  context: Context,
  choice: u8,
) {
  rows = rows_of(steps, position)
  file = old_lines(rows) + old_lines(rows)
  excerpt = without_blank_ends(excerpts_of(rows, context)[0])
  if excerpt.all(row => row.is_marked()) { return }
  firsts = List.filled_by(excerpt.size, at => at).filter(at => {
    excerpt[at].is_marked() and (at == 0 or not excerpt[at - 1].is_marked())
  })

  first = firsts[Int(choice) % firsts.size]
  fits = fits_of(old_lines(excerpt), file)
  for fit in fits + [fits[0] - 1, fits[0] + 1, Int(choice) % (file.size + 2)] {
    filled = "place {first + 1}={fit + excerpt[first].place - excerpt[0].place + 1}"
    if not fits.has(fit) {
      expect run_on(file, parted([excerpt]), "...", filled) fails answers.Refused { .. }
      continue
    }

    // An unchanged line stays as the file has it, which may differ past the edge.
    made = excerpt.filter_map(row => if row.is_marked() {
      row.sides.after
    } else {
      file[fit + row.place - excerpt[0].place]
    })

    expect run_on(file, parted([excerpt]), "...", filled).patched
      == text_of(file[..fit]) + text_of(made) + text_of(file[fit + old_lines(excerpt).size..])
  }
}
