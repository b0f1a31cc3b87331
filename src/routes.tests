// Sends generated comparisons by each route. A line may be held back, but never altered.
import ./pastes { Diff, Route, Row, added, changed, expanded, kept, new_file, old_file }
import ./runs { run, try_run }

type Depth = Int where 0 <= it <= 3
type Length = Int where 0 <= it <= 30
data Line { depth: Depth, length: Length }

// The label keeps a line from having a twin.
fn Line.text(self, label: Str, level: Str) -> Text {
  level.repeat(@depth) + label + "x".repeat(@length)
}

// Returns each line's indentation in levels, and its text. A tab is one level, and so are the
// spaces that a screen shows for it.
fn levels_of(contents: Str, spaces_per_level: Int) -> List<(Int, Text)> {
  expanded(contents, spaces_per_level)
    .lines()
    .map(line => { (line.size - line.trim_start().size, "{line.trim()}") })
}

test "a new line goes in with its own indentation, or is listed" (
  above: Line,
  replaced: Line?,
  line: Line,
  below: Line?,
  has_tabs: Bool,
) {
  (route, level) = (each(Route.all), if has_tabs { "\t" } else { "    " })
  after = line.text("new", level)
  var rows: List<Row> = [
    kept(above.text("above", level)),
    replaced.map(before => changed(before.text("old", level), after)) else added(after),
  ]
  if below is some(last) { rows.push(kept(last.text("below", level))) }
  outcome = run(old_file(rows), route.deliver(Diff {}.paste(rows)))
  is_made = levels_of(outcome.patched, route.tab_size else 8)
    == levels_of(new_file(rows), route.tab_size else 8)
  expect is_made or (outcome.patched == old_file(rows) and not outcome.is_complete)
}

type LongLength = Int where 0 <= it <= 70
data LongLine { depth: Depth, length: LongLength, has_comment: Bool }

fn LongLine.text(self, label: Str) -> Text {
  "\t".repeat(@depth) + label + "x".repeat(@length) + if @has_comment { "\t// why" } else { "" }
}

fn squeezed(text: Str) -> Text { text.replace(" ", "").replace("\t", "") }

// Runs the paste with each place that's asked for answered, as the line after the first.
fn expect_whole_or_listed(rows: [Row], paste: Str) {
  asked = run(old_file(rows), paste).asked.lines().filter(line => line.starts_with("place "))
  outcome = run(old_file(rows), paste, asked.map(question => "{question}2\n").join(""))
  expect squeezed(outcome.patched) == squeezed(new_file(rows))
    or (outcome.patched == old_file(rows) and not outcome.is_complete)
}

test "a new line goes in whole, or is listed" (
  above: LongLine,
  replaced: LongLine,
  line: LongLine,
) {
  // Once a paste is expanded, only the file can show that there were tabs (see README.md).
  before = LongLine {
    ..replaced,
    depth: max(replaced.depth, min(line.depth, 1)),
    has_comment: replaced.has_comment or line.has_comment,
  }

  rows = [kept(above.text("above")), changed(before.text("old"), line.text("new"))]
  route = each(Route.all)
  paste = route.deliver(Diff {}.paste(rows[each(0, 1)..]))

  // These routes can leave no marked row in line with the rest, and then there's no patch at all.
  if route is :indented_and_shown | :quoted_and_shown and try_run(old_file(rows), paste) is none {
    return
  }

  expect_whole_or_listed(rows, paste)
}

test "so it does from a comparison with smaller tabs" (above: LongLine, line: LongLine) {
  rows = [kept(above.text("above")), changed("old", line.text("new"))]
  expect_whole_or_listed(rows, Diff { tab_size: each(4, 2) }.paste(rows[each(0, 1)..]))
}

test "so it does if no old text shows the paste's margin" (line: LongLine, is_added: Bool) {
  row = if is_added { added(line.text("new")) } else { changed("", line.text("new")) }
  paste = Diff { width: each(130, 80, 200) }.paste([row])
  expect_whole_or_listed([kept("above"), row], each(Route.all).deliver(paste))
}

test "a whole comparison of an empty file loses only the lines that reach its edge" (
  length: LongLength,
) {
  (width, last_stop) = each((130, 56), (80, 32))
  rows = [added("n".repeat(length + 1))]
  expect run("", Diff { width }.paste(rows)).is_complete == (length + 1 < last_stop)
}
