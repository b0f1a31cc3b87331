// Sends generated comparisons by each route. A line may be held back, but never altered.
import ./pastes { Diff, Route, Row, added, changed, expanded, kept, new_file, old_file, run }

type Depth = Int where 0 <= it <= 3
type Length = Int where 0 <= it <= 30
data Line { depth: Depth, length: Length }

// The label keeps a line from having a twin.
fn Line.text(self, label: Str, level: Str) -> Text {
  level.repeat(@depth) + label + "x".repeat(@length)
}

// Returns each line's indentation in levels, and its text. A tab is one level, and so are the
// spaces that a screen shows for it.
fn levels_of(contents: Str, spaces_per_level: Int) -> List<(Int, Text)> {
  expanded(contents, spaces_per_level)
    .lines()
    .map(line => { (line.size - line.trim_start().size, "{line.trim()}") })
}

test "a new line goes in with its own indentation, or is listed" (
  above: Line,
  replaced: Line?,
  line: Line,
  below: Line?,
  has_tabs: Bool,
) {
  (route, level) = (each(Route.all), if has_tabs { "\t" } else { "    " })
  after = line.text("new", level)
  var rows: List<Row> = [
    kept(above.text("above", level)),
    replaced.map(before => changed(before.text("old", level), after)) else added(after),
  ]
  if below is some(last) { rows.push(kept(last.text("below", level))) }
  outcome = run(old_file(rows), route.deliver(Diff {}.paste(rows)))
  is_made = levels_of(outcome.patched, route.tab_size else 8)
    == levels_of(new_file(rows), route.tab_size else 8)
  expect is_made or (outcome.patched == old_file(rows) and not outcome.is_complete)
}
