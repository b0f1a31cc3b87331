// Changes one of several blocks that differ only in their indentation, and pastes it by each route.
import ./pastes { Diff, Route, Row, changed, kept, new_file, old_file, removed, run }

type Depth = Int where 0 <= it <= 3
type Depths = List<Depth> where 1 <= it.size <= 4
type Shape = one_line | two_lines | with_context

// Returns the file's rows, and how many come before the block that's changed.
fn rows_of(
  depths: Depths,
  choice: u8,
  level: Str,
  shape: Shape,
  is_removed: Bool,
) -> (List<Row>, Int) {
  var rows = List<Row>(), first = 0
  for at, depth in depths {
    indent = level.repeat(depth)
    is_chosen = at == Int(choice) % depths.size
    rows.push(kept("block{at}:"))
    if is_chosen { first = rows.size }
    rows.push(
      if not is_chosen {
        kept("{indent}log(x)")
      } else if is_removed {
        removed("{indent}log(x)")
      } else {
        changed("{indent}log(x)", "{indent}log(y)")
      }
    )

    rows.push(
      if is_chosen and shape == :two_lines {
        removed("{indent}end()")
      } else {
        kept("{indent}end()")
      }
    )
  }

  (rows, first)
}

test "a change goes to its own block, at once or when its questions are answered" (
  depths: Depths,
  choice: u8,
  has_tabs: Bool,
  shape: Shape,
  is_removed: Bool,
) {
  (rows, first) = rows_of(depths, choice, if has_tabs { "\t" } else { "    " }, shape, is_removed)
  shown = rows[first..].first_items(if shape == :one_line { 1 } else { 2 })
  (contents, paste) = (old_file(rows), each(Route.all).deliver(Diff {}.paste(shown)))
  outcome = run(contents, paste)
  if outcome.is_complete {
    expect outcome.patched == new_file(rows)
    return
  }

  expect outcome.patched == contents
  if not outcome.asked.contains("\nplace 1=") { return }

  // Rows with no unchanged one beside them need --trust if their lines are in the file twice.
  trusted: List<Int> = if shape == :two_lines { [1, 2] } else { [] }
  var filled = "place 1={first + 1}\n"
  if run(contents, paste, filled).asked.contains("\nline 1=") {
    filled.add("line 1={rows[first].after else ""}\n")
  }

  expect run(contents, paste, filled, trusted).patched == new_file(rows)
}

test "a row that shows the margin chooses for the whole paste" {
  rows = [
    kept("        log(x)"),
    kept("if x:"),
    removed("    log(x)"),
    kept("-"),
    changed("a", "b"),
  ]
  route = each(Route.unaltered, :indented, :indented_by_tab, :quoted)
  paste = route.deliver(Diff {}.paste(rows.filter(row => row.mark != " ")))
  expect run(old_file(rows), paste).patched == new_file(rows)
}

test "so does the right side of an unchanged row, in a paste with tabs" {
  rows = [kept("a()"), kept("b()"), kept("    a()"), removed("    b()")]
  expect run(old_file(rows), Diff {}.paste(rows[2..])).patched == new_file(rows)
}
