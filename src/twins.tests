// Changes one of several blocks that differ only in their indentation, and pastes it by each route.
import server/scenarios { run_command, write_file }
import ./answers
import ./commands { questions_in, with_tool }
import ./pastes { Diff, Route, Row, added, changed, kept, new_file, old_file, removed }
import ./runs { run }

type Depth = Int where 0 <= it <= 3
type Depths = List<Depth> where 1 <= it.size <= 4
type Shape = one_line | two_lines | with_context

// Returns the file's rows, and how many come before the block that's changed.
fn rows_of(
  depths: Depths,
  choice: u8,
  level: Str,
  shape: Shape,
  is_removed: Bool,
) -> (List<Row>, Int) {
  var rows = List<Row>(), first = 0
  for at, depth in depths {
    indent = level.repeat(depth)
    is_chosen = at == Int(choice) % depths.size
    rows.push(kept("block{at}:"))
    if is_chosen { first = rows.size }
    rows.push(
      if not is_chosen {
        kept("{indent}log(x)")
      } else if is_removed {
        removed("{indent}log(x)")
      } else {
        changed("{indent}log(x)", "{indent}log(y)")
      }
    )

    rows.push(
      if is_chosen and shape == :two_lines {
        removed("{indent}end()")
      } else {
        kept("{indent}end()")
      }
    )
  }

  (rows, first)
}

test "a change goes to its own block, at once or when its questions are answered" (
  depths: Depths,
  choice: u8,
  has_tabs: Bool,
  shape: Shape,
  is_removed: Bool,
) {
  (rows, first) = rows_of(depths, choice, if has_tabs { "\t" } else { "    " }, shape, is_removed)
  shown = rows[first..].first_items(if shape == :one_line { 1 } else { 2 })
  (contents, paste) = (old_file(rows), each(Route.all).deliver(Diff {}.paste(shown)))
  outcome = run(contents, paste)
  if outcome.is_complete {
    expect outcome.patched == new_file(rows)
    return
  }

  expect outcome.patched == contents
  if not outcome.asked.contains("\nplace 1=") { return }

  // Rows with no unchanged one beside them need --trust if their lines are in the file twice.
  trusted: List<Int> = if shape == :two_lines { [1, 2] } else { [] }
  var filled = "place 1={first + 1}\n"
  if run(contents, paste, filled).asked.contains("\nline 1=") {
    filled.add("line 1={rows[first].after else ""}\n")
  }

  // An unchanged row that's out of line with the true margin holds back the change beside it.
  answered = run(contents, paste, filled, trusted)
  expect answered.patched
    == if answered.listed.contains("line 2 isn't a row") { contents } else { new_file(rows) }
}

test "a row that shows the margin chooses for the whole paste" {
  rows = [
    kept("        log(x)"),
    kept("if x:"),
    removed("    log(x)"),
    kept("-"),
    changed("a", "b"),
  ]
  route = each(Route.unaltered, :indented, :indented_by_tab, :quoted)
  paste = route.deliver(Diff {}.paste(rows.filter(row => row.mark != " ")))
  expect run(old_file(rows), paste).patched == new_file(rows)
}

test "the right side of an unchanged row chooses the margin of a paste with tabs" {
  rows = [kept("a()"), kept("b()"), kept("    a()"), removed("    b()")]
  expect run(old_file(rows), Diff {}.paste(rows[2..])).patched == new_file(rows)
}

test "rows that fit in order under either margin are held back, even if one can't part them" {
  contents = "    a()\n    a()\n        a()\n-\n    b()\n-\n        b()\n"
  paste = Route.indented.deliver(Diff {}.paste([removed("    a()"), removed("    b()")]))
  expect run(contents, paste).patched == contents
}

test "rows that one margin parts and another doesn't are asked about as one change" {
  contents = "        a()\n    a()\n    b()\n        b()\n"
  paste = Route.indented.deliver(Diff {}.paste([removed("    a()"), removed("    b()")]))
  expect run(contents, paste).asked.ends_with("\nplace 1=\n")
  expect run(contents, paste, "place 1=2").patched == "        a()\n        b()\n"
  expect run(contents, paste, "place 1=1\nplace 2=4").patched == "    a()\n    b()\n"
}

test "a place chooses for its own passage, and two that need different margins are refused" {
  contents = "a()\n    a()\n-\nb()\n    b()\n"
  paste = "{Diff {}.paste([removed("    a()")])}...\n{Diff {}.paste([removed("    b()")])}"
  expect run(contents, paste, "place 1=1").patched == "    a()\n-\nb()\n    b()\n"
  expect run(contents, paste, "place 1=1\nplace 3=4").patched == "    a()\n-\n    b()\n"
  expect run(contents, paste, "place 1=1\nplace 3=5") fails answers.Refused { .. }
}

test "a new line is measured with the margin and the tabs that its place shows" {
  line = "\t\t\t\tself._backupfilename = ("
  contents = "\t{line}\n-\n{line}\n"
  paste = Route.indented.deliver(Diff {}.paste([changed(line, "\t{line}")]))
  outcome = run(contents, paste, "place 1=3")
  expect outcome.patched == contents and outcome.listed.contains("clipped")
}

test "a true place doesn't join rows that are apart with the true margin" {
  (first, between) = each((added("new()"), "-"), (changed("", "new()"), ""))
  rows = [first, kept("        open()"), kept(between), changed("    open()", "    shut()")]
  paste = Route.indented.deliver(Diff {}.paste(rows.filter(row => row.mark != " ")))
  outcome = run(old_file(rows), paste, "place 1=1")
  expect outcome.patched == old_file(rows) and outcome.listed.contains("may belong further off")
}

test "tabs that line up under only one margin choose it" {
  (short, long) = ("    a()", "    bravo(first)")
  rows = [kept("    {short}"), kept("    {long}"), removed(short), removed(long)]
  expect run(old_file(rows), Route.indented.deliver(Diff {}.paste(rows[2..]))).patched
    == new_file(rows)
}

const logs = "def f(x):\n    if x:\n        log(x)\n    log(x)\n    return x\n"

test "a row that fits one line with a margin and another without lists both" with scenarios {
  paste = "        log(x)\t\t\t\t\t\t      <\n"
  with_tool(() => {
    write_file("f.py", logs)
    ran = run_command("f.py", input: paste)
    expect ran.exit_code == 1 and ran.stdout == ""
    expect ran.stderr.contains("its passage fits 2 places: f.py:3, f.py:4\n")
    expect questions_in(run_command("f.py --ask", input: paste).stdout) == "place 1="

    (place, hunk) = each((3, "\n-        log(x)\n"), (4, "\n-    log(x)\n"))
    write_file("reply.txt", "place 1={place}\n")
    answered = run_command("f.py --answers reply.txt", input: paste)
    expect answered.exit_code == 0 and answered.stdout.contains(hunk)
  })
}

test "a changed row that fits one line with a margin and another without lists both"
    with scenarios {
  paste = "        log(x)\t\t\t\t\t\t      |\t    log(x, 2)\n"
  with_tool(() => {
    write_file("f.py", logs)
    expect run_command("f.py", input: paste).stderr.contains("2 places: f.py:3, f.py:4\n")
    write_file("reply.txt", "place 1=4\n")
    answered = run_command("f.py --answers reply.txt", input: paste)
    expect answered.exit_code == 0 and answered.stderr.contains("answers")
    expect answered.stdout
      == "--- a/f.py\n+++ b/f.py\n@@ -1,5 +1,5 @@\n def f(x):\n     if x:\n"
        + "         log(x)\n-    log(x)\n+    log(x, 2)\n     return x\n"
  })
}

// These are what `diff -y` prints after `expand -4`, and after it was quoted and expanded.
test "a row whose tab may look like a margin lists both of the lines that it fits" with scenarios {
  paste = each("    int n;{" ".repeat(24)}<\n", ">       int n;{" ".repeat(48)}<\n")
  with_tool(() => {
    write_file("s.c", "int n;\nstruct s \{\n\tint n;\n};\n")
    ran = run_command("s.c", input: paste)
    expect ran.exit_code == 1 and ran.stderr.contains("2 places: s.c:1, s.c:3\n")
    write_file("reply.txt", "place 1=3\n")
    expect run_command("s.c --answers reply.txt", input: paste).stdout.contains("\n-\tint n;\n")
  })
}
