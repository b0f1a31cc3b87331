// Breaks every row of a generated comparison before its gutter. Its files have few distinct lines,
// so the pieces often look like rows of their own.
import server/scenarios { run_command, write_file }
import ./commands { with_tool }
import ./pastes { added, changed, kept, old_file, removed, text_of, with_margin }
import ./recover
import ./runs { run, try_run }

table Line | text: Str {
  blank    | ""
  short    | "int a;"
  close    | "}"
  indented | "        go();"
  symbols  | "if (a  <  b  |  c)"
  long     | "a_long_call(with, arguments, that, go, past, the, edge, of_it);"
}

type Step = keep(Line) | change(Line, Line) | remove(Line) | add(Line)
type Side = Int where 30 <= it <= 98

// What broke the rows.
table Breaker | keeps_head_blanks: Bool | keeps_tail_blanks: Bool {
  fold        | true                    | true
  terminal    | false                   | true
  mail        | false                   | false
}

fn row_of(step: Step) -> pastes.Row {
  match step {
    :keep(line) => kept(line.text)
    :change(from, to) => changed(from.text, "{to.text}x")
    :remove(line) => removed(line.text)
    :add(line) => added(line.text)
  }
}

fn broken_lines(row: pastes.Row, side: Side, width: Int, breaker: Breaker) -> List<Text> {
  left = (row.before else "").first_bytes(side).pad_end(side)
  line = "{left} {row.mark}  {(row.after else "").first_bytes(side)}".trim_end()
  List.filled_by(max(line.size.ceil_div(width), 1), at => {
    piece = line[at * width..].first_bytes(width)
    head = if breaker.keeps_head_blanks { piece } else { piece.trim_end() }
    "{if at == 0 or breaker.keeps_tail_blanks { head } else { head.trim_start() }}"
  })
}

// A new line that lands on a line of its own, above the same old one, makes an unchanged row that
// was broken just after a true gutter (see README.md).
fn has_false_unchanged_row(rows: [pastes.Row]) -> Bool {
  any at in 1..rows.size {
    rows[at - 1].mark == ">" and rows[at - 1].after != "" and rows[at].before == rows[at - 1].after
  }
}

test "if every row was broken before the gutter, each change is listed and none is made" (
  steps: List<Step>,
  side: Side,
  lost_columns: u8,
  breaker: Breaker,
  has_unchanged_rows: Bool,
) {
  rows = steps.first_items(8).map(step => row_of(step))
  pasted = rows.filter(row => has_unchanged_rows or row.mark != " ")
  width = side + 1 - Int(lost_columns) % (side - 20)
  margin = each("", "> ")
  var paste = List<Text>(), marked_lines = List<Int>()
  for row in pasted {
    if row.mark != " " { marked_lines.push(paste.size + 1 + (side + 1) / width) }
    paste.append(broken_lines(row, side, width, breaker))
  }

  // With no old text and no blanks before the break, it's a true narrow paste (see README.md).
  has_old_text = pasted.any(row => (row.before else "") != "")
  if marked_lines.is_empty() or not (has_old_text or breaker.keeps_head_blanks) { return }

  if breaker == :terminal and has_false_unchanged_row(pasted) { return }
  all_trusted = List.filled_by(paste.size, at => at + 1)
  outcome = run(old_file(rows), with_margin(text_of(paste), margin), trusted: all_trusted)
  expect recover.edits(outcome.verdicts).is_empty()
  expect marked_lines.all(line => outcome.compared.reading.damaged_lines.has(line))
}

// Returns how many changes go into the patch.
fn recovered_count(contents: Str, paste: Str) -> Int {
  recover.edits(run(contents, paste).verdicts).size
}

test "a true paste isn't taken for a broken one" {
  expect recovered_count("a\n\nb\n", "            <\n") == 1
  expect recovered_count("", "            >\n            >\n") == 1

  // Its blank row is padded.
  expect recovered_count("a\n\nb\n", "a             a\n              \n            > c\n") == 1

  // It was broken just after the gutter.
  expect recovered_count("one\n\ntwo\n", "one\none\n\n            >\ntwo\ntwo\n") == 1
}

// Each "e" starts a line of the file, and has a mark below it. See the open question in NOTES.md.
test "a wrapped paste whose last pieces look like broken rows is listed, and none of it is made" {
  contents = "\t{"w".repeat(35)} split\n\tstart\nend\n".repeat(each(1, 2))
  gap = " ".repeat(47)
  wrapped = List.filled_by(5, at => {
    "{gap}> a{at}. | a_rather_long_name < | a_rather_long_nam\n{gap}  e\n"
  })

  paste = "        {"w".repeat(35)} sp | short\nlit\n{"        start".pad_end(49)}        start\n"
    + wrapped.join("")
    + "{"end".pad_end(49)}end\n"
  outcome = run(contents, paste)
  expect outcome.patched == contents and outcome.verdicts.is_empty() and not outcome.is_complete
  expect outcome.compared.reading.damaged_lines == [1, 4, 5, 6, 7, 8, 9, 10, 11, 12]
}

test "a paste that has no change is still refused" {
  contents = "if (a) \{\n  if (b) \{\n  }\n}\n"
  unified = "@@ -1,4 +1,4 @@\n-if (a) \{\n+if (a < c) \{\n   if (b) \{\n   }\n }\n"
  quoted = unified.lines().map(line => "> {line}\n").join("")
  expect try_run(contents, each(contents, unified, quoted)) is none
}

test "an unchanged right side past the gutter shows that the rows were broken before it" {
  paste = "one\n{" ".repeat(30)}one\n\n{" ".repeat(27)}>\ntwo\n{" ".repeat(30)}two\n"
  expect recovered_count("one\ntwo\n", paste) == 0
}

// This is what `diff -y -t -W 200 | fold -w 80` prints for an unchanged, removed or added line.
fn folded_row(left: Str, mark: Str, right: Str) -> Text {
  row = "{left.pad_end(99)}{mark}  {right}".trim_end()
  if row.is_empty() { "\n" } else { "{row[..80]}\n{row[80..]}\n" }
}

fn folded_unchanged(line: Str) -> Text { folded_row(line, " ", line) }

test "blank lines aren't misplaced if every row was broken before the gutter" with scenarios {
  contents = "from types import GenericAlias\n\n__all__ = [\"TopologicalSorter\", \"CycleError\"]\n"
  paste = contents.lines().map(line => folded_unchanged(line)).join("")
    + folded_row("", ">", "").repeat(2)
  with_tool(() => {
    write_file("graph.py", contents)
    ran = run_command("graph.py", input: paste)
    expect ran.exit_code == 1 and ran.stdout == ""
    expect ran.stderr.starts_with("not read: paste lines 6-9\n")
  })
}

test "half a removal isn't made if every row was broken before the gutter" with scenarios {
  paste = folded_row("int a;", "<", "") + folded_row("", "<", "") + folded_unchanged("int c;")
  with_tool(() => {
    write_file("vars.c", "int a;\n\nint c;\n")
    ran = run_command("vars.c", input: paste)
    expect ran.exit_code == 1 and ran.stdout == ""
    expect ran.stderr.starts_with("not read: paste lines 1-4\n")
  })
}
