// Breaks every row of a generated comparison before its gutter. Its files have few distinct lines,
// so the pieces often look like rows of their own.
import ./comparison
import ./recover

table Line | text: Str {
  blank    | ""
  short    | "int a;"
  close    | "}"
  indented | "        go();"
  symbols  | "if (a  <  b  |  c)"
  long     | "a_long_call(with, arguments, that, go, past, the, edge, of_it);"
}

type Step = keep(Line) | change(Line, Line) | remove(Line) | add(Line)
type Side = Int where 30 <= it <= 98

// What broke the rows.
table Breaker | keeps_head_blanks: Bool | keeps_tail_blanks: Bool {
  fold        | true                    | true
  terminal    | false                   | true
  mail        | false                   | false
}

data Row { before: Text?, mark: Text, after: Text }

fn row_of(step: Step) -> Row {
  match step {
    :keep(line) => Row { before: line.text, mark: " ", after: line.text }
    :change(from, to) => Row { before: from.text, mark: "|", after: "{to.text}x" }
    :remove(line) => Row { before: line.text, mark: "<", after: "" }
    :add(line) => Row { before: none, mark: ">", after: line.text }
  }
}

fn pieces_of(row: Row, side: Side, width: Int, breaker: Breaker) -> List<Text> {
  left = (row.before else "").first_bytes(side).pad_end(side)
  line = "{left} {row.mark}  {row.after.first_bytes(side)}".trim_end()
  List.filled_by(max(line.size.ceil_div(width), 1), at => {
    piece = line[at * width..].first_bytes(width)
    head = if breaker.keeps_head_blanks { piece } else { piece.trim_end() }
    "{if at == 0 or breaker.keeps_tail_blanks { head } else { head.trim_start() }}"
  })
}

test "if every row was broken before the gutter, each change is listed and none is made" (
  steps: List<Step>,
  side: Side,
  lost_columns: u8,
  breaker: Breaker,
  has_unchanged_rows: Bool,
) {
  rows = steps.first_items(8).map(step => row_of(step))
  pasted = rows.filter(row => has_unchanged_rows or row.mark != " ")
  width = side + 1 - Int(lost_columns) % (side - 20)
  margin = each("", "> ")
  var paste = List<Text>(), marked_lines = List<Int>()
  for row in pasted {
    if row.mark != " " { marked_lines.push(paste.size + 1 + (side + 1) / width) }
    paste.append(pieces_of(row, side, width, breaker))
  }

  // With no old text and no blanks before the break, it's a true narrow paste (see README.md).
  has_old_text = pasted.any(row => (row.before else "") != "")
  if marked_lines.is_empty() or not (has_old_text or (breaker.keeps_head_blanks and margin == "")) {
    return
  }

  contents = rows.filter_map(row => row.before).map(line => "{line}\n").join("")
  found = comparison.read_paste(paste.map(line => "{margin}{line}\n").join(""), contents, none)
    else panic("the paste is refused, and nothing is listed")
  all_trusted = List.filled_by(paste.size, at => at + 1)
  expect recover.edits(recover.judge_all(found, all_trusted)).is_empty()
  expect marked_lines.all(line => found.damaged_lines.has(line))
}
