// Makes pastes as `diff -y` does, for other tests, without any of the program's own code.

pub data Row { before: Text?, mark: Text, after: Text? }

pub fn kept(line: Str) -> Row { Row { before: line, mark: " ", after: line } }
pub fn changed(before: Str, after: Str) -> Row { Row { before, mark: "|", after } }
pub fn removed(line: Str) -> Row { Row { before: line, mark: "<", after: none } }
pub fn added(line: Str) -> Row { Row { before: none, mark: ">", after: line } }

pub fn text_of(lines: [Text]) -> Text { lines.map(line => "{line}\n").join("") }
pub fn old_file(rows: [Row]) -> Text { text_of(rows.filter_map(row => row.before)) }
pub fn new_file(rows: [Row]) -> Text { text_of(rows.filter_map(row => row.after)) }

// The options of `diff -y`. Each character is one column wide.
pub data Diff { width: Int = 130, tab_size: Int = 8 }

pub fn Diff.paste(self, rows: [Row]) -> Text { text_of(rows.map(row => @line_for(row))) }

fn Diff.line_for(self, row: Row) -> Text {
  right_column = (@width + @tab_size + 3) / 2 / @tab_size * @tab_size
  side = min(right_column - 3, @width - right_column)
  (left, left_end) = @clipped(row.before else "", side)
  var line = left, column = left_end
  if row.mark != " " {
    mark_column = (side + right_column - 1) / 2
    line.add(@padding(column, mark_column) + row.mark)
    column = mark_column + 1
  }

  right = row.after else ""
  if right.is_empty() {
    line
  } else {
    line + @padding(column, right_column) + @clipped(right, side).0
  }
}

// Returns what a side shows of a line, and the column where that ends. A tab is printed only if it
// stops short of the edge.
pub fn Diff.clipped(self, line: Str, side: Int) -> (Text, Int) {
  var shown = "", end = 0
  for char in line.chars {
    next = if char == '\t' { (end + 1).round_up(@tab_size) } else { end + 1 }
    if next > side or (char == '\t' and next == side) { break }
    shown.push_char(char)
    end = next
  }

  (shown, end)
}

fn Diff.padding(self, from: Int, to: Int) -> Text {
  tab_count = to / @tab_size - from / @tab_size
  "\t".repeat(tab_count) + " ".repeat(if tab_count == 0 { to - from } else { to % @tab_size })
}

test "rows are laid out as diff does" {
  expect Diff { width: 40 }.paste([kept("a"), added("go();"), changed("\tc", "d".repeat(20))])
    == "a\t\t\ta\n\t\t   >\tgo();\n\tc\t   |\t{"d".repeat(16)}\n"
}

pub fn with_margin(paste: Str, margin: Str) -> Text {
  text_of(paste.lines().map(line => "{margin}{line}"))
}

pub fn expanded(text: Str, tab_size: Int) -> Text {
  var shown = "", column = 0
  for char in text.chars {
    size = if char == '\t' { tab_size - column % tab_size } else { 1 }
    if char == '\t' { shown.add(" ".repeat(size)) } else { shown.push_char(char) }
    column = if char == '\n' { 0 } else { column + size }
  }

  shown
}

// What may happen to a paste on its way.
pub table Route      | margin: Str | tab_size: Int? {
  unaltered          | ""          | none
  indented           | "    "      | none
  indented_by_tab    | "\t"        | none
  quoted             | "> "        | none
  expanded           | ""          | 8
  expanded_to_4      | ""          | 4
  indented_and_shown | "    "      | 8
  quoted_and_shown   | "> "        | 8
}

pub fn Route.deliver(self, paste: Str) -> Text {
  sent = with_margin(paste, @margin)
  if @tab_size is some(size) { expanded(sent, size) } else { sent }
}
