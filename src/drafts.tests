// Pastes generated lines from a screen, among lines of the file that line up their text with tabs.
import ./runs { run }

type WordSize = Int where 1 <= it <= 8
data Cell { size: WordSize, has_tab: Bool }

// Returns a line of the file, how a screen shows it, and the columns where its tabs start.
fn tabbed_line(cells: [Cell], letter: Str) -> (Text, Text, List<Int>) {
  var line = "", shown = "", tab_columns = List<Int>()
  for cell in cells.first_items(3) {
    word = letter.repeat(cell.size)
    line.add(word + if cell.has_tab { "\t" } else { " " })
    shown.add(word)
    if cell.has_tab { tab_columns.push(shown.size) }
    shown = shown.pad_end(if cell.has_tab { (shown.size + 1).round_up(8) } else { shown.size + 1 })
  }

  (line + letter, shown + letter, tab_columns)
}

test "a single space stays, unless the line that it replaces has a tab there" (
  above: List<Cell>,
  below: List<Cell>,
  words: List<WordSize>,
) {
  (first, first_shown, _) = tabbed_line(above, "a")
  (second, second_shown, tab_columns) = tabbed_line(below, "b")
  line = words.first_items(4).map(size => "n".repeat(size) + " ").join("") + "n"
  is_added = each(true, false)
  rows = if is_added {
    "{second_shown.pad_end(63)}{second_shown}\n{" ".repeat(61)}> {line}\n"
  } else {
    "{second_shown.pad_end(61)}| {line}\n"
  }

  // The first row shows the tab size, and that no window cut the others.
  (start, start_shown) = ("\t{"s".repeat(40)}", "        {"s".repeat(40)}")
  paste = "{start_shown.pad_end(63)}{start_shown}\n{first_shown.pad_end(63)}{first_shown}\n{rows}"
  kept = "{start}\n{first}\n"

  var expected = copy line.bytes
  for column in tab_columns {
    if not is_added and column % 8 == 7 and line.get(column) == ' ' { expected[column] = '\t' }
  }

  expect run("{kept}{second}\n", paste).patched.bytes
    == concat([kept, if is_added { "{second}\n" } else { "" }, expected, "\n"])
}
