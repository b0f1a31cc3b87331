// Measures and cuts generated lines as real tools do. Whatever is lost at an edge, the patch must
// have the contributor's whole line or none of it.
import server/scenarios { CommandResult, run_command, write_file }
import ./commands { save, with_tool }
import ./pastes { Diff }
import ./runs { run }

const contents = "start\nold\nend\n"

type Lead = Int where 1 <= it <= 40
type Stops = Int where 3 <= it <= 5

fn patched(paste: Str, file: Str = contents) -> Text { run(file, paste).patched }

table Piece | text: Str {
  word      | "total"
  letter    | "x"
  space     | " "
  tab       | "\t"
}

test "no line that diff cut gets into the patch" (lead: Lead, pieces: List<Piece>, stops: Stops) {
  line = "n".repeat(lead) + pieces.first_items(4).map(piece => piece.text).join("")
  (shown, end) = Diff {}.clipped(line, 8 * stops - 3)
  pad = "\t".repeat(stops - 1)
  found = patched("start{pad}\tstart\nold{pad}      |\t{shown}\nend{pad}\tend\n")

  // From the last tab stop on, a whole line looks just like one that went on with a tab.
  is_clear = shown == line and end < 8 * (stops - 1)
  expect found == if is_clear { contents.replace("old", line) } else { contents }
}

table Letter | text: Str | columns: Int {
  plain      | "x"       | 1
  accented   | "é"       | 1
  wide       | "日"      | 2
  combining  | "\u{301}" | 0
}

// What a tool takes a side's width to count.
type Unit = columns | characters | bytes

fn size_in(unit: Unit, letters: [Letter]) -> Int {
  match unit {
    :columns => letters.sum(letter => letter.columns)
    :characters => letters.size
    :bytes => letters.sum(letter => letter.text.size)
  }
}

fn spelled(letters: [Letter]) -> Text { letters.map(letter => letter.text).join("") }

test "no line that was cut gets into the patch, however its width was counted" (
  word: List<Letter>,
  repeats: Lead,
) {
  (unit, width) = (each(Unit.all), 21)
  var letters: List<Letter> = [:plain]
  for _ in 0..repeats { letters.extend(word.first_items(3)) }
  var shown = copy letters
  while size_in(unit, shown) > width { _ = shown.pop() }
  found = patched("{"start".pad_end(width)}   start\n{"old".pad_end(width)} | {spelled(shown)}\n")
  whole = contents.replace("old", spelled(letters))
  expect found == whole or (found == contents and size_in(:bytes, letters) >= width - 2)
}

test "a new line keeps its indentation, however the old one's width was counted" (
  word: List<Letter>,
  depth: u8,
) {
  (unit, width) = (each(Unit.all), 30)
  indent = " ".repeat(Int(depth) % 9)
  letters: List<Letter> = [Letter.plain] + word.first_items(4)
  before = indent + spelled(letters)
  padding = " ".repeat(width - indent.size - size_in(unit, letters))
  paste = "{"start".pad_end(width)}   start\n{before}{padding} | {indent}new\n"
  expect patched(paste, "start\n{before}\n") == "start\n{indent}new\n"
}

test "added lines that repeat the file's are recovered, however near the gutter is" (count: Lead) {
  (stops, margin) = (each(3..=5), each("", "> ", "\t"))
  (pad, gap) = ("\t".repeat(stops - 1), each("   ", "      "))
  rows = ["a{pad}\ta"] + List.filled(count, "{pad}{gap}>\tgo();") + ["b{pad}\tb", "c{pad}{gap}|\td"]
  paste = rows.map(row => "{margin}{row}\n").join("")
  expect patched(paste, "go();\na\nb\nc\n") == "go();\na\n{"go();\n".repeat(count)}b\nd\n"
}

type WindowWidth = Int where 80 <= it <= 140
data LineShape { indent: Lead, word: Lead, gap: Lead, last_word: Lead? }

fn LineShape.text(self, label: Str) -> Text {
  rest = @last_word.map(size => " ".repeat(@gap) + "y".repeat(size)) else ""
  " ".repeat(@indent - 1) + label + "x".repeat(@word) + rest
}

test "no line that a window cut gets into the patch" (
  kept: List<LineShape>,
  changed: List<LineShape>,
  window: WindowWidth,
  has_unchanged_rows: Bool,
) {
  (side, margin) = (each(61, 78, 98), each("", "> "))
  var file = "", whole = List<Text>(), rows = List<Text>()
  for at, shape in changed.first_items(3) {
    for same in kept.first_items(3).map(other => other.text("k{at}")) + ["end{at}"] {
      file.add("{same}\n")
      whole.push(same)
      shown = same.first_bytes(side)
      if has_unchanged_rows { rows.push("{shown.pad_end(side)}   {shown}") }
    }

    (before, after) = ("old{at}", shape.text("n{at}"))
    file.add("{before}\n")
    whole.extend([before, after])
    rows.push("{before.pad_end(side)} | {after.first_bytes(side)}")
  }

  // A window that's narrower than this shows no marks.
  if changed.is_empty() or window < side + 2 { return }
  paste = rows.map(row => "{margin}{row.first_bytes(window)}\n").join("")

  // With no unchanged row, a small change of indentation can be lost (see README.md).
  expect patched(paste, file).lines().all(line => {
    whole.has(line) or (not has_unchanged_rows and whole.any(other => other.trim() == line.trim()))
  })
}

// Returns rows that change `old`, and that are this wide. The sides have room for 60 columns.
fn rows_of_widths(changed: Int, unchanged: Int) -> (Text, Text) {
  same = "s".repeat(unchanged - 63)
  ("{same}\nold\n", "{same.pad_end(63)}{same}\n{"old".pad_end(61)}| {"n".repeat(changed - 63)}\n")
}

test "a row of 78 columns or more is held back unless another goes three further" {
  (changed, further) = (each(77, 78, 100), each(-9, 0, 2, 3))
  (file, paste) = rows_of_widths(changed, changed + further)
  prose = "{"Prose is no row, however far it goes. ".repeat(4)}\n{" ".repeat(120)}\n"
  padded = paste.lines().map(row => "{row.pad_end(110)}\n").join("")
  quoted = paste.lines().map(row => "> {row}\n").join("")
  is_held = patched(each(paste, prose + paste, padded, quoted), file) == file
  expect is_held == (changed >= 78 and further < 3)
}

test "no window is suspected in a paste with tabs" {
  pad = "\t".repeat(7)
  expect patched("start{pad}\tstart\nold{pad}      |\ta_new_call(with, arguments);\n")
    == contents.replace("old", "a_new_call(with, arguments);")
}

test "blanks that a window cut in an unchanged row aren't taken for padding" {
  same = "int a;{" ".repeat(20)}// why"
  paste = "{same.pad_end(64)}{same[..16]}\n{"old".pad_end(62)}| {"int b;".pad_end(16)}\n"
  expect patched(paste, "{same}\nold\n") == "{same}\nold\n"
}

test "two like lines whose right sides a window cut off aren't taken for a broken row" {
  (zero, call) = ("{" ".repeat(16)}0,", "    old(first, second),")
  file = "{zero}\n{zero}\n{call}\n"
  paste = "{zero.pad_end(80)}\n".repeat(2) + "{call.pad_end(62)}|     new(first, s\n"
  expect patched(paste, file) == file
}

// This is what `diff -y | expand | cut -c1-100` prints if the third line becomes `call`.
fn save_in_pager(file: Str, call: Str) -> Text {
  rows = file.lines().map(line => if line.contains("write_all") {
    "{line.pad_end(62)}|     {call}"
  } else {
    "{line.pad_end(64)}{line}"
  })

  rows.map(row => "{row.first_bytes(100)}\n").join("")
}

test "a new line that a narrow window cut is held back" with scenarios {
  paste = save_in_pager(save, "write_all(buf, len - header_size - trailer_size);")
  with_tool(() => {
    write_file("save.c", save)
    ran = run_command("save.c", input: paste)
    expect ran.exit_code == 1 and ran.stdout == ""
    expect ran.stderr.contains("line 3 may have been clipped")
  })
}

test "the widest row needs --trust, unless another goes further" with scenarios {
  call = "write_all(buf, len - 1);"
  longer = save.replace("close_log()", "close_log(flush_all_first)")
  patch_text = """
    --- a/save.c
    +++ b/save.c
    @@ -1,5 +1,5 @@
     void save(void) \{
         open_log();
    -    write_all(buf, len);
    +    write_all(buf, len - 1);
         close_log();
     }

    """
  with_tool(() => {
    write_file("save.c", save)
    expect run_command("save.c", input: save_in_pager(save, call)).exit_code == 1
    expect run_command("save.c --trust 3", input: save_in_pager(save, call))
      == CommandResult { stdout: patch_text, stderr: "recovered 1 of 1 change\n" }

    write_file("save.c", longer)
    expect run_command("save.c", input: save_in_pager(longer, call)) == CommandResult {
      stdout: patch_text.replace("close_log()", "close_log(flush_all_first)"),
      stderr: "recovered 1 of 1 change\n",
    }
  })
}
