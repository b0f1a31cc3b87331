// Lays out generated changes in two columns, as a simple tool would, and expects the program to
// find its way back. Nothing here calls the program's own code to make the paste or the answer.
import tasks
import ./comparison
import ./patch
import ./recover
import ./report

table Word | text: Str {
  name     | "total"
  long     | "a_rather_long_name"
  bar      | "|"
  less     | "<"
  greater  | ">"
  slash    | "/"
  bracket  | "("
}

data Line { is_indented: Bool, words: List<Word> } where words.size <= 6
type Step = keep(Line) | change(Line, Line) | remove(Line) | add(Line)
type Width = Int where 24 <= it <= 48
type Style = clips | wraps

data Row { before: Text?, mark: Text, after: Text? }

// The label makes each line unique, so that the passage fits in only one place.
fn text_of(line: Line, label: Str) -> Text {
  indent = if line.is_indented { "\t" } else { "" }
  "{indent}{label}" + line.words.map(word => " {word.text}").join("")
}

fn unchanged(text: Str) -> Row { Row { before: text, mark: " ", after: text } }

// The first rows show the file's tabs, and how the tool breaks and marks a line that's too long.
fn rows_of(steps: [Step], width: Width) -> List<Row> {
  var rows: List<Row> = [
    Row { before: "\t{"w".repeat(width - 11)} split", mark: "|", after: "short" },
    unchanged("\tstart"),
  ]
  for at, step in steps {
    rows.push(match step {
      :keep(line) => unchanged(text_of(line, "k{at}."))
      :change(from, to) => Row {
        before: text_of(from, "c{at}."),
        mark: "|",
        after: text_of(to, "n{at}."),
      }
      :remove(line) => Row { before: text_of(line, "r{at}."), mark: "<", after: none }
      :add(line) => Row { before: none, mark: ">", after: text_of(line, "a{at}.") }
    })
  }

  rows + [unchanged("end")]
}

fn shown(text: Text?) -> Text { (text else "").replace("\t", "        ") }

fn piece(text: Str, number: Int, width: Width) -> Text {
  text[min(number * width, text.size)..min((number + 1) * width, text.size)]
}

fn laid_out(rows: [Row], style: Style, width: Width, margin: Str) -> Text {
  var paste = ""
  for row in rows {
    (left, right) = (shown(row.before), shown(row.after))
    count = if style == :clips { 1 } else { max(left.size, right.size).ceil_div(width) }
    for number in 0..count {
      mark = if number == 0 { row.mark } else { " " }
      line = "{piece(left, number, width).pad_end(width)} {mark} {piece(right, number, width)}"
      paste.add("{margin}{line.trim_end()}\n")
    }
  }

  paste
}

fn file_of(lines: [Text]) -> Text { lines.map(line => "{line}\n").join("") }

// Returns the file as the patch leaves it, and how many changes were held back.
fn recovered(contents: Str, paste: [u8]) -> (Text, Int)? {
  found = try comparison.read_paste(paste, contents, none)
  verdicts = recover.judge_all(found, [])
  listed = report.write("file", found, verdicts).text.count("held back: ")
  (patch.edited(found.file.lines, recover.edits(verdicts)).utf8_lossy(), listed)
}

test "a change is recovered exactly, unless a new line of it nears the edge" (
  steps: List<Step>,
  width: Width,
  style: Style,
  is_quoted: Bool,
) {
  rows = rows_of(steps, width)
  var expected = List<Text>(), held_count = 0
  for run in rows.chunks_by(row => row.mark == " ") {
    is_held =
      style == :clips and run[0].mark != " " and run.any(row => shown(row.after).size >= width - 2)
    if is_held { held_count += 1 }
    expected.append(run.filter_map(row => if is_held { row.before } else { row.after }))
  }

  contents = file_of(rows.filter_map(row => row.before))
  found = recovered(contents, laid_out(rows, style, width, if is_quoted { "> " } else { "" }))
  expect found == (file_of(expected), held_count)
}

test "a file that has the passage twice is left alone" (
  steps: List<Step>,
  width: Width,
  style: Style,
) {
  rows = rows_of(steps, width)
  contents = file_of(rows.filter_map(row => row.before)).repeat(2)
  change_count = rows.chunks_by(row => row.mark == " ").count(run => run[0].mark != " ")
  expect recovered(contents, laid_out(rows, style, width, "")) == (contents, change_count)
}

test "a damaged paste neither crashes nor hangs the program" (
  steps: List<Step>,
  style: Style,
  damage: List<(u16, u8?)>,
) {
  rows = rows_of(steps, 24)
  var paste = laid_out(rows, style, 24, "").into_bytes()
  for (position, byte) in damage.first_items(12) {
    at = Int(position) % paste.size
    if byte is some(other) { paste[at] = other } else { _ = paste.remove(at) }
  }

  contents = file_of(rows.filter_map(row => row.before))
  _ = tasks.isolated(limits: tasks.Limits { cpu: :total(10s) }, () => recovered(contents, paste))
}
