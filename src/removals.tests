// Removes generated lines that start or end in ways which a reading of the paste could mistake.
import server/scenarios { CommandResult, run_command, write_file }
import ./commands { with_tool }
import ./pastes { Diff, Row, changed, kept, new_file, old_file, removed, text_of }
import ./runs { run }

table Start | text: Str {
  tag       | "<"
  quote     | ">"
  cell      | "|"
  bracket   | "("
  word      | "a"
}

type Length = Int where 0 <= it <= 40
data Line { start: Start, length: Length, is_ascii: Bool }
type Lines = List<Line> where 1 <= it.size <= 6

fn Line.text(self, label: Int) -> Text {
  "{@start.text}{label}" + (if @is_ascii { "x" } else { "я" }).repeat(@length)
}

test "every line that's marked to go is removed, whatever it starts with" (lines: Lines) {
  gone = List.filled_by(lines.size, at => removed(lines[at].text(at)))
  rows = [kept("<ul>")] + gone + [kept("</ul>")]
  paste = Diff { tab_size: each(8, 4, 2) }.paste(each(gone, rows))
  outcome = run(old_file(rows), paste)
  expect outcome.patched == new_file(rows) and outcome.is_complete
}

const width = 20

// Wraps each side at its edge, marks a line's first row, and drops the blanks that end a row.
fn wrapped(rows: [Row]) -> Text {
  var paste = List<Text>()
  for row in rows {
    (left, right) = (row.before else "", row.after else "")
    for at in 0..max(max(left.size, right.size), 1).ceil_div(width) {
      mark = if at == 0 { row.mark } else { " " }
      paste.push("{piece(left, at).pad_end(width)} {mark} {piece(right, at)}".trim_end())
    }
  }

  text_of(paste)
}

fn piece(line: Str, at: Int) -> Str { line[min(at * width, line.size)..].first_bytes(width) }

type Fate = stays | goes | changes
data Padded { fate: Fate, length: Length, blank_count: Length, has_blank_line_below: Bool }
type PaddedLines = List<Padded> where it.size <= 6

test "a wrapped change is made whole, however many blanks its old lines end in" (
  lines: PaddedLines,
) {
  // The first row shows that the paste wraps, and that it marks each line once.
  var rows: List<Row> = [changed("the_first_line_is_long_enough_to_wrap", "short")]
  for at, line in lines {
    text = "old{at}" + "x".repeat(line.length) + " ".repeat(line.blank_count)
    rows.push(match line.fate {
      :stays => kept(text)
      :goes => removed(text)
      :changes => changed(text, "new{at}")
    })

    if line.has_blank_line_below { rows.push(kept("")) }
  }

  rows.push(kept("end"))
  outcome = run(old_file(rows), wrapped(rows))
  expect outcome.patched == new_file(rows) and outcome.is_complete
}

test "no part of a change is made if a blank row in it can't be explained" {
  blanks = " ".repeat(width + 1)
  middle: List<Row> = each([changed("b", "B{blanks}")], [removed("b"), removed(blanks)])
  rows = [kept("the_first_line_is_long_enough_to_wrap"), removed("a")] + middle + [removed("c")]
  outcome = run(old_file(rows), wrapped(rows))
  expect outcome.patched == old_file(rows) and not outcome.is_complete
}

test "rows that start like their mark are all removed" with scenarios {
  paste = """
    <li>Home</li>\t\t\t\t\t\t\t\t\t\t\t\t\t<
    <li>About us</li>\t\t\t\t\t\t\t\t\t\t\t\t<
    <li>Terms and conditions</li>\t\t\t\t\t\t\t\t\t<

    """
  with_tool(() => {
    write_file(
      "menu.html",
      "<ul>\n<li>Home</li>\n<li>About us</li>\n<li>Terms and conditions</li>\n</ul>\n",
    )
    expect run_command("menu.html", input: paste) == CommandResult {
      stdout: "--- a/menu.html\n+++ b/menu.html\n@@ -1,5 +1,2 @@\n <ul>\n-<li>Home</li>\n"
        + "-<li>About us</li>\n-<li>Terms and conditions</li>\n </ul>\n",
      stderr: "recovered 1 of 1 change\n",
    }
  })
}

// These are what `diff -y | expand` prints, and `diff -y` in the C locale.
test "rows that start like their mark are all removed if one is outside ASCII" with scenarios {
  paste = each(
    "<li>Русский</li>{" ".repeat(39)}<\n<li>English</li>{" ".repeat(46)}<\n",
    "<li>Русский</li>\t\t\t\t\t\t      <\n<li>English</li>\t\t\t\t\t      <\n",
  )
  with_tool(() => {
    write_file("menu.html", "<ul>\n<li>Русский</li>\n<li>English</li>\n</ul>\n")
    ran = run_command("menu.html", input: paste)
    expect ran.exit_code == 0
    expect ran.stdout.ends_with(" <ul>\n-<li>Русский</li>\n-<li>English</li>\n </ul>\n")
  })
}

test "blanks that wrap to an empty row don't part a removal" with scenarios {
  contents = """
    struct page \{
        int key;
        int type; /* kind of the page, as given */
        int size;{" ".repeat(21)}
        int physical;{" ".repeat(17)}
        int logical; /* behind the table */
        int count;
    };

    """
  paste = """
    struct page \{                    struct page \{
        int key;                         int key;
        int type; /* kind of the p       int type; /* kind of the p
    age, as given */                 age, as given */
        int size;                        int size;

        int physical;              <

        int logical; /* behind the <
     table */
        int count;                       int count;
    };                               };

    """
  patch_text = """
    --- a/page.h
    +++ b/page.h
    @@ -2,7 +2,5 @@
         int key;
         int type; /* kind of the page, as given */
         int size;{" ".repeat(21)}
    -    int physical;{" ".repeat(17)}
    -    int logical; /* behind the table */
         int count;
     };

    """
  with_tool(() => {
    write_file("page.h", contents)
    expect run_command("page.h", input: paste)
      == CommandResult { stdout: patch_text, stderr: "recovered 1 of 1 change\n" }
  })
}
