import server/scenarios { CommandResult, run_command, write_file }
import ./columns { TabSize }
import ./commands { with_tool }
import ./runs { judged, run }

fn restored(text: Str, contents: Str, near: Int = 0, tab_size: TabSize = 8) -> Text {
  lines = contents.bytes.split_inclusive('\n').map(line => copy line)
  restore(text, lines, near, true, Ruler { tab_size }).utf8_lossy()
}

test "indentation follows the nearest line of the same depth" {
  mixed = "\ttabs\n\n\n        spaces\n"
  expect restored("        new", mixed, near: 1) == "\tnew"
  expect restored("        new", mixed, near: 3) == "        new"
  expect restored("            new", "\tcall(a,\n\t        b)\n", tab_size: 4) == "\t        new"
}

test "a new depth follows the file's habit" {
  expect restored("                  new", "    half\n\tfull\n") == "\t\t  new"
  expect restored("                new", "        spaces\n") == "                new"
  expect restored("        new", "flat\n\t\n") == "        new"
}

test "gaps inside a line follow its neighbors" {
  expect restored("#define BB      2", "#define A\t1\n") == "#define BB\t2"
  expect restored("a longer name   2", "name\t1\n") == "a longer name\t2"
  expect restored("#define BB      2", "#define A       1\n") == "#define BB      2"
}

test "a single space only becomes a tab that starts in its column, and is as narrow" {
  expect restored("seven_7 2", each("1234567\t1\n", "123    \t1\n", "日本語e\u{301}\t1\n"))
    == "seven_7\t2"
  expect restored("seven_7 2", each("123456\t1\n", "1234567 1\n1234567\t1\n")) == "seven_7 2"
  expect restored("six_66 2", "123456\t1\n") == "six_66 2"
}

table Piece | text: Str {
  letter    | "a"
  wide      | "日"
  space     | " "
  gap       | "     "
  tab       | "\t"
  end       | "\n"
}

test "a line looks the same once its tabs are back" (
  line: List<Piece>,
  file: List<Piece>,
  near: u8,
) {
  ruler = Ruler { tab_size: 4 }
  shown = ruler.expand(line.filter(piece => piece != :end).map(piece => piece.text).join(""))
  contents = file.map(piece => piece.text).join("")
  expect ruler.expand(restored(shown.utf8_lossy(), contents, near % 4, tab_size: 4)) == shown
}

test "tabs are put back, and the maintainer is told" with scenarios {
  paste = """
    all:                    all:
            make lib                make lib
                          >         make app
    """
  with_tool(() => {
    write_file("Makefile", "all:\n\tmake lib\n")
    expect run_command("Makefile", input: paste) == CommandResult {
      stdout: "--- a/Makefile\n+++ b/Makefile\n@@ -1,2 +1,3 @@\n all:\n \tmake lib\n+\tmake app\n",
      stderr: "note: tabs were put back as the file has them, for paste line 3\n"
        + "recovered 1 of 1 change\n",
    }
  })
}

test "an unusual tab size can be given" with scenarios {
  paste = """
    all:                    all:
       cd src                  cd src
          make lib        |       make app
    """
  with_tool(() => {
    write_file("Makefile", "all:\n\tcd src\n\t\tmake lib\n")
    expect run_command("Makefile", input: paste).exit_code == 1
    expect run_command("Makefile --tab-size 3", input: paste).stdout
      .ends_with("-\t\tmake lib\n+\t\tmake app\n")
  })
}

test "tabs of the size that was given are put back, with a note" with scenarios {
  paste = """
    all:                                                               all:
       cd src                                                             cd src
          make lib                                                  |        make app
       echo the library and the program are built                         echo the library and the program are built

    """
  patch_text = """
    --- a/Makefile
    +++ b/Makefile
    @@ -1,4 +1,4 @@
     all:
     \tcd src
    -\t\tmake lib
    +\t\tmake app
     \techo the library and the program are built

    """
  with_tool(() => {
    write_file(
      "Makefile",
      "all:\n\tcd src\n\t\tmake lib\n\techo the library and the program are built\n",
    )
    ran = run_command("Makefile --tab-size 3", input: paste)
    expect ran.exit_code == 0 and ran.stdout == patch_text
    expect ran.stderr.contains("tabs")
  })
}

test "a space in a new string isn't turned into a tab" with scenarios {
  paste = """
    #define A               1                                       #define A               1
    #define MSG             "hello there"                           #define MSG             "hello there"
    #define B               2                                       #define B               2
                                                                  > puts("twenty-three wide x");
    end                                                             end
    """
  with_tool(() => {
    write_file("defs.h", "#define A\t\t1\n#define MSG\t\t\"hello there\"\n#define B\t\t2\nend\n")
    expect run_command("defs.h", input: paste) == CommandResult {
      stdout: "--- a/defs.h\n+++ b/defs.h\n@@ -1,4 +1,5 @@\n"
        + " #define A\t\t1\n #define MSG\t\t\"hello there\"\n #define B\t\t2\n"
        + "+puts(\"twenty-three wide x\");\n end\n",
      stderr: "recovered 1 of 1 change\n",
    }
  })
}

test "a space stands for the tab that the replaced line has in its column" with scenarios {
  paste = """
    #define MSG             "hello there"                           #define MSG             "hello there"
    #define MAX_OPEN_STREAM 8                                     | #define MAX_OPEN_STREAM 16
    end                                                             end
    """
  with_tool(() => {
    write_file("defs.h", "#define MSG\t\t\"hello there\"\n#define MAX_OPEN_STREAM\t8\nend\n")
    ran = run_command("defs.h", input: paste)
    expect ran.exit_code == 0
    expect ran.stdout
      == "--- a/defs.h\n+++ b/defs.h\n@@ -1,3 +1,3 @@\n #define MSG\t\t\"hello there\"\n"
        + "-#define MAX_OPEN_STREAM\t8\n+#define MAX_OPEN_STREAM\t16\n end\n"
  })
}

test "trailing blanks are kept from a paste that has its tabs" {
  expect judged("a \nb\n", "a \t\ta \nb\t      |\tc ") == ("a \nc \n", "")
}

type WordSize = Int where 1 <= it <= 8
data Cell { size: WordSize, has_tab: Bool }

// Returns a line of the file, how a screen shows it, and the columns where its tabs start.
fn tabbed_line(cells: [Cell], letter: Str) -> (Text, Text, List<Int>) {
  var line = "", shown = "", tab_columns = List<Int>()
  for cell in cells.first_items(3) {
    word = letter.repeat(cell.size)
    line.add(word + if cell.has_tab { "\t" } else { " " })
    shown.add(word)
    if cell.has_tab { tab_columns.push(shown.size) }
    shown = shown.pad_end(if cell.has_tab { (shown.size + 1).round_up(8) } else { shown.size + 1 })
  }

  (line + letter, shown + letter, tab_columns)
}

// Pastes generated lines from a screen, among lines of the file that line up their text with tabs.
test "a single space stays, unless the line that it replaces has a tab there" (
  above: List<Cell>,
  below: List<Cell>,
  words: List<WordSize>,
) {
  (first, first_shown, _) = tabbed_line(above, "a")
  (second, second_shown, tab_columns) = tabbed_line(below, "b")
  line = words.first_items(4).map(size => "n".repeat(size) + " ").join("") + "n"
  is_added = each(true, false)
  rows = if is_added {
    "{second_shown.pad_end(63)}{second_shown}\n{" ".repeat(61)}> {line}\n"
  } else {
    "{second_shown.pad_end(61)}| {line}\n"
  }

  // The first row shows the tab size, and that no window cut the others.
  (start, start_shown) = ("\t{"s".repeat(40)}", "        {"s".repeat(40)}")
  paste = "{start_shown.pad_end(63)}{start_shown}\n{first_shown.pad_end(63)}{first_shown}\n{rows}"
  kept = "{start}\n{first}\n"

  var expected = copy line.bytes
  for column in tab_columns {
    if not is_added and column % 8 == 7 and line.get(column) == ' ' { expected[column] = '\t' }
  }

  expect run("{kept}{second}\n", paste).patched.bytes
    == concat([kept, if is_added { "{second}\n" } else { "" }, expected, "\n"])
}
