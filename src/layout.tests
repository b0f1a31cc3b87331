import ./runs { judged }

fn found(contents: Str, paste: Str) -> Layout? {
  find(paste.bytes.lines(), Original.new(contents, Ruler {}), none)
}

// Returns a paste's rows as they're first cut, with its layout and the file, for other tests.
pub fn rows_in(contents: Str, paste: Str) -> (List<Row>, Layout, Original) {
  layout = found(contents, paste) else panic("the paste has a gutter")
  (
    layout.cut(paste.bytes.lines().map(line => copy line)),
    layout,
    Original.new(contents, layout.ruler),
  )
}

fn columns_of(contents: Str, paste: Str) -> (Int, Int)? {
  gutter = (try found(contents, paste)).gutter
  (gutter.mark_column, gutter.right_column)
}

test "the gutter of diff -y, which pads with tabs" {
  paste = "def main():\t\tdef main():\n\tif (a < b) x  |\t\tif (a > b) x \n"
  expect columns_of("def main():\n\tif (a < b) x |= 1;\n", paste) == (22, 24)
}

test "symbols that line up in the code outnumber the marks" {
  contents = "| a | b |\n| c | d |\n| e | f |\n"
  paste = """
    | a | b |      | a | b |
    | c | d |   |  | c | x |
    | e | f |      | e | f |
    """
  expect columns_of(contents, paste) == (12, 15)
  expect columns_of(contents, "| c | d | | | c | x |") == (10, 12)
}

test "a comparison with no changes has no gutter, whatever its code holds" {
  expect found("| a | b |\n", "| a | b |      | a | b |\n") is none
  expect found("a\n", "Please apply this, if a > b.\n") is none
}

test "a change is found even if the file doesn't have its old line" {
  expect columns_of("other\n", "same      same\nold     | new\n") == (8, 10)
}

test "the tab size is the one that makes the left side match the file" {
  paste = "main:           main:\n    go();     |     stop();\n"
  expect found("main:\n\tgo();\n", paste)?.ruler.tab_size == 4
}

test "diff gives no room to characters outside ASCII in the C locale" {
  paste = "born    born\nthé    | tea\n"
  expect found("born\nthé\n", paste)?.ruler.counting == :as_nothing
  expect columns_of("born\nthé\n", paste) == (6, 8)
}

test "with no unchanged row, the right side starts where a line keeps its indentation" {
  expect columns_of("  a\n", "  a       |    b\n") == (10, 13)
  expect found("  a\n", "  a       |    b\n")?.indentation == :known
  expect found("  a\n", "  a       |         b\n")?.indentation == :unmeasured
  expect columns_of("  a\n", "  a\t  |\t    b\n") == (10, 16)
}

test "the tab size is the one that puts a clipped line's hidden text past the edge" {
  // With a smaller size, the 1 would have shown. And the second row would start a line.
  paste = "name              name\n    x               x\nold             | new\n"
  expect found("name\t\t1\n\tx = 2\nold\n", paste)?.ruler.tab_size == 8
}

expect judged("  a\n", "  a               |         b") == ("  a\n", "unclear_indent@1")

// This is what `diff -y -W 48 | expand` prints.
test "a changed row that was lined up by bytes keeps its indentation" {
  paste = """
    def f():                def f():
        s = "é"          |     s = 1
    """
  expect judged("def f():\n    s = \"é\"\n", paste) == ("def f():\n    s = 1\n", "")
}

// A chat trimmed the space before the first row, but the tabs still take its right side as far.
test "an unchanged row that lost its indentation doesn't move the right side" {
  contents = " */\nenum \{\n\tPER_LINUX =\t\t0x0000,\n"
  pad = "\t".repeat(6)
  paste =
    "*/{pad} */\nenum \{{pad}enum \{\n\tPER_LINUX =\t\t0x0000,\t      |\t\tPER_BSD =\t\t0x0000,\n"
  expect judged(contents, paste).0 == contents.replace("LINUX", "BSD")
}

test "the symbols in broken unchanged rows don't outvote the gutter" {
  paste = """
    a | b < c | d > e | f < g | h   a | b < c | d > e
     | f < g | h
    old                           | new
    i | j < k | l > m | n < o | p   i | j < k | l > m
     | n < o | p
    """
  contents = "a | b < c | d > e | f < g | h\nold\ni | j < k | l > m | n < o | p\n"
  expect judged(contents, paste) == (contents.replace("old", "new"), "")

  more_rows = "\n{paste.lines()[3..].join("\n")}".repeat(10)
  longer = contents + "{contents.lines()[2]}\n".repeat(10)
  expect judged(longer, paste + more_rows) == (longer.replace("old", "new"), "")
}

test "the gutter is found when mail moved whole right sides to the next line" {
  paste = """
    first(a, b) (
    first(a, b) (
    old            | x
    """
  expect judged("first(a, b) (\nold\n", paste) == ("first(a, b) (\nx\n", "")
}

test "many tails with a symbol in one column don't make a gutter" {
  broken = "same = f(a, bc)        same = f(a, b\nc)\n"
  added = "                     > #define total\ns  \\\n".repeat(20)
  expect judged("same = f(a, bc)\nend\n", broken + added + "end                    end\n")
    == ("same = f(a, bc)\n" + "#define totals  \\\n".repeat(20) + "end\n", "")
}

test "tails that repeat a letter aren't taken for unchanged rows" {
  contents = "same = f(a, bcdefghijklmn)\nx = abcdefghijkl | m\nend\n"
  paste = "same = f(a, bcdefghijklmn)         same = f(a, \nbcdefghijklmn)\n"
    + "x = abcdefghijkl | m             <\n"
    + "                                 > int \nlong_name_of_its   l;\n".repeat(20)
    + "end                                end\n"
  expect judged(contents, paste)
    == (contents.replace("x = abcdefghijkl | m\n", "int long_name_of_its   l;\n".repeat(20)), "")
}
