fn found(contents: Str, paste: Str) -> Layout? { find(paste.bytes.lines(), contents, none) }

fn columns_of(contents: Str, paste: Str) -> (Int, Int)? {
  gutter = (try found(contents, paste)).gutter
  (gutter.mark_column, gutter.right_column)
}

test "the gutter of diff -y, which pads with tabs" {
  paste = "def main():\t\tdef main():\n\tif (a < b) x  |\t\tif (a > b) x \n"
  expect columns_of("def main():\n\tif (a < b) x |= 1;\n", paste) == (22, 24)
}

test "symbols that line up in the code outnumber the marks" {
  contents = "| a | b |\n| c | d |\n| e | f |\n"
  paste = """
    | a | b |      | a | b |
    | c | d |   |  | c | x |
    | e | f |      | e | f |
    """
  expect columns_of(contents, paste) == (12, 15)
  expect columns_of(contents, "| c | d | | | c | x |") == (10, 12)
}

test "a comparison with no changes has no gutter, whatever its code holds" {
  expect found("| a | b |\n", "| a | b |      | a | b |\n") is none
  expect found("a\n", "Please apply this, if a > b.\n") is none
}

test "a change is found even if the file doesn't have its old line" {
  expect columns_of("other\n", "same      same\nold     | new\n") == (8, 10)
}

test "the tab size is the one that makes the left side match the file" {
  paste = "main:           main:\n    go();     |     stop();\n"
  expect found("main:\n\tgo();\n", paste)?.ruler.tab_size == 4
}

test "diff gives no room to characters outside ASCII in the C locale" {
  paste = "born    born\nthé    | tea\n"
  expect found("born\nthé\n", paste)?.ruler.counting == :as_nothing
  expect columns_of("born\nthé\n", paste) == (6, 8)
}

test "with no unchanged row, the right side starts where a line keeps its indentation" {
  expect columns_of("  a\n", "  a       |    b\n") == (10, 13)
  expect found("  a\n", "  a       |    b\n")?.is_right_column_sure == true
  expect found("  a\n", "  a       |         b\n")?.is_right_column_sure == false
  expect columns_of("  a\n", "  a\t  |\t    b\n") == (10, 16)
}

test "the tab size is the one that puts a clipped line's hidden text past the edge" {
  // With a smaller size, the 1 would have shown. And the second row would start a line.
  paste = "name              name\n    x               x\nold             | new\n"
  expect found("name\t\t1\n\tx = 2\nold\n", paste)?.ruler.tab_size == 8
}
