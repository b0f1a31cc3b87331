fn cells(line: Str) -> (Text, Mark?, Text) {
  row = cut(line, 1, Ruler {}, Gutter { mark_column: 6, right_column: 8 })
  (row.left.utf8_lossy(), row.mark, row.right.utf8_lossy())
}

test "only the symbol in the gutter is a mark" {
  expect cells("a | b | a < b") == ("a | b", :changed, "a < b")
  expect cells("a | b   a | b") == ("a | b", :unmarked, "a | b")
  expect cells("<     <") == ("<", :removed, "")
  expect cells("      > > b") == ("", :added, "> b")
  expect cells("") == ("", :unmarked, "")
}

test "the right cell keeps its tabs and trailing blanks" {
  expect cells("a     |\t\tb\tc ") == ("a", :changed, "\tb\tc ")
}

expect cells("日本  | 語") == ("日本", :changed, "語")

test "text that runs into the gutter isn't a row" {
  line =
    each("Please apply", "abcdef| b", "a     |b", "a     ! b", "a     > b", "a     < b", "abcde日")
  expect cells(line) == ("", none, "")
}
