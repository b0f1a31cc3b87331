import ./layout
import ./rows { Fold }

fn measured(contents: Str, paste: Str) -> Sides {
  (cut, found, file) = layout.rows_in(contents, paste)
  measure(cut, found, file)
}

fn widths(contents: Str, paste: Str) -> (Int, Int) {
  sides = measured(contents, paste)
  (sides.left_width, sides.right_width)
}

test "the gutter is taken to be central" {
  expect widths("a\nb\n", "a            a\nb          | c") == (10, 10)
  expect widths("a\nb\n", "a              a\nb           |  c") == (10, 10)
}

test "lines that were cut show where a side really ends" {
  expect widths("abcdefgh\nijklmnop\n", "abcdef       abcdef\nijklmn     | c") == (6, 6)
  expect widths("abcdefgh\nb\n", "abcdefgh     abcde\nb          | c") == (10, 5)
}

test "a long new line widens the right side, unless its width is in doubt" {
  expect widths("a\nb\n", "a       a\nb     | abcdefghi") == (5, 9)
  expect widths("a\nb\n", "a       a\nb     | éééééabcd") == (5, 5)
}

test "a rejoined new line doesn't widen the right side" {
  (rows, found, file) = layout.rows_in("a\nb\n", "a       a\nb     | abc   ghi")
  var cut = rows
  cut[1].fold = Fold {}
  expect measure(cut, found, file).right_width == 5
}

test "padding isn't taken for blanks that the lines end in" {
  padded = measured("a\nb\n", "a       a    \nb     | c    ")
  expect padded.is_padded and not padded.keeps_trailing_blanks
  exact = measured("a\nb\n", "a\ta\nb     |\tc ")
  expect exact.keeps_tabs and exact.keeps_trailing_blanks and not exact.is_padded
}

test "lines that were cut in a gap don't show where a side ends" {
  contents = "a           # one\nb           # two\n"
  expect widths(contents, "a            a\nb          | c") == (10, 10)
}

test "a line that was cut just after a space doesn't narrow its side" {
  expect widths("abcdefghi jk\nb\n", "abcdefghi    abcdefghi\nb          | c") == (10, 10)
}
