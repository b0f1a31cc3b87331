import ./layout
import ./sides
import ./wraps

// Returns a character for each item: its mark, = if it's unchanged, p for prose and ? for damage.
fn kinds(contents: Str, paste: Str) -> Text {
  (cut, found, file) = layout.rows_in(contents, paste)
  measured = sides.measure(cut, found, file)
  items = read_items(wraps.gather(cut, measured, file), found, measured, file)
  items
    .map(item => match item {
      :pair(pair) => if pair.is_unchanged() { "=" } else { "{Char(pair.mark.symbol)}" }
      :prose => "p"
      :damaged(_) => "?"
    })
    .join("")
}

test "prose and fences surround the pairs" {
  paste = """
    Hello, here's my fix for the bug:
    ```
    one           one
    two         | 2
    three       <
    four        (
                > five and more
    ```
    Bye
    """
  expect kinds("one\ntwo\nthree\nfour\n", paste) == "pp=|<=>pp"
}

test "headings, rules and ellipses above each side are prose" {
  paste = """
    Before        After
    -----         -----
    one         | 1
    ...           ...
    ===           ===
    """
  expect kinds("one\ntwo\n===\n", paste) == "pp|p="
}

test "a row that lost its mark, or whose mark slipped, is damaged" {
  paste = """
    one           one
    two         | 2
    three         3
    four          four and more
    five              | 5
    """
  expect kinds("one\ntwo\nthree\nfour\nfive\n", paste) == "=|???"
}

test "a line that could be the end of the new line above it is damaged" {
  contents = "one\ntwo\nthree\n"
  wide = "three         three\none         | long enough\n"
  expect kinds(contents, wide + "two         | f(a,\nb)\nthree         three") == "=||?="
  expect kinds(contents, wide + "two         | f(a,\nb)\n\nthree         three") == "=||?=="
  expect kinds(contents, wide + "two         |\nf(a)") == "=||?"
  expect kinds(contents, wide + "two         | f(first,\nsecond)") == "=||?"
  expect kinds(contents, wide + "two         | # ---------\n-----") == "=||?"
  expect kinds(contents, wide + "two         | 2\nThanks") == "=||p"
}
