import ./layout
import ./sides

// Returns how many rows each group has.
fn group_sizes(contents: Str, paste: Str) -> List<Int> {
  lines = paste.bytes.lines().map(line => copy line)
  found = layout.find(paste.bytes.lines(), contents, none) else panic("the paste has a gutter")
  file = Original.new(contents, found.ruler)
  cut = found.cut(lines)
  gather(cut, sides.measure(cut, found, file), file).groups.map(group => group.rows.size)
}

test "rows are gathered for a line that wraps on either side, or on both" {
  paste = """
    same and lo   same and lo
    ng            ng
    the old lin | short
    e
    brief       | the new lin
                  e goes on a
                  nd on
    gone but lo <
    ng
    """
  expect group_sizes("same and long\nthe old line\nbrief\ngone but long\n", paste) == [2, 2, 3, 2]
}

test "a tool may mark every row of a line" {
  paste = """
    the old lin | the new lin
    e           | e goes on a
                | nd on
    the next on | short
    e           <
    """
  expect group_sizes("the old line\nthe next one\n", paste) == [3, 2]
}

test "a clipped line isn't joined to a line that looks like its hidden end" {
  paste = """
    f(g(h(a, b)   f(g(h(a, b)
    ))            ))
    old         | new
    """
  expect group_sizes("f(g(h(a, b)))\n))\nold\n", paste) == [1, 1, 1]
}

test "the right border of a boxed comment isn't taken from the next row" {
  paste = """
    * text        * text
    *             *
    old         | new
    """
  expect group_sizes("* text        *\n*             *\nold\n", paste) == [1, 1, 1]
}

test "indentation may fill a line's first row" {
  paste = "top           top\n            |\n  deep          deeper\n\nend           end\n"
  expect group_sizes("top\n             deep\n\nend\n", paste) == [1, 2, 1, 1]
}
