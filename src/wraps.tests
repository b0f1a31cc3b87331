import server/scenarios { run_command, write_file }
import ./commands { with_tool }
import ./layout
import ./runs { judged }
import ./sides

// Returns how many rows each group has.
fn group_sizes(contents: Str, paste: Str) -> List<Int> {
  (cut, found, file) = layout.rows_in(contents, paste)
  measured = sides.measure(cut, found, file)
  gather(cut, measured, file).groups.map(group => group.rows.size)
}

test "rows are gathered for a line that wraps on either side, or on both" {
  paste = """
    same and lo   same and lo
    ng            ng
    the old lin | short
    e
    brief       | the new lin
                  e goes on a
                  nd on
    gone but lo <
    ng
    """
  expect group_sizes("same and long\nthe old line\nbrief\ngone but long\n", paste) == [2, 2, 3, 2]
}

test "a tool may mark every row of a line" {
  paste = """
    the old lin | the new lin
    e           | e goes on a
                | nd on
    the next on | short
    e           <
    """
  expect group_sizes("the old line\nthe next one\n", paste) == [3, 2]
}

test "a clipped line isn't joined to a line that looks like its hidden end" {
  paste = """
    f(g(h(a, b)   f(g(h(a, b)
    ))            ))
    old         | new
    """
  expect group_sizes("f(g(h(a, b)))\n))\nold\n", paste) == [1, 1, 1]
}

test "the right border of a boxed comment isn't taken from the next row" {
  paste = """
    * text        * text
    *             *
    old         | new
    """
  expect group_sizes("* text        *\n*             *\nold\n", paste) == [1, 1, 1]
}

test "indentation may fill a line's first row" {
  paste = "top           top\n            |\n  deep          deeper\n\nend           end\n"
  expect group_sizes("top\n             deep\n\nend\n", paste) == [1, 2, 1, 1]
}

test "lines that wrapped at the edge are rejoined on either side" {
  contents = "same = f(a, bc)\nold = g(a, bc)\nbrief\nend\n"
  paste = """
    same = f(a, b   same = f(a, b
    c)              c)
    old = g(a, bc | exactly_fills
    )
    brief         | new = h(a, bc
                    , de, f, ghi,
                     j)
    end             end
    """
  expect judged(contents, paste)
    == ("same = f(a, bc)\nexactly_fills\nnew = h(a, bc, de, f, ghi, j)\nend\n", "")
}

test "lines that wrapped at spaces are rejoined with one" {
  paste = """
    one two three   one two three
    four            four
    five six      | five or six or
    seventy         seven
    end             end
    """
  expect judged("one two three four\nfive six seventy\nend\n", paste)
    == ("one two three four\nfive or six or seven\nend\n", "")
}

test "a new line is rejoined when it's the only one that wraps" {
  expect judged("a\nb\n", "a               a\nb             | x = call(firs\n                t)")
    == ("a\nx = call(first)\n", "")
}

test "a space on the edge isn't lost when no piece on the right is full" {
  paste = """
    same = f(ab,    same = f(ab,
    c)              c)
    old = g(a, bc | new = h(a) |
    )               i
    end             end
    """
  expect judged("same = f(ab, c)\nold = g(a, bc)\nend\n", paste)
    == ("same = f(ab, c)\nnew = h(a) | i\nend\n", "")
}

test "a marked row after a full one is held back, unless the paste shows what it means" {
  paste = """
    same = f(a, b   same = f(a, b
    c)              c)
                  > exactly_fills
                  > more
    end             end
    """
  expect judged("same = f(a, bc)\nend\n", paste) == ("same = f(a, bc)\nend\n", "unclear_wrap@3")
}

test "a wrapped line may go on past the end of the paste" {
  paste = "same = f(a, b   same = f(a, b\nc)              c)\n              > exactly_fills"
  expect judged("same = f(a, bc)\n", paste).1 == "clipped@3"
}

test "the last pieces of a changed line may start alike" {
  paste = """
    same = f(a, b <
    c)
    old = g(a) +  | new = h(a) -
    x + y           x
    end             end
    """
  expect judged("same = f(a, bc)\nold = g(a) + x + y\nend\n", paste)
    == ("new = h(a) - x\nend\n", "")
}

// These are comparisons of two files that fold had wrapped, so each piece has a mark of its own.
const wrapped_row = "same = f(a, b   same = f(a, b\nc)              c)\n"

test "a new line isn't cut in two where its end stands beside the next old line" {
  contents = "same = f(a, bc)\nold\ngone\nend\n"
  paste = "{wrapped_row}old           | new = g(a, bc\ngone          | d)\nend             end\n"
  expect judged(contents, paste) == (contents, "unclear_wrap@3")
}

test "a piece that didn't change doesn't show that only first pieces are marked" {
  contents = "old = f(a, bcd)\nshort\nend\n"
  paste = """
    old = f(a, bc | new = f(a, bc
    d)              d)
    short         | longer(a, bcd
                  > e)
    end             end
    """
  expect judged(contents, paste) == (contents, "unclear_wrap@3")
}

test "a new line may go on if it ends in a blank, or continue a full unchanged one" {
  paste = "end             end\n              > f(one, \n              > second)\n"
  expect judged("end\n", paste) == ("end\n", "unclear_wrap@2")

  contents = "same = f(a, bc)\nexactly_fills\nend\n"
  longer = "{wrapped_row}exactly_fills   exactly_fills\n              > _it\nend             end\n"
  expect judged(contents, longer) == (contents, "unclear_wrap@4")
}

test "two new lines aren't joined because they stand beside one old line" {
  contents = "same = f(a, bc)\nold = g(a, bcd)\nend\n"
  paste = "{wrapped_row}old = g(a, bc | one()\nd)            | two()\nend             end\n"
  expect judged(contents, paste) == (contents, "unclear_wrap@3")
}

test "lines that wrapped on both sides give a patch, with a note" with scenarios {
  paste = """
    total = price_of(item) *   total = price_of(item) *
     count_of(item)             count_of(item)
    show(total)              | show(total, currency_of(
                               customer))
    save(total, ledger_for(t | save(total)
    oday))
    done()                     done()

    """
  patch_text = """
    --- a/bill.py
    +++ b/bill.py
    @@ -1,4 +1,4 @@
     total = price_of(item) * count_of(item)
    -show(total)
    -save(total, ledger_for(today))
    +show(total, currency_of(customer))
    +save(total)
     done()

    """
  with_tool(() => {
    write_file(
      "bill.py",
      "total = price_of(item) * count_of(item)\nshow(total)\nsave(total, ledger_for(today))\ndone()\n",
    )
    ran = run_command("bill.py", input: paste)
    expect ran.exit_code == 0 and ran.stdout == patch_text
    expect ran.stderr.contains("rejoined")
  })
}
