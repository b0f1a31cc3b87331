import ./runs { judged, run }

test "clipped old lines are restored from the file" {
  paste = """
    an unchanged li   an unchanged li
    a changed line  | shorter
    a removed line  <
    end               end
                    > added
    """
  expect judged("an unchanged line\na changed line too\na removed line as well\nend\n", paste)
    == ("an unchanged line\nshorter\nend\nadded\n", "")
}

test "a clipped new line isn't completed, even from the line beside it" {
  contents = "total = price * count\nsame\nb\n"
  paste = """
    total = price * | total = cost  *
    same              same
    b               | c
    """
  expect judged(contents, paste) == ("total = price * count\nsame\nc\n", "clipped@1")
  expect judged(contents, paste, trusted: [1]) == ("total = cost  *\nsame\nc\n", "")
}

test "a new line may hide a distant comment, unless the paste kept its trailing blanks" {
  contents = "a = 1               # one\nb = 2\n"
  expect judged(contents, "a = 1             a = 1\nb = 2           | b = 3").1 == "clipped@2"
  expect judged(contents, "a = 1             a = 1          \nb = 2           | b = 3").1 == ""
}

expect judged("a\nb\n", "a         a\nb       | b") == ("a\nb\n", "invisible@2")
expect judged("  a\n", "  a               |         b") == ("  a\n", "unclear_indent@1")

test "new lines take the file's line endings" {
  expect judged("a\r\nb\r\n", "a         a\nb       | c\n        > d").0 == "a\r\nc\r\nd\r\n"
}

test "the newline at the end of the file" {
  expect judged("a\nb", "a         a\nb       | c") == ("a\nc", "")
  expect judged("a\nb", "a         a\nb       \\ b") == ("a\nb\n", "")
  expect judged("a\nb\n", "a         a\nb       / b") == ("a\nb", "")
  expect judged("a\nb", "b         b\n        > c") == ("a\nb\nc\n", "")
  expect judged("a\nb\nc\n", "a         a\nb       / b") == ("a\nb\nc\n", "misplaced_end@2")
}

test "two passages that change one line are held back, unless they agree" {
  first = "a         a\nb       | c\n...\n"
  expect judged("a\nb\n", first + first) == ("a\nc\n", "")
  expect judged("a\nb\n", first + "b       | d") == ("a\nb\n", "clash@4 clash@2")
}

test "a tool may end the lines that it clips with an ellipsis" {
  contents = "an unchanged line\na changed line too\n"
  expect judged(contents, "a changed li… | short") == ("an unchanged line\nshort\n", "")
  expect judged(contents, "a changed ... | short") == ("an unchanged line\nshort\n", "")
  expect judged(contents, "an unchanged…   an unchanged…\na changed li… | a new…")
    == (contents, "clipped@2")
}

test "rows with no unchanged ones between them may be far apart" {
  contents = "a\nb\nc\nd\nend\ne\nend\n"
  expect judged(contents, "a       | A\nc       <\nd       | D") == ("A\nb\nD\nend\ne\nend\n", "")
  expect judged(contents, "a       | A\n        > new\nb       <").0.starts_with("A\nnew\nc\n")

  // The new line could be anywhere between a and d, and either end could be the one that goes.
  expect judged(contents, "a       | A\n        > new\nd       | D")
    == ("a\nb\nc\nD\nend\ne\nend\n", "may_be_apart@2")
  expect judged(contents, "d       <\nend     <") == (contents, "may_be_apart@2")
  expect judged(contents, "d       <\nend     <", trusted: [2]) == ("a\nb\nc\ne\nend\n", "")
}

test "trailing blanks are kept from a paste that has its tabs" {
  expect judged("a \nb\n", "a \t\ta \nb\t      |\tc ") == ("a \nc \n", "")
}

test "a change to the clipped end of a line isn't taken for its removal" {
  contents = "a = 1               # one\nb = 2               # two\n"
  paste = "a = 1             a = 1 \nb = 2           | b = 2"
  expect judged(contents, paste) == (contents, "invisible@2")
}

test "the symbols in broken unchanged rows don't outvote the gutter" {
  paste = """
    a | b < c | d > e | f < g | h   a | b < c | d > e
     | f < g | h
    old                           | new
    i | j < k | l > m | n < o | p   i | j < k | l > m
     | n < o | p
    """
  contents = "a | b < c | d > e | f < g | h\nold\ni | j < k | l > m | n < o | p\n"
  expect judged(contents, paste) == (contents.replace("old", "new"), "")

  more_rows = "\n{paste.lines()[3..].join("\n")}".repeat(10)
  longer = contents + "{contents.lines()[2]}\n".repeat(10)
  expect judged(longer, paste + more_rows) == (longer.replace("old", "new"), "")
}

test "the gutter is found when mail moved whole right sides to the next line" {
  paste = """
    first(a, b) (
    first(a, b) (
    old            | x
    """
  expect judged("first(a, b) (\nold\n", paste) == ("first(a, b) (\nx\n", "")
}

test "many tails with a symbol in one column don't make a gutter" {
  broken = "same = f(a, bc)        same = f(a, b\nc)\n"
  added = "                     > #define total\ns  \\\n".repeat(20)
  expect judged("same = f(a, bc)\nend\n", broken + added + "end                    end\n")
    == ("same = f(a, bc)\n" + "#define totals  \\\n".repeat(20) + "end\n", "")
}

test "tails that repeat a letter aren't taken for unchanged rows" {
  contents = "same = f(a, bcdefghijklmn)\nx = abcdefghijkl | m\nend\n"
  paste = "same = f(a, bcdefghijklmn)         same = f(a, \nbcdefghijklmn)\n"
    + "x = abcdefghijkl | m             <\n"
    + "                                 > int \nlong_name_of_its   l;\n".repeat(20)
    + "end                                end\n"
  expect judged(contents, paste)
    == (contents.replace("x = abcdefghijkl | m\n", "int long_name_of_its   l;\n".repeat(20)), "")
}

test "a new line that was completed by hand doesn't vouch for the others" {
  contents = "an unchanged line\na\nsame\nb\n"
  paste = """
    an unchanged li   an unchanged li
    a               | first(one, two, three)
    same              same
    b               | second(one, two
    """
  expect judged(contents, paste) == (contents, "clipped@2 clipped@4")
  expect judged(contents, paste.lines()[1..].join("\n")) == (contents, "clipped@1 clipped@3")
}

test "clipped old lines show how wide the right side is too" {
  contents = "the_old_call(one, two)\nanother_call(one, two)\n"
  paste = "the_old_call(one    | the_new_call(one\nanother_call(one    <\n"
  expect judged(contents, paste) == (contents, "clipped@1")
}

// This is what `diff -y -W 48` prints for "\tcall(one);\t/* why */".
test "diff leaves no trace of a tab after the last stop, whatever the file is like" {
  contents = "f:\n\told();\n"
  paste = "f:\t\t\tf:\n\told();\t      |\t\tcall(one);\n"
  expect judged(contents, paste) == (contents, "clipped@2")
}

// The script that made this paste counted bytes, as awk's printf often does.
test "a new line outside ASCII may have been clipped by its size in bytes" {
  contents = "same\nold\n"
  paste = "same                    same\nold                   | say(\"Привет, м\n"
  expect judged(contents, paste) == (contents, "clipped@2")
}

// This is what `diff -y -W 48 | expand` prints.
test "a changed row that was lined up by bytes keeps its indentation" {
  paste = """
    def f():                def f():
        s = "é"          |     s = 1
    """
  expect judged("def f():\n    s = \"é\"\n", paste) == ("def f():\n    s = 1\n", "")
}

// A chat trimmed the space before the first row, but the tabs still take its right side as far.
test "an unchanged row that lost its indentation doesn't move the right side" {
  contents = " */\nenum \{\n\tPER_LINUX =\t\t0x0000,\n"
  pad = "\t".repeat(6)
  paste =
    "*/{pad} */\nenum \{{pad}enum \{\n\tPER_LINUX =\t\t0x0000,\t      |\t\tPER_BSD =\t\t0x0000,\n"
  expect judged(contents, paste).0 == contents.replace("LINUX", "BSD")
}

// This is a part of what `diff -y -W 40` prints.
test "the marks of added rows aren't taken for a quotation's margin" {
  contents = "go();\na\nb\nc\n"
  paste = "a\t\t\ta\n\t\t   >\tgo();\nb\t\t\tb\nc\t\t   |\td\n"
  expect judged(contents, paste) == ("go();\na\ngo();\nb\nd\n", "")
}

// A margin of six spaces and a tab size of 2 fit too, and then one tail looks like a row.
test "a line that lacks the margin doesn't speak for it" {
  pad = " ".repeat(37)
  rows = [
    "        start{" ".repeat(46)}start",
    "        old{pad}| new",
    "        gone{pad[1..]}| n1.{" ".repeat(40)}|",
  ]
  paste = rows.map(row => "{row[..51]}\n{row[51..]}\n").join("")
  expect run("\tstart\n\told\n\tgone\n", paste).compared.file.ruler.tab_size == 8
}

test "a quoted paste is read even if it has no old text" {
  paste = each("> ", ">> ", "> > ") + "\t\t\t\t\t\t\t      >\tnew_call();\n"
  expect judged("a();\nb();\n", paste) == ("a();\nb();\n", "unanchored")
}

// This is what `diff -y` prints in the C locale, where the letters take no room.
test "a single row outside ASCII doesn't make the sides seem wider" {
  paste = "// Настройки\t\t\t\t\t\t\t      |\t{"n".repeat(61)}\n"
  expect judged("// Настройки\n", paste).1 == "clipped@1"
}
