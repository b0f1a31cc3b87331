import ./runs { judged }

const plain_edge = Edge { width: 13, may_drop_tabs: false }

fn is_in_doubt(text: Str) -> Bool { plain_edge.may_have_cut(text, Ruler {}) }

fn Edge.suspects(self, text: Str, neighbor: Str) -> Bool {
  @may_hide_gap(text, @neighbors([copy neighbor.bytes], Ruler {}), Ruler {})
}

test "a line that ends at the edge, or a small gap before it, may go on" {
  expect is_in_doubt(each("1234567890123", "123456789012", "12345678901", "\tabc", "日本語日本語"))
  expect not is_in_doubt(each("1234567890", "\tab", ""))
}

test "blanks that run to the edge may lead to more text" {
  expect is_in_doubt(each("x = 1;       ", "x = 1;\t", "\t"))
  expect not is_in_doubt("x = 1; ")
}

test "a tab after the last stop leaves no trace" {
  tabbed = Edge { ..plain_edge, may_drop_tabs: true }
  expect tabbed.may_have_cut("\tx;", Ruler {})
  expect not tabbed.may_have_cut("x;", Ruler {})
  expect is_in_doubt("a\tb")
}

expect is_in_doubt("f(a…")

test "a line may hide a distant comment if its neighbor does" {
  expect plain_edge.suspects("y = 2;", "x = 1;          // why")
  expect not plain_edge.suspects("y = 2;", each("x = 1;", "x = 1;  // and why not"))
}

test "a line may have pushed a column that its neighbor shows past the edge" {
  expect plain_edge.suspects("long_type", "int     name;")
  expect not plain_edge.suspects(each("u8      id", "  inner"), "int     name;")
}

test "a blank line may be indented past the edge" {
  expect plain_edge.suspects("", "        if a:")
  expect not plain_edge.suspects("", "if a:")
}

test "a line may have been cut at a nearer edge, unless it goes past that" {
  edge = Edge { ..plain_edge, width: 20, other_widths: [8] }
  expect edge.may_have_cut("x".repeat(each(6, 8, 9, 18, 21)), Ruler {})
  expect not edge.may_have_cut("x".repeat(each(5, 10, 17)), Ruler {})
  expect edge.suspects("y;", "x;        // why")
}

test "a clipped new line isn't completed, even from the line beside it" {
  contents = "total = price * count\nsame\nb\n"
  paste = """
    total = price * | total = cost  *
    same              same
    b               | c
    """
  expect judged(contents, paste) == ("total = price * count\nsame\nc\n", "clipped@1")
  expect judged(contents, paste, trusted: [1]) == ("total = cost  *\nsame\nc\n", "")
}

test "a new line may hide a distant comment, unless the paste kept its trailing blanks" {
  contents = "a = 1               # one\nb = 2\n"
  expect judged(contents, "a = 1             a = 1\nb = 2           | b = 3").1 == "clipped@2"
  expect judged(contents, "a = 1             a = 1          \nb = 2           | b = 3").1 == ""
}

test "a tool may end the lines that it clips with an ellipsis" {
  contents = "an unchanged line\na changed line too\n"
  expect judged(contents, "a changed li… | short") == ("an unchanged line\nshort\n", "")
  expect judged(contents, "a changed ... | short") == ("an unchanged line\nshort\n", "")
  expect judged(contents, "an unchanged…   an unchanged…\na changed li… | a new…")
    == (contents, "clipped@2")
}

test "a new line that was completed by hand doesn't vouch for the others" {
  contents = "an unchanged line\na\nsame\nb\n"
  paste = """
    an unchanged li   an unchanged li
    a               | first(one, two, three)
    same              same
    b               | second(one, two
    """
  expect judged(contents, paste) == (contents, "clipped@2 clipped@4")
  expect judged(contents, paste.lines()[1..].join("\n")) == (contents, "clipped@1 clipped@3")
}

test "clipped old lines show how wide the right side is too" {
  contents = "the_old_call(one, two)\nanother_call(one, two)\n"
  paste = "the_old_call(one    | the_new_call(one\nanother_call(one    <\n"
  expect judged(contents, paste) == (contents, "clipped@1")
}

// This is what `diff -y -W 48` prints for "\tcall(one);\t/* why */".
test "diff leaves no trace of a tab after the last stop, whatever the file is like" {
  contents = "f:\n\told();\n"
  paste = "f:\t\t\tf:\n\told();\t      |\t\tcall(one);\n"
  expect judged(contents, paste) == (contents, "clipped@2")
}

// The script that made this paste counted bytes, as awk's printf often does.
test "a new line outside ASCII may have been clipped by its size in bytes" {
  contents = "same\nold\n"
  paste = "same                    same\nold                   | say(\"Привет, м\n"
  expect judged(contents, paste) == (contents, "clipped@2")
}

// This is what `diff -y` prints in the C locale, where the letters take no room.
test "a single row outside ASCII doesn't make the sides seem wider" {
  paste = "// Настройки\t\t\t\t\t\t\t      |\t{"n".repeat(61)}\n"
  expect judged("// Настройки\n", paste).1 == "clipped@1"
}
