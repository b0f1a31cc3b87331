import ./runs { judged }

test "rows that a terminal broke at its edge are rejoined" {
  paste = """
    same = f(a, bc)        same = f(a, b
    c)
    old                  | new = g(a, bc
    d)
    end                    end
    """
  expect judged("same = f(a, bc)\nold\nend\n", paste)
    == ("same = f(a, bc)\nnew = g(a, bcd)\nend\n", "")
}

// `new = g(abcd,      de) + 1` would have been pasted in just the same way.
test "rows that mail broke at a space are rejoined, for the maintainer to vouch for" {
  contents = "same = f(a, bcde)\nold\nend\nlast\n"
  paste = """
    same = f(a, bcde)        same = f(a,
    bcde)
    old                    | new = g(abcd,
    de)
    end                      end
    last                   |
    a_very_long_word
    """
  expect judged(contents, paste) == (contents, "lost_gap@3 lost_gap@6 unclear_wrap@6")
  expect judged(contents, paste, trusted: [3])
    == ("same = f(a, bcde)\nnew = g(abcd, de)\nend\nlast\n", "lost_gap@6 unclear_wrap@6")
}

test "a broken row is held back if no unchanged row shows how it was broken" {
  paste = "old                  | new = g(a,\nb)\nend                    end\n"
  expect judged("old\nend\n", paste) == ("old\nend\n", "unreadable@2")
}

test "a broken row keeps the blanks that show it was clipped" {
  contents = "int first_of_the_values = 1;\nint b;\nint c;\n"
  paste = """
    int first_of_the_values = 1;      int first_of_the
    _values = 1;
    int b;                            int b;
                                   >  #define DIRECTIO
    N_RX{" ".repeat(10)}
    int c;                            int c;
    """
  expect judged(contents, paste) == (contents, "clipped@4")
}

test "a broken row keeps the tabs that suggest another was cut off" {
  contents = "int first_of_the_values;\nint c;\n"
  paste = "int first_of_the_values;\tint first_of_the\n_values;\n"
    + "\t\t\t      >\t#define\tDIRECTIO\nN_OF_LINE\nint c;\t\t\t\tint c;\n"
  expect judged(contents, paste) == (contents, "clipped@3")
}

test "a row that was broken after a gap keeps all of it" {
  paste = """
    same = f(a, bcdefg)        same = f(a,{" "}
    bcdefg)
    old                      | #define A{"   "}
    0x100
    end                        end
    """
  expect judged("same = f(a, bcdefg)\nold\nend\n", paste)
    == ("same = f(a, bcdefg)\n#define A   0x100\nend\n", "")
}

test "blanks that were broken off a row aren't taken for a blank row" {
  contents = "int first_of_the_values = 1;\nint b;\nint c;\n"
  broken = "int first_of_the_values = 1;      int first_of_the\n_values = 1;\n"
  paste = """
    int b;                            int b;
                                   >  #define ABCDEFGH
    {" ".repeat(14)}
    int c;                            int c;
    """
  expect judged(contents, broken + paste) == (contents, "clipped@4")
  expect judged(contents, paste) == (contents, "unreadable@3")
  removal = paste.replace("   int c;", "<")
  expect judged(contents, removal) == (contents, "clash@4 unreadable@3 clash@2")
}

test "the last row may have been broken at a wide gap" {
  contents = "int first_of_the_values;\n"
  paste = """
    int first_of_the_values;          int first_of_the_values;
                                   >  #define MAX

    """
  added = contents + "#define MAX\n"
  expect judged(contents, paste + each("0x00", "   0x00")) == (contents, "may_go_on@2")
  expect judged(contents, paste + "Thanks", trusted: [2]) == (added, "")
  expect judged(contents, paste + each("\nThanks", "Thanks for looking at this", "```", "..."))
    == (added, "")
}

test "an ellipsis below a new line may be its end, if rows were broken" {
  contents = "same = f(a, bc)\nold\nend\n"
  paste = """
    same = f(a, bc)        same = f(a, b
    c)
    old                  | def new(abc):
     ...
    end                    end
    """
  expect judged(contents, paste) == (contents, "may_go_on@3")
}

test "a row that mail broke at a wide gap isn't taken to end short of the edge" {
  contents = "int the_first = one + the_two;\nint b;\nint c;\n"
  paste = """
    int the_first = one + the_two;    int the_first = one +
    the_two;
    int b;                            int b;
                                   >  #define MAX
    (LIMIT_OF_ALL
    int c;                            int c;
    """
  expect judged(contents, paste) == (contents, "lost_gap@4")
}

test "a new line that mail moved wholly to the next line keeps its first letter" {
  contents = "int the_first = one + the_two;\nint c;\n"
  paste = """
    int the_first = one + the_two;    int the_first = one +
    the_two;
                                   >
    call_with_a_long_name();
    int c;                            int c;
    """
  expect judged(contents, paste, trusted: [3]).0.lines()[1] == "call_with_a_long_name();"
}

test "the end of a broken new line may be just what the old line lacks" {
  contents = "old = g(a, b, c)\nend\n"
  paste = "old = g(a, b, | new = g(a, \nc)\nend             end\n"
  expect judged(contents, paste) == (contents, "may_go_on@1")

  broken = "same = f(a)     same = f(\na)\nold = g(a, b, | g(a,\nc)\nend             end\n"
  expect judged("same = f(a)\n{contents}", broken).1 == "may_go_on@3"
}

test "a marked row is never taken for the end of the line above it" {
  paste = """
    same = f(a, bc)        same = f(a, b
    c)
                         > <a href="abc"
    >
                         >
    end                    end
    """
  expect judged("same = f(a, bc)\nend\n", paste)
    == ("same = f(a, bc)\n<a href=\"abc\">\n\nend\n", "")
}

// `fold` counts bytes, so it breaks this row short of the others.
test "no space is put into a word where a row outside ASCII was broken" {
  contents = "same = f(a, bc)\nold\nend\n"
  paste = """
    same = f(a, bc)        same = f(a, b
    c)
    old                  | s = "é" + na
    me
    end                    end
    """
  expect judged(contents, paste) == (contents, "unclear_wrap@3")
  expect judged(contents, paste, trusted: [3]).0.lines()[1] == "s = \"é\" + name"
}

test "a row outside ASCII that fold broke at a space doesn't show that all were" {
  contents = "same = f(a, bc)\ns = \"é\" + a bc\nold\nend\n"
  paste = """
    same = f(a, bc)        same = f(a, b
    c)
    s = "é" + a bc         s = "é" + a
     bc
    old                  | new = g(a, bc
    d)
    end                    end
    """
  expect judged(contents, paste) == (contents.replace("old", "new = g(a, bcd)"), "")
}

test "the pieces of a wrapped change aren't taken for a broken unchanged row" {
  paste = """
    old = f(first | new = f(first
    , b) + g(c) +   , b) + g(c)
    +
    end             end
    """
  expect judged("old = f(first, b) + g(c) ++\nend\n", paste)
    == ("new = f(first, b) + g(c)\nend\n", "")
}

// `fold` broke each of these rows just where its right side starts.
fn with_right_sides_moved(added: Str, below: [Text]) -> Text {
  rows = below.map(line => "{line}\t\t\n{line}\n").join("")
  tail = if added.is_empty() { "" } else { "\t\n{added}" }
  "first(a, b);\t\t\nfirst(a, b);\n\t\t      >{tail}\n{rows}"
}

test "a new line on a line of its own isn't taken for the unchanged one that it repeats" {
  contents = "first(a, b);\nsecond(a, b);\n"
  paste = with_right_sides_moved("second(a, b);", ["second(a, b);"])
  expect not judged(contents, paste).0.contains("\n\n")
}

test "a moved new line is right or held back, however many lines below it are the same" {
  added = each("", "second(a, b);", "other(a, b);")
  var below: List<Text> = List.filled(each(1..=4), "second(a, b);")
  below.push("end(a, b, c);")
  rest = below.map(line => "{line}\n").join("")
  (found, reasons) = judged("first(a, b);\n{rest}", with_right_sides_moved(added, below))
  expect found == "first(a, b);\n{added}\n{rest}"
    or (found == "first(a, b);\n{rest}" and reasons != "")
}
