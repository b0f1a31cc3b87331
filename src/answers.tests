import ./runs { judged, run }

fn refusals(contents: Str, paste: Str, filled: Str) -> Text {
  _ = run(contents, paste, filled) catch e { return e.messages.join("\n") }
  ""
}

const calls = "start\n\told();\ngone\nsame\nb\n"

const calls_paste = """
  start                   start
          old();        |         call(one, two
  gone                  <
  same                    same
  b                     | c = 1
  """

test "an answer goes in byte for byte, in doubt or not, and wins over --trust" {
  line = each("\tcall(one, two, three);", "  \tcall( one,two)\t ", "        call(one, two")
  expect judged(calls, calls_paste, "line 2={line}\nline 5=c\t= 10", trusted: each([], [2]))
    == ("start\n{line}\nsame\nc\t= 10\n", "")
}

test "an answer gets the line ending that its line would have had" {
  paste = "a         a\nb       | c"
  expect judged("a\r\nb\r\n", paste, "line 2=cd\n").0 == "a\r\ncd\r\n"
  expect judged("a\nb\n", paste, "line 2=cd\r\n").0 == "a\ncd\n"
  expect judged("a\nb", paste, "line 2=cd\n").0 == "a\ncd"
  expect judged("a\nb\n", paste.replace("|", "/"), "line 2=cd\n").0 == "a\ncd"
}

test "an answer must begin as the paste shows, less a final ellipsis" {
  expect refusals(calls, calls_paste, "line 2=\t" + each("call(one, tw", "call(two, one)", "x"))
    == "sheet:1: this doesn't begin with what paste line 2 shows"
  paste = calls_paste.replace("one, two", each("one, tw…", "one, ...", "one, …  "))
  expect judged(calls, paste, "line 2=\tcall(one, two);").0.contains("\n\tcall(one, two);\n")
}

test "an answer must be indented as the paste shows, unless that's unsure" {
  expect refusals(calls, calls_paste, "line 2=call(one, two);\nline 5=\tc = 1")
    == "sheet:1: this is indented by 0 columns, but paste line 2 by 8\n"
      + "sheet:2: this is indented by 8 columns, but paste line 5 by 0"
  expect judged("  a\n", "  a               |         b", "line 1= b") == (" b\n", "")
}

test "a line that was cut before its text may be indented further" {
  paste = "a            a\nb          | " + each("          ", "         …")
  expect judged("a\nb\n", paste, "line 2=\t\tc") == ("a\n\t\tc\n", "")
  expect refusals("a\nb\n", paste, "line 2=  c").starts_with("sheet:1: this is indented by 2")
  expect refusals("a\nb\n", "a            a\nb          |   ...", "line 2=    ...") != ""
}

test "an answer settles each doubt about its line's text" {
  expect judged("a\nb\n", "a         a\nb       | b", "line 2=b ") == ("a\nb \n", "")
  distant = "a = 1               # one\nb = 2\n"
  expect judged(distant, "a = 1             a = 1\nb = 2           | b = 3", "line 2=b = 3").1 == ""
  paste = "old = g(a, b, | new = g(a, \nc)\nend             end\n"
  expect judged("old = g(a, b, c)\nend\n", paste, "line 1=new = g(a, c)")
    == ("new = g(a, c)\nend\n", "")
}

test "an answer that equals the old line settles its doubt, and the line stays" {
  paste = "a         a\nb       | b\nc       | C"
  expect judged("a\nb\nc\n", paste, "") == ("a\nb\nc\n", "invisible@2")
  expect judged("a\nb\nc\n", paste, "line 2=b") == ("a\nb\nC\n", "")
}

test "an answer settles no other doubt, and no clash" {
  expect judged("a\nb\nc\n", "a         a\nb       / b", "line 2=b").1 == "misplaced_end@2"
  broken = "old                  | new = g(a,\nb)\nend                    end\n"
  expect judged("old\nend\n", broken, "line 1=new = g(a, b)").1 == "unreadable@2"
  apart = "a       | A\n        > new\nd       | D"
  expect judged("a\nb\nc\nd\n", apart, "line 2=new").1 == "may_be_apart@2"
  expect judged("a\nb\nc\nd\n", apart, "line 2=newer", trusted: [2]) == ("A\nnewer\nb\nc\nD\n", "")
  twice = "a         a\nb       | c\n...\n".repeat(2)
  expect judged("a\nb\n", twice, "line 2=cd") == ("a\nb\n", "clash@5 clash@2")
  expect judged("a\nb\n", twice, "line 2=cd\nline 5=cd") == ("a\ncd\n", "")
}

test "each reply that's refused is named, with the reason" {
  filled = "line 1=start\nline 3=gone\nline 99=x\nline 5=c = 1\nline 5=c = 1\nline 5=c = 10\n0;"
  expect refusals(calls, calls_paste, filled) == """
    sheet:1: no new line starts on paste line 1
    sheet:2: no new line starts on paste line 3
    sheet:3: no new line starts on paste line 99
    sheet:6: this differs from the answer at sheet:4
    sheet:7: this isn't an answer or a comment, so mail may have broken a line in two
    """
}

const queue = "a\nb\nc\nd\n-\na\nb\nc\nd\n"

const queue_paste = "a         a\nb       | B\nc         c\nd       <\n"

test "a place takes the passage's other changes with it, if the passage fits there" {
  expect judged(queue, queue_paste, each("place 2=7", "place 4= 9 ", "place 2=7\nplace 4=9"))
    == ("a\nb\nc\nd\n-\na\nB\nc\n", "")
  expect judged(queue, queue_paste, "place 2=2\nplace 2= 2").0 == "a\nB\nc\n-\na\nb\nc\nd\n"
}

test "places that split a passage are refused" {
  expect refusals(queue, queue_paste, "place 2=2\nplace 4=9") == """
    sheet:1: this splits a passage, since paste line 4 is put in another of its places
    sheet:2: this splits a passage, since paste line 2 is put in another of its places
    """
}

test "a place must be one of its change's" {
  expect refusals(queue, queue_paste, "place 2=" + each("0", "1", "3", "99"))
    == "sheet:1: this isn't one of the places for paste line 2"
  expect refusals(queue, queue_paste, "place 2=" + each("f:7", "-2", "7 2", "9".repeat(30)))
    == "sheet:1: this isn't a line number"
  expect refusals(queue, queue_paste, "place 1=1\nplace 2=2\nplace 2=7")
    == "sheet:1: no change starts on paste line 1\nsheet:3: this differs from the answer at sheet:2"

  // The old line is at line 5 too, but its context isn't.
  paste = "a         a\nb       | B\n"
  expect judged("a\nb\n-\n-\nb\n", paste, "place 2=2").0 == "a\nB\n-\n-\nb\n"
  expect refusals("a\nb\n-\n-\nb\n", paste, "place 2=5") != ""
  expect refusals("x\nb\n", paste, "place 2=2") != ""
}

// Each character is a line.
fn lines_of(letters: Str) -> Text { letters.chars.map(letter => "{letter}\n").join("") }

// Each capital is a line that was changed from its small letter.
fn paste_of(letters: Str) -> Text {
  letters.chars
    .map(letter => {
      mark = if letter is 'A'..='Z' { "|" } else { " " }
      "{letter.lower_ascii()}       {mark} {letter}\n"
    })
    .join("")
}

test "a place moves no other change, if the passage is out of date" {
  (contents, paste) = (lines_of("abcdefghi-abcdefghi"), paste_of("zabcDeFghi"))
  expect judged(contents, paste, "place 5=4").0 == lines_of("abcDefghi-abcdefghi")
  expect judged(contents, paste, "place 5=4\nplace 7=16") == (lines_of("abcDefghi-abcdeFghi"), "")
}

test "a listed place is refused if only the change's context fits there" {
  (contents, paste) = (lines_of("xabcdefg-yabcqefg"), paste_of("yabcDefg"))
  expect judged(contents, paste, "") == (contents, "several([4, 13])")
  expect judged(contents, paste, "place 5=5").0 == lines_of("xabcDefg-yabcqefg")
  expect refusals(contents, paste, "place 5=14")
    == "sheet:1: the old lines of the change at paste line 5 don't fit there"
}

test "new lines that no old line places go before any line, or after the last" {
  paste = "\t\t      >\tnew\n"
  expect judged("a\nb", paste, "place 1=1") == ("new\na\nb", "")
  expect judged("a\nb", paste, "place 1=2") == ("a\nnew\nb", "")
  expect judged("a\nb", paste, "place 1=3") == ("a\nb\nnew\n", "")
  expect judged("", paste, "place 1=1") == ("new\n", "")
  expect refusals("a\nb", paste, "place 1=" + each("0", "4"))
    == "sheet:1: this isn't one of the places for paste line 1"
}

test "a placed change is still held back by a doubt, or by a different change" {
  expect judged(queue, queue_paste.replace("B", "b"), "place 2=7")
    == ("a\nb\nc\nd\n-\na\nb\nc\n", "invisible@2")
  paste = "a         a\nb       | B\n...\n-         -\na       | A\n"
  expect judged(queue, paste, "place 2=7") == (queue, "clash@5 clash@2")
  expect judged(queue, paste, "place 2=2") == ("a\nB\nc\nd\n-\nA\nb\nc\nd\n", "")
}

test "an answer may have any indentation if the row was broken before its text" {
  contents = "int the_first = one + the_two;\nint c;\n"
  paste = """
    int the_first = one + the_two;    int the_first = one +
    the_two;
                                   >
    call_with_a_long_name();
    int c;                            int c;
    """
  line = "\tcall_with_a_long_name();"
  expect judged(contents, paste, "line 3={line}").0.lines()[1] == line
  expect refusals(contents, paste.replace(">\n", ">  x =\n"), "line 3=\tx = {line}") != ""
}

test "an answer may have any indentation if that filled a row, unless lines wrap at the edge" {
  at_spaces = "one two three   one two three\nfour            four\n"
  at_edge = "one two three   one two three\nfold            fold\n"
  rows = "              >\n                a_long_name()\nend             end\n"
  line = "\t\ta_long_name()"
  expect judged("one two three four\nend\n", at_spaces + rows, "line 3={line}").0.lines()[1] == line
  expect refusals("one two threefold\nend\n", at_edge + rows, "line 3={line}")
    == "sheet:1: this is indented by 16 columns, but paste line 3 by 13"
}

test "an answer may have any indentation if the gutter may be chance, but still needs --trust" {
  (contents, paste) = ("a\nif (size_of_it | b)\n", "a                a\nif (size_of_it | b\n")
  expect judged(contents, paste, "line 2=  b") == (contents, "crooked@2")
  expect judged(contents, paste, "line 2=  b", trusted: [2]) == ("a\n  b\n", "")
}

// The files were wrapped before they were compared, so each piece has a mark of its own.
test "a piece of an answered line isn't added again as a line of its own" {
  contents = "same = f(a, bc)\nend\n"
  paste = """
    same = f(a, b   same = f(a, b
    c)              c)
                  > exactly_fills
                  > more
    end             end
    """
  expect judged(contents, paste, "line 3=exactly_fills")
    == ("same = f(a, bc)\nexactly_fills\nmore\nend\n", "")
  expect judged(contents, paste, "line 3=exactly_fills more", trusted: each([], [3, 4]))
    == (contents, "takes_in_next@3")
}

test "a piece of an answered line that looked clipped isn't added again, unless it's just symbols" {
  expect judged(
    "a\n",
    "a           a\n          > f(g(x, y)\n          > , z)\n",
    "line 2=f(g(x, y), z)",
  ) == ("a\n", "takes_in_next@2")
  paste = "a           a\n          > f(g(x, y)\n          > )\n"
  expect judged("a\n", paste, "line 2=f(g(x, y))") == ("a\nf(g(x, y))\n)\n", "")
}
