expect write([]) == ""

test "each line of an entry is a comment, and its questions follow it" {
  sheet = write([
    Entry { text: "one\n\ttwo\n", questions: [:place(3), :line(4)] },
    Entry { text: "a\rline 1=b\u{2028}\n" },
  ])
  expect sheet.lines()[1..].join("|")
    == "# one|# \ttwo|place 3=|line 4=|# a\\x0dline 1=b\\xe2\\x80\\xa8"
}

test "an answer is all that follows the first =, whatever ends its line" {
  newline = each("\n", "\r\n")
  lines = ["# line 1=a", "", " \t", "line 2= \t", "place 99=", "line 3=\ta = b ", "place 4=7"]
  contents = each("", "\u{feff}") + lines.join(newline) + each("", "\r", newline)
  expect read("f", contents) == [
    Reply { source: "f:6", question: :line(3), text: "\ta = b ".bytes },
    Reply { source: "f:7", question: :place(4), text: "7".bytes },
  ]
}

test "any other line is kept, with no question" {
  line =
    each("b);", "a =", " # a", " line 1=a", "line 1", "line 1 =a", "line -1=a", "line =", "> #")
  expect read("f", line) is [reply] and reply.question is none
}

type Number = Int where it >= 1

test "a sheet that comes back unfilled has no replies" (texts: List<Text>, number: Number) {
  odd = each("\n", "\r", "\r\n", "\u{85}", "\u{c}")
  sheet = write(texts.map(text => Entry {
    text: "{text}{odd}line 1=a{odd}{text}",
    questions: [:place(number), :line(number)],
  }))

  expect read("f", sheet.replace("\n", each("\n", "\r\n"))).is_empty()
  expect read("f", sheet.replace(odd, "\n")).is_empty()
}
