expect write([]) == ""

test "each line of an entry is a comment, and its questions follow it" {
  sheet = write([
    Entry { text: "one\n\ttwo\n", questions: [:place(3), :line(4)] },
    Entry { text: "a\rline 1=b\u{2028}\n" },
  ])
  expect sheet.lines()[1..].join("|")
    == "# one|# \ttwo|place 3=|line 4=|# a\\x0dline 1=b\\xe2\\x80\\xa8"
}
