import ./runs { judged, run }

// Returns the lines of the paste that weren't read, but may show a change.
fn unread(contents: Str, paste: Str) -> List<Int> {
  run(contents, paste).compared.reading.damaged_lines
}

test "an added row isn't taken for a quotation when chat trims the start of the paste" {
  rows = "          > second\none         one\ntwo         two\n"
  expect judged("one\ntwo\n", "> first\n{rows}") == ("one\ntwo\n", "unreadable@1")
  expect unread("\none\ntwo\n", "> first\n\none         one\ntwo       | 2\n") == [1]
  expect unread("one\ntwo\n", "Ann wrote:\n> Can you\n> send it?\n\n{rows}").is_empty()
  expect unread("one\ntwo\n", "one one\n> first\n\ntwo       | 2\n") == [2]
}

test "a row that was broken before its mark isn't taken for prose" {
  contents = "one\ntwo words\nthree\nfour\n"
  broken = each("two words\n<", "two words\n| 2", "two\nwords | 2")
  paste = "one         one\n{broken}\nthree     <\nfour        four\n"
  expect unread(contents, paste) == [2, 3]
  expect judged(contents, paste).0 == contents
}

test "a row whose mark touches its text, or isn't diff's, isn't taken for prose" {
  row = each("two       |2", "two       ! 2", "two | 2", "two\u{a0}\u{a0} \u{a0} \u{a0} \u{a0}| 2")
  paste = "one         one\n{row}\nthree       three\nfour      | 4\n"
  expect unread("one\ntwo\nthree\nfour\n", paste) == [2]
  expect unread("one\na full on | two\nfour\n", "one         one\na full on |2\nfour      | 4")
    == [2]
}

test "an added row that slipped to the right isn't taken for the end of an unchanged line" {
  paste = "one         one\n                    > new\ntwo         two\nthree     | 3\n"
  expect unread("one\ntwo\nthree\n", paste) == [1, 2]
  clipped = "a long on   a long on\n            > new\ntwo         two\nthree     | 3\n"
  expect unread("a long one\ntwo\nthree\n", clipped) == [1, 2]
  expect unread("a long one\ntwo\nthree\n", clipped.replace("> new", "e")).is_empty()
}

test "an added row that slipped to the right isn't joined to a clipped new line" {
  paste = "a long on | new(first\n            > second\ntwo         two\n"
  expect judged("a long one\ntwo\n", paste) == ("a long one\ntwo\n", "unclear_wrap@1 clipped@1")
}

// This is what `diff -y -W 100 | fold -w 32` prints.
test "the tails of rows that were all broken before the mark don't make a patch" {
  contents = "one\n\ntwo\n"
  added = "\t\t\t\t\n\t      >\ta\n\t\t\t\t\n\t      >\tb\n"
  paste = "one\t\t\t\t\n\t\tone\n{added}\ntwo\t\t\t\t\n\t\ttwo\n"
  expect judged(contents, paste).0 == contents
}

// A chat turned each of diff's tabs into four spaces.
test "a row that lines up by chance, where most don't, isn't taken as it stands" {
  contents = "#define NF_IP_POST_ROUTING\t4\n#define NF_IP_NUMHOOKS\t\t5\n"
    + "enum nf_ip_hook_priorities \{\n\tNF_IP_PRI_FIRST = INT_MIN,\n"
  paste = """
    #define NF_IP_POST_ROUTING    4    #define NF_IP_POST_ROUTING    4
    #define NF_IP_NUMHOOKS        5    #define NF_IP_NUMHOOKS        5
    enum nf_ip_hook_priorities \{        enum nf_ip_hook_priorities \{
        NF_IP_PRI_FIRST = INT_MIN,    |        renamed = INT_MIN,
    """
  expect judged(contents, paste).0 == contents
}

test "a line isn't removed for a symbol of its own, if nothing else is marked" {
  contents = "a\nif (size_of_it < b)\n"
  paste = "a                a\nif (size_of_it <\n"
  expect judged(contents, paste) == (contents, "crooked@2")
  expect judged(contents, paste, trusted: [2]) == ("a\n", "")
}
