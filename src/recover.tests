import ./runs { judged }

test "clipped old lines are restored from the file" {
  paste = """
    an unchanged li   an unchanged li
    a changed line  | shorter
    a removed line  <
    end               end
                    > added
    """
  expect judged("an unchanged line\na changed line too\na removed line as well\nend\n", paste)
    == ("an unchanged line\nshorter\nend\nadded\n", "")
}

test "two passages that change one line are held back, unless they agree" {
  first = "a         a\nb       | c\n...\n"
  expect judged("a\nb\n", first + first) == ("a\nc\n", "")
  expect judged("a\nb\n", first + "b       | d") == ("a\nb\n", "clash@4 clash@2")
}
