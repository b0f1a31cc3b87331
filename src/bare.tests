import ./runs { judged }

test "rows with no unchanged ones between them may be far apart" {
  contents = "a\nb\nc\nd\nend\ne\nend\n"
  expect judged(contents, "a       | A\nc       <\nd       | D") == ("A\nb\nD\nend\ne\nend\n", "")
  expect judged(contents, "a       | A\n        > new\nb       <").0.starts_with("A\nnew\nc\n")

  // The new line could be anywhere between a and d, and either end could be the one that goes.
  expect judged(contents, "a       | A\n        > new\nd       | D")
    == ("a\nb\nc\nD\nend\ne\nend\n", "may_be_apart@2")
  expect judged(contents, "d       <\nend     <") == (contents, "may_be_apart@2")
  expect judged(contents, "d       <\nend     <", trusted: [2]) == ("a\nb\nc\ne\nend\n", "")
}
