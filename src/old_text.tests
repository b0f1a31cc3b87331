fn in_six_columns(cell: Str) -> OldText { OldText.new(cell, Ruler {}, 6) }

test "a cell that stops short of the edge fits only the whole line" {
  expect in_six_columns("x = 1").fits("x = 1")
  expect not in_six_columns("x = 1").fits("x = 10")
  expect not in_six_columns("x = 1").fits(" x = 1")
  expect not in_six_columns("").fits("x")
}

test "a clipped cell fits any line that goes on past the edge" {
  expect in_six_columns("x = 10").fits("x = 1000")
  expect in_six_columns("x").fits("x     # why")
  expect not in_six_columns("x").fits("x    # why")
  expect in_six_columns("").fits("      deep")
  expect in_six_columns("x = 1").fits("x = 1日")
}

test "an ellipsis stands for the rest of a line" {
  expect in_six_columns("x = 1…").fits("x = 1000000")
  expect in_six_columns("x =...").fits("x = 1000000")
  expect not in_six_columns("x...").fits("x = 1000000")
  expect in_six_columns("x...").fits("x...")
}

test "every place is found, even where two overlap" {
  lines = "a\na\na\nb".bytes.lines().map(line => copy line)
  a = in_six_columns("a")
  expect places([a, a], lines) == [0, 1]
  expect places([a, in_six_columns("b")], lines) == [2]
  expect places([in_six_columns("b"), a], lines).is_empty()
}
