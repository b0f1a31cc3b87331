const plain_edge = Edge { width: 13, may_drop_tabs: false }

fn is_in_doubt(text: Str) -> Bool { plain_edge.may_have_cut(text, Ruler {}) }

fn Edge.suspects(self, text: Str, neighbor: Str) -> Bool {
  @may_hide_gap(text, @neighbors([copy neighbor.bytes], Ruler {}), Ruler {})
}

test "a line that ends at the edge, or a small gap before it, may go on" {
  expect is_in_doubt(each("1234567890123", "123456789012", "12345678901", "\tabc", "日本語日本語"))
  expect not is_in_doubt(each("1234567890", "\tab", ""))
}

test "blanks that run to the edge may lead to more text" {
  expect is_in_doubt(each("x = 1;       ", "x = 1;\t", "\t"))
  expect not is_in_doubt("x = 1; ")
}

test "a tab after the last stop leaves no trace" {
  tabbed = Edge { ..plain_edge, may_drop_tabs: true }
  expect tabbed.may_have_cut("\tx;", Ruler {})
  expect not tabbed.may_have_cut("x;", Ruler {})
  expect is_in_doubt("a\tb")
}

expect is_in_doubt("f(a…")

test "a line may hide a distant comment if its neighbor does" {
  expect plain_edge.suspects("y = 2;", "x = 1;          // why")
  expect not plain_edge.suspects("y = 2;", each("x = 1;", "x = 1;  // and why not"))
}

test "a line may have pushed a column that its neighbor shows past the edge" {
  expect plain_edge.suspects("long_type", "int     name;")
  expect not plain_edge.suspects(each("u8      id", "  inner"), "int     name;")
}

test "a blank line may be indented past the edge" {
  expect plain_edge.suspects("", "        if a:")
  expect not plain_edge.suspects("", "if a:")
}

test "a line may have been cut at a nearer edge, unless it goes past that" {
  edge = Edge { ..plain_edge, width: 20, other_widths: [8] }
  expect edge.may_have_cut("x".repeat(each(6, 8, 9, 18, 21)), Ruler {})
  expect not edge.may_have_cut("x".repeat(each(5, 10, 17)), Ruler {})
  expect edge.suspects("y;", "x;        // why")
}
