import ./columns { TabSize }

fn restored(text: Str, contents: Str, near: Int = 0, tab_size: TabSize = 8) -> Text {
  lines = contents.bytes.split_inclusive('\n').map(line => copy line)
  restore(text, lines, near, true, Ruler { tab_size }).utf8_lossy()
}

test "indentation follows the nearest line of the same depth" {
  mixed = "\ttabs\n\n\n        spaces\n"
  expect restored("        new", mixed, near: 1) == "\tnew"
  expect restored("        new", mixed, near: 3) == "        new"
  expect restored("            new", "\tcall(a,\n\t        b)\n", tab_size: 4) == "\t        new"
}

test "a new depth follows the file's habit" {
  expect restored("                  new", "    half\n\tfull\n") == "\t\t  new"
  expect restored("                new", "        spaces\n") == "                new"
  expect restored("        new", "flat\n\t\n") == "        new"
}

test "gaps inside a line follow its neighbors" {
  expect restored("#define BB      2", "#define A\t1\n") == "#define BB\t2"
  expect restored("a longer name   2", "name\t1\n") == "a longer name\t2"
  expect restored("#define BB      2", "#define A       1\n") == "#define BB      2"
}

test "a single space only becomes a tab that starts in its column, and is as narrow" {
  expect restored("seven_7 2", each("1234567\t1\n", "123    \t1\n", "日本語e\u{301}\t1\n"))
    == "seven_7\t2"
  expect restored("seven_7 2", each("123456\t1\n", "1234567 1\n1234567\t1\n")) == "seven_7 2"
  expect restored("six_66 2", "123456\t1\n") == "six_66 2"
}

table Piece | text: Str {
  letter    | "a"
  wide      | "日"
  space     | " "
  gap       | "     "
  tab       | "\t"
  end       | "\n"
}

test "a line looks the same once its tabs are back" (
  line: List<Piece>,
  file: List<Piece>,
  near: u8,
) {
  ruler = Ruler { tab_size: 4 }
  shown = ruler.expand(line.filter(piece => piece != :end).map(piece => piece.text).join(""))
  contents = file.map(piece => piece.text).join("")
  expect ruler.expand(restored(shown.utf8_lossy(), contents, near % 4, tab_size: 4)) == shown
}
