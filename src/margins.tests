fn cleaned(contents: Str, paste: Str) -> List<Text> {
  margins = to_try(paste.bytes.lines(), Original.new(contents, Ruler {}))
  clean(paste.bytes.lines(), margins[margins.size - 1], Ruler {}).map(line => line.utf8_lossy())
}

test "quoting and indentation are removed" {
  margin = each("", "> ", ">> ", "> > ", "    ", "\t")
  paste = "Ann wrote:\n{margin}  one\t  one\n{margin.trim_end()}\n{margin}      > two"
  expect cleaned("  one\n", paste) == ["Ann wrote:", "  one\t  one", "", "      > two"]
}

expect cleaned("> quote\n", "> quote     | > other") == ["> quote     | > other"]

test "the returns that diff prints for a CR LF file become plain padding" {
  expect cleaned("a\r\nb\r\n", "a\r\t\ta\r\t\t\nb\r\t      |\tc\r\t\t\n")
    == ["a               a", "b             |\tc"]
}
