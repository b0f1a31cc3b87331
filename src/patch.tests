fn lines_of(text: Str) -> List<List<u8>> { text.bytes.split_inclusive('\n').map(line => copy line) }

test "edits replace, insert and remove lines" {
  edits = [
    Edit { start: 0, end: 1, text: "A\n".bytes },
    Edit { start: 2, end: 2, text: "new\n".bytes },
    Edit { start: 3, end: 4, text: [] },
  ]
  expect edited(lines_of("a\nb\nc\nd\ne"), edits) == "A\nb\nnew\nc\ne".bytes
}

test "edits that overlap, go backward or leave the file aren't in order" {
  first = Edit { start: 0, end: 2, text: [] }
  second = Edit { start: 2, end: 3, text: [] }
  expect are_in_order([first, second], 3)
  expect not are_in_order([second, first], 3)
  expect not are_in_order([first, Edit { ..second, start: 1 }], 3)
  expect not are_in_order([first, second], 2)
}

test "a patch has a header, three lines of context and the file's own bytes" {
  lines = lines_of("1\n2\n3\n\t4\r\n5\n6")
  expect with_header("./src/x.c", hunks(lines, [Edit { start: 4, end: 5, text: "five\n".bytes }]))
    == concat([
      "--- a/src/x.c\n+++ b/src/x.c\n@@ -2,5 +2,5 @@\n",
      " 2\n 3\n \t4\r\n-5\n+five\n 6\n\\ No newline at end of file\n",
    ])
}

expect with_header("x.c", hunks(lines_of("a\n"), [])).is_empty()
expect header_name("a/my notes") == "a/my notes\t"
expect header_name("a/\"x\"\né") == `"a/\"x\"\012é"`
expect may_leave_folder(each("/x.c", "../x.c", "a/../x.c"))
expect not may_leave_folder(each("x.c", "./a/x.c", "..x", "a../b"))
