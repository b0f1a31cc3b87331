import ./columns { Counting }

fn pieces_of(text: Str) -> List<List<u8>> { text.bytes.split('/').map(piece => copy piece) }

// Joins pieces that were wrapped to 10 columns, and are parted by slashes.
fn joined(breaking: Breaking, text: Str) -> Text? {
  words = Set.of(pieces_of("return/total"))
  rejoined = Wrapper { breaking, width: 10, ruler: Ruler {} }.join(pieces_of(text), words)
  if rejoined.is_sure { rejoined.text.utf8_lossy() } else { none }
}

test "breaks at the edge lose only trailing blanks" {
  expect joined(:at_edge, "call(first/, second,/third)") == "call(first, second, third)"
  expect joined(:at_edge, "x = 1//  # why") == "x = 1                 # why"
  expect joined(:at_edge, "print('日/本')") == "print('日本')"
  expect joined(:at_edge, each("its name,/日本", "the name/日本", "the name/été")) is none
}

test "breaks at spaces lose one space, unless they had to cut a word" {
  expect joined(:at_spaces, "call(a,/  second, b,/third)") is none  // The middle piece is too wide.
  expect joined(:at_spaces, "call(a,/  second,/third)") == "call(a, second, third)"
  expect joined(:at_spaces, "a long_nam/e_goes_on") is none
  expect joined(:at_spaces, "a well-/known") is none
  expect joined(:at_spaces, "a/b") is none
}

test "with nothing known of the tool, a break between two words is unclear" {
  expect joined(:unknown, "call(first/_name)") == "call(first_name)"
  expect joined(:unknown, "call(one,/two)") == "call(one, two)"
  expect joined(:unknown, each("call(five,/six)", "    return/total", "call(firs↵/t)")) is none
}

test "the way of breaking is learned from lines of the file" {
  lines = pieces_of("f(a, first_x)/call(a, second)/call(one, two)/call(first_name)")
  expect learn([pieces_of("f(a, first/_x)")], 10, Ruler {}, text => lines.has(text)) == :at_edge
  expect learn([pieces_of("call(a,/second)")], 10, Ruler {}, text => lines.has(text)) == :at_spaces

  // Either way breaks at a space that's on the edge, and inside a word that's longer than a row.
  sample = pieces_of(each("call(one,/two)", "call(first/_name)"))
  expect learn([sample], 10, Ruler {}, text => lines.has(text)) == :unknown
}

// No space stands between two wide characters, since one at a break is taken to be absent.
table Word | text: Str {
  short    | "ab"
  long     | "a_longer_name"
  accented | "été"
  wide     | "日本,"
}

// Breaks the line wherever the room runs out, and drops the blanks that a piece ends in.
fn broken_at_edge(line: Str, tool: Ruler, width: Int) -> List<List<u8>> {
  var pieces: List<Text> = [""]
  for char in line.chars {
    if tool.width("{pieces[pieces.size - 1]}{char}") > width { pieces.push("") }
    pieces[pieces.size - 1].push_char(char)
  }

  pieces.map(piece => copy piece.trim_end().bytes)
}

test "a line is rejoined exactly or is in doubt, however its pieces were measured" (
  words: List<Word>,
) {
  line = words.map(word => word.text).join(" ")
  tool = Ruler { counting: each(Counting.by_width, :by_bytes) }
  wrapper = Wrapper { breaking: each(Breaking.at_edge, :unknown), width: 10, ruler: Ruler {} }
  rejoined = wrapper.join(broken_at_edge(line, tool, 10), Set())
  expect rejoined.text == line.bytes or not rejoined.is_sure
}
