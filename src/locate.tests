import ./columns { Ruler }
import ./old_text { OldText }
import ./pairs { Item, Pair }
import ./passages
import ./rows

// Each character of `file` is a line. Each word of `passage` is a row, as in "a b| >": its old
// line, which is blank if it's _, and then its mark.
fn placed(file: Str, passage: Str) -> List<Placement> {
  items = passage.words().map(word => Item.pair(Pair {
    first_line: 1,
    last_line: 1,
    mark: rows.mark_of(word[word.size - 1]) else :unmarked,
    before: OldText.new(line_of(word[0]), Ruler {}, 10),
    after: [],
  }))

  place_changes(passages.split(items)[0], file.bytes.map(letter => line_of(letter)))
}

fn line_of(letter: u8) -> List<u8> {
  if letter is '_' | '>' { [] } else { [letter] }
}

test "a passage that fits once places all of its changes" {
  expect placed("xabcdx", "a b| c > d") == [:at(2), :at(4)]
  expect placed("abxab", "x a b<") == [:at(4)]
}

test "a passage that fits twice lists where each change could go" {
  expect placed("abcxabc", "a| b c|") == [:several([0, 4]), :several([2, 6])]
}

expect placed("abc", "a x| c") == [:nowhere]

test "added lines need an old line beside them, unless the file is empty" {
  expect placed("a", "> >") == [:unanchored]
  expect placed("", "> >") == [:at(0)]
}
