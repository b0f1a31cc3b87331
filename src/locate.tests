import server/scenarios { run_command, write_file }
import ./columns { Ruler }
import ./commands { with_tool }
import ./items { Item }
import ./old_text { OldText }
import ./pairs { Pair }
import ./passages
import ./rows

// Each character of `file` is a line. Each word of `passage` is a row, as in "a b| >": its old
// line, which is blank if it's _, and then its mark.
fn placed(file: Str, passage: Str) -> List<Placement> {
  items = passage.words().map(word => Item.pair(Pair {
    first_line: 1,
    last_line: 1,
    mark: rows.mark_of(word[word.size - 1]) else :unmarked,
    before: OldText.new(line_of(word[0]), Ruler {}, 10),
    after: [],
  }))

  place_changes(passages.split(items)[0], file.bytes.map(letter => line_of(letter)), RivalStarts {})
}

fn line_of(letter: u8) -> List<u8> {
  if letter is '_' | '>' { [] } else { [letter] }
}

test "a passage that fits once places all of its changes" {
  expect placed("xabcdx", "a b| c > d") == [:at(2), :at(4)]
  expect placed("abxab", "x a b<") == [:at(4)]
}

test "a passage that fits twice lists where each change could go" {
  expect placed("abcxabc", "a| b c|") == [:several([0, 4]), :several([2, 6])]
}

expect placed("abc", "a x| c") == [:nowhere]

test "added lines need an old line beside them, unless the file is empty" {
  expect placed("a", "> >") == [:unanchored]
  expect placed("", "> >") == [:at(0)]
}

test "a change whose passage is out of date is placed by the lines around it" {
  expect placed("XbcdefghijK", "a b c d e| f g h i j| k") == [:by_context(4), :nowhere]
  expect placed("abcxyzdef", "a b| c _ d e| f") == [:by_context(1), :by_context(7)]
}

test "a change isn't placed by its old lines alone, or by context that fits twice" {
  expect placed("xby", "a b| c") == [:nowhere]
  expect placed("abcdefg-abcdefg", "z a b c d| e f g") == [:several([3, 11])]
}

test "a change isn't moved to a twin of the place that it was meant for" {
  expect placed("xabcdefg-yabcDefg", "y a b c d| e f g") == [:several([4, 13])]
  expect placed("abcdefgx-abcDefgy", "a b c d| e f g y") == [:several([3, 12])]
}

test "a twin is given away by context that lies beyond a blank line" {
  expect placed("abc-aXbc_de", "a b c > _ d e") == [:several([3, 8])]
  expect placed("de_abXc-abc", "d e _ > a b c") == [:several([3, 8])]
  expect placed("e_aX-ab", "e _ > a b") == [:several([2, 5])]
}

test "what may be another excerpt doesn't choose among a change's places" {
  expect placed("x__ab-ab", "x| _ _ _ a > b") == [:nowhere, :several([4, 7])]
  expect placed("a_xba_b", "> a _ b a|") == [:several([0, 4]), :several([4, 7])]
  expect placed("a__bcx", "a _ > _ b c d") == [:nowhere]
}

test "a change is placed by its context if the file has gained a line, with a note" with scenarios {
  steps = "one two three four five six seven eight nine".words().map(name => "step_{name}();\n")
  paste = """
    step_one();\t\t\t\t\t\t\tstep_one();
    step_two();\t\t\t\t\t\t\tstep_two();
    step_three();\t\t\t\t\t\t\tstep_three();
    step_four();\t\t\t\t\t\t\tstep_four();
    step_five();\t\t\t\t\t\t\tstep_five();
    step_six();\t\t\t\t\t\t\tstep_six();
    step_seven();\t\t\t\t\t\t      |\tstep_seven(1);
    step_eight();\t\t\t\t\t\t\tstep_eight();
    step_nine();\t\t\t\t\t\t\tstep_nine();

    """
  patch_text = """
    --- a/steps.c
    +++ b/steps.c
    @@ -5,6 +5,6 @@
     step_four();
     step_five();
     step_six();
    -step_seven();
    +step_seven(1);
     step_eight();
     step_nine();

    """
  with_tool(() => {
    write_file("steps.c", steps.join("").replace("step_three", "check();\nstep_three"))
    ran = run_command("steps.c", input: paste)
    expect ran.exit_code == 0 and ran.stdout == patch_text
    expect ran.stderr.contains("around")
  })
}
