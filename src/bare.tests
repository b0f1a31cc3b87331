import server/scenarios { run_command, write_file }
import ./commands { with_tool }
import ./runs { judged }

test "rows with no unchanged ones between them may be far apart" {
  contents = "a\nb\nc\nd\nend\ne\nend\n"
  expect judged(contents, "a       | A\nc       <\nd       | D") == ("A\nb\nD\nend\ne\nend\n", "")
  expect judged(contents, "a       | A\n        > new\nb       <").0.starts_with("A\nnew\nc\n")

  // The new line could be anywhere between a and d, and either end could be the one that goes.
  expect judged(contents, "a       | A\n        > new\nd       | D")
    == ("a\nb\nc\nD\nend\ne\nend\n", "may_be_apart@2")
  expect judged(contents, "d       <\nend     <") == (contents, "may_be_apart@2")
  expect judged(contents, "d       <\nend     <", trusted: [2]) == ("a\nb\nc\ne\nend\n", "")
}

test "two rows that are far apart in the file are two changes" with scenarios {
  steps = "one two three four five six seven eight nine".words().map(name => "step_{name}();\n")
  paste = """
    step_two();\t\t\t\t\t\t      <
    step_eight();\t\t\t\t\t\t      |\tstep_eight(0);

    """
  patch_text = """
    --- a/steps.c
    +++ b/steps.c
    @@ -1,9 +1,8 @@
     step_one();
    -step_two();
     step_three();
     step_four();
     step_five();
     step_six();
     step_seven();
    -step_eight();
    +step_eight(0);
     step_nine();

    """
  with_tool(() => {
    write_file("steps.c", steps.join(""))
    ran = run_command("steps.c", input: paste)
    expect ran.exit_code == 0 and ran.stdout == patch_text
    expect ran.stderr.contains("2 of 2")
  })
}
