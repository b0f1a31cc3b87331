import server/scenarios { run_command, write_file }
import ./commands { with_tool }
import ./runs { judged }

test "new lines take the file's line endings" {
  expect judged("a\r\nb\r\n", "a         a\nb       | c\n        > d").0 == "a\r\nc\r\nd\r\n"
}

test "the file's last newline changes only where a mark says so, or lines are added below it" {
  expect judged("a\nb", "a         a\nb       | c") == ("a\nc", "")
  expect judged("a\nb", "a         a\nb       \\ b") == ("a\nb\n", "")
  expect judged("a\nb\n", "a         a\nb       / b") == ("a\nb", "")
  expect judged("a\nb", "b         b\n        > c") == ("a\nb\nc\n", "")
  expect judged("a\nb\nc\n", "a         a\nb       / b") == ("a\nb\nc\n", "misplaced_end@2")
}

expect judged("a\nb\n", "a         a\nb       | b") == ("a\nb\n", "invisible@2")

test "a change to the clipped end of a line isn't taken for its removal" {
  contents = "a = 1               # one\nb = 2               # two\n"
  paste = "a = 1             a = 1 \nb = 2           | b = 2"
  expect judged(contents, paste) == (contents, "invisible@2")
}

test "a paste from --left-column can give the last line its newline" with scenarios {
  paste = """
    [server]\t\t\t\t\t\t      (
    host = example\t\t\t\t\t\t      (
    port = 80\t\t\t\t\t\t      \\\tport = 8080

    """
  patch_text = """
    --- a/app.ini
    +++ b/app.ini
    @@ -1,3 +1,3 @@
     [server]
     host = example
    -port = 80
    \\ No newline at end of file
    +port = 8080

    """
  with_tool(() => {
    write_file("app.ini", "[server]\nhost = example\nport = 80")
    ran = run_command("app.ini", input: paste)
    expect ran.exit_code == 0 and ran.stdout == patch_text
  })
}
