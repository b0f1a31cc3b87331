// Runs the command, and reads its list of what was held back.
import server/scenarios { run_command, write_file }
import ./commands { one_change, with_tool }

test "each change that's held back is listed, and the rest are in the patch" with scenarios {
  paste = """
        count = 0                 |     count = 1
        for item in items:              for item in items:
    ...
            count += item.weight_ |         count += item.weight(
        return count                    return count
    ...
    def mean(items):                def mean(items):
        pass                      <
    ...
    def total(items):             | def size(items):

    def weight(items):              def mass(items):
    """
  listed = """
    held back: paste line 1
      its passage fits 2 places: t.py:2, t.py:8
        -    count = 0
        +    count = 1
    held back: paste line 4, for t.py:10
      line 4 may have been clipped
        -        count += item.weight_in_grams
        +        count += item.weight(
    held back: paste line 8
      its left side doesn't fit anywhere in t.py
        -    pass
    not read: paste line 12
      this may show a change, but doesn't line up as a row of the comparison
    If you know that a new line is right as it stands, pass --trust with its number.
    To get a sheet of questions for the contributor, pass --ask.
    recovered 1 of 4 changes

    """
  with_tool(() => {
    ran = run_command("t.py", input: paste)
    expect ran.exit_code == 1 and ran.stderr == listed
    expect ran.stdout.lines().filter(line => line.starts_with("+"))
      == ["+++ b/t.py", "+def size(items):"]
    expect run_command("t.py --trust 4", input: paste).stdout
      .contains("+        count += item.weight(\n")
  })
}

test "a held change with one place shows its old lines as the file has them" with scenarios {
  paste = """
    all:                    all:
            cc -o app mai |         cc -O2 -o app
            strip app     <
    """
  with_tool(() => {
    write_file("Makefile", "all:\r\n\tcc -o app main.c \r\n\tstrip app")
    expect run_command("Makefile", input: paste).stderr
      .contains("\n    -\tcc -o app main.c \n    -\tstrip app\n    +        cc -O2 -o app\n")
  })
}

test "a row that wasn't read makes the patch partial, though nothing is held back" with scenarios {
  with_tool(() => {
    ran = run_command(
      "t.py",
      input: "{one_change}\n\ndef weight(items):              def mass(items):",
    )
    expect ran.exit_code == 1 and ran.stderr.starts_with("not read: paste line 4\n")
    expect ran.stderr.ends_with("recovered 1 of 1 change\n")
  })
}

test "a paste can't send codes to the terminal through the list" with scenarios {
  with_tool(() => {
    listed = run_command("t.py", input: "    count = 0                 |     \u{1b}[8m").stderr
    expect listed.contains(`\x1b[8m`) and not listed.contains("\u{1b}")
  })
}
