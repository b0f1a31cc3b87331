// Runs the command, and checks its inputs, its exit codes and the name that it gives the file.
import server/scenarios { CommandResult, run_command, start_command, write_file }
import ./commands { one_change, save, tally, with_tool }

test "a patch is printed for a paste in a file or on standard input" with scenarios {
  patch_text = """
    --- a/t.py
    +++ b/t.py
    @@ -1,5 +1,5 @@
     def total(items):
    -    count = 0
    +    count = 1
         for item in items:
             count += 1
         return count

    """
  with_tool(() => {
    expect run_command(each("t.py paste", "t.py -", "./t.py"), input: one_change)
      == CommandResult { stdout: patch_text, stderr: "recovered 1 of 1 change\n" }
    expect run_command("t.py paste --name src/u.py").stdout.starts_with("--- a/src/u.py\n")
  })
}

test "input that can't be used is refused with 2" with scenarios {
  no_change = "def total(items):             ("
  with_tool(() => {
    expect run_command(each("x paste", "t.py x"))
      == CommandResult { exit_code: 2, stderr: "sidepatch: \"x\": no such file or folder\n" }
    expect run_command("t.py", input: each("", "Hello\n", tally, no_change)) == CommandResult {
      exit_code: 2,
      stderr: "sidepatch: the paste has no two columns with a change marked between them\n",
    }

    expect run_command(each("", "t.py paste --tab-size 0")).exit_code == 2
  })
}

test "a patch that couldn't be written isn't reported as recovered" with scenarios {
  with_tool(() => {
    process = start_command("t.py paste")
    process.close_output()
    expect process.wait_for_exit(1m) == 3
  })
}

test "a path with a .. part is named by its last part" with scenarios {
  paste = "void save(void) \{\t\t\t\t\t\tvoid save(void) \{\n"
    + "    open_log();\t\t\t\t\t\t\t    open_log();\n"
    + "    write_all(buf, len);\t\t\t\t      |\t    write_all(buf, len - 1);\n"
    + "    close_log();\t\t\t\t\t\t    close_log();\n}\t\t\t\t\t\t\t\t}\n"
  with_tool(() => {
    write_file("src/save.c", save)
    write_file("build/log", "\n")
    expect run_command("build/../src/save.c", input: paste) == CommandResult {
      stdout: "--- a/save.c\n+++ b/save.c\n@@ -1,5 +1,5 @@\n void save(void) \{\n     open_log();\n"
        + "-    write_all(buf, len);\n+    write_all(buf, len - 1);\n     close_log();\n }\n",
      stderr: "note: the patch has just the file's name, so apply it in the file's folder, or pass"
        + " --name\nrecovered 1 of 1 change\n",
    }
  })
}

test "the list keeps the path, and there's no note with --name or an empty patch" with scenarios {
  clipped = "        count += item.weight_ |         count += item.weight(\n"
  with_tool(() => {
    write_file("build/log", "\n")
    held = run_command("build/../t.py", input: clipped)
    expect held.exit_code == 1 and held.stdout == "" and not held.stderr.contains("--name")
    expect held.stderr.starts_with("held back: paste line 1, for build/../t.py:10\n")

    partial = run_command("build/../t.py", input: "{one_change}\n...\n{clipped}")
    expect partial.exit_code == 1 and partial.stdout.starts_with("--- a/t.py\n+++ b/t.py\n")
    expect partial.stderr.contains("for build/../t.py:10\n") and partial.stderr.contains("--name")

    named = run_command("build/../t.py paste --name ../u.py")
    expect named.stdout.starts_with("--- a/../u.py\n")
    expect named.stderr == "recovered 1 of 1 change\n"
  })
}
