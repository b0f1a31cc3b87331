// Runs the command with --output.
import server/scenarios {
  CommandResult, check_all_or_nothing, check_concurrent, main_host, read_file, run_command,
  write_file,
}
import ./commands { mask_line, with_tool }

const short_mask = """
  int mask(int a, int b) \{
  \tif (a < b)
  \t\treturn a | b;
  \tlog("no mask");
  \treturn 0;
  }

  """

const whole_paste = """
  int mask(int a, int b) \{\t\t\t\t\tint mask(int a, int b) \{
  \tif (a < b)\t\t\t\t\t\t\tif (a < b)
  \t\treturn a | b;\t\t\t\t      |\t\t\treturn a | ~b;
  \tlog("no mask");\t\t\t\t\t\t\tlog("no mask");
  \treturn 0;\t\t\t\t\t\t\treturn 0;
  }\t\t\t\t\t\t\t\t}

  """

const clipped_paste = whole_paste.replace(
  "\t\t\treturn 0;",
  "\t      |\t\treturn fallback_mask(a, b, MASK_READABLE | MASK_WRITA",
)

const partial_patch = """
  --- a/mask.c
  +++ b/mask.c
  @@ -1,6 +1,6 @@
   int mask(int a, int b) \{
   \tif (a < b)
  -\t\treturn a | b;
  +\t\treturn a | ~b;
   \tlog("no mask");
   \treturn 0;
   }

  """

const earlier = "left over from an earlier round\n".repeat(40)

const round_files: List<(Text, Text)> = [
  ("mask.c", short_mask),
  ("paste.txt", clipped_paste),
  ("whole.txt", whole_paste),
  ("reply.txt", "line 5={mask_line}\n"),
  ("fix.patch", earlier),
  ("sheet.txt", earlier),
]

fn with_round_files(scene: fn()) {
  with_tool(() => {
    for (name, contents) in round_files { write_file(name, contents) }
    scene()
  })
}

fn are_round_files_unchanged() -> Bool {
  round_files.all(((name, contents)) => read_file(name) == contents)
}

test "--output saves just what would be printed, with the same list and exit code" with scenarios {
  inputs = each("mask.c paste.txt", "mask.c", "mask.c paste.txt --answers reply.txt", "t.py -")
  (command, file) = (inputs + each("", " --ask"), each("fix.patch", "new.patch"))
  with_round_files(() => {
    printed = run_command(command, input: whole_paste)
    expect run_command("{command} --output {file}", input: whole_paste)
      == CommandResult { ..printed, stdout: "" }
    expect read_file(file) == printed.stdout
  })
}

test "a partial patch replaces a longer file, and - is standard output" with scenarios {
  with_round_files(() => {
    saved = run_command("mask.c paste.txt --output fix.patch")
    expect saved.exit_code == 1 and saved.stdout == "" and saved.stderr.contains("clipped")
    expect read_file("fix.patch") == partial_patch
    expect run_command("mask.c paste.txt --output -")
      == CommandResult { ..saved, stdout: partial_patch }
    expect read_file("-") is none
  })
}

test "the same names serve round after round" with scenarios {
  with_round_files(() => {
    asked = run_command("mask.c paste.txt --ask --output sheet.txt")
    expect asked.exit_code == 1 and asked.stdout == "" and asked.stderr.contains("clipped")
    expect read_file("sheet.txt") == run_command("mask.c paste.txt --ask").stdout
    expect run_command("mask.c paste.txt --answers sheet.txt")
      == CommandResult { ..asked, stdout: partial_patch }

    refused = run_command(
      "mask.c --output reply.txt",
      input: "Thanks, I'll send the comparison tomorrow.\n",
    )
    expect refused.exit_code == 2 and refused.stdout == "" and refused.stderr.contains("columns")
    answered = run_command("mask.c paste.txt --answers reply.txt")
    expect answered.exit_code == 0 and answered.stderr.contains("answers")
    expect answered.stdout == partial_patch.replace(" \treturn 0;", "-\treturn 0;\n+{mask_line}")

    expect run_command("mask.c whole.txt --ask --output sheet.txt")
      == CommandResult { stderr: "recovered 1 of 1 change\n" }
    expect read_file("sheet.txt") == ""
  })
}

test "the help shows --output" with scenarios {
  with_tool(() => {
    expect run_command("--help").stdout.contains("\n  --output FILE ")
  })
}

test "a run that's refused doesn't create or change the file" with scenarios {
  command = each(
    "mask.c paste.txt --tab-size 0",
    "x paste.txt",
    "mask.c x",
    "mask.c sheet.txt",
    "mask.c paste.txt --answers x",
    "mask.c paste.txt --answers sheet.txt",
    "mask.c whole.txt --answers reply.txt --ask",
  )
  with_round_files(() => {
    refused = run_command(command)
    expect refused.exit_code == 2
    expect run_command("{command} --output " + each("fix.patch", "new.patch", "nowhere/x"))
      == refused
    expect are_round_files_unchanged() and read_file("new.patch") is none
  })
}

test "--output can't replace the original, the paste or a sheet" with scenarios {
  file = each("", "./", "build/../") + each("mask.c", "paste.txt", "blank.txt", "reply.txt")
  command = "mask.c paste.txt --answers blank.txt --answers reply.txt" + each("", " --ask")
  with_round_files(() => {
    write_file("build/log", "\n")
    write_file("blank.txt", "line 5=\n")
    expect run_command("{command} --output {file}") == CommandResult {
      exit_code: 2,
      stderr: "sidepatch: --output would replace an input: {file}\n",
    }

    expect are_round_files_unchanged() and read_file("blank.txt") == "line 5=\n"
  })
}

test "a second round's sheet can't replace the first, which placed a change" with scenarios {
  paste = "        log(x)\t\t\t\t\t\t      |\t    log(x, 2)\n"
  with_tool(() => {
    write_file("f.py", "def f(x):\n    if x:\n        log(x)\n    log(x)\n    return x\n")
    write_file("reply.txt", "place 1=4\n")
    ran = run_command("f.py --answers reply.txt --ask --output ./reply.txt", input: paste)
    expect ran.exit_code == 2 and ran.stdout == "" and ran.stderr.contains("input")
    expect read_file("reply.txt") == "place 1=4\n"
  })
}

test "a file that can't be written is named, with the reason" with scenarios {
  with_round_files(() => {
    expect run_command("mask.c --output nowhere/fix.patch", input: whole_paste) == CommandResult {
      exit_code: 3,
      stderr: "sidepatch: can't save the patch: \"nowhere/fix.patch\": no such file or folder\n",
    }

    expect run_command("nowhere whole.txt").stderr.contains("no such file or folder")
    write_file("build/log", "\n")
    expect run_command("mask.c paste.txt --ask --output build") == CommandResult {
      exit_code: 3,
      stderr: "sidepatch: can't save the sheet: \"build\": it's a folder\n",
    }
  })
}

test "a full disk leaves the earlier patch" with scenarios {
  with_round_files(() => {
    main_host().edit_disk(disk => { disk.free_bytes = each(0, 40) })
    ran = run_command("mask.c paste.txt --output " + each("fix.patch", "new.patch"))
    expect ran.exit_code == 3 and ran.stdout == "" and ran.stderr.contains(".patch\": ")
    expect are_round_files_unchanged() and read_file("new.patch") is none
  })
}

test "a kill, a power cut or a failing disk never leaves part of the output" with scenarios {
  rest = each("--output fix.patch", "--output new.patch", "--ask --output sheet.txt")
  with_round_files(() => check_all_or_nothing("mask.c whole.txt {rest}"))
}

test "two runs that save to one file leave the whole output of one" with scenarios {
  with_round_files(
    () => check_concurrent(
      "mask.c whole.txt --output fix.patch",
      "mask.c paste.txt --answers reply.txt --output fix.patch",
    )
  )
}
