// Runs the command with --ask and --answers.
import server/scenarios { CommandResult, run_command, write_file }
import ./commands { mask_line, questions_in, with_tool }

const mask = """
  int mask(int a, int b) \{
  \t// Both operands come straight from the caller, who hasn't checked them.
  \tif (a < b)
  \t\treturn a | b;
  \tlog("no mask");
  \treturn default_mask(a, b, MASK_READABLE | MASK_WRITABLE | MASK_SHARED);
  }

  """

const mask_paste = """
  int mask(int a, int b) \{                                        int mask(int a, int b) \{
          // Both operands come straight from the caller, who h           // Both operands come straight from the caller, who h
          if (a < b)                                                      if (a < b)
                  return a | b;                                 |                 return a | ~b;
          log("no mask");                                                 log("no mask");
          return default_mask(a, b, MASK_READABLE | MASK_WRITAB |         return fallback_mask(a, b, MASK_READABLE | MASK_WRITA
  }                                                               }

  """

const mask_sheet = """
  # After each "=", put the whole new line, or the line number of the place.
  # held back: paste line 6, for mask.c:6
  #   line 6 may have been clipped
  #     -\treturn default_mask(a, b, MASK_READABLE | MASK_WRITABLE | MASK_SHARED);
  #     +        return fallback_mask(a, b, MASK_READABLE | MASK_WRITA
  line 6=

  """

const queue = """
  void flush(Queue *q) \{
      lock(q);
      n = q->size;
      log_size(n);
      q->size = 0;
      unlock(q);
  }

  void reset(Queue *q) \{
      lock(q);
      n = q->size;
      log_size(n);
      q->size = 0;
      unlock(q);
  }

  """

const queue_paste = """
      lock(q);\t\t\t\t\t\t\t    lock(q);
      n = q->size;\t\t\t\t\t      |\t    n = q->count;
      log_size(n);\t\t\t\t\t\t    log_size(n);
      q->size = 0;\t\t\t\t\t      |\t    q->count = 0;
      unlock(q);\t\t\t\t\t\t\t    unlock(q);

  """

const queue_sheet = """
  # After each "=", put the whole new line, or the line number of the place.
  # held back: paste line 2
  #   its passage fits 2 places: queue.c:3, queue.c:11
  #     -    n = q->size;
  #     +    n = q->count;
  place 2=
  # held back: paste line 4
  #   its passage fits 2 places: queue.c:5, queue.c:13
  #     -    q->size = 0;
  #     +    q->count = 0;
  place 4=

  """

fn answer_mask(filled: Str) -> CommandResult {
  write_file("mask.c", mask)
  write_file("reply.txt", filled)
  run_command("mask.c --answers reply.txt", input: mask_paste)
}

test "--ask prints a sheet in place of the patch, with the same list and exit code" with scenarios {
  with_tool(() => {
    write_file("mask.c", mask)
    expect run_command("mask.c --ask", input: mask_paste)
      == CommandResult { ..run_command("mask.c", input: mask_paste), stdout: mask_sheet }

    write_file("queue.c", queue)
    expect run_command("queue.c --ask", input: queue_paste)
      == CommandResult { ..run_command("queue.c", input: queue_paste), stdout: queue_sheet }

    expect run_command("t.py paste --ask") == CommandResult { stderr: "recovered 1 of 1 change\n" }
  })
}

test "a change's place is asked first, and then each new line in doubt, once" with scenarios {
  paste = """
                      >     first_line_that_is_long
                      >
                      >     x
    """
  with_tool(() => {
    expect questions_in(run_command("t.py --ask", input: paste).stdout)
      == "place 1= line 1= line 3="
    expect questions_in(run_command("t.py --ask --trust 1", input: paste).stdout)
      == "place 1= line 3="
  })
}

test "a change that fits nowhere and an unread row are on the sheet, with no question"
    with scenarios {
  paste = """
    def mean(items):                def mean(items):
        pass                      |     return sum(items) / len(i
    ...
    def total(items):               def total(items):

    def weight(items):              def mass(items):
    """
  with_tool(() => {
    ran = run_command("t.py --ask", input: paste)
    expect ran.exit_code == 1 and ran.stdout.contains("#   line 2 may have been clipped\n")
    expect ran.stdout.contains("# not read: paste line 6\n")
    expect questions_in(ran.stdout) == "" and not ran.stderr.contains("--ask")
  })
}

test "an answered line goes into the patch, with a note" with scenarios {
  patch_text = """
    --- a/mask.c
    +++ b/mask.c
    @@ -1,7 +1,7 @@
     int mask(int a, int b) \{
     \t// Both operands come straight from the caller, who hasn't checked them.
     \tif (a < b)
    -\t\treturn a | b;
    +\t\treturn a | ~b;
     \tlog("no mask");
    -\treturn default_mask(a, b, MASK_READABLE | MASK_WRITABLE | MASK_SHARED);
    +{mask_line}
     }

    """
  with_tool(() => {
    expect answer_mask(mask_sheet.replace("6=", "6={mask_line}").replace("\n", "\r\n"))
      == CommandResult {
        stdout: patch_text,
        stderr: "note: tabs were put back as the file has them, for paste line 4\n"
          + "note: the contributor's answers went into the patch, for paste line 6\n"
          + "recovered 2 of 2 changes\n",
      }
  })
}

test "one answered place puts the whole passage there" with scenarios {
  patch_text = """
    --- a/queue.c
    +++ b/queue.c
    @@ -8,8 +8,8 @@
    {" "}
     void reset(Queue *q) \{
         lock(q);
    -    n = q->size;
    +    n = q->count;
         log_size(n);
    -    q->size = 0;
    +    q->count = 0;
         unlock(q);
     }

    """
  with_tool(() => {
    write_file("queue.c", queue)
    write_file("reply.txt", queue_sheet.replace("place 4=", "place 4=13"))
    expect run_command("queue.c --answers reply.txt", input: queue_paste) == CommandResult {
      stdout: patch_text,
      stderr: "note: the contributor's answers went into the patch, for paste line 4\n"
        + "recovered 2 of 2 changes\n",
    }
  })
}

test "a second round asks only what's still open" with scenarios {
  line = "from collections import Counter, OrderedDict, defaultdict, deque, namedtuple"
  paste = "\t\t\t\t\t\t\t      >\t{line[..61]}\n"
  with_tool(() => {
    write_file("tool.py", "import os\nimport sys\n\nprint(os.getcwd())\n")
    write_file("first.txt", "place 1=3\nline 1=\n")
    write_file("second.txt", "\nline 1={line}\n")
    asked = run_command("tool.py --answers first.txt --ask", input: paste)
    expect asked.exit_code == 1 and questions_in(asked.stdout) == "line 1="
    expect asked.stdout.contains("# held back: paste line 1, for tool.py:3\n")
    expect not asked.stderr.contains("note:")

    expect run_command("tool.py --answers first.txt --answers second.txt", input: paste)
      == CommandResult {
        stdout: "--- a/tool.py\n+++ b/tool.py\n@@ -1,4 +1,5 @@\n"
          + " import os\n import sys\n+{line}\n \n print(os.getcwd())\n",
        stderr: "note: the contributor's answers went into the patch, for paste line 1\n"
          + "recovered 1 of 1 change\n",
      }
  })
}

test "a sheet that comes back unfilled changes nothing" with scenarios {
  with_tool(() => {
    ran = answer_mask(mask_sheet)
    expect ran == run_command("mask.c", input: mask_paste)
    expect ran.exit_code == 1 and ran.stderr.contains("--ask")
    expect ran.stdout.lines().filter(line => line.starts_with("+"))
      == ["+++ b/mask.c", "+\t\treturn a | ~b;"]
  })
}

test "a sheet that's unreadable, broken or contradicts the paste is refused" with scenarios {
  with_tool(() => {
    expect answer_mask(mask_sheet.replace("6=", "6={mask_line.replace("a, b", "b, a")}"))
      == CommandResult {
        exit_code: 2,
        stderr: "sidepatch: reply.txt:6: this doesn't begin with what paste line 6 shows\n",
      }

    broken = answer_mask("line 6={mask_line.replace(" MASK_SHARED", "\nMASK_SHARED")}\n")
    expect broken.exit_code == 2 and broken.stdout == ""
    expect broken.stderr.starts_with("sidepatch: reply.txt:2: this isn't an answer")
    expect run_command("t.py paste --answers x" + each("", " --ask"))
      == CommandResult { exit_code: 2, stderr: "sidepatch: \"x\": no such file or folder\n" }
  })
}
