// These tests run the real main on a simulated machine.
import server/scenarios { CommandResult, run_command, start_command, write_file }
import ./commands { one_change, questions_in, save, tally, with_tool }

test "a patch is printed for a paste in a file or on standard input" with scenarios {
  patch_text = """
    --- a/t.py
    +++ b/t.py
    @@ -1,5 +1,5 @@
     def total(items):
    -    count = 0
    +    count = 1
         for item in items:
             count += 1
         return count

    """
  with_tool(() => {
    expect run_command(each("t.py paste", "t.py -", "./t.py"), input: one_change)
      == CommandResult { stdout: patch_text, stderr: "recovered 1 of 1 change\n" }
    expect run_command("t.py paste --name src/u.py").stdout.starts_with("--- a/src/u.py\n")
  })
}

test "tabs are put back, and the maintainer is told" with scenarios {
  paste = """
    all:                    all:
            make lib                make lib
                          >         make app
    """
  with_tool(() => {
    write_file("Makefile", "all:\n\tmake lib\n")
    expect run_command("Makefile", input: paste) == CommandResult {
      stdout: "--- a/Makefile\n+++ b/Makefile\n@@ -1,2 +1,3 @@\n all:\n \tmake lib\n+\tmake app\n",
      stderr: "note: tabs were put back as the file has them, for paste line 3\n"
        + "recovered 1 of 1 change\n",
    }
  })
}

test "an unusual tab size can be given" with scenarios {
  paste = """
    all:                    all:
       cd src                  cd src
          make lib        |       make app
    """
  with_tool(() => {
    write_file("Makefile", "all:\n\tcd src\n\t\tmake lib\n")
    expect run_command("Makefile", input: paste).exit_code == 1
    expect run_command("Makefile --tab-size 3", input: paste).stdout
      .ends_with("-\t\tmake lib\n+\t\tmake app\n")
  })
}

test "input that can't be used" with scenarios {
  no_change = "def total(items):             ("
  with_tool(() => {
    expect run_command(each("x paste", "t.py x"))
      == CommandResult { exit_code: 2, stderr: "sidepatch: \"x\": no such file or folder\n" }
    expect run_command("t.py", input: each("", "Hello\n", tally, no_change)) == CommandResult {
      exit_code: 2,
      stderr: "sidepatch: the paste has no two columns with a change marked between them\n",
    }

    expect run_command(each("", "t.py paste --tab-size 0")).exit_code == 2
  })
}

test "a patch that couldn't be written isn't reported as recovered" with scenarios {
  with_tool(() => {
    process = start_command("t.py paste")
    process.close_output()
    expect process.wait_for_exit(1m) == 3
  })
}

// This is what `diff -y | expand | cut -c1-100` prints if the third line becomes `call`.
fn save_in_pager(contents: Str, call: Str) -> Text {
  rows = contents.lines().map(line => if line.contains("write_all") {
    "{line.pad_end(62)}|     {call}"
  } else {
    "{line.pad_end(64)}{line}"
  })

  rows.map(row => "{row.first_bytes(100)}\n").join("")
}

test "a new line that a narrow window cut is held back" with scenarios {
  paste = save_in_pager(save, "write_all(buf, len - header_size - trailer_size);")
  with_tool(() => {
    write_file("save.c", save)
    ran = run_command("save.c", input: paste)
    expect ran.exit_code == 1 and ran.stdout == ""
    expect ran.stderr.contains("line 3 may have been clipped")
  })
}

test "the widest row needs --trust, unless another goes further" with scenarios {
  call = "write_all(buf, len - 1);"
  longer = save.replace("close_log()", "close_log(flush_all_first)")
  patch_text = """
    --- a/save.c
    +++ b/save.c
    @@ -1,5 +1,5 @@
     void save(void) \{
         open_log();
    -    write_all(buf, len);
    +    write_all(buf, len - 1);
         close_log();
     }

    """
  with_tool(() => {
    write_file("save.c", save)
    expect run_command("save.c", input: save_in_pager(save, call)).exit_code == 1
    expect run_command("save.c --trust 3", input: save_in_pager(save, call))
      == CommandResult { stdout: patch_text, stderr: "recovered 1 of 1 change\n" }

    write_file("save.c", longer)
    expect run_command("save.c", input: save_in_pager(longer, call)) == CommandResult {
      stdout: patch_text.replace("close_log()", "close_log(flush_all_first)"),
      stderr: "recovered 1 of 1 change\n",
    }
  })
}

test "a space in a new string isn't turned into a tab" with scenarios {
  paste = """
    #define A               1                                       #define A               1
    #define MSG             "hello there"                           #define MSG             "hello there"
    #define B               2                                       #define B               2
                                                                  > puts("twenty-three wide x");
    end                                                             end
    """
  with_tool(() => {
    write_file("defs.h", "#define A\t\t1\n#define MSG\t\t\"hello there\"\n#define B\t\t2\nend\n")
    expect run_command("defs.h", input: paste) == CommandResult {
      stdout: "--- a/defs.h\n+++ b/defs.h\n@@ -1,4 +1,5 @@\n"
        + " #define A\t\t1\n #define MSG\t\t\"hello there\"\n #define B\t\t2\n"
        + "+puts(\"twenty-three wide x\");\n end\n",
      stderr: "recovered 1 of 1 change\n",
    }
  })
}

test "a space stands for the tab that the replaced line has in its column" with scenarios {
  paste = """
    #define MSG             "hello there"                           #define MSG             "hello there"
    #define MAX_OPEN_STREAM 8                                     | #define MAX_OPEN_STREAM 16
    end                                                             end
    """
  with_tool(() => {
    write_file("defs.h", "#define MSG\t\t\"hello there\"\n#define MAX_OPEN_STREAM\t8\nend\n")
    ran = run_command("defs.h", input: paste)
    expect ran.exit_code == 0
    expect ran.stdout
      == "--- a/defs.h\n+++ b/defs.h\n@@ -1,3 +1,3 @@\n #define MSG\t\t\"hello there\"\n"
        + "-#define MAX_OPEN_STREAM\t8\n+#define MAX_OPEN_STREAM\t16\n end\n"
  })
}

// This is what `diff -y -t -W 200 | fold -w 80` prints for an unchanged, removed or added line.
fn folded_row(left: Str, mark: Str, right: Str) -> Text {
  row = "{left.pad_end(99)}{mark}  {right}".trim_end()
  if row.is_empty() { "\n" } else { "{row[..80]}\n{row[80..]}\n" }
}

fn folded_twin(line: Str) -> Text { folded_row(line, " ", line) }

test "blank lines aren't misplaced if every row was broken before the gutter" with scenarios {
  contents = "from types import GenericAlias\n\n__all__ = [\"TopologicalSorter\", \"CycleError\"]\n"
  paste =
    contents.lines().map(line => folded_twin(line)).join("") + folded_row("", ">", "").repeat(2)
  with_tool(() => {
    write_file("graph.py", contents)
    ran = run_command("graph.py", input: paste)
    expect ran.exit_code == 1 and ran.stdout == ""
    expect ran.stderr.starts_with("not read: paste lines 6-9\n")
  })
}

test "half a removal isn't made if every row was broken before the gutter" with scenarios {
  paste = folded_row("int a;", "<", "") + folded_row("", "<", "") + folded_twin("int c;")
  with_tool(() => {
    write_file("vars.c", "int a;\n\nint c;\n")
    ran = run_command("vars.c", input: paste)
    expect ran.exit_code == 1 and ran.stdout == ""
    expect ran.stderr.starts_with("not read: paste lines 1-4\n")
  })
}

test "a path with a .. part is named by its last part" with scenarios {
  paste = "void save(void) \{\t\t\t\t\t\tvoid save(void) \{\n"
    + "    open_log();\t\t\t\t\t\t\t    open_log();\n"
    + "    write_all(buf, len);\t\t\t\t      |\t    write_all(buf, len - 1);\n"
    + "    close_log();\t\t\t\t\t\t    close_log();\n}\t\t\t\t\t\t\t\t}\n"
  with_tool(() => {
    write_file("src/save.c", save)
    write_file("build/log", "\n")
    expect run_command("build/../src/save.c", input: paste) == CommandResult {
      stdout: "--- a/save.c\n+++ b/save.c\n@@ -1,5 +1,5 @@\n void save(void) \{\n     open_log();\n"
        + "-    write_all(buf, len);\n+    write_all(buf, len - 1);\n     close_log();\n }\n",
      stderr: "note: the patch has just the file's name, so apply it in the file's folder, or pass"
        + " --name\nrecovered 1 of 1 change\n",
    }
  })
}

test "the list keeps the path, and there's no note with --name or an empty patch" with scenarios {
  clipped = "        count += item.weight_ |         count += item.weight(\n"
  with_tool(() => {
    write_file("build/log", "\n")
    held = run_command("build/../t.py", input: clipped)
    expect held.exit_code == 1 and held.stdout == "" and not held.stderr.contains("--name")
    expect held.stderr.starts_with("held back: paste line 1, for build/../t.py:10\n")

    partial = run_command("build/../t.py", input: "{one_change}\n...\n{clipped}")
    expect partial.exit_code == 1 and partial.stdout.starts_with("--- a/t.py\n+++ b/t.py\n")
    expect partial.stderr.contains("for build/../t.py:10\n") and partial.stderr.contains("--name")

    named = run_command("build/../t.py paste --name ../u.py")
    expect named.stdout.starts_with("--- a/../u.py\n")
    expect named.stderr == "recovered 1 of 1 change\n"
  })
}

test "a line that the first round added isn't added again when the answers come" with scenarios {
  paste = """
    a = 1\t\t\t\t\t\t\t\ta = 1
    b = 2\t\t\t\t\t\t\t      |\tb = config.retry_limit_for(host, port) * backoff_ms_x * 10000
    c = 3\t\t\t\t\t\t\t\tc = 3
    \t\t\t\t\t\t\t      >\trun()

    """
  line = "b = config.retry_limit_for(host, port) * backoff_ms_x * 100000"
  with_tool(() => {
    write_file("job.py", "a = 1\nb = 2\nc = 3\nrun()\n")
    write_file("reply.txt", "line 2={line}\n" + each("", "line 4=run()\nplace 4=4\n"))
    ran = run_command("job.py --answers reply.txt" + each("", " --trust 4"), input: paste)
    expect ran.exit_code == 1 and ran.stderr.contains("line 4 adds lines that are already there")
    expect ran.stdout
      == "--- a/job.py\n+++ b/job.py\n@@ -1,4 +1,4 @@\n a = 1\n-b = 2\n+{line}\n c = 3\n run()\n"
  })
}

test "nor is one that's beside a blank line" with scenarios {
  paste = """
    import os\t\t\t\t\t\t\timport os
    import re\t\t\t\t\t\t\timport re
    \t\t\t\t\t\t\t      >\timport sys

    def f():\t\t\t\t\t\t\tdef f():
        return 1\t\t\t\t\t\t      |\t    return 2

    """
  with_tool(() => {
    write_file("tool.py", "import os\nimport re\nimport sys\n\ndef f():\n    return 2\n")
    ran = run_command("tool.py", input: paste)
    expect ran.exit_code == 1 and ran.stdout == "" and ran.stderr.contains("already")
  })
}

test "rows that start like their mark are all removed" with scenarios {
  paste = """
    <li>Home</li>\t\t\t\t\t\t\t\t\t\t\t\t\t<
    <li>About us</li>\t\t\t\t\t\t\t\t\t\t\t\t<
    <li>Terms and conditions</li>\t\t\t\t\t\t\t\t\t<

    """
  with_tool(() => {
    write_file(
      "menu.html",
      "<ul>\n<li>Home</li>\n<li>About us</li>\n<li>Terms and conditions</li>\n</ul>\n",
    )
    expect run_command("menu.html", input: paste) == CommandResult {
      stdout: "--- a/menu.html\n+++ b/menu.html\n@@ -1,5 +1,2 @@\n <ul>\n-<li>Home</li>\n"
        + "-<li>About us</li>\n-<li>Terms and conditions</li>\n </ul>\n",
      stderr: "recovered 1 of 1 change\n",
    }
  })
}

// These are what `diff -y | expand` prints, and `diff -y` in the C locale.
test "so are they if one is outside ASCII" with scenarios {
  paste = each(
    "<li>Русский</li>{" ".repeat(39)}<\n<li>English</li>{" ".repeat(46)}<\n",
    "<li>Русский</li>\t\t\t\t\t\t      <\n<li>English</li>\t\t\t\t\t      <\n",
  )
  with_tool(() => {
    write_file("menu.html", "<ul>\n<li>Русский</li>\n<li>English</li>\n</ul>\n")
    ran = run_command("menu.html", input: paste)
    expect ran.exit_code == 0
    expect ran.stdout.ends_with(" <ul>\n-<li>Русский</li>\n-<li>English</li>\n </ul>\n")
  })
}

test "blanks that wrap to an empty row don't part a removal" with scenarios {
  contents = """
    struct page \{
        int key;
        int type; /* kind of the page, as given */
        int size;{" ".repeat(21)}
        int physical;{" ".repeat(17)}
        int logical; /* behind the table */
        int count;
    };

    """
  paste = """
    struct page \{                    struct page \{
        int key;                         int key;
        int type; /* kind of the p       int type; /* kind of the p
    age, as given */                 age, as given */
        int size;                        int size;

        int physical;              <

        int logical; /* behind the <
     table */
        int count;                       int count;
    };                               };

    """
  patch_text = """
    --- a/page.h
    +++ b/page.h
    @@ -2,7 +2,5 @@
         int key;
         int type; /* kind of the page, as given */
         int size;{" ".repeat(21)}
    -    int physical;{" ".repeat(17)}
    -    int logical; /* behind the table */
         int count;
     };

    """
  with_tool(() => {
    write_file("page.h", contents)
    expect run_command("page.h", input: paste)
      == CommandResult { stdout: patch_text, stderr: "recovered 1 of 1 change\n" }
  })
}

test "a line is asked for if its row shifted when the paste was indented and expanded"
    with scenarios {
  paste = """
        def send(msg):                                                      def send(msg):
            if ready():                                                         if ready():
                post(msg, 10)                                                       post(msg, 10)
                                                                  >         log(msg)
            return done(msg)                                                    return done(msg)

    """
  with_tool(() => {
    write_file(
      "send.py",
      "def send(msg):\n    if ready():\n        post(msg, 10)\n    return done(msg)\n",
    )
    ran = run_command("send.py", input: paste)
    expect ran.exit_code == 1 and ran.stdout == ""
    expect questions_in(run_command("send.py --ask", input: paste).stdout) == "line 4="

    write_file("reply.txt", "line 4=        log(msg)\n")
    answered = run_command("send.py --answers reply.txt", input: paste)
    expect answered.exit_code == 0 and answered.stdout.contains("\n+        log(msg)\n")
  })
}

test "a clipped line is held back in a paste that's indented and has no old text" with scenarios {
  paste =
    "\t\t\t\t\t\t\t\t      " + "|\tretry_limit = config.retry_limit_for(host, port) * backoff_ms\n"
  with_tool(() => {
    write_file("run.c", "start();\n\nstop();\n")
    write_file("reply.txt", "place 1=2\n")
    ran = run_command("run.c" + each("", " --answers reply.txt"), input: paste)
    expect ran.exit_code == 1 and ran.stdout == "" and ran.stderr.contains("clipped")

    asked = run_command("run.c --answers reply.txt --ask", input: paste.replace("|", ">"))
    expect asked.exit_code == 1 and questions_in(asked.stdout) == "line 1="
  })
}

test "so is one whose tabs were expanded to 4 columns" with scenarios {
  contents = """
        char ar_uid[6], ar_gid[6];\t/* User and group IDs, in ASCII decimal.  */
        char ar_mode[8];\t\t/* File mode, in ASCII octal.  */
        char ar_size[10];\t\t/* File size, in ASCII decimal.  */

    """
  paste = """
        char ar_uid[6], ar_gid[6];  /* User and group IDs, in ASC       char ar_uid[6], ar_gid[6];  /* User and group IDs, in ASC
        char ar_mode[8];        /* File mode, in ASCII octal. |         char ar_mode[8];        /* File mode, in ASCI
        char ar_size[10];       /* File size, in ASCII decima       char ar_size[10];       /* File size, in ASCII decima

    """
  line = "    " + contents.lines()[1]
  with_tool(() => {
    write_file("ar.h", contents)
    ran = run_command("ar.h", input: paste)
    expect ran.exit_code == 1 and ran.stdout == "" and ran.stderr.contains("clipped")

    write_file("reply.txt", "line 2={line}\n")
    expect run_command("ar.h --answers reply.txt", input: paste).stdout.contains("\n+{line}\n")
  })
}

const logs = "def f(x):\n    if x:\n        log(x)\n    log(x)\n    return x\n"

test "a row that fits one line with a margin and another without lists both" with scenarios {
  paste = "        log(x)\t\t\t\t\t\t      <\n"
  with_tool(() => {
    write_file("f.py", logs)
    ran = run_command("f.py", input: paste)
    expect ran.exit_code == 1 and ran.stdout == ""
    expect ran.stderr.contains("its passage fits 2 places: f.py:3, f.py:4\n")
    expect questions_in(run_command("f.py --ask", input: paste).stdout) == "place 1="

    (place, hunk) = each((3, "\n-        log(x)\n"), (4, "\n-    log(x)\n"))
    write_file("reply.txt", "place 1={place}\n")
    answered = run_command("f.py --answers reply.txt", input: paste)
    expect answered.exit_code == 0 and answered.stdout.contains(hunk)
  })
}

test "so does a changed row" with scenarios {
  paste = "        log(x)\t\t\t\t\t\t      |\t    log(x, 2)\n"
  with_tool(() => {
    write_file("f.py", logs)
    expect run_command("f.py", input: paste).stderr.contains("2 places: f.py:3, f.py:4\n")
    write_file("reply.txt", "place 1=4\n")
    expect run_command("f.py --answers reply.txt", input: paste).stdout
      .contains("\n-    log(x)\n+    log(x, 2)\n")
  })
}

// These are what `diff -y` prints after `expand -4`, and after it was quoted and expanded.
test "so does a row whose tab may look like a margin" with scenarios {
  paste = each("    int n;{" ".repeat(24)}<\n", ">       int n;{" ".repeat(48)}<\n")
  with_tool(() => {
    write_file("s.c", "int n;\nstruct s \{\n\tint n;\n};\n")
    ran = run_command("s.c", input: paste)
    expect ran.exit_code == 1 and ran.stderr.contains("2 places: s.c:1, s.c:3\n")
    write_file("reply.txt", "place 1=3\n")
    expect run_command("s.c --answers reply.txt", input: paste).stdout.contains("\n-\tint n;\n")
  })
}
