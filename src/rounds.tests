// Runs a generated paste against its own file, and again once some of its changes have been made.
import server/scenarios { run_command, write_file }
import ./commands { with_tool }
import ./pastes { Diff, Row, added, changed, kept, new_file, old_file }
import ./runs { run }

// An added line may be like the unchanged ones around it.
type Line = unique | blank | close
type Step = keep(Line) | change | add(Line, Line?)
type Steps = List<Step> where it.size <= 12

fn Line.text(self, label: Str) -> Text {
  match self {
    :unique => "{label}();"
    :blank => ""
    :close => "}"
  }
}

fn rows_of(steps: [Step]) -> List<Row> {
  var rows = List<Row>()
  for at, step in steps {
    match step {
      :keep(line) => rows.push(kept(line.text("same{at}")))
      :change => rows.push(changed("old{at}();", "new{at}();"))
      :add(first, second) => {
        rows.push(added(first.text("first{at}")))
        if second is some(line) { rows.push(added(line.text("second{at}"))) }
      }
    }
  }

  rows
}

// If only blank lines and brackets part two changes, the first one's lines can pass for those. The
// second is then no longer at its place, which the rule misses (see README.md).
fn with_changes_parted(rows: [Row]) -> List<Row> {
  var parted = List<Row>()
  chunks = rows.chunks_by(row => row.mark == " ")
  for at, chunk in chunks {
    parted.extend(chunk)
    if 0 < at < chunks.size - 1 and chunk.all(row => row == kept("") or row == kept("}")) {
      parted.push(kept("between{at}();"))
    }
  }

  parted
}

// Each bit of `made` says whether a change is in the file.
fn with_some_changes(rows: [Row], made: u8) -> Text {
  var contents = ""
  for at, chunk in rows.chunks_by(row => row.mark == " ") {
    contents.add(if (made >> (at / 2 % 8)) % 2 == 1 { new_file(chunk) } else { old_file(chunk) })
  }

  contents
}

test "however many rounds were applied, no line ends up more often than the new file has it" (
  above: Steps,
  below: Steps,
  made: u8,
) {
  rows = with_changes_parted(rows_of(above.list() + [Step.keep(:unique)] + below))
  if rows.all(row => row.mark == " ") { return }
  trusted = List.filled_by(rows.size, at => at + 1)
  patched =
    run(with_some_changes(rows, each(made, 255)), Diff {}.paste(rows), trusted: trusted).patched
  wanted = new_file(rows)
  for line in wanted.lines() {
    expect patched.lines().count(each => each == line) <= wanted.lines().count(each => each == line)
  }
}

test "a whole comparison of the file as it stands is recovered, whatever lines it repeats" (
  above: Steps,
  below: Steps,
) {
  rows = rows_of(above.list() + [Step.keep(:unique)] + below)
  if rows.all(row => row.mark == " ") { return }
  expect run(old_file(rows), Diff {}.paste(rows)).patched == new_file(rows)
}

test "lines are already there if they're all above or below their place, and aren't shown" {
  (above, below) = ([added("b"), added("c"), kept("d")], [kept("a"), added("b"), added("c")])
  paste = Diff {}.paste(each(above, below))
  contents = each("a\nb\nc\nd\n", "a\r\nb \r\nc\r\nd")
  outcome = run(contents, paste)
  expect outcome.patched == contents and outcome.listed.contains("already there")
  expect not outcome.listed.contains("--trust") and not outcome.listed.contains("--ask")
  expect run(each("a\nb\nd\n", "a\n b\n c\nd\n", "a\n\nb\nc\n\nd\n"), paste).is_complete
}

test "a copy that's added beside a line which the paste shows goes in once" {
  line = each("b", "")
  rows = each([kept("a"), kept(line), added(line)], [kept("a"), added(line), kept(line)])
  (paste, once) = (Diff {}.paste(rows), "a\n{line}\n{line}\nz\n")
  expect run("a\n{line}\nz\n", paste).patched == once
  expect run(once, paste).patched == once
}

test "an answered place doesn't add lines that are there" {
  outcome = run("a\nb\nc\n", Diff {}.paste([added("b")]), "place 1=" + each("2", "3"))
  expect outcome.patched == "a\nb\nc\n" and outcome.listed.contains("already there")
}

test "a line that the first round added isn't added again when the answers come" with scenarios {
  paste = """
    a = 1\t\t\t\t\t\t\t\ta = 1
    b = 2\t\t\t\t\t\t\t      |\tb = config.retry_limit_for(host, port) * backoff_ms_x * 10000
    c = 3\t\t\t\t\t\t\t\tc = 3
    \t\t\t\t\t\t\t      >\trun()

    """
  line = "b = config.retry_limit_for(host, port) * backoff_ms_x * 100000"
  with_tool(() => {
    write_file("job.py", "a = 1\nb = 2\nc = 3\nrun()\n")
    write_file("reply.txt", "line 2={line}\n" + each("", "line 4=run()\nplace 4=4\n"))
    ran = run_command("job.py --answers reply.txt" + each("", " --trust 4"), input: paste)
    expect ran.exit_code == 1 and ran.stderr.contains("line 4 adds lines that are already there")
    expect ran.stdout
      == "--- a/job.py\n+++ b/job.py\n@@ -1,4 +1,4 @@\n a = 1\n-b = 2\n+{line}\n c = 3\n run()\n"
  })
}

test "a line that's already there beside a blank line isn't added again" with scenarios {
  paste = """
    import os\t\t\t\t\t\t\timport os
    import re\t\t\t\t\t\t\timport re
    \t\t\t\t\t\t\t      >\timport sys

    def f():\t\t\t\t\t\t\tdef f():
        return 1\t\t\t\t\t\t      |\t    return 2

    """
  with_tool(() => {
    write_file("tool.py", "import os\nimport re\nimport sys\n\ndef f():\n    return 2\n")
    ran = run_command("tool.py", input: paste)
    expect ran.exit_code == 1 and ran.stdout == "" and ran.stderr.contains("already")
  })
}
