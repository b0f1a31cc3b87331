// Sends generated comparisons by each route. A line may be held back, but never altered.
import server/scenarios { run_command, write_file }
import ./commands { questions_in, with_tool }
import ./pastes { Diff, Route, Row, added, changed, expanded, kept, new_file, old_file }
import ./runs { run, try_run }

type Depth = Int where 0 <= it <= 3
type Length = Int where 0 <= it <= 30
data Line { depth: Depth, length: Length }

// The label keeps a line from having a twin.
fn Line.text(self, label: Str, level: Str) -> Text {
  level.repeat(@depth) + label + "x".repeat(@length)
}

// Returns each line's indentation in columns, and its text. So a tab equals the spaces that a
// screen shows for it.
fn indents_and_texts(contents: Str, tab_size: Int) -> List<(Int, Text)> {
  expanded(contents, tab_size)
    .lines()
    .map(line => { (line.size - line.trim_start().size, "{line.trim()}") })
}

test "a new line goes in with its own indentation, or is listed" (
  above: Line,
  replaced: Line?,
  line: Line,
  below: Line?,
  has_tabs: Bool,
) {
  (route, level) = (each(Route.all), if has_tabs { "\t" } else { "    " })
  after = line.text("new", level)
  var rows: List<Row> = [
    kept(above.text("above", level)),
    replaced.map(before => changed(before.text("old", level), after)) else added(after),
  ]
  if below is some(last) { rows.push(kept(last.text("below", level))) }
  outcome = run(old_file(rows), route.deliver(Diff {}.paste(rows)))
  is_made = indents_and_texts(outcome.patched, route.tab_size else 8)
    == indents_and_texts(new_file(rows), route.tab_size else 8)
  expect is_made or (outcome.patched == old_file(rows) and not outcome.is_complete)
}

type LongLength = Int where 0 <= it <= 70
data LongLine { depth: Depth, length: LongLength, has_comment: Bool }

fn LongLine.text(self, label: Str) -> Text {
  "\t".repeat(@depth) + label + "x".repeat(@length) + if @has_comment { "\t// why" } else { "" }
}

fn squeezed(text: Str) -> Text { text.replace(" ", "").replace("\t", "") }

// Runs the paste with each place that's asked for answered, as the line after the first.
fn expect_whole_or_listed(rows: [Row], paste: Str) {
  asked = run(old_file(rows), paste).asked.lines().filter(line => line.starts_with("place "))
  outcome = run(old_file(rows), paste, asked.map(question => "{question}2\n").join(""))
  expect squeezed(outcome.patched) == squeezed(new_file(rows))
    or (outcome.patched == old_file(rows) and not outcome.is_complete)
}

test "a new line goes in whole, or is listed" (
  above: LongLine,
  replaced: LongLine,
  line: LongLine,
) {
  // Once a paste is expanded, only the file can show that there were tabs (see README.md).
  before = LongLine {
    ..replaced,
    depth: max(replaced.depth, min(line.depth, 1)),
    has_comment: replaced.has_comment or line.has_comment,
  }

  rows = [kept(above.text("above")), changed(before.text("old"), line.text("new"))]
  route = each(Route.all)
  paste = route.deliver(Diff {}.paste(rows[each(0, 1)..]))

  // These routes can leave no marked row in line with the rest, and then there's no patch at all.
  if route is :indented_and_shown | :quoted_and_shown and try_run(old_file(rows), paste) is none {
    return
  }

  expect_whole_or_listed(rows, paste)
}

test "a new line from a comparison with smaller tabs goes in whole, or is listed" (
  above: LongLine,
  line: LongLine,
) {
  rows = [kept(above.text("above")), changed("old", line.text("new"))]
  expect_whole_or_listed(rows, Diff { tab_size: each(4, 2) }.paste(rows[each(0, 1)..]))
}

test "a new line goes in whole, or is listed, if no old text shows the paste's margin" (
  line: LongLine,
  is_added: Bool,
) {
  row = if is_added { added(line.text("new")) } else { changed("", line.text("new")) }
  paste = Diff { width: each(130, 80, 200) }.paste([row])
  expect_whole_or_listed([kept("above"), row], each(Route.all).deliver(paste))
}

test "a whole comparison of an empty file loses only the lines that reach its edge" (
  length: LongLength,
) {
  (width, last_stop) = each((130, 56), (80, 32))
  rows = [added("n".repeat(length + 1))]
  expect run("", Diff { width }.paste(rows)).is_complete == (length + 1 < last_stop)
}

test "a line is asked for if its row shifted when the paste was indented and expanded"
    with scenarios {
  paste = """
        def send(msg):                                                      def send(msg):
            if ready():                                                         if ready():
                post(msg, 10)                                                       post(msg, 10)
                                                                  >         log(msg)
            return done(msg)                                                    return done(msg)

    """
  with_tool(() => {
    write_file(
      "send.py",
      "def send(msg):\n    if ready():\n        post(msg, 10)\n    return done(msg)\n",
    )
    ran = run_command("send.py", input: paste)
    expect ran.exit_code == 1 and ran.stdout == ""
    expect questions_in(run_command("send.py --ask", input: paste).stdout) == "line 4="

    write_file("reply.txt", "line 4=        log(msg)\n")
    answered = run_command("send.py --answers reply.txt", input: paste)
    expect answered.exit_code == 0 and answered.stdout.contains("\n+        log(msg)\n")
  })
}

test "a clipped line is held back in a paste that's indented and has no old text" with scenarios {
  paste =
    "\t\t\t\t\t\t\t\t      " + "|\tretry_limit = config.retry_limit_for(host, port) * backoff_ms\n"
  with_tool(() => {
    write_file("run.c", "start();\n\nstop();\n")
    write_file("reply.txt", "place 1=2\n")
    ran = run_command("run.c" + each("", " --answers reply.txt"), input: paste)
    expect ran.exit_code == 1 and ran.stdout == "" and ran.stderr.contains("clipped")

    asked = run_command("run.c --answers reply.txt --ask", input: paste.replace("|", ">"))
    expect asked.exit_code == 1 and questions_in(asked.stdout) == "line 1="
  })
}

test "a clipped line is held back if its tabs were expanded to 4 columns" with scenarios {
  contents = """
        char ar_uid[6], ar_gid[6];\t/* User and group IDs, in ASCII decimal.  */
        char ar_mode[8];\t\t/* File mode, in ASCII octal.  */
        char ar_size[10];\t\t/* File size, in ASCII decimal.  */

    """
  paste = """
        char ar_uid[6], ar_gid[6];  /* User and group IDs, in ASC       char ar_uid[6], ar_gid[6];  /* User and group IDs, in ASC
        char ar_mode[8];        /* File mode, in ASCII octal. |         char ar_mode[8];        /* File mode, in ASCI
        char ar_size[10];       /* File size, in ASCII decima       char ar_size[10];       /* File size, in ASCII decima

    """
  line = "    " + contents.lines()[1]
  with_tool(() => {
    write_file("ar.h", contents)
    ran = run_command("ar.h", input: paste)
    expect ran.exit_code == 1 and ran.stdout == "" and ran.stderr.contains("clipped")

    write_file("reply.txt", "line 2={line}\n")
    expect run_command("ar.h --answers reply.txt", input: paste).stdout.contains("\n+{line}\n")
  })
}
