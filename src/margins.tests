import server/scenarios { run_command, write_file }
import ./commands { with_tool }
import ./runs { judged, run }

fn cleaned(contents: Str, paste: Str) -> List<Text> {
  margins = to_try(paste.bytes.lines(), Original.new(contents, Ruler {}))
  clean(paste.bytes.lines(), margins[margins.size - 1], Ruler {}).map(line => line.utf8_lossy())
}

test "quoting and indentation are removed" {
  margin = each("", "> ", ">> ", "> > ", "    ", "\t")
  paste = "Ann wrote:\n{margin}  one\t  one\n{margin.trim_end()}\n{margin}      > two"
  expect cleaned("  one\n", paste) == ["Ann wrote:", "  one\t  one", "", "      > two"]
}

expect cleaned("> quote\n", "> quote     | > other") == ["> quote     | > other"]

test "the returns that diff prints for a CR LF file become plain padding" {
  expect cleaned("a\r\nb\r\n", "a\r\t\ta\r\t\t\nb\r\t      |\tc\r\t\t\n")
    == ["a               a", "b             |\tc"]
}

test "a quoted paste is read even if it has no old text" {
  paste = each("> ", ">> ", "> > ") + "\t\t\t\t\t\t\t      >\tnew_call();\n"
  expect judged("a();\nb();\n", paste) == ("a();\nb();\n", "unanchored")
}

// This is a part of what `diff -y -W 40` prints.
test "the marks of added rows aren't taken for a quotation's margin" {
  contents = "go();\na\nb\nc\n"
  paste = "a\t\t\ta\n\t\t   >\tgo();\nb\t\t\tb\nc\t\t   |\td\n"
  expect judged(contents, paste) == ("go();\na\ngo();\nb\nd\n", "")
}

// A margin of six spaces and a tab size of 2 fit too, and then one tail looks like a row.
test "a line that lacks the margin doesn't speak for it" {
  pad = " ".repeat(37)
  rows = [
    "        start{" ".repeat(46)}start",
    "        old{pad}| new",
    "        gone{pad[1..]}| n1.{" ".repeat(40)}|",
  ]
  paste = rows.map(row => "{row[..51]}\n{row[51..]}\n").join("")
  expect run("\tstart\n\told\n\tgone\n", paste).compared.reading.file.ruler.tab_size == 8
}

test "a quoted comparison among prose gives a patch, under the name that was given" with scenarios {
  paste = """
    This is the change that I meant:

    > def area(w, h):\t\t\t\t\t\t\tdef area(w, h):
    >     if w < 0 or h < 0:\t\t\t\t\t\t    if w < 0 or h < 0:
    >         return 0\t\t\t\t\t      |\t        raise ValueError(w, h)
    >     return w * h\t\t\t\t\t\t    return w * h

    Does it look right to you?

    """
  patch_text = """
    --- a/lib/area.py
    +++ b/lib/area.py
    @@ -1,4 +1,4 @@
     def area(w, h):
         if w < 0 or h < 0:
    -        return 0
    +        raise ValueError(w, h)
         return w * h

    """
  with_tool(() => {
    write_file(
      "area.py",
      "def area(w, h):\n    if w < 0 or h < 0:\n        return 0\n    return w * h\n",
    )
    ran = run_command("area.py --name lib/area.py", input: paste)
    expect ran.exit_code == 0 and ran.stdout == patch_text
  })
}
