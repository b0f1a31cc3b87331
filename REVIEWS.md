# Reviews

## 2027-01-09, at e00fef9
I ran about 70,000 generated pastes of real C, Python and Perl through the built program, applied the
patches, and compared them with the true new files. Most came from GNU `diff -y`: whole or in excerpts,
quoted, indented, folded or with their tabs expanded, and some with their sheets filled in truthfully.
The rest were wrapped or clipped by a script. By hand I tried CR LF, byte order marks, missing final
newlines, empty files, control characters, and code that looks like a quotation or a fence.

I found nothing wrong with `--output`, with links, folders, devices, a long name or an input as FILE.
100,000 lines with 10,000 changes took 4 seconds, or 23 once the file had moved on.

### Bugs, worst first
`old` and `new` are the two files. Bugs 1 to 4 give a wrong patch with exit 0 and nothing held back.

**1. The wrong line is removed or changed, if it has a twin with other indentation.**

    printf 'int n;\nstruct s {\n\tint n;\n};\n' > old; sed 3d old > new
    diff -y --suppress-common-lines old new | expand -4 | sidepatch old

The patch should remove line 3, which the row shows exactly with tabs of 4, or else the change should be
held back with both places (rules 3 and 4). It removes line 1. So it does with
`sed 's/^/> /' | expand` in place of `expand -4`, as when mail quotes the paste.

It goes wrong the other way too, in a paste that's indented as for Markdown:

    printf 'def f(x):\n    if x:\n        log(x)\n    log(x)\n    return x\n' > old; sed 4d old > new
    diff -y --suppress-common-lines old new | sed 's/^/    /' | sidepatch old

The row fits line 4 with a margin, and line 3 without, so it should be held back with both places. The
patch removes line 3. If line 4 is changed to `    log(x, 2)` instead, that replaces line 3.

**2. A new line loses its indentation, if the paste was indented and its tabs were then expanded.**
That's what a Markdown code block looks like on a screen.

    printf 'def send(msg):\n    if ready():\n        post(msg, 10)\n    return done(msg)\n' > old
    sed '3a\        log(msg)' old > new
    diff -y old new | sed 's/^/    /' | expand | sidepatch old

The patch should add `        log(msg)`, or hold it back. It adds `log(msg)` with no indentation and no
note, which breaks the Python. README.md allows for that only by a few columns, with no unchanged row.

**3. A clipped new line passes as whole** (SPEC.md, and rule 2). I saw two ways.

An indented paste with no old text:

    printf 'start();\n\nstop();\n' > old
    sed '2s/.*/retry_limit = config.retry_limit_for(host, port) * backoff_ms * 100000;/' old > new
    diff -y --suppress-common-lines old new | sed 's/^/\t/' | sidepatch old

It should be held back as clipped, as it is without the tab. The patch adds the line without its
` * 100000;`. If the line is added instead, the sheet asks only for its place, and the true answer puts
the clipped line into the patch.

A paste whose tabs were expanded to 4 columns:

    printf '    char ar_uid[6], ar_gid[6];\t/* User and group IDs, in ASCII decimal.  */\n' > old
    printf '    char ar_mode[8];\t\t/* File mode, in ASCII octal.  */\n' >> old
    printf '    char ar_size[10];\t\t/* File size, in ASCII decimal.  */\n' >> old
    sed '2s/^/    /' old > new
    diff -y old new | expand -4 | sidepatch old

It should be held back, since all three old lines are visibly clipped and the new one ends sooner than
its old one. The patch's line ends in `/* File mode, in ASCI`, and the only note is about tabs.

**4. A new line gets the wrong indentation, if the paste's spaces were turned into tabs.**

    printf 'if x:\n    a()\n' > old; printf 'if x:\n    a()\n            b()\n' > new
    diff -y -t -W 200 old new | unexpand -a | sidepatch old

The paste shows `b()` indented by 12 columns. The patch indents it by two spaces, a tab and two spaces,
which is 10, with no note.

**5. A quoted paste of only added rows is refused.**

    printf 'a();\nb();\n' > old; sed '1a new_call();' old > new
    diff -y --suppress-common-lines old new | sed 's/^/> /' | sidepatch old

README.md says that quoted pastes are read, so the change should be listed, and `--ask` should ask for
its place. It exits with 2, and says that the paste has no two columns with a change marked.

### Gaps for the owner to decide
README.md or NOTES.md allows each of these. I saw each happen with exit 0.
- **Words are glued together.** If a side wraps at spaces and a piece just fills its row, `echo remove
  all of a` above `directory` becomes `echo remove all of adirectory`. A note says only that it was
  rejoined. Should it be held back when the paste doesn't show how it breaks?
- **A line that's cut in a gap passes as whole** once trailing blanks are stripped, as mail often does.
  `#define MAX_OPEN_FILES`, seven tabs and `64` loses its `64`, and a macro's line loses its final `\`.
  Should a paste with no trailing blanks get a note?
- **So does one that a window cut,** if the paste has tabs. After `diff -y | cut -c1-28`,
  `retry_limit = base_delay_ms * 100000;` goes in as `retry_limit =`.
- **A wrapped added line is left in two,** if each piece has its own `>`: `AST Containers +` and
  `some_long_name(argument, other)` go in as two lines.
- **A change of indentation is lost** with `diff -y -t --left-column`. `  b()` changed to ` b(1)` gives
  `  b(1)`, with no note. README.md says this of a paste with no unchanged row, but `(` rows don't help.
- **The paste's file is replaced** by `cat paste | sidepatch old --output paste`.
