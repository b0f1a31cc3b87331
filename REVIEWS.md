# Reviews
Bugs 1 to 10 below have been fixed, as far as the rules in README.md go. Bug 11 and the gaps are still open.

## 2027-01-09, at e00fef9
I ran about 70,000 generated pastes of real C, Python and Perl through the built program, applied the
patches, and compared them with the true new files. Most came from GNU `diff -y`: whole or in excerpts,
quoted, indented, folded or with their tabs expanded, and some with their sheets filled in truthfully.
The rest were wrapped or clipped by a script. By hand I tried CR LF, byte order marks, missing final
newlines, empty files, control characters, and code that looks like a quotation or a fence.

I found nothing wrong with `--output`, with links, folders, devices, a long name or an input as FILE.
100,000 lines with 10,000 changes took 4 seconds, or 23 once the file had moved on.

### Bugs, worst first
`old` and `new` are the two files. Bugs 1 to 4 give a wrong patch with exit 0 and nothing held back.

**1. The wrong line is removed or changed, if it has a twin with other indentation.**

    printf 'int n;\nstruct s {\n\tint n;\n};\n' > old; sed 3d old > new
    diff -y --suppress-common-lines old new | expand -4 | sidepatch old

The patch should remove line 3, which the row shows exactly with tabs of 4, or else the change should be
held back with both places (rules 3 and 4). It removes line 1. So it does with
`sed 's/^/> /' | expand` in place of `expand -4`, as when mail quotes the paste.

It goes wrong the other way too, in a paste that's indented as for Markdown:

    printf 'def f(x):\n    if x:\n        log(x)\n    log(x)\n    return x\n' > old; sed 4d old > new
    diff -y --suppress-common-lines old new | sed 's/^/    /' | sidepatch old

The row fits line 4 with a margin, and line 3 without, so it should be held back with both places. The
patch removes line 3. If line 4 is changed to `    log(x, 2)` instead, that replaces line 3.

**2. A new line loses its indentation, if the paste was indented and its tabs were then expanded.**
That's what a Markdown code block looks like on a screen.

    printf 'def send(msg):\n    if ready():\n        post(msg, 10)\n    return done(msg)\n' > old
    sed '3a\        log(msg)' old > new
    diff -y old new | sed 's/^/    /' | expand | sidepatch old

The patch should add `        log(msg)`, or hold it back. It adds `log(msg)` with no indentation and no
note, which breaks the Python. README.md allows for that only by a few columns, with no unchanged row.

**3. A clipped new line passes as whole** (SPEC.md, and rule 2). I saw two ways.

An indented paste with no old text:

    printf 'start();\n\nstop();\n' > old
    sed '2s/.*/retry_limit = config.retry_limit_for(host, port) * backoff_ms * 100000;/' old > new
    diff -y --suppress-common-lines old new | sed 's/^/\t/' | sidepatch old

It should be held back as clipped, as it is without the tab. The patch adds the line without its
` * 100000;`. If the line is added instead, the sheet asks only for its place, and the true answer puts
the clipped line into the patch.

A paste whose tabs were expanded to 4 columns:

    printf '    char ar_uid[6], ar_gid[6];\t/* User and group IDs, in ASCII decimal.  */\n' > old
    printf '    char ar_mode[8];\t\t/* File mode, in ASCII octal.  */\n' >> old
    printf '    char ar_size[10];\t\t/* File size, in ASCII decimal.  */\n' >> old
    sed '2s/^/    /' old > new
    diff -y old new | expand -4 | sidepatch old

It should be held back, since all three old lines are visibly clipped and the new one ends sooner than
its old one. The patch's line ends in `/* File mode, in ASCI`, and the only note is about tabs.

**4. A new line gets the wrong indentation, if the paste's spaces were turned into tabs.**

    printf 'if x:\n    a()\n' > old; printf 'if x:\n    a()\n            b()\n' > new
    diff -y -t -W 200 old new | unexpand -a | sidepatch old

The paste shows `b()` indented by 12 columns. The patch indents it by two spaces, a tab and two spaces,
which is 10, with no note.

**5. A quoted paste of only added rows is refused.**

    printf 'a();\nb();\n' > old; sed '1a new_call();' old > new
    diff -y --suppress-common-lines old new | sed 's/^/> /' | sidepatch old

README.md says that quoted pastes are read, so the change should be listed, and `--ask` should ask for
its place. It exits with 2, and says that the paste has no two columns with a change marked.

### Gaps for the owner to decide
README.md or NOTES.md allows each of these. I saw each happen with exit 0.
- **Words are glued together.** If a side wraps at spaces and a piece just fills its row, `echo remove
  all of a` above `directory` becomes `echo remove all of adirectory`. A note says only that it was
  rejoined. Should it be held back when the paste doesn't show how it breaks?
- **A line that's cut in a gap passes as whole** once trailing blanks are stripped, as mail often does.
  `#define MAX_OPEN_FILES`, seven tabs and `64` loses its `64`, and a macro's line loses its final `\`.
  Should a paste with no trailing blanks get a note?
- **So does one that a window cut,** if the paste has tabs. After `diff -y | cut -c1-28`,
  `retry_limit = base_delay_ms * 100000;` goes in as `retry_limit =`.
- **A wrapped added line is left in two,** if each piece has its own `>`: `AST Containers +` and
  `some_long_name(argument, other)` go in as two lines.
- **A change of indentation is lost** with `diff -y -t --left-column`. `  b()` changed to ` b(1)` gives
  `  b(1)`, with no note. README.md says this of a paste with no unchanged row, but `(` rows don't help.
- **The paste's file is replaced** by `cat paste | sidepatch old --output paste`.

## 2027-01-09, at 9c9bb28
I looked where the review above didn't: Go, assembly, XML, JSON, Markdown, tables and text in many
scripts and encodings, `diff`'s other options, the C locale, and a file that already has some of the
changes. I ran about 300,000 generated pastes through the built program, and compared the patched files
with the true ones. No code has changed since bugs 1 to 5, so I don't repeat them. Quoted, re-tabbed and
folded pastes gave more mismatches, mostly in blanks, and I didn't go through all of those.

I found nothing wrong in about 5,000 truthfully filled sheets, and no bug that needs CR LF. Files of
50,000 lines took at most 7 seconds, whether all changed, shuffled, all alike or outside ASCII, apart
from the huge list in the gaps below.

### Bugs, worst first
Bugs 6 to 10 give a wrong patch with exit 0 and nothing held back. The locale is UTF-8 unless it's given.

**6. Lines are added twice, if the file already has them.** That happens when the first round's partial
patch was applied before the answers came.

    printf 'a = 1\nb = 2\nc = 3\n' > old
    printf 'a = 1\nb = config.retry_limit_for(host, port) * backoff_ms_x * 100000\nc = 3\nrun()\n' > new
    diff -y old new > paste; sidepatch old paste | patch -p1
    echo "line 2=$(sed -n 2p new)" > sheet; sidepatch old paste --answers sheet

The second patch should change just line 2, and the addition should be skipped or listed, since `run()`
already stands at its place. It adds a second `run()`, and says that it recovered 2 of 2 changes.

It also happens in the middle of a file, beside a blank line. This gives `import sys` twice, with exit 1
since the other change is held back:

    printf 'import os\nimport re\n\ndef f():\n    return 1\n' > old
    sed -e '2a import sys' -e 's/1/2/' old > new
    diff -y old new | sidepatch new

About 6% of my pastes gave a patch when they were run against their own new file.

**7. A removed line of HTML or XML stays in the file, and isn't listed** (rule 4).

    printf '<ul>\n<li>Home</li>\n<li>About us</li>\n<li>Terms and conditions</li>\n</ul>\n' > old
    sed 2,4d old > new
    diff -y --suppress-common-lines --tabsize=4 old new | sidepatch old

All three rows are marked `<`, so all three lines should go, or be listed. The patch removes only line 4.
With `| expand -4` in place of `--tabsize=4`, it removes only lines 2 and 3. Ordinary tabs do it too, if
a line is outside ASCII. This removes only line 2, and with `LC_ALL=C` and no `expand`, only line 3:

    printf '<ul>\n<li>Русский</li>\n<li>English</li>\n</ul>\n' > old; sed 2,3d old > new
    diff -y --suppress-common-lines old new | expand | sidepatch old

**8. A clipped new line passes as whole, in the unaltered output of `diff -y --tabsize=4`** (SPEC.md, and
rule 2). Unlike bug 3, the paste has old text and keeps its tabs.

    printf 'width = 10\ndepth = 20\n' > old
    sed '2s/20/config.retry_limit_for(host, port) * backoff_ms_x * 100000/' old > new
    diff -y --tabsize=4 old new | sidepatch old

It should be held back, as it is with `--tab-size 4`, since README.md says that tabs of 4 and 2 are found
without that. The patch's line ends in `* 10` for `* 100000`. With `--tabsize=2` it ends in `* 100`.

**9. A new line gets the wrong indentation, if the only unchanged row is outside ASCII.**

    printf 'all:\n\t# Настройки\n\tcc a.c\n' > old; sed 's/a\.c/b.c/' old > new
    diff -y old new | expand | tail -n 2 | sidepatch old

The new line should keep its tab, or be held back. The patch has `cc b.c` with no indentation and no
note, which breaks the makefile. An unaltered paste from the C locale loses the tab too:

    printf '\t# Настройки\n' > old; printf '\t# Настройки\n\tx = 2\n' > new
    LC_ALL=C diff -y old new | sidepatch old

**10. A new line gets the wrong indentation, if the paste is from `diff -y -b` or `-w`.**

    printf 'def f(x):\n    a()\n    b()\n' > old
    printf 'def f(x):\n    if x:\n        a()\n        b()\n' > new
    diff -y -b old new | sidepatch old

The paste shows `if x:` indented by four columns from the `def` above it. So it should be added that
way, or held back, since the unmarked rows disagree about where the right side starts. The patch adds
`if x:` with no indentation and no note.

**11. A paste is refused if its only change is a line that's the same as its mark,** such as the `>` that
closes a tag in JSX.

    printf '<Button\n  a={1}\n  Save\n</Button>\n' > old; sed '2a\  >' old > new
    diff -y old new | sidepatch old

The patch should add `  >`, as it does if the paste has a second change. It exits with 2, and says that
no change is marked. So it does for a removed `<`, as in Vim's help files.

### Gaps for the owner to decide
README.md or NOTES.md allows each of these, or says nothing. All but the last give exit 0.
- **A paste for another file can be applied.** One shared line is enough to place a change by context.
  If `y.c` is `#include <a.h>`, a blank line and `int y;`, a line added at its top goes into any file that
  has that `#include` once, with only a note. About 1% of my pastes patched another file of their
  kind. Should it take more context than that?
- **A change goes to a twin once the file has moved on,** with no note. A one-row paste changes the first
  of two `retry = 1` lines. If that one has since become `retry = 2`, the patch changes the other.
- **A line that's cut by the end of the paste passes as whole:** `b = 20000` goes in as `b = 200`. Should
  a last new line with no newline after it get a note?
- **A whole level of indentation can be lost,** where README.md says a few columns. With
  `diff -y -t --suppress-common-lines`, changing two tabs and `send(a)` to one tab and `send(b)` keeps
  both tabs. The note says only that tabs were put back.
- **A final `…` always counts as clipping,** however short the line is. If the file has moved on, a row
  that removes `Save…` between `Menu` and `Quit` removes `Save as copy` there, with no note.
- **A file can get two encodings.** If it's in Latin-1 and mail turned the paste into UTF-8, a new `thé`
  goes in as UTF-8. Should that get a note?
- **Like rows are held back even if the file's order leaves each just one place,** and the list grows
  as their square. With `--suppress-common-lines`, changing both of a file's two `enabled = false` lines
  lists both places for each. For 10,000 such lines in a JSON file of 670 KB, the list is 980 MB, and
  takes 12 seconds and 3.8 GB of memory. Should the order place them?
