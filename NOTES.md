# Notes

## Open questions about the spec
Should a true wrapped paste be kept from counting as broken before the gutter? It counts as one today if
many added lines wrap, and each one's last piece starts a line of my file, as `e` starts `end`. Its marked
rows are then listed as not read, so no change is recovered, and none has its places listed as rule 3 asks.

## Rules that must always hold
1. Every removed or unchanged line in the patch matches my file exactly, so the patch applies.
2. A new line that was clipped is never completed by guessing. Within README.md's stated limits, it
   never passes as whole.
3. If a passage fits several places in my file, its change is held back, with all of them listed. That
   takes in places that need another margin or tab size, if nothing else in the paste chooses. The
   one exception is that an answer names one of those places.
4. No change vanishes. Within those limits, each goes into the patch whole, once and at its own place,
   or it's listed.
5. The patch alters nothing but the lines that the comparison marks.
6. My file, the paste and the sheets are only read, never written, so an `--output` that names one is
   refused, even a sheet. The limit is a paste that comes through a pipe, whose file can't be known.
7. An answer never contradicts the paste: its line begins as the paste shows, and its change goes only
   where its old lines fit.
8. A sheet that comes back unfilled changes nothing, whatever the paste holds.
9. The FILE of `--output` ends up with all of the new output, or stays as it was. It never has a part.
10. A whole, unaltered `diff -y` of my file as it stands loses no change to the rules for doubtful pastes
    that README.md gives under "Where a paste can be read in two ways", except as they say. I accept
    that two narrow kinds are held back because they look clipped: a line of 56 to 61 columns in a wide
    `-W` diff of an empty file, and a line at the edge in a tiny `--tabsize` or C-locale diff.

## Other rules

### Reading a paste
- The two sides are taken to be equally wide, unless the paste shows otherwise. If the right side is
  wider, its longest new line needs `--trust`, and so does one that's about as wide as the left side.
- `--tab-size` is at most 64, and a margin at most 8 bytes. If no line of the paste starts like one of
  the file's, it may still be quoted, up to three deep.
- A paste in which no change is found is refused, even if it has a gutter.
- One bad line holds back all of its change, but not the paste's other changes. A row that's marked as
  changed, but shows no difference, is such a line.
- A line that starts with a mark, or looks like a misaligned or unmarked change, is listed, and holds back
  a change that it touches. A gutter symbol by itself is never the right side of a longer unchanged line.
  A `>` line counts as a quotation only if prose comes before it, and no row stands directly below it.
- Text or blanks directly below a new line hold it back, if they could be that line's end. A code fence
  never does, and an ellipsis only if an unchanged row was broken.
- Every change needs `--trust` if the gutter may be chance: if each mark could be a symbol of the
  file's own line, or if two or more lines are out of line and either they're more than half as many
  as the unchanged rows, or one is an unchanged row with no tabs and only ASCII.

### Wrapped lines and broken rows
- A blank row below an old line is a part of it, if that line ends in blanks that go past the edge, and
  the file has too few blank lines between it and the paste's next old text.
- If each piece of a wrapped line has a mark of its own, as when the files were wrapped before they
  were compared, a new line is held back if the next marked row could be more of it. A change that
  starts after a line's first piece fits nowhere.
- A row that was broken in two is rejoined only if an unchanged line of my file was broken too, and
  can't be two like lines of the file that lost their right sides. If its first part ends in a blank,
  as `fold -s` and flowed mail leave it, no blanks are taken to be missing.
- Any other break at a space is rejoined with one space. If the paste doesn't show how it breaks, a full row
  is joined directly to the next, unless the break seems to lie between two words, and then it's held.
  So is a row outside ASCII that isn't full, unless the paste is known to break at spaces.
- A paste counts as broken before the gutter if a mark may have been moved, and its broken rows are
  more than twice as many as its whole rows with old text. With fewer, each broken row is listed like
  any misaligned one. A true paste is held back too if it has no old text, and a mark starts a line
  directly below one of just blanks.

### Placing a change
- Blank rows at the ends of a passage don't have to fit.
- If a passage fits nowhere, each change is placed by its nearest 48, 12 or 3 old lines on each side,
  or those of the 3 before a blank line. It's held back if that context points to a second place.
  Since a blank row may part two excerpts, it's also held back if the old lines between the nearest
  blank ones fit a second place, or if there are none. And it's held back if only blank rows part it
  from another change, and the file has the old lines of both with nothing between them.
- In a passage with no unchanged rows, as from `--suppress-common-lines`, rows may be far apart. A
  row is held back unless the file's order leaves it just one place.
- A change that fits nowhere as the paste most likely reads isn't put where only another margin has it.

### Questions and answers
- A line is asked for if it may be clipped or go on, shows no difference, or its wrapping or indentation
  is unclear. A doubt that only a change's place reveals is asked about in a second round, once it has
  one. No answer settles a gutter that may be chance, or a row that may belong further off.
- A new line's indentation is unsure if the list says so, if the gutter may be chance, or if the line
  was broken before its text and the blanks there had to be inferred. If it shows no text at all, an
  answer must be indented at least as far as its blanks go.
- An answer that equals the old line settles its doubt, as `--trust` does.
- A change with one place may be answered with that place, and one that fits nowhere takes none. A listed
  place is refused with 2 if only the change's context fits there, or if it needs another margin or tab
  size than the other answers.
- The same answer may be given twice. Blanks around a place's number don't count, and nor does a
  byte order mark at the start of a sheet.

### The patch, the list and the sheet
- The patch names the file as `a/NAME` and `b/NAME`, without a leading `./`, or the `/` that a `--name`
  may start with. It's empty if nothing was recovered.
- New lines take the file's line ending. Only a `/` or `\` mark changes whether the file's last line has
  a newline, but lines that are added at the end always get one.
- A single space becomes a tab only if the replaced line's tab in that column is one column wide. A wider
  tab that just passes through the column doesn't count.
- The list and the sheet show a held change's new lines as they were pasted, even if they've been answered,
  and write control characters as `\xhh`.
- If the FILE of `--output` can't be written, the message about that takes the place of the list.
