# Notes

## Open questions about the spec
- **Which tools' comparisons are meant?** The spec names none. I took the symbols of `diff -y` and
  `sdiff`, in one straight gutter, with no line numbers in the columns.
- **When is a new line clipped?** `diff -y` leaves no sign where it cuts a line. So a new line that
  *may* have been cut is held back, though some of those are whole.
- **How much is held back with a bad line?** The whole change, which is a run of marked rows with no
  unchanged row between them. The paste's other changes still go into the patch.

## Rules that must always hold
1. Every removed or unchanged line in the patch matches my file exactly, so the patch applies.
2. A new line that was clipped is never completed by guessing, nor passed off as whole.
3. If a passage fits several places in my file, its change is held back, with all of them listed.
4. No change vanishes: each one in the comparison is either in the patch or in the list.
5. The patch alters nothing but the lines that the comparison marks.
6. My file and the paste are only read, never written.
