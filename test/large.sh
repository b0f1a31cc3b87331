#!/bin/sh
# Recovers 1,000 changes from a whole-file comparison of 50,000 lines, with the built program.
set -eu

awk 'BEGIN {
  for (i = 1; i <= 50000; i++) {
    if (i % 5 == 0) print "}"
    else printf "\tif (a%d < b | c > d) call(%d, \"a message that is too long to be shown whole\");\n", i, i
  }
}' > old.c
awk 'NR % 100 == 7 { print "\tchanged(" NR ");"; next } NR % 100 == 52 { next } { print }' old.c > new.c
diff -y old.c new.c | expand > paste

"$PROGRAM" old.c paste > recovered.patch 2> listed
grep -qx 'recovered 1,000 of 1,000 changes' listed
fold -w 100 paste | "$PROGRAM" old.c 2> listed | cmp - recovered.patch
"$PROGRAM" old.c paste --output saved.patch 2> listed
cmp saved.patch recovered.patch

# A write that fails partway leaves the earlier file whole.
status=0
(ulimit -f 8; "$PROGRAM" old.c paste --name other.c --output saved.patch 2> listed) || status=$?
[ "$status" = 3 ]
cmp saved.patch recovered.patch

patch --quiet --fuzz=0 -p1 < recovered.patch
cmp old.c new.c
