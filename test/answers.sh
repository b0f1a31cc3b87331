#!/bin/sh
# Asks about what the real diff clipped, fills in the sheet from the new file, and applies the patch.
# The comparison has 50,000 lines, and the file has them twice, so each change needs its place too.
set -eu

awk 'BEGIN {
  for (i = 1; i <= 50000; i++) printf "\tcall(%d, \"a message that is far too long to be shown whole on one side\");\n", i
}' > half.c

# Every line changes, which is one change, or every tenth does, which is 5,000.
for step in 1 10; do
  awk -v step=$step 'NR > 1 && NR % step == 0 { sub(/call/, "warn") } { print }' half.c > new_half.c
  cat half.c half.c > old.c
  cat half.c new_half.c > new.c
  diff -y half.c new_half.c | expand > paste

  status=0
  timeout 60 "$PROGRAM" old.c paste --ask > sheet 2> listed || status=$?
  [ "$status" = 1 ]
  sed -n 's/^# //p' sheet | sed 1d > entries
  head -n "$(wc -l < entries)" listed | cmp - entries

  awk -F '[ =]' 'NR == FNR { line[NR] = $0; next }
    /^line / { $0 = $0 line[$2] }
    /^place / { $0 = $0 ($2 + 50000) }
    { print $0 "\r" }' new_half.c sheet > filled
  timeout 60 "$PROGRAM" old.c paste --answers filled > recovered.patch 2> listed
  patch --quiet --fuzz=0 -p1 < recovered.patch
  cmp old.c new.c
done
