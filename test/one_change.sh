#!/bin/sh
# Recovers a single change of 50,000 lines, of each kind, with and without its blanks.
set -eu

# The heading's row goes further than the others, which shows that no window cut them.
echo 'name of the row,its value' > long
awk 'BEGIN { for (i = 1; i <= 50000; i++) printf "row%d,%d\n", i, i * 7 }' >> long
sed '2,$s/,/;/' long > reformatted
head -n 1 long > short

for files in "long reformatted" "long short" "short long"; do
  set -- $files
  for copy in cat expand; do
    diff -y "$1" "$2" | $copy > paste
    timeout 30 "$PROGRAM" "$1" paste > recovered.patch 2> listed
    patch --quiet --fuzz=0 -o patched "$1" < recovered.patch
    cmp patched "$2"
  done
done
