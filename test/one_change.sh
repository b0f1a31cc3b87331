#!/bin/sh
# Recovers a single change of 50,000 lines, as when a whole file is reformatted.
set -eu

awk 'BEGIN { for (i = 1; i <= 50000; i++) printf "row%d,%d\n", i, i * 7 }' > old.csv
sed 's/,/;/' old.csv > new.csv
diff -y old.csv new.csv > paste || true
timeout 30 "$PROGRAM" old.csv paste > recovered.patch 2> listed
patch --quiet --fuzz=0 -o patched old.csv < recovered.patch
cmp patched new.csv
