#!/bin/sh
# Pastes what the real diff prints into the built program, $PROGRAM, in an empty folder. It checks that:
# - a whole change is recovered, however it was pasted, as a patch that the real patch and git apply
# - a clipped line is held back, and so is all of a paste whose rows were broken before the gutter
# - a paste that's easy to misread gives the right patch or none, never a misindented or clipped line
set -eu

cat > old.c <<'END'
int mask(int a, int b) {
	// This comment is far too long for one side of the comparison, which is why it gets clipped.
	if (a < b)
		return a | b;
	log("this call is removed, and it's also far too long for one side of the comparison");
	return a > b;
}
END
sed -e 's/a | b/a | ~b/' -e '/log(/d' -e 's/^}/}\n\nint unused;/' old.c > new.c

# Recovers the paste, and checks that each tool turns old.c into new.c with the patch.
expect_recovered() {
  cp old.c "my file.c"
  "$PROGRAM" "my file.c" paste > recovered.patch
  for apply in "patch --quiet --fuzz=0 -p1" "git apply"; do
    cp old.c "my file.c"
    GIT_CEILING_DIRECTORIES=$(dirname "$PWD") $apply < recovered.patch
    cmp "my file.c" new.c
  done
}

for options in "" "-W 80" "-W 200" "--left-column" "--tabsize=4" "-t" "-t --tabsize=4"; do
  diff -y $options old.c new.c > paste || true
  expect_recovered
done

# A copy from a terminal has no tabs, and no blanks at the ends of its lines.
diff -y old.c new.c | expand | sed 's/ *$//' > paste
expect_recovered

diff -y old.c new.c | { echo 'Ann wrote:'; sed 's/^/> /'; printf '\nThanks\n'; } | sed 's/$/\r/' > paste
expect_recovered

for options in "-w 80" "-s -w 100"; do
  diff -y -t old.c new.c | fold $options > paste
  expect_recovered
done

sed -i 's/$/\r/' old.c new.c
diff -y old.c new.c > paste || true
expect_recovered

# Only its blanks show that this new line was clipped. It's held back wherever the rows are broken.
printf 'int first_of_the_values = 1;\nint b;\nint c;\n' > old.c
sed '3i#define DIRECTION_RX                     0x00' old.c > new.c
for column in $(seq 33 64); do
  for options in "" "-s"; do
    status=0
    diff -y -t -W 64 old.c new.c | fold $options -w "$column" > paste
    "$PROGRAM" old.c paste > recovered.patch 2> listed || status=$?
    [ "$status" = 1 ]
    [ ! -s recovered.patch ]
    grep -q '^held back: ' listed
  done
done

# Nothing is recovered if every row was broken before the gutter, which is in column 100.
printf 'int a;\n\nint c;\n' > old.c
printf 'int c;\n\n\n' > new.c
for column in $(seq 20 99); do
  for options in "" "-s"; do
    status=0
    diff -y -t -W 200 old.c new.c | fold $options -w "$column" > paste
    "$PROGRAM" old.c paste > recovered.patch 2> listed || status=$?
    [ "$status" = 1 ]
    [ ! -s recovered.patch ]
    grep -q '^not read: ' listed
  done
done

# Each of these pastes may be held back, but none may give a new line the wrong indentation.
expect_right_or_held() {
  status=0
  "$PROGRAM" old paste > recovered.patch 2> listed || status=$?
  if [ "$status" = 0 ]; then
    patch --quiet --fuzz=0 -o patched old < recovered.patch
    cmp patched new
  else
    [ "$status" = 1 ]
    [ ! -s recovered.patch ]
  fi
}

printf 'if x:\n    a()\n' > old
printf 'if x:\n    a()\n            b()\n' > new
diff -y -t -W 200 old new | unexpand -a > paste
expect_right_or_held

printf 'all:\n\t# Настройки\n\tcc a.c\n' > old
sed 's/a\.c/b.c/' old > new
LC_ALL=C.UTF-8 diff -y old new | expand | tail -n 2 > paste
expect_right_or_held

printf '\t# Настройки\n' > old
printf '\t# Настройки\n\tx = 2\n' > new
LC_ALL=C diff -y old new > paste || true
expect_right_or_held

printf 'def f(x):\n    a()\n    b()\n' > old
printf 'def f(x):\n    if x:\n        a()\n        b()\n' > new
diff -y -b old new > paste || true
expect_right_or_held

# Nor may a clipped line go in because the tab size was mistaken.
printf 'width = 10\ndepth = 20\n' > old
sed '2s/20/config.retry_limit_for(host, port) * backoff_ms_x * 100000/' old > new
for size in 4 2; do
  diff -y --tabsize=$size old new > paste || true
  expect_right_or_held
done
