#!/bin/sh
# Saves with --output on a real disk, where a file has other names, and a paste can be redirected.
set -eu

printf 'a\nb\n' > old.c
printf 'a         a\nb       | c\n' > paste
printf 'line 2=c\n' > reply
cat old.c paste reply > inputs
"$PROGRAM" old.c paste > printed

expect_exit() {
  expected=$1 status=0
  shift
  "$PROGRAM" "$@" > stdout 2> listed || status=$?
  [ "$status" = "$expected" ]
  [ ! -s stdout ]
  cat old.c paste reply | cmp - inputs
}

# No input is replaced, whichever side names it by a link.
for input in old.c paste reply; do
  ln -s "$input" "soft_$input"
  ln "$input" "hard_$input"
  for name in "soft_$input" "hard_$input" "$PWD/$input"; do
    expect_exit 2 old.c paste --answers reply --output "$name"
    grep -qF "would replace an input: $name" listed
  done
  rm "hard_$input"
done

for input in old.c paste reply; do
  expect_exit 2 soft_old.c soft_paste --answers soft_reply --output "$input"
done

for operand in "" - /dev/stdin; do
  expect_exit 2 old.c $operand --output paste < paste
  grep -q 'would replace an input' listed
  echo earlier > fix.patch
  expect_exit 0 old.c $operand --output fix.patch < paste
  cmp fix.patch printed
done

# A link to any other file is followed, and /dev/null may be on both sides.
echo earlier > fix.patch
ln -s fix.patch latest.patch
expect_exit 0 old.c paste --output latest.patch
[ -L latest.patch ]
cmp fix.patch printed
expect_exit 0 old.c paste --answers /dev/null --output /dev/null

expect_exit 3 old.c paste --output nowhere/fix.patch
grep -q 'nowhere/fix.patch.*no such file or folder' listed
[ ! -e nowhere ]
