#!/bin/sh
# However the file is named, the real patch and git can apply what's printed: in the file's folder if
# the note says so, and otherwise in the working folder.
set -eu

mkdir -p top/work/sub top/work/a..b top/other
cd top/work
printf 'a         a\nb       | c\n' > paste

for folder in "" ./ sub/ .//sub/./ a..b/ ../ ../other/ ../work/ sub/../ "$PWD/" "/$PWD/sub/../"; do
  for file in x.c ..x "my file.c"; do
    for apply in "patch --quiet --batch --fuzz=0 -p1" "git apply"; do
      printf 'a\nb\n' > "$folder$file"
      "$PROGRAM" "$folder$file" paste > recovered.patch 2> listed
      (
        if grep -q "in the file's folder" listed; then cd "$folder"; fi
        GIT_CEILING_DIRECTORIES=$(dirname "$PWD") $apply
      ) < recovered.patch
      printf 'a\nc\n' | cmp - "$folder$file"
      rm "$folder$file"
    done
  done
done
