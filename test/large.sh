#!/bin/sh
# Repairs a hundred dates of 500 files that are all linked to the working folder, one date that
# has lost every file, and a recording of 200 MB that grew. Then it protects them all.
set -eu

mkdir -p novel/book backups
seq 1 200000 | split -l 400 -a 3 - novel/book/chapter-
yes 'She said yes.' | head -c 200000000 > novel/audiobook
cp -a novel truth

cp -al novel backups/100
"$PROGRAM" record backups 100 > /dev/null
for date in $(seq 101 199); do
  cp -al novel "backups/$date"
  cp backups/100.sums "backups/$date.sums"
done

for file in novel/audiobook novel/book/chapter-a?a; do echo 'A stray line.' >> "$file"; done
rm -r backups/150/book

"$PROGRAM" repair backups --work novel > out
test "$(grep -c ': repaired$' out)" = 100
for date in 100 150 199; do diff -r truth "backups/$date"; done
test "$(find backups/*/ -type f -printf '%i\n' | sort -u | wc -l)" = 501
test "$(find novel -type f -links +1 | wc -l)" = 0
test "$(find novel/recovered-drafts -type f | wc -l)" = 21

"$PROGRAM" repair backups --work novel --protect > out
test "$(tail -n 1 out)" = 'protected 50100 files'
test "$(find backups/*/ -type f -perm /222 | wc -l)" = 0
test "$(find backups/*/ -type f -printf '%i\n' | sort -u | wc -l)" = 501
test "$(find novel -type f ! -perm -u+w | wc -l)" = 0
