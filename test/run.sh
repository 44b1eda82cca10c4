#!/bin/sh
# Tries the built program, $PROGRAM, on a real disk. It runs in an empty folder.
set -eu
. "$(dirname "$0")/helpers.sh"

odd_name=$(printf 'caf\351 \\ two\nlines')
mkdir -p novel/book backups stick
echo 'It was a dark night.' > novel/book/one.txt
echo 'He smouldered.' > novel/book/two.txt
echo 'Plot.' > "novel/$odd_name"
mkdir -p novel/ideas/later
: > novel/ideas/later/empty
mkfifo novel/pipe
chmod 640 novel/book/one.txt
if [ "$(id -u)" = 0 ]; then chown -R 1234:5678 novel; fi
owner=$(stat -c %u:%g novel)
cp -a novel truth
cp novel/book/two.txt stick/misnamed.bak
mkfifo stick/pipe

for date in 2026-03-01 2026-03-02; do
  cp -al novel "backups/$date"
  expect_exit 0 record backups "$date"
done
expect_equal "$(head -n 1 backups/2026-03-01.sums)" \
  "unleak-record $(tail -n +2 backups/2026-03-01.sums | sha256sum | cut -c1-64)"
expect_equal "$(sed -n 2p backups/2026-03-01.sums)" \
  "$(sha256sum < novel/book/one.txt | cut -c1-64) 21 book/one.txt"

echo 'And stormy.' >> backups/2026-03-01/book/one.txt
echo 'He sulked.' > backups/2026-03-01/book/two.txt
echo 'Twist.' >> "backups/2026-03-01/$odd_name"
rm -r backups/2026-03-01/ideas backups/2026-03-02/ideas

expect_exit 1 check backups --work novel
expect_line "2026-03-02: can't be repaired: book/two.txt"

# A file that's open for writing keeps its links, and the rest is repaired.
exec 3>> novel/book/one.txt
expect_exit 1 repair backups --work novel --spare stick
exec 3>&-
expect_line "  couldn't replace it at 2026-03-01: a program has it open for writing"
expect_line "2026-03-01: can't be repaired: book/one.txt"

expect_exit 0 repair backups --work novel
expect_line '2026-03-01: repaired'
for date in 2026-03-01 2026-03-02; do diff -r -x pipe truth "backups/$date"; done
expect_equal "$(inodes backups/2026-03-01)" "$(inodes backups/2026-03-02)"
expect_equal "$({ inodes backups; inodes novel stick; } | sort | uniq -d)" ''
expect_equal "$(stat -c '%a %u:%g' backups/2026-03-02/book/one.txt)" "640 $owner"
expect_equal "$(ls -A backups | grep -c '^\.' || true)" 0

cmp novel/book/one.txt novel/recovered-drafts/book/one\ *.txt
cmp novel/book/two.txt novel/recovered-drafts/book/two\ *.txt
cmp "novel/$odd_name" "novel/recovered-drafts/$odd_name"*
expect_equal "$(find novel/recovered-drafts backups/*/ -printf '%U:%G\n' | sort -u)" "$owner"

echo 'The end.' >> novel/book/one.txt
expect_exit 0 check backups --work novel
expect_exit 2 repair backups
