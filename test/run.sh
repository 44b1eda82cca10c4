#!/bin/sh
# Tries the built program, $PROGRAM, on a real disk. It runs in an empty folder.
set -eu
. "$(dirname "$0")/helpers.sh"

odd_name=$(printf 'caf\351 \\ two\nlines')
mkdir -p work/book backups stick
echo 'It was a dark night.' > work/book/one.txt
echo 'He smouldered.' > work/book/two.txt
echo 'Plot.' > "work/$odd_name"
mkdir -p work/ideas/later
: > work/ideas/later/empty
mkfifo work/pipe
chmod 640 work/book/one.txt
if [ "$(id -u)" = 0 ]; then chown -R 1234:5678 work; fi
owner=$(stat -c %u:%g work)
cp -a work truth
cp work/book/two.txt stick/misnamed.bak
mkfifo stick/pipe

for date in 2026-03-01 2026-03-02; do
  cp -al work "backups/$date"
  expect_exit 0 record backups "$date"
done
expect_equal "$(head -n 1 backups/2026-03-01.sums)" \
  "unleak-record $(tail -n +2 backups/2026-03-01.sums | sha256sum | cut -c1-64)"
expect_equal "$(sed -n 2p backups/2026-03-01.sums)" \
  "$(sha256sum < work/book/one.txt | cut -c1-64) 21 book/one.txt"

echo 'And stormy.' >> backups/2026-03-01/book/one.txt
echo 'He sulked.' > backups/2026-03-01/book/two.txt
echo 'Twist.' >> "backups/2026-03-01/$odd_name"
rm -r backups/2026-03-01/ideas backups/2026-03-02/ideas

expect_exit 1 check backups --work work
expect_line "2026-03-02: can't be repaired: book/two.txt"

# A file that's open for writing keeps its links, and the rest is repaired.
exec 3>> work/book/one.txt
expect_exit 1 repair backups --work work --spare stick
exec 3>&-
expect_line "  couldn't replace it at 2026-03-01: a program has it open for writing"
expect_line "2026-03-01: can't be repaired: book/one.txt"

expect_exit 0 repair backups --work work
expect_line '2026-03-01: repaired'
for date in 2026-03-01 2026-03-02; do diff -r -x pipe truth "backups/$date"; done
expect_equal "$(inodes backups/2026-03-01)" "$(inodes backups/2026-03-02)"
expect_equal "$({ inodes backups; inodes work stick; } | sort | uniq -d)" ''
expect_equal "$(stat -c '%a %u:%g' backups/2026-03-02/book/one.txt)" "640 $owner"
expect_equal "$(ls -A backups | grep -c '^\.' || true)" 0

cmp work/book/one.txt work/recovered-drafts/book/one\ *.txt
cmp work/book/two.txt work/recovered-drafts/book/two\ *.txt
cmp "work/$odd_name" "work/recovered-drafts/$odd_name"*
expect_equal "$(find work/recovered-drafts backups/*/ -printf '%U:%G\n' | sort -u)" "$owner"

echo 'The end.' >> work/book/one.txt
expect_exit 0 check backups --work work
expect_exit 2 repair backups
