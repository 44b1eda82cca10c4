#!/bin/sh
# Tries shortcuts on a real disk: odd names, a path that's too long for one call, and a long chain.
set -eu
. "$(dirname "$0")/helpers.sh"

work=$(printf 'caf\351')
mkdir -p "$work" backups/d1 elsewhere
echo 'It was a dark night.' > backups/d1/one.txt
expect_exit 0 record backups d1
advice='is a shortcut into the backups: remove it, or replace it with a copy'

# The working folder is itself named by a link.
ln -s "$work" novel
ln -s ../elsewhere novel/book2
ln -s loop novel/loop
ln -s . novel/here
ln -s "$(printf '%0300d' 0)" novel/too-long
expect_exit 0 check backups --work novel
expect_equal "$(cat out)" "didn't follow novel/book2
didn't follow novel/loop
didn't follow novel/too-long
d1: sound"

ln -s ../backups/d1 "elsewhere/$work"
ln -s "book2/$work/one.txt" "novel/two
lines"
expect_exit 2 repair backups --work novel
expect_equal "$(cat out)" "unleak: novel/two\\x0alines $advice"
rm novel/two*

# Each half of this path fits in one call, and the whole doesn't.
half=$(printf '%0200d/' $(seq 15))
mkdir -p "novel/$half" "deep/$half"
ln -s "$PWD/backups/d1" "deep/${half}b"
ln -s b/one.txt "deep/${half}a"
mv deep "novel/$half"
expect_exit 2 check backups --work novel
expect_equal "$(cat out)" "unleak: novel/${half}deep/${half}a $advice
unleak: novel/${half}deep/${half}b $advice"

# Linux itself gives up after 40 links.
mkdir chain
ln -s ../backups/d1/one.txt chain/2000
for number in $(seq 1999); do ln -s "$((number + 1))" "chain/$number"; done
expect_exit 2 check backups --work chain
expect_equal "$(grep -c "$advice" out)" 2000
