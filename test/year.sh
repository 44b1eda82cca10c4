#!/bin/sh
# Repairs a year of daily snapshots of sixty 30,000-byte chapters, each with a stray edit, and then
# pieces together a text at the limit of 100,000 bytes.
set -eu
. "$(dirname "$0")/helpers.sh"

# Each day she revises one line in each of six chapters.
mkdir novel backups
for chapter in $(seq 10 69); do
  seq -f "Chapter $chapter, line %04g, in which the duke declines to dance." 500 > "novel/$chapter"
done
expect_equal "$(wc -c < novel/10)" 30000

for day in $(seq 100 464); do
  sed -i "$((day - 99))s/declines/promises/" novel/?$((day % 10))
  cp -al novel "backups/$day"
  "$PROGRAM" record backups "$day" > /dev/null
done
rm -r novel
cp -r backups/464 novel

# A third of the edits are insertions, and a third can be undone by another day's version. The rest
# spoil lines that no other version has together, so they cost the whole search.
for chapter in $(seq 10 69); do
  file=backups/$((200 + chapter % 10))/$chapter
  line=$((101 + chapter % 10))
  case $((chapter % 3)) in
    0) edit="${line}s/promises/promises never/" ;;
    1) edit='400s/duke/earl/' ;;
    2) edit="${line}s/promises/forgets/; $((line + 10))s/duke/viscount/" ;;
  esac

  sed "$edit" "$file" > edited
  cat edited > "$file"
done

started=$(date +%s)
expect_exit 1 repair backups --work novel
seconds=$(($(date +%s) - started))
[ "$seconds" -lt 60 ] || { echo "the repair took $seconds s"; exit 1; }
expect_equal "$(grep -c '^  restored by piecing it together$' out)" 40
expect_equal "$(find novel/recovered-drafts -type f | wc -l)" 60

expect_exit 1 check backups --work novel
expect_equal "$(grep -c ': edited$' out)" 20
expect_equal "$(grep -c "^  its true contents weren't found$" out)" 20

mkdir -p long/novel long/backups/d1
seq 100000 | head -c 99999 > truth
cp truth long/backups/d1/one
"$PROGRAM" record long/backups d1 > /dev/null
{ head -c 99990 truth; printf '!'; tail -c 9 truth; } > long/backups/d1/one
expect_exit 0 repair long/backups --work long/novel
cmp truth long/backups/d1/one
