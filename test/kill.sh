#!/bin/sh
# Kills a repair on a real disk at each system call that changes something, and then runs it again.
set -eu
. "$(dirname "$0")/helpers.sh"

strace -o /dev/null true || { echo "needs strace, to time the kills" > "$SKIP_FILE"; exit 0; }

# Takes a folder, some system calls, a function and the options of a repair. It kills that repair at
# each such call in turn, in a new copy of the folder, and then calls the function there. $status is
# then the repair's exit code, which is 0 once it has no such call left to be killed at.
kill_at_each_call() {
  folder=$1 calls=$2 afterward=$3
  shift 3
  for call in $calls; do
    for count in $(seq 1 200); do
      echo "$folder: a kill at $call number $count"
      rm -rf trial
      cp -a "$folder" trial
      cd trial
      status=0
      strace -f -o /dev/null -e "trace=$call" -e "inject=$call:signal=KILL:when=$count" \
        "$PROGRAM" repair backups "$@" > out 2>&1 || status=$?
      "$afterward"
      cd ..
      if [ "$status" = 0 ]; then break; fi
      expect_equal "$status" 137
    done

    expect_equal "$status" 0
    [ "$count" -gt 1 ] || { echo "no repair was killed at $call"; exit 1; }
  done
}

# The edited file is the only source of two versions, and no name outside the snapshots keeps it.
mkdir -p leaked/novel leaked/backups/d1 leaked/backups/d2 leaked/backups/d3/book leaked/stick truth
cd leaked
printf 'Once' > backups/d1/one
printf 'plot' > novel/notes
ln novel/notes backups/d1/notes
"$PROGRAM" record backups d1 > /dev/null
cp -a backups/d1 ../truth
printf ' upon' >> backups/d1/one
printf 'End' | tee stick/two > backups/d3/book/two
for date in d2 d3; do
  ln backups/d1/one "backups/$date/one"
  "$PROGRAM" record backups "$date" > /dev/null
  cp -a "backups/$date" ../truth
done
printf ' a time' >> backups/d1/one
rm -r backups/d3/book
cd ..

# Under sudo, the repair has to give her what it makes.
changes='mkdirat pwrite64 fsync linkat renameat2 unlinkat'
if [ "$(id -u)" = 0 ]; then
  chown -R 1234:5678 leaked
  changes="$changes fchown"
fi

has_draft() { grep -qsxF 'Once upon a time' novel/recovered-drafts/one\ *; }

expect_no_harm() {
  for name in d1/one d1/notes d2/one d3/one d3/book/two; do
    if [ ! -e "backups/$name" ]; then
      expect_equal "$name" d3/book/two
    elif ! cmp -s "backups/$name" "../leaked/backups/$name"; then
      cmp "backups/$name" "../truth/$name"
      has_draft || { echo "$name was replaced before its draft was saved"; exit 1; }
    fi
  done

  for name in novel/notes stick/two backups/d1.sums backups/d2.sums backups/d3.sums; do
    cmp "$name" "../leaked/$name"
  done
}

expect_repaired() {
  diff -r -x '*.sums' ../truth backups
  has_draft
  expect_equal "$(find novel -type f | wc -l)" 2
  expect_equal "$(find novel backups -printf '%U:%G\n' | sort -u | xargs)" "$(stat -c %u:%g novel)"
  expect_equal "$(inodes backups/d2/one)" "$(inodes backups/d3/one)"
  expect_equal "$({ inodes backups; inodes novel stick; } | sort | uniq -d)" ''
}

finish_leaked() {
  expect_no_harm
  if [ "$status" != 0 ]; then
    expect_exit 0 repair backups --work novel --spare stick
    expect_no_harm
  fi

  expect_repaired
}

kill_at_each_call leaked "$changes" finish_leaked --work novel --spare stick

# After Ctrl-C she goes on writing, so the true text is only in the hidden folder. The next repair
# is killed too.
mkdir -p rewritten/novel rewritten/backups
cd rewritten
echo 'It was a dark night.' > novel/one
cp -a novel backups/d1
expect_exit 0 record backups d1
echo 'It was a bright day.' > backups/d1/one
strace -f -o /dev/null -e inject=linkat:signal=INT:when=1 \
  "$PROGRAM" repair backups --work novel > out 2>&1 || true
echo 'Night fell.' > novel/one
expect_exit 1 check backups --work novel
expect_line '  can be restored from backups/.unleak/new-1'
cd ..

finish_rewritten() {
  expect_exit 0 repair backups --work novel
  expect_equal "$(cat backups/d1/one)" 'It was a dark night.'
  expect_equal "$(find . -name '.unleak*')" ''
}

kill_at_each_call rewritten 'pwrite64 fsync linkat renameat2 unlinkat' finish_rewritten --work novel

# A draft is written 65,536 bytes at a time, so this kill leaves one that has just the true text.
mkdir -p halfway/novel halfway/backups/d1
cd halfway
seq 100000 | head -c 65536 | tee truth > backups/d1/one
expect_exit 0 record backups d1
echo 'And stormy.' >> backups/d1/one
cp backups/d1/one edited
strace -f -o /dev/null -e inject=pwrite64:signal=KILL:when=2 \
  "$PROGRAM" repair backups --work novel > out 2>&1 || true
cmp truth novel/recovered-drafts/.unleak-unfinished-draft
expect_exit 0 repair backups --work novel
expect_line 'd1: repaired'
cmp truth backups/d1/one
cmp edited novel/recovered-drafts/one\ *
expect_equal "$(find . -name '.unleak*')" ''
