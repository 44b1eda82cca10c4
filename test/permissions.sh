#!/bin/sh
# Tries the built program on a real disk, with no more rights to files than an ordinary user has.
set -eu
. "$(dirname "$0")/helpers.sh"

# Root stays root, but the program runs without the capabilities that override permissions.
if [ "$(id -u)" = 0 ]; then
  export UNLEAK="$PROGRAM"
  PROGRAM=$PWD/unprivileged
  printf '#!/bin/sh\nexec setpriv --bounding-set=-all --inh-caps=-all "$UNLEAK" "$@"\n' > "$PROGRAM"
  chmod +x "$PROGRAM"
  "$PROGRAM" --help > /dev/null || { echo "can't drop capabilities" > "$SKIP_FILE"; exit 0; }
fi

# Only root can set up another user's file, so anyone else gets one of their own with no rights.
forbid() {
  if [ "$(id -u)" = 0 ]; then chmod go= "$@" && chown 1234 "$@"; else chmod 0 "$@"; fi
}

top=$PWD
trap 'chmod -R u+rwX "$top"' EXIT
mkdir -p novel/book backups/lost+found stick/private
echo 'It was a dark night.' > novel/book/one.txt
echo 'He smouldered.' > novel/two.txt
chmod 600 novel/two.txt
cp -a novel truth
for date in d1 d2 d3; do
  cp -al novel "backups/$date"
  expect_exit 0 record backups "$date"
done

echo 'And stormy.' >> novel/book/one.txt
echo 'He sulked.' > novel/two.txt
chmod 444 novel/book/one.txt
cp truth/two.txt stick/two.bak
: > backups/d3/secret
forbid backups/d3/secret stick/private

# While no draft can be saved, no edit is replaced.
chmod a-w novel
expect_exit 1 repair backups --work novel --spare stick
expect_line "  couldn't save the edit: novel/recovered-drafts: access is denied"
for date in d1 d2 d3; do diff -r -x secret novel "backups/$date"; done
chmod u+w novel

# A folder that can't be changed and a file that can't be read cost only their own dates.
chmod a-w backups/d2/book
expect_exit 1 repair backups --work novel --spare stick
expect_line "  couldn't replace it at d2: access is denied"
expect_line "couldn't search stick/private: access is denied"
expect_line 'd1: repaired'
expect_line "d2: can't be repaired: book/one.txt"
expect_line "d3: can't be repaired: secret"
cmp novel/book/one.txt backups/d2/book/one.txt

chmod u+w backups/d2/book
rm -f backups/d3/secret
forbid backups/lost+found
expect_exit 0 repair backups --work novel
for date in d1 d2 d3; do diff -r truth "backups/$date"; done
expect_equal "$(stat -c %a backups/d2/book/one.txt backups/d2/two.txt | xargs)" '444 600'
expect_equal "$({ inodes backups/d?; inodes novel; } | sort | uniq -d)" ''
expect_equal "$(ls -A backups | grep -c '^\.' || true)" 0

# The drafts are hers to edit, and nobody else's to read.
cmp novel/book/one.txt novel/recovered-drafts/book/one\ *.txt
cmp novel/two.txt novel/recovered-drafts/two\ *.txt
expect_equal "$(find novel/recovered-drafts -type f -perm -u+w | wc -l)" 2
expect_equal "$(stat -c %a novel/recovered-drafts)" 700

# Linux may refuse a hard link to another user's file, even one that she can read.
if [ "$(id -u)" = 0 ]; then chown 1234 backups/d1/book/one.txt; fi
rm backups/d2/book/one.txt
expect_exit 0 repair backups --work novel
diff -r truth backups/d2

# A shortcut is followed through a folder that she may enter but not list, as /home often is.
mkdir home
ln -s ../backups/d1 home/old
chmod 111 home
ln -s ../home/old/two.txt novel/old
expect_exit 2 check backups --work novel
expect_line 'unleak: novel/old is a shortcut into the backups: remove it, or replace it with a copy'

# Protecting changes only permissions, even if a file is unreadable or in a sticky folder.
mkdir -p later/novel/book later/backups
cd later
echo 'It was a dark night.' > novel/book/one.txt
echo 'He smouldered.' > novel/two.txt
chmod 750 novel/two.txt
cp -a novel backups/d1
chmod 1777 backups/d1/book
cp -al backups/d1 backups/d2
for date in d1 d2; do expect_exit 0 record backups "$date"; done
echo 'Dear diary.' > backups/d2/diary
chmod 200 backups/d2/diary

details() { find backups/d? -printf '%p %i %s %U:%G %T@\n' -type d -printf '%m\n' | sort; }
before=$(details)
expect_exit 1 repair backups --work novel --protect
expect_equal "$(tail -n 2 out)" "d2: can't be repaired: diary
protected 5 files"
expect_equal "$(details)" "$before"
expect_equal "$(stat -c %a backups/d2/two.txt backups/d2/diary | xargs)" '550 0'
expect_equal "$(find backups/d?/ -type f -perm /222)" ''
rm -f backups/d2/diary

# An editor that replaces files can still save there, and that's repaired as usual.
sed -i 's/smouldered/sulked/' backups/d2/two.txt
expect_exit 0 repair backups --work novel
expect_line '  restored by linking to backups/d1/two.txt'
expect_equal "$(find novel/recovered-drafts -type f -perm -u+w | wc -l)" 1

# A daily backup shares its unchanged files with the protected ones before it.
mkdir -p daily/backups
for date in d1 d2 d3; do
  cp -al novel/book "daily/backups/$date"
  expect_exit 0 record daily/backups "$date"
  expect_exit 0 repair daily/backups --work novel --protect
done
expect_line 'protected 0 files'
expect_equal "$(stat -c '%h %a' daily/backups/d3/one.txt novel/book/one.txt | xargs)" '3 444 1 644'

# Another user's file stops no other.
if [ "$(id -u)" = 0 ]; then
  touch backups/d1/his backups/d1/mine
  chown 1234 backups/d1/his
  expect_exit 1 repair backups --work novel --protect
  expect_equal "$(tail -n 3 out)" "d2: sound
couldn't protect backups/d1/his: access is denied
protected 1 file"
fi

# A folder that can't be listed, or a sticky one, costs only its own date, wherever that comes.
for mode in 311 1777; do
  for dates in 'd1 d2' 'd2 d1'; do
    bad=${dates% *} good=${dates#* }
    mkdir -p "../$mode-$bad/novel/book" "../$mode-$bad/backups"
    cd "../$mode-$bad"
    echo 'It was a dark night.' > novel/book/one.txt
    for date in d1 d2; do
      cp -al novel "backups/$date"
      expect_exit 0 record backups "$date"
    done

    if [ "$mode" = 311 ]; then rm backups/d?/book/one.txt; fi
    chmod "$mode" "backups/$bad/book"
    expect_exit 1 repair backups --work novel
    expect_line "$good: repaired"
    grep -q "^$bad: can't be repaired: book/one.txt" out
    cmp novel/book/one.txt "backups/$good/book/one.txt"
    expect_equal "$(find "backups/$good" -samefile novel/book/one.txt)" ''
  done
done
