# Reviews

## 2027-01-09, at ee70282

Two small bugs. Neither loses text, or calls a wrong date sound or repaired.

**Tried,** with the built program on ext4 and tmpfs, as root with and without its capabilities:

- 8,000 random histories of `check`, `repair --protect` and a second repair, against a new model of
  the hunt and piecing. There was no difference. Also large mixes, 16 and 17 places, and 100,000 and
  100,001 bytes.
- A kill or a disk error at each of most file calls of one `repair --protect`, and then a second
  run, 2,676 times in all. Also three repairs at once, and a file that's open for writing.
- Odd names, times and modes, ACLs, pipes, locked folders, and symbolic links in place of a
  snapshot, a record, `.unleak`, `recovered-drafts` or an argument.
- A year of sixty chapters that change daily, with stray edits (3 s to check), 365,000 names shared
  with the working folder (21 s to repair and protect), and 30,000 files that all grew (30 s to
  check). One file 1,200 folders deep, with a 6,000-byte path, took over a minute to repair.

Not tried: NFS, exFAT, a full disk and real power cuts.

### Bugs

**1. Running an interrupted repair again doesn't always finish the job.** This needs a file that
grew, whose true size is a multiple of 65,536 bytes, and a kill while its draft is being written.

    mkdir -p novel backups/d1
    seq 100000 | head -c 65536 > backups/d1/one.txt
    unleak record backups d1
    echo 'And stormy.' >> backups/d1/one.txt
    strace -f -o /dev/null -e inject=pwrite64:signal=KILL:when=2 unleak repair backups --work novel
    unleak check backups --work novel
    unleak repair backups --work novel

The last command should print `d1: repaired` and exit with 0, by rules 6, 10 and 11. The true
contents are still at the beginning of the edited file, and `check` has just said `can be repaired`.
It exits with 1, and only a further repair restores the date:

    one.txt, d1: edited
      the edit is saved as novel/recovered-drafts/one (stray edit a7bd33e4).txt
      couldn't make a verified copy: novel/recovered-drafts/.unleak-unfinished-draft: no such file or folder
    d1: can't be repaired: one.txt

**2. An undamaged file is said not to be a file,** if its folder can be entered but not listed.
Without root:

    mkdir -p novel backups/d1/book
    echo 'It was a dark night.' > backups/d1/book/one.txt
    unleak record backups d1
    chmod 311 backups/d1/book
    unleak check backups --work novel

The file's line should give a true reason, such as `access is denied`, as it does with `chmod 644`.
The date's line and the exit code are right, but she's sent looking for something that isn't there:

    book/one.txt, d1: can't be read: something other than a file has its name

### For the owner to decide

Each of these was seen. All but the first are limits that README.md or NOTES.md already gives, and
the owner's tickets accept several of them.

- **A second `--work` silently replaces the first,** though `--spare` adds up. If d1 is hard-linked
  to novel, `repair backups --work novel --work other` says `d1: sound`, exits with 0 and leaves the
  link. Should it be refused?
- **A date can be sound while she can still edit it through a shortcut.** If novel/book2 leads to a
  folder outside that has a hard link or a shortcut to a snapshot's file, she gets only
  `didn't follow novel/book2`, and exit code 0.
- **An old record that has lost its last line hides an edit to that file.** The date is `sound`. So
  is one that was emptied along with its record.
- **One unrecorded date stops `--protect` for every file that it shares.** With a new d3 linked to
  d1 and d2, it printed `protected 0 files`. She is told. This is the open question in NOTES.md.
- **An editor that replaces files still saves into a protected snapshot,** as `sed -i` did.
- **Piecing can take minutes at every run.** Take a year of `cp -al` backups of the working folder,
  with sixty 30,000-byte chapters that are each revised in place every tenth day. `check` took 188 s
  on four cores, printing nothing meanwhile, and pieced 38 of 2,157 texts. No option skips it.
- **Blank lines between paragraphs can defeat a mix.** The true paragraphs are `Open Middle End`,
  the edited ones `A B C Middle End`, and the working file's `Open Middle X Y Z`. With one on each
  line it's restored, but with blank lines between them it stays lost.
- **Private text can become readable by others.** A missing folder of mode 700 comes back as 755. A
  draft of a 600 file is 644, which shows if she made `recovered-drafts` herself.
- **`check` says `can be repaired` of a snapshot with read-only folders,** and `repair` then can't.

## 2027-01-09, a second review, at 25e4415

Two more bugs. Neither loses an edit, or calls a wrong date sound or repaired, but the first can
destroy the last copy of a date's true contents. The code hasn't changed since the review above.

**Tried,** with the built program on ext4 and tmpfs, as root with and without its capabilities:

- 3,000 random long histories, with 25,000 repairs among later backups, protecting, renames, drafts
  that get backed up, and names that change between file, folder and link. No edit was lost, `check`
  agreed with `repair`, no shared file was split needlessly, and a second repair changed nothing.
- A locked, read-only or sticky folder at the first date of a span, and at a later one.
- Ctrl-C and other signals, a change between an interrupted repair and the next, a killed `record`,
  an editor's files coming and going, leases, extended attributes and immutable files.
- Odd spellings and orders of arguments, spares that overlap the other folders, and output that's
  closed, full or sent to a file that a snapshot shares.
- Forty file descriptors, one core, a limit on file size, a file of over 4 GiB, a year with every
  file deleted (4 s), and 1,825,000 names (28 s and 255 MB to repair and protect).

Still not tried: NFS, exFAT, a full disk and real power cuts. Nor was `rsync`.

### Bugs

**1. After an interrupted repair, the next one can delete the only copy of the true contents,** and
then say that they weren't found. This needs their source to have changed or gone in between, as
when she goes on writing.

    mkdir novel backups
    echo 'It was a dark night.' > novel/one.txt
    cp -a novel backups/d1
    unleak record backups d1
    echo 'It was a bright day.' > backups/d1/one.txt
    strace -f -o /dev/null -e inject=linkat:signal=INT:when=1 unleak repair backups --work novel
    echo 'Night fell.' > novel/one.txt
    unleak repair backups --work novel

The `strace` line stands for Ctrl-C, and a kill does the same. The last command should print
`d1: repaired`, since running it again finishes the job, and an interrupted repair loses no chance
(rules 6 and 10). Just before it, `grep -rl 'dark night' .` finds the whole text in
`backups/.unleak`. Afterwards it finds nothing, and the repair has exited with 1:

    one.txt, d1: edited
      the edit is saved as novel/recovered-drafts/one (stray edit a6d166d7).txt
      its true contents weren't found
    d1: can't be repaired: one.txt

With `--spare backups` it breaks rule 11 too. After a kill, `check` says `d1: can be repaired`, from
`backups/.unleak/new-1`, and `repair` still deletes that file and fails.

**2. A folder at one date can stop the repair of the dates after it.** Without root:

    mkdir -p novel/book backups
    echo 'It was a dark night.' > novel/book/one.txt
    for d in d1 d2; do cp -a novel backups/$d; unleak record backups $d; done
    rm backups/*/book/one.txt
    chmod 311 backups/d1/book
    unleak repair backups --work novel

It should print `d2: repaired`. NOTES.md says that a folder that can't be read "keeps its own date
from being sound, and stops no other", and `check` says `d2: can be repaired`. Instead, every run
prints this, as it does if d1/book is another user's, with mode 711:

    book, d1: can't be read: access is denied
    book/one.txt, d1 to d2 (2 dates): missing
      couldn't make a verified copy: backups/d1/book/one.txt: access is denied
    d1: can't be repaired: book/one.txt, book
    d2: can't be repaired: book/one.txt

A sticky folder does the same, even under root. Make both dates with `cp -al`, remove nothing, and
`chmod 1777 backups/d1/book`. NOTES.md lets d1 fail, but d2 fails too, and stays linked to the
working folder. With that mode on d2/book instead, both dates are repaired.

### For the owner to decide

Each of these was seen, and none is in the list above.

- **Using `--protect` after each backup, as README.md advises, can multiply the room that they
  take.** Thirty daily `cp -al novel backups/DATE` of sixty unchanged chapters, each followed by
  `record` and `repair`, took 2.3 MB. With `--protect` they took 57 MB, a full copy for each day.
  That follows from the rule that dates only share a file if their permissions agree. README.md
  warns only of backup tools that compare permissions, and `cp -al` doesn't. Should 644 and 444
  count as agreeing here?
- **A repair can link a date to a file that she can still write to from elsewhere.** If d1 had a
  file of its own, and d2's has another hard link outside or is open for writing, d1 is `restored by
  linking to` d2's. The next write there spoils both. With the outside link, `--protect` then fails
  for d1 as well. Should d1 get a copy?
- **Rotating the snapshots without their records makes a repair undo a good backup.** After
  `mv daily.0 daily.1` and a new daily.0, `record` refuses. `repair` then puts yesterday's text in
  daily.0, saves today's as a draft, and says `daily.0: repaired`. README.md does say to rename the
  two together, but a tool that rotates them won't.
- **A symbolic link in a snapshot can lead to the working folder,** as a backed-up absolute link
  does. backups/d3/current.txt then shows whatever she writes today, and d3 is `sound`.
- **Anything that she puts in `backups/.unleak` is deleted** by the next repair, without a word.
