# unleak

`unleak` repairs dated backups that were edited by accident. It's a command for Linux.

Backups often save room by sharing their unchanged files through hard links, so one file can belong
to many dates. If you open a chapter in an old backup and save it, you change all of those dates at
once. `unleak` finds such stray edits, saves them as new drafts, and gives each date its true
contents back.

## Getting started

Build it with `stet release -o out/unleak`, and put out/ on your PATH. It has three commands:

    unleak record BACKUPS DATE
    unleak check BACKUPS --work FOLDER [--spare FOLDER]...
    unleak repair BACKUPS --work FOLDER [--spare FOLDER]... [--protect]

- `record` notes the size and checksum of every file in a new backup. Run it once, just after you
  make each one.
- `check` compares the backups with their records and says what's wrong. It changes nothing.
- `repair` finds the same things, and puts them right.

`BACKUPS` is a folder that has a folder for each date, which is called a *snapshot*. `--work` names
the *working folder*, where you write, and may be given only once. Each `--spare` names another
folder or drive that may have copies of your files.

### An example

Run these commands in an empty folder. They make two backups that share a chapter, spoil both with
one edit, and repair them.

    mkdir novel backups
    echo 'It was a dark night.' > novel/one.txt
    cp -a novel backups/2026-03-01
    cp -al backups/2026-03-01 backups/2026-03-02
    unleak record backups 2026-03-01
    unleak record backups 2026-03-02
    echo 'And stormy.' >> backups/2026-03-01/one.txt
    unleak repair backups --work novel

The last command prints:

    one.txt, 2026-03-01 to 2026-03-02 (2 dates): edited
      the edit is saved as novel/recovered-drafts/one (stray edit 3b35b9ca).txt
      restored from novel/one.txt
    2026-03-01: repaired
    2026-03-02: repaired

Both dates have their one line again, and the draft has the text with "And stormy." in it.

## What a repair does

1. It compares each snapshot with its record, to find the files that were edited or are missing.
2. It hunts for their true contents. Those may be under any name in a snapshot, the working folder
   or a spare, or at the beginning of any longer file there. If they aren't anywhere, it tries to
   [piece them together](#piecing-a-lost-file-together).
3. It saves each stray edit as a draft, in the working folder's `recovered-drafts`.
4. It gives each date its true contents. It also separates any file that a snapshot shares with the
   working folder, so that your writing can't change that snapshot again.
5. It prints a line for each date. A date that was already right is called `sound`. One that can't
   be repaired is named, and you can try again with another spare.

The exit code is 0 if every date is sound or repaired, 1 if any isn't or a file couldn't be
protected, and 2 if the command couldn't start or finish. A closed pipe ends it with 141, and other
lost output with 101.

It's safe to run a repair again after it was interrupted. What that one left in `BACKUPS/.unleak` is
searched after the spares, so a text that it had already copied isn't lost if you've changed the
original since. That folder stays for as long as it has the only copy of something that a date
needs.

## Making the backups read-only

`repair --protect` helps to prevent the next accident. It repairs as usual, and then takes away
write permission, for owner, group and others, from every regular file in every snapshot that can be
checked. So 644 becomes 444. Run it again after each new backup has been recorded.

It protects restored files, files whose true contents are lost, and files that aren't in the record.
Contents, owners, modification times and hard links stay as they are. Folders and records keep their
permissions, and drafts stay writable. A protected snapshot can still be checked and repaired.

Protected backups still share their unchanged files. Where the repair would give a name a copy, it
links to a sound file with the same path and contents at another date, if that has the same owner
and group, and just the permissions that protecting would give. So 644 joins 444, but 600 doesn't.

After the dates' lines, it names each file that it couldn't protect, which makes the exit code 1.
The last line counts each name, at each date, that was writable after the repair and now isn't:

    2026-03-01: sound
    2026-03-02: sound
    couldn't protect backups/2026-03-02/his.txt: access is denied
    protected 2 files

## Piecing a lost file together

If an edited file's true contents aren't anywhere, `check` and `repair` try to piece them together
from its edited text, in two ways:

1. **Take out an insertion,** which is any one stretch of bytes, even in the middle of a line.
2. **Mix it with one other version.** The identical lines of the two texts are matched up, in order.
   A *place* is where they differ between those lines, or at either end. Every way of taking each
   place whole from one text or the other is tried.

In this example, which also starts in an empty folder, a stray edit spoils the first line, and the
last has been revised since the backup:

    mkdir novel backups
    printf 'It was a dark night.\nThe duke arrived.\nDawn came.\n' > novel/one.txt
    cp -a novel backups/2026-03-01
    unleak record backups 2026-03-01
    sed -i 's/Dawn came/Dusk fell/' novel/one.txt
    sed -i 's/dark night/bright day/' backups/2026-03-01/one.txt
    unleak repair backups --work novel

The first line from the working file and the last from the edited one give the recorded checksum:

    one.txt, 2026-03-01: edited
      the edit is saved as novel/recovered-drafts/one (stray edit 7730143f).txt
      restored by piecing it together
    2026-03-01: repaired

The other versions of a path are whatever any date's readable record lists for it, once that's been
found or pieced together, and the file at that path in the working folder or in a snapshot that
can't be checked. Another stray edit isn't one. A pieced text counts as found in the same run, so
any name that recorded it, or a beginning of it, gets it too. The copy has the time of the repair.

## Records

The record of `BACKUPS/DATE` is the file `BACKUPS/DATE.sums`, and `record` never replaces one. Its
first line is `unleak-record SHA256`, with the lower-case checksum of all the bytes after that line.
Then it has a line `SHA256 SIZE PATH` for each regular file, where a backslash, a line feed or a
carriage return in the path is written as `\\`, `\n` or `\r`.

If that first line is wrong, the date is named as `can't be checked: its record is damaged`. Older
records have no such line. They still work, and are never rewritten, but an empty one counts as
damaged if its snapshot holds a regular file.

A snapshot whose record is damaged, missing or unreadable can't be checked. It's named and searched,
but never changed. A record whose snapshot is gone is named too. Either makes the exit code 1.

## Shortcuts

A shortcut, or symbolic link, from the working folder into the backups would let an edit leak in
again. So `check` and `repair` refuse to start if one leads to anything inside the backups, through
any chain of links, and even if nothing has that name now. They name each such link on standard
error:

    unleak: novel/one.txt is a shortcut into the backups: remove it, or replace it with a copy

Links in the backups, such as `backups/latest`, or in a spare outside the working folder, don't
count. The program may look anywhere to learn where a link leads, but it searches only the folders
that you name.

No other link is followed, stops a run or changes a verdict, not even one to the backups folder
itself. If it leads out of the working folder, or can't be resolved, it gets a line such as
`didn't follow novel/book2`, just before the dates' lines.

## What is proved, and what is only tested

The proofs cover what the program does with the files that it finds. **Finding and reading them is
only tested,** so a file, a shortcut or a locked folder that it overlooked would escape every rule
below. The rule numbers are those in NOTES.md.

### Proved

- **Your edit is saved first** (rule 1). An edited file only gets different text once a draft of it
  has been saved, read back and synced to disk.
- **So is an edit made during the repair** (rule 1). A file isn't replaced if a last look shows that
  it has changed or is open for writing. Before a replaced file loses its last name, it's
  checksummed again, and gets a draft if it has changed.
- **No date gets the wrong text** (rule 2). A new file, pieced or not, has the size and checksum in
  that date's own record, or else those of the file that it replaces. That holds even if dates with
  different records shared one file.
- **You're told about every date** (rule 3). A check or a repair that finishes prints a line for
  each snapshot. It says "sound" or "repaired" exactly when the snapshot and its record could be
  read, every recorded file matches, and no file is unreadable or shared with the working folder. A
  repair reads the snapshots again at the end, and goes by that.
- **The exit code agrees** (rule 3). A check or a repair exits with 0 exactly when every date is
  sound or repaired and no file failed to be protected. One that can't finish exits with 2.
- **Snapshots are separated from the working folder** (rule 4). At each date that can be checked, a
  file that's shared with it is replaced by one that isn't, or else the failure is noted.
- **A shortcut into the backups stops a check or a repair** (rule 4). They look for one before they
  change anything or print a result, and again each time they read the snapshots. Following a
  shortcut reads no file's contents.
- **Nothing else is touched** (rule 5). `check` only reads and takes a lock. `record` only creates
  `DATE.sums`, and replaces nothing. A repair writes only to files that it has just created. It
  changes names only in `BACKUPS/.unleak`, in `recovered-drafts` and in snapshots whose records it
  has read. It replaces no draft, removes no name from a snapshot, and changes no record's contents.
- **A damaged record isn't trusted** (rule 7). `record` writes the right first line. A date is never
  changed, or called sound or repaired, if its record begins with `unleak-record ` and that line is
  wrong, or if its record is empty and its snapshot holds a regular file.
- **No insertion is overlooked.** When piecing tries an edited text, it finds one with the recorded
  size and checksum whenever removing one stretch gives that.
- **A file is protected, or you're told** (rule 11). A repair protects only with `--protect`, and
  only at the dates that can be checked. If it finishes, each regular file there was seen to be
  read-only, or else it or its whole date gets a line.
- **Protecting only takes away write permission** (rule 12). It changes no contents, owner,
  modification time or name. It leaves a file alone unless all of its hard links were found at those
  dates (rules 5 and 7).

### Checked on every run

Each draft and each new file is read back and checksummed before it's used. The snapshots are read
again to see whether the repair worked, and listed again to see whether protecting did. The runtime
refuses any write outside the backups and `recovered-drafts`.

### Only tested

- Finding and reading: listing the snapshots and the working folder, noticing a folder that can't be
  listed, parsing a record's file lines, computing checksums, matching each name with the file that
  was read for it, and naming a date that has only its record left.
- That a date is repaired whenever its true contents can be found. That takes in the hunt, which
  dates end up sharing a file, and what `check` says can be repaired.
- The rest of piecing: mixing, finding the versions, choosing which texts to try, and rules 6 and
  9, that one run finds all that it can and a check finds the same.
- The rest of rule 6, that an interrupted repair does no harm and can be finished, and that the last
  copy of true contents is kept.
- Rule 8, that older records work.
- Rule 10, that one date's folder stops no other date.
- The part of rule 12 that protected backups share their files.
- Where a shortcut leads, and which ones get `didn't follow`.
- That a file is protected whenever it can be, that this survives a power cut, and the count.
- The permissions, owners and times of new files and folders, and all the printed text but "sound"
  and "repaired".

Whole runs are compared with models, on generated histories, stray edits and chains of shortcuts. On
a simulated disk, a repair is tried against kills, power cuts, a failing disk, a second run, and an
edit at each of its file operations. It's also tried against bad sectors and refused links. On a
real disk, scripts in test/ kill it at each call that makes a folder, writes, syncs, links, renames,
removes or changes an owner, and run it with an ordinary user's rights to files. The first needs
`strace`. Under root, the second drops root's capabilities, and doesn't become another user.
Protecting is tried in all these ways but bad sectors, refused links and kills on a real disk.

## Limits

### Checking and repairing

- When `check` says "can be repaired", it only means that the true contents were found. A folder
  that you may not write to can still stop the repair of its own date, and so can one that's on
  another disk than `BACKUPS` itself.
- A sticky folder that everyone can write to can stop its own date's repair, because a file there
  isn't replaced if it has other hard links. Taking off the sticky bit, with `chmod -t`, lets the
  next repair finish.
- A repair may link a date to a sound file that also has a hard link outside the backups. Writing
  through that link would then change this date too.
- A repair deletes anything of yours in `BACKUPS/.unleak` that no date needs, so keep nothing there.
- Without root, a file in a folder that can be entered but not listed gets the wrong reason,
  "something other than a file has its name".
- On a disk that can't swap two names in one step, such as NFS, an edit can be lost if an editor
  saves it as a new file under that name in the instant before it's replaced. One that's written in
  place gets a draft.

### Records

- `record` takes whatever the snapshot holds for the truth, so it can't help with an edit that came
  before it.
- Rename or remove a snapshot and its record together. If snapshots are renamed without their
  records, as by a tool that rotates them, a repair puts the recorded text back over a good backup,
  and saves the newer text as a draft.
- Lines that are lost from an older record go unnoticed, unless that leaves it empty.
- A new record that has lost its first line, or was emptied along with its whole snapshot, looks
  just like an old one and is read as one.

### Shortcuts

- Hard links behind a shortcut that isn't followed go unnoticed, and so do further shortcuts in the
  folder that it leads to.
- A symbolic link in a snapshot may lead to the working folder, and its date is still sound. That
  link shows whatever you write today.

### Protecting

- Root can still save in a protected snapshot, and so can an editor that replaces files, since the
  folders stay writable. So can a program that already has the file open for writing.
- A backup tool that compares permissions, such as `rsync -a --link-dest`, may make fresh copies
  afterwards, where it would have linked to the last snapshot.
- All of a file's hard links have the same permissions. So a file is left writable, with a
  `couldn't protect` line, if it has one anywhere but in the snapshots that can be checked: in the
  working folder, on a spare, in a date with no usable record or in a folder that can't be listed,
  for example. `find FOLDER -samefile FILE` shows its names. The repair gives it no copy, so one
  date with no usable record holds up every file that it shares. Record that date, or replace the
  other name with a copy, and run it again.
- Without root, only your own files can be protected, and some disks, such as exFAT, may ignore
  permissions. Those files get a line too.
- A file that you may not read has to be protected by its name. If another file takes that name in
  the instant before, that one gets the permissions instead.

### Piecing

- A text of over 100,000 bytes takes no part, whether it's the edited one, the other version or the
  true one.
- A version isn't used if it differs from the edited text in more than 16 places.
- The two ways aren't combined, and a mix takes from only one version. So a line that was rewritten
  or deleted stays lost unless some version still has it.
- Changes on neighboring lines are one place, so a stray edit right next to a real revision can't be
  told from it. Repeated or moved lines are matched up in only one way.
- It seldom helps with compressed files such as .docx, where a small edit changes most of the bytes.
- It takes time, and uses every core. On one fast core, looking for an insertion takes up to a
  quarter of a second in 30,000 bytes, and 3 s in 100,000. That's for each lost text, at every run,
  so it adds up if one file stood for hundreds of different days' texts. A version that differs in
  16 places can take up to a second in 30,000 bytes, though it's usually far less.
