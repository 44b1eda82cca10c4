# unleak

Dated backups often share their unchanged files through hard links, so an edit inside one changes
many dates at once. `unleak` compares every snapshot with its recorded sizes and checksums, saves the
stray edits as new drafts, finds each date's true contents and separates the links. It's for Linux.

Build it with `stet release -o out/unleak`, and put out/ on your PATH.

    unleak record BACKUPS DATE                              # once, just after each backup
    unleak check BACKUPS --work FOLDER [--spare FOLDER]...  # changes nothing
    unleak repair BACKUPS --work FOLDER [--spare FOLDER]...

It exits with 0 if every date is sound or repaired, with 1 if any isn't, and with 2 if it couldn't
start or finish.

## An example

    mkdir novel backups
    echo 'It was a dark night.' > novel/one.txt
    cp -a novel backups/2026-03-01
    cp -al backups/2026-03-01 backups/2026-03-02
    unleak record backups 2026-03-01
    unleak record backups 2026-03-02
    echo 'And stormy.' >> backups/2026-03-01/one.txt
    unleak repair backups --work novel

The last command prints:

    one.txt, 2026-03-01 to 2026-03-02 (2 dates): edited
      the edit is saved as novel/recovered-drafts/one (stray edit 3b35b9ca).txt
      restored from novel/one.txt
    2026-03-01: repaired
    2026-03-02: repaired

True contents may be under any name in a snapshot, the working folder or a spare, or at the
beginning of any longer file there. A date that can't be repaired is named, and you can try again
with another spare. It's also safe to run a repair again after it was interrupted.

## Records

The record of `BACKUPS/DATE` is `BACKUPS/DATE.sums`, so rename or remove the two together. It has a
line `SHA256 SIZE PATH` for each regular file, where a backslash, a line feed or a carriage return in
the path is written as `\\`, `\n` or `\r`. `record` takes whatever the snapshot holds for the truth,
so it can't help with an edit that came before it.

## How sure it is

**Proved,** given what was read from the disk:

- A link is replaced with different text only after a draft of the text that was found there has
  been saved.
- A link is replaced only with a file that was verified against that date's recorded size and
  checksum, or against those of the file that it replaces.
- The plan has a replacement for every span that was found to be shared with the working folder.
- Comparing a snapshot with its record finds every file that's missing, different or shared. Every
  date that was read gets a verdict, which is "sound" or "repaired" just if nothing was found wrong.
- `check` only reads files and takes a lock.

**Checked on every run:** each draft and each new file is read back and checksummed before it's used.
After a repair, every snapshot is read again, and the verdicts come from that reading. The runtime
refuses any write outside the backups and `recovered-drafts`.

**Only tested:** reading the disk and the records, computing checksums, passing the findings on to
the plan and the verdicts, the hunt, which dates end up sharing a file, the system calls that save a
draft or replace a link, and what's printed. Whole runs are compared with a model on generated
histories. A repair is also tried against kills, power cuts, a failing disk, a second run, and an edit
at each of its file operations. On a disk that can't swap two names in one step, such as NFS, an edit
in the instant before its last link is replaced can be lost.
