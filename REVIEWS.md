# Reviews

## 2027-01-09, at ee70282

Two small bugs. Neither loses text, or calls a wrong date sound or repaired.

**Tried,** with the built program on ext4 and tmpfs, as root with and without its capabilities:

- 8,000 random histories of `check`, `repair --protect` and a second repair, against a new model of
  the hunt and piecing. There was no difference. Also large mixes, 16 and 17 places, and 100,000 and
  100,001 bytes.
- A kill or a disk error at each of most file calls of one `repair --protect`, and then a second
  run, 2,676 times in all. Also three repairs at once, and a file that's open for writing.
- Odd names, times and modes, ACLs, pipes, locked folders, and symbolic links in place of a
  snapshot, a record, `.unleak`, `recovered-drafts` or an argument.
- A year of sixty chapters that change daily, with stray edits (3 s to check), 365,000 names shared
  with the working folder (21 s to repair and protect), and 30,000 files that all grew (30 s to
  check). One file 1,200 folders deep, with a 6,000-byte path, took over a minute to repair.

Not tried: NFS, exFAT, a full disk and real power cuts.

### Bugs

**1. Running an interrupted repair again doesn't always finish the job.** This needs a file that
grew, whose true size is a multiple of 65,536 bytes, and a kill while its draft is being written.

    mkdir -p novel backups/d1
    seq 100000 | head -c 65536 > backups/d1/one.txt
    unleak record backups d1
    echo 'And stormy.' >> backups/d1/one.txt
    strace -f -o /dev/null -e inject=pwrite64:signal=KILL:when=2 unleak repair backups --work novel
    unleak check backups --work novel
    unleak repair backups --work novel

The last command should print `d1: repaired` and exit with 0, by rules 6, 10 and 11. The true
contents are still at the beginning of the edited file, and `check` has just said `can be repaired`.
It exits with 1, and only a further repair restores the date:

    one.txt, d1: edited
      the edit is saved as novel/recovered-drafts/one (stray edit a7bd33e4).txt
      couldn't make a verified copy: novel/recovered-drafts/.unleak-unfinished-draft: no such file or folder
    d1: can't be repaired: one.txt

**2. An undamaged file is said not to be a file,** if its folder can be entered but not listed.
Without root:

    mkdir -p novel backups/d1/book
    echo 'It was a dark night.' > backups/d1/book/one.txt
    unleak record backups d1
    chmod 311 backups/d1/book
    unleak check backups --work novel

The file's line should give a true reason, such as `access is denied`, as it does with `chmod 644`.
The date's line and the exit code are right, but she's sent looking for something that isn't there:

    book/one.txt, d1: can't be read: something other than a file has its name

### For the owner to decide

Each of these was seen. All but the first are limits that README.md or NOTES.md already gives, and
the owner's tickets accept several of them.

- **A second `--work` silently replaces the first,** though `--spare` adds up. If d1 is hard-linked
  to novel, `repair backups --work novel --work other` says `d1: sound`, exits with 0 and leaves the
  link. Should it be refused?
- **A date can be sound while she can still edit it through a shortcut.** If novel/book2 leads to a
  folder outside that has a hard link or a shortcut to a snapshot's file, she gets only
  `didn't follow novel/book2`, and exit code 0.
- **An old record that has lost its last line hides an edit to that file.** The date is `sound`. So
  is one that was emptied along with its record.
- **One unrecorded date stops `--protect` for every file that it shares.** With a new d3 linked to
  d1 and d2, it printed `protected 0 files`. She is told. This is the open question in NOTES.md.
- **An editor that replaces files still saves into a protected snapshot,** as `sed -i` did.
- **Piecing can take minutes at every run.** Take a year of `cp -al` backups of the working folder,
  with sixty 30,000-byte chapters that are each revised in place every tenth day. `check` took 188 s
  on four cores, printing nothing meanwhile, and pieced 38 of 2,157 texts. No option skips it.
- **Blank lines between paragraphs can defeat a mix.** The true paragraphs are `Open Middle End`,
  the edited ones `A B C Middle End`, and the working file's `Open Middle X Y Z`. With one on each
  line it's restored, but with blank lines between them it stays lost.
- **Private text can become readable by others.** A missing folder of mode 700 comes back as 755. A
  draft of a 600 file is 644, which shows if she made `recovered-drafts` herself.
- **`check` says `can be repaired` of a snapshot with read-only folders,** and `repair` then can't.
