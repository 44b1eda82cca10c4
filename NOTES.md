# Notes

## Rules that must always hold

1. **My edits are never lost.** The edited text is saved as a draft before any of its links is
   replaced, whether the true contents were found or pieced together.
2. **A date never gets the wrong text.** A file in a snapshot either keeps its bytes, or gets bytes
   that match that date's recorded size and checksum. That goes for a pieced text too.
3. **I'm told about every date that's still wrong.** No date is called sound or repaired unless all
   its recorded files match.
4. **Writing to my working files can't change a repaired snapshot.** They share no hard link, and no
   date is called sound or repaired while a shortcut in my working folder leads into a snapshot.
5. **Nothing else of mine is touched.** The working folder only gains drafts, spare drives and
   records are only read, and a check changes nothing.
6. **One repair finishes the job, even after another was interrupted.** It restores all that the
   hunt and piecing can, whatever the order of the dates, so a second finds nothing more. An
   interrupted repair does no harm and loses no chance, and no repair deletes the last copy of true
   contents that a checked date still needs.
7. **A damaged record is never trusted.** A date whose new record has lost or changed any of its
   file lines is never changed, or called sound or repaired. The limit is a new record that looks
   just like an old one, because it has lost its first line too, or was emptied along with its whole
   snapshot. That's read as an old one.
8. **My older records work,** though they have no checksum in their first line.
9. **A check finds just what a repair would.**
10. **A folder that can't be read or changed at one date stops the repair of no other date,** and
    nor does a file that can't be read.
11. **After `repair --protect`, every regular file in a snapshot that can be checked is read-only,
    or I'm told that it isn't.**
12. **Protecting changes no file's contents, and protected backups share their unchanged files.** It
    never separates two protected names that share a file.

## Other rules

### Folders and dates

- Each folder directly in the backups is a snapshot, unless it's hidden or is lost+found, even
  if that has a record. Dates are in the order of their names.
- The backups may be inside the working folder, but not the other way round.
- `recovered-drafts` may be a symbolic link, but a run stops if it leads out of the working folder.
- A run stops if a spare is missing, or if part of the working folder can't be listed. It reports
  what it can't read in a spare, and goes on. It still uses what comes before a bad sector.
- A folder that can't be read keeps its own date from being sound.
- If a folder or a symbolic link has a recorded file's name, that stays, and the date can't be
  repaired.
- A file that isn't in the record is reported and kept, and doesn't keep its date from being sound.
- A repair or a `record` waits for other runs on the same backups. A repair keeps its new files in
  `BACKUPS/.unleak`, and needs room for all of them at once. Until it ends, it also keeps one copy
  of each lost text that an interrupted repair left.

### Repairing

- Every stray edit gets a draft, even if its dates can't be repaired. A draft is a copy, and never
  replaces a file. The folder for drafts is private when it's first made.
- A date that's undamaged, or that can't be repaired, is still separated from the working folder. A
  file whose true contents are lost or unrecorded keeps its bytes when it's separated.
- Names that shared a file and need the same contents go on sharing one. A restored name also joins
  a sound file at the same path in another date, if their permissions agree. If the system refuses
  that link, as it may for another user's file, the name gets a copy. If a file runs out of links
  partway, the next run gives the remaining names a copy.
- On a disk that can't swap two names, a file is only replaced if the system allows one more link
  to it.
- A copy has the permissions of the file that it replaces, or of its source if that's missing, and
  its source's modification time. A pieced copy takes no time from its source, which is the edited
  file that it was pieced from. A folder gets the time of the repair if a name in it changes, and
  the usual permissions if it has to be made again.
- A copy is never set-user-ID or set-group-ID. Without root, a copy of another user's file is hers,
  and has narrower permissions if she can't keep its group.
- Under root, drafts and new folders belong to the owner of the folder that they're in. An empty
  folder of root's counts as new when a file is put in it, since an interrupted repair may have
  made it. A copy for a missing file belongs to its folder's owner too, unless that's root, and then
  to its source's.

### Leftover files

- A leftover file is one in `BACKUPS/.unleak`, or a draft that a repair didn't finish writing. Both
  kinds are searched after the spares, even if a spare is the folder that they're in.
- A leftover file outlasts a repair if it's the only copy of what a readable record lists for a name
  that doesn't have it, even one that can't be read or whose snapshot is gone. That includes a
  pieced text that couldn't be put in place. While a record can't be read, any file might be such a
  copy, and so might a file that can't be read itself. A missing or damaged record keeps nothing.

### Piecing

- An edited text is only pieced into contents that were recorded for a name that now has that text.
- A readable record supplies versions even if its own file can't be read or its snapshot is gone.
  Those contents are looked for wherever true contents are, but only to serve as versions.
- A draft isn't a version of its own path until she changes it.
- An edited file or a version that can't be read for piecing gets a `couldn't search` line, even if
  it's too short for the hunt to have opened it.

### Shortcuts

- Symbolic links are never recorded or replaced. A shortcut is judged by where its chain ends, so
  one that passes through the backups and out again doesn't stop a run. A name that nothing has is
  taken for an empty folder. A chain that reaches a locked part of the backups is taken to end
  there.
- A shortcut to a missing name in the working folder gets no line. One that meets a locked folder or
  a disk error outside the backups, or a link in /proc, can't be resolved, so it gets
  `didn't follow`.
- A shortcut into the backups that's made during a repair stops it before any date's line.

### Protecting

- For `--protect`, a file is writable if its owner, its group or others have write permission. One
  that's already read-only is neither counted nor reported, whatever it's shared with.
- A folder that can't be listed gets one `couldn't protect` line for all that's in it. Its files'
  names at other dates get lines too, since not all of their links can be found.
- The `couldn't protect` lines are in order of date, and then of path. The count has no commas.
- A repair that stops with exit code 2 may have protected some files or none, and gives no count.
