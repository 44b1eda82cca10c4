# Notes

## Open questions about the spec

- **What do the recorded sizes and checksums look like?** The spec names no format. Each snapshot
  `BACKUPS/DATE` has a text file `BACKUPS/DATE.sums`, which this program can write. It's beside the
  snapshot, so that the next backup can't link to it.
- **Is a snapshot that's only partly repaired a "repaired snapshot"?** It's named as one that can't
  be repaired, but it's still separated from the working folder, and so is one that was never
  damaged. A file whose true contents are lost or unrecorded keeps its bytes when it's separated.

## Rules that must always hold

1. **My edits are never lost.** The edited text is saved as a draft before any of its links is
   replaced.
2. **A date never gets the wrong text.** A file in a snapshot either keeps its bytes, or gets bytes
   that match that date's recorded size and checksum.
3. **I'm told about every date that's still wrong.** No date is called sound or repaired unless all
   its recorded files match.
4. **Writing in my working folder can't change a repaired snapshot.** They share no file.
5. **Nothing else of mine is touched.** The working folder only gains drafts, spare drives and
   records are only read, and a check changes nothing.
6. **An interrupted repair does no harm,** and running it again finishes the job.
