# Notes

## Rules that must always hold
1. A shot is begun only when space is reserved for all its missing files, so the staging disk never
   holds more than it was given, whatever the order of shots.
2. A shared file stays until every begun shot that needs it is delivered or given up.
3. A file is called lost only after every cataloged copy has failed.
4. A delivered shot is whole: it has every file on its list, with the bytes that were archived.
5. No shot is forgotten. Each one that can be restored is delivered, whatever the order of shots and
   whichever others wait. Each of the rest is listed with all that holds it back, apart from files that
   its folder already has.
6. The arm moves one tape at a time, and a tape is in one drive at a time.
7. A drive reads in tape order, and keeps its tape while a file is still wanted from it.
8. A copy never fails because its tape is denied, is busy or has gone away since the run began, or for
   trouble with the staging disk or the output folder. An away tape is never loaded, so its copies never
   fail either. None of these has a file called lost.
9. A run that's refused for a denied tape has changed nothing on any disk.
10. The tapes to fetch have a copy of every awaited file, and none of them could be left out.
11. A tape is called worn just when `--worn-after` is given, and at least that many of its copies have
    failed in reading in this run. Until then, failed reads don't count against its other copies.
12. A worn tape is never read for a file that could still come from a tape that isn't worn, or from one
    with at most half its failed reads. A file can't come from a copy that has failed, is away or is known
    not to load.

## Other rules

### Before a run
- Any mistake in any CSV file stops the run before it begins, including copies of a file that differ in
  size or checksum. A repeated row counts once, and other columns are ignored.
- So does a vault.csv that can't be read, has no header, names a tape that isn't cataloged or is a link
  with nothing at its end. The message names the file.
- An empty row may have more or fewer cells than the header. A cell with only a space isn't empty. Skipped
  rows count toward a message's line number.
- Names are compared exactly, and can't have control characters. A shot's or a tape's can't have a
  slash or start with a dot, and a file's path can't leave its shot's folder.
- A link that leads out of tapes/ is denied whether or not anything is at its end, and even if it comes
  back, as `../tapes/X` does. A link that stays inside tapes/ works.
- A denied tape has the run refused even if a duplicate would do or the shot is already delivered. No tape
  is loaded, and each is named once, in the catalog's order. If tapes/ itself is denied, that's named
  first. A denied tape that has no listed file is ignored.
- An archive is refused if its tapes/ folder is missing or has none of the tapes that aren't away, so that
  one that isn't mounted doesn't look lost. That holds even if there's only one such tape. A denied tape
  counts as being there, and the refusal for denied tapes comes first.
- Neither refusal looks at an away tape, even if its image is there. If all the tapes are away, the run
  goes ahead, so long as tapes/ exists and isn't denied.

### Tapes and drives
- Neither a failed copy nor a tape that won't load is tried again until the next run.
- Only a tape whose image was there when the run began can have gone away. It has if the image then can't
  be opened for any reason, or has become a folder. An image that was only busy at the start counts as
  there. One that was missing or no use then is just a tape that won't load, even if it turns up and
  goes again.
- An image that's a folder from the start loads, and its copies fail in reading.
- A tape that's busy, denied or gone during a run stops it even if a duplicate would do, or it was wanted
  only to check a blocked or waiting shot's files.
- Worn tapes are compared by level: `--worn-after`, twice that, four times that and so on, whichever a tape's
  failed reads last reached. A file comes from the lowest level that has it, and within a level from a tape
  that needs no swap. So a tape may be set aside for one with only slightly fewer failures.
- A worn tape stays in its drive until that drive is wanted for another. It's named as worn even if it
  later won't load.
- A drive starts another pass over its tape if shots that were begun later want files behind its head,
  or a duplicate that it needs is there. It waits until the staging disk has no chores left. But if a
  shot comes to need the very file that's being checked, the drive backs up and reads it again at once.
- At `--speedup 1`, the arm takes 10 s a trip and threading 15 s. Tape winds at 10 GB/s and reads at
  300 MB/s. The last tapes stay in their drives.

### Shots and space
- The order by artwork is rehearsed on one drive, and the order by tapes on all of them. A tie goes to the
  order by tapes.
- `--space` counts the files' bytes, and not the file system's overhead or the output folder. KB, MB
  and GB are powers of 1,000.
- A shared file that only later shots need is kept until its space is wanted, and may be read many times.
- A file is known to be in the vault, without being tried, if its other copies are all on tapes that have
  already failed to load.
- A begun shot with a file that's lost or in the vault is given up once each of its files is staged, lost
  or in the vault, and frees its space.
- A blocked or waiting shot's other files are still read, even if that loads a tape that no delivered
  shot needs.
- A shot that's larger than the staging disk is blocked, and listed with the space that it needs.
- A file that isn't in the catalog blocks its shots, and is listed as not cataloged, not as lost.

### The staging and output folders
- A shot whose name is taken in the output folder is never overwritten. It counts as delivered, and never
  waits, if all its files there are right, whatever else is beside them. Otherwise it's blocked. Then only
  the files that its folder lacks are read for it, and not a retouched file's original. If that's found
  lost or in the vault for another shot, it's listed under both.
- A file that can't even be seen in a denied shot's folder is checked on tape, as one that the folder
  lacks. Any error but a denial in checking a shot, or an output folder that's denied, stops the run
  before it begins.
- The worker keeps to `.recall-staging` on the staging disk, and puts a shot together in
  `.recall-partial` in the output folder. It empties both at the start. A second run on the same
  staging folder or output folder is refused, and so is a `.recall-staging` that's a link.
- Once a run has ended and cleaned up, a power cut brings back no staged file.

### The report
- Shots are reported in the shot list's order. A blocked shot's files in the vault come after its lost
  ones and before `too large`.
- The tapes to fetch are taken one at a time, each with the most awaited files that no earlier one has.
  A tie goes to the catalog's first. Then, from the last to the first, any whose awaited files are all on
  others that remain is dropped. The rest are printed in the order taken.
- After an early stop, the shots that were left are listed as unfinished, and a blocked one's list may be
  incomplete.
- After a signal, a run has 30 s to clean up and report. Otherwise the report waits for its reader.
