# Notes

## Rules that must always hold
1. A shot is begun only when space is reserved for all its missing files, so the staging disk never
   holds more than it was given.
2. A shared file stays until every begun shot that needs it is delivered or given up.
3. A file is called lost only after every cataloged copy has failed.
4. A delivered shot is whole: it has every file on its list, with the bytes that were archived.
5. No shot is forgotten. Each one that can be restored is delivered, and each of the others is
   listed with all that holds it back, apart from files that its folder already has.
6. The arm moves one tape at a time, and a tape is in one drive at a time.
7. A drive reads in tape order, and keeps its tape while a file is still wanted from it.
8. A tape that's denied or busy never fails a copy, so it never has a file called lost.
9. A run that's refused for a denied tape has changed nothing on any disk.
10. An away tape is never loaded. Its copies never fail, so a file with one is never called lost.
11. The tapes to fetch have a copy of every awaited file, and none of them could be left out.
12. A waiting shot never keeps another from being delivered.
13. A tape is called worn just when at least `--worn-after` of its copies have failed in reading in this run.
14. Without `--worn-after`, no tape is worn, and failed reads never count against a tape's other copies.
15. A worn tape is read only for a file whose copies on tapes that aren't worn have all failed, are away
    or are known not to load.
16. A tape that goes away between the run's start and its loading never fails a copy for that.
17. A worn tape is never read for a file that a tape with at most half its failed reads could still supply.
18. Saving swaps never costs a shot or overfills the staging disk.

## Other rules
- Neither a failed copy nor a tape that won't load is tried again until the next run.
- A tape has gone away if its image can't be opened at loading, for any reason, or is now a folder, unless
  it was already missing or no use when the run began. An image that was only busy then counts as there.
  One that was missing then, turns up and goes again is just a tape that won't load.
- A tape is denied if the user may not read its image, or the image is a link that leads out of tapes/,
  whether or not anything is at its end. That includes one that leaves and comes back, as `../tapes/X`
  does. A link that stays inside tapes/ works.
- A run is refused if a denied tape has a copy of any listed file, even if a duplicate would do or the
  shot is already delivered. It loads no tape, and names each such tape once, in the catalog's order.
  If tapes/ itself is denied, that's named first. No other denied tape stops a run.
- A tape that's busy or first denied during a run, in loading or reading, stops it as trouble with a disk
  does, and so does one that has gone away. That holds even if a duplicate would do, or it was wanted only
  to check a blocked or waiting shot's files.
- A tape that's worn is still named as worn if it later won't load.
- Worn tapes are compared by level: `--worn-after`, twice that, four times that and so on, whichever a tape's
  failed reads last reached. A file comes from the lowest level that has it, and within a level from a tape
  that needs no swap. So a tape may be set aside for one with only slightly fewer failures.
- A worn tape stays in its drive until that drive is wanted for another.
- Trouble with the staging disk or the output folder stops the run, and never fails a copy. The shots
  that were left are listed as unfinished, and a blocked one's list may then be incomplete.
- An archive is refused if its tapes/ folder is missing or has none of the tapes that aren't away, so that
  one that isn't mounted doesn't look lost. That holds even if there's only one such tape. A denied tape
  counts as being there, and the refusal for denied tapes comes first.
- Neither refusal looks at an away tape, even if its image is there. If all the tapes are away, the run
  goes ahead, so long as tapes/ exists and isn't denied.
- A vault.csv that can't be read, has a mistake or names a tape that isn't cataloged stops the run before
  it begins, and is named. That includes one with no header, and a link with nothing at its end.
- A shot that's known to need a file in the vault takes no space. That includes a file whose other
  copies are on tapes that have already failed to load.
- A blocked shot's files in the vault come after its lost ones and before `too large`. If its name is
  taken, they're listed just when lost ones would be. An already delivered shot never waits.
- The tapes to fetch are taken one at a time, each with the most awaited files that no earlier one has.
  A tie goes to the catalog's first. Then, from the last to the first, any whose awaited files are all on
  others that remain is dropped. The rest are printed in the order taken.
- A run that stops early prints no `fetch` lines, and lists as unfinished the shots that would be waiting.
- A begun shot with a file that's lost or in the vault is given up once each of its files is staged, lost
  or in the vault, and frees its space.
- A blocked or waiting shot's other files are still read, even if that loads a tape that no delivered
  shot needs.
- A shot that's larger than the staging disk is blocked, and listed with the space that it needs.
- A shot that the output folder can't hold stops the run, with a message that names the file.
- A file that isn't in the catalog blocks its shots, and is listed as not cataloged, not as lost.
- A shared file that only later shots need is kept until its space is wanted, and may be read many times.
- Shots are grouped by artwork only if a rehearsal of that, on one drive, takes fewer loads than one of the
  order by tapes on all the drives. A tie goes to the order by tapes.
- A drive starts another pass over its tape if shots that were begun later want files behind its head,
  or a duplicate that it needs is there. It waits until the staging disk has no chores left. But if a
  shot comes to need the very file that's being checked, the drive backs up and reads it again at once.
- `--space` counts the files' bytes, and not the file system's overhead or the output folder. KB, MB
  and GB are powers of 1,000.
- A shot whose name is taken in the output folder is never overwritten. It counts as delivered if all
  its files there are right, whatever else is beside them, and is otherwise blocked. Then only the
  files that its folder lacks are read for it, and not a retouched file's original. If that's found
  lost for another shot, it's listed under both.
- A shot's name is taken too if access to its folder or one of its files is denied. A file that can't even
  be seen there is checked on tape, as one that the folder lacks. Any other error in checking a shot, or
  an output folder that's denied, stops the run before it begins.
- The worker keeps to `.recall-staging` on the staging disk, and puts a shot together in
  `.recall-partial` in the output folder. It empties both at the start. A second run on the same
  staging folder or output folder is refused, and so is a `.recall-staging` that's a link.
- After a signal, a run has 30 s to clean up and report. Otherwise the report waits for its reader.
- Once a run has ended and cleaned up, a power cut brings back no staged file.
- Shots are reported in the shot list's order. A repeated row counts once, and other columns are
  ignored. Any mistake in any CSV file stops the run before it begins, including copies of a file
  that differ in size or checksum.
- A row after the header whose cells are all empty is skipped, even if it has more or fewer cells than
  the header. A cell with only a space isn't empty. Skipped rows count toward a message's line number.
- Names are compared exactly, and can't have control characters. A shot's or a tape's can't have a
  slash or start with a dot, and a file's path can't leave its shot's folder.
- At `--speedup 1`, the arm takes 10 s a trip and threading 15 s. Tape winds at 10 GB/s and reads at
  300 MB/s. The last tapes stay in their drives.
