# recall

recall restores the drawings and backgrounds of chosen animated shots from archive tapes. It's for a
studio that is remastering a series whose shots share artwork scattered over many tapes, and whose
staging disk is too small to hold it all at once.

You give it an archive and a list of the files in each shot. It directs a simulated tape library, whose
drives work at the same time and share one loading arm. It restores together the shots that share tapes
or artwork, reads in tape order, and turns to duplicates after errors. It hands off each shot as soon as
it's whole, and at the end it lists the delivered shots and what holds the others back.

## Restoring shots

From the project's top folder, these commands build the program and restore the demo's four shots:

    stet build
    tmp/main demo/archive demo/shots.csv --staging tmp/disk --space 100 --out tmp/shots

Progress goes to standard error, and this report goes to standard output:

    delivered ep1-c01
    delivered ep1-c02
    blocked ep1-c03
      lost: c03/ren.txt
        CEL02 at 0: wrong checksum
        DUP01 at 32: the tape ends too soon
    delivered ep1-c04
    3 of 4 shots delivered, 4 tape loads, 3 failed copies

Three shots are now folders in tmp/shots. The demo has three damaged copies, and a duplicate made up for
one of them. The other two are the only copies of c03/ren.txt, so that file is lost and its shot is
blocked. A second run checks and skips the delivered shots, so remove tmp/shots to see this report again.

The last line counts every load, even one that fails. It counts a copy as failed if reading it gave a
read error, a tape that ends too soon or a wrong checksum, even if a duplicate then supplied the file.
A copy on a tape that won't load fails only once its file has no other copy on site left to try, so it
isn't counted if a duplicate supplies the file.

To restore your own shots, run `tmp/main ARCHIVE SHOTS --staging FOLDER --space SIZE --out FOLDER`.

| Argument | What it is |
|-|-|
| `ARCHIVE/catalog.csv` | It has a row for each copy of a file, with the columns `file,size,sha256,tape,offset`. |
| `ARCHIVE/tapes/LABEL` | This is a tape's image. A copy is the `size` bytes at its `offset`. |
| `ARCHIVE/vault.csv` | It lists the tapes that are away, in the column `tape`. Without it, none is. |
| `SHOTS` | This CSV file has a row for each file of each chosen shot, with the columns `shot,file`. |
| `--staging FOLDER` | This is a folder on the staging disk. |
| `--space SIZE` | This much may be staged at once, such as `100` (bytes), `500MB` or `2GiB`. |
| `--out FOLDER` | Each shot becomes a folder here, with its own copy of any shared file. |
| `--drives N` | The library has this many drives. The default is 4. |
| `--speedup N` | The library runs this many times faster than real hardware. The default is 1000. |
| `--worn-after N` | A tape is set aside once N of its copies have failed in reading. Without it, none is. |

In all three CSV files, a row after the header whose cells are all empty is skipped.

| Exit code | What it means |
|-|-|
| 0 | Every shot is delivered. |
| 1 | Some shots are blocked. |
| 2 | The run couldn't start. |
| 3 | A disk failed, a tape was busy, denied or went away during the run, or the report couldn't be written. |
| 4 | Some shots wait for tapes in the vault, and none is blocked. |

## Tapes in the vault

A file is *in the vault* if it has a copy on an away tape, and all its other copies have failed. A shot
is *waiting* if only such files hold it back:

    waiting c1
      in the vault: sky
        A at 0: wrong checksum
        V at 0: away
    delivered c2
    fetch V: 1 file for 1 shot
    1 of 2 shots delivered, 1 waiting, 1 tape load, 1 failed copy

Shelve the tapes on the `fetch` lines, take them off vault.csv and run again. They have all the
*awaited* files, which are those listed under waiting shots. Each line counts the awaited files on its
tape, and the waiting shots that need any of them. Blocked shots add no tapes. A run that stops early
names none, and lists the shots that would be waiting as unfinished.

## Worn tapes

With `--worn-after N`, a tape is *worn* once N of its copies have failed in reading during this run. A
load that fails doesn't count. From then on its files come from their duplicates, and the copies that
are passed over aren't counted as failed. The report names each worn tape in the catalog's order, even
if the run stops early:

    delivered c1
    delivered c2
    worn A
    2 of 2 shots delivered, 2 tape loads, 2 failed copies

These lines don't change the exit code. Between worn tapes, one that has had at least twice the other's
failed reads isn't read for a file that the other could still supply. Short of that, either may be.

**A worn tape is still read, and loaded again if need be, for a file with no other copy left on site.**
That holds even if a duplicate is away, or the shot can't be delivered. So wear never costs a shot, and a
worn tape may end up with far more than N failed copies.

## How many loads it takes

Shots can be restored in two orders. *By tapes*, those that need the tapes in the drives come first,
which suits tapes by episode or department. *By artwork*, those that share a background come together,
which suits drawings that are scattered over more tapes than there are drives. Before it loads a tape,
a run rehearses both in memory, and goes by artwork if that takes fewer loads. That takes under a second
for most jobs, and about 30 s for 16,000 shots that need thousands of loads.

600 shots in 20 scenes, each scene with a 200 KB background and drawings on eight tapes, take about 115
loads on four drives with `--space 500KB`, and 161 on one. A run for each scene would take 180.

These things aren't promised:
- A run may not take the fewest loads possible, and there's no limit on them. With several drives, the
  count varies from run to run, and more space or another drive doesn't always lower it.
- It may not pick the better order when the two are close, or when tapes are damaged or missing. The
  rehearsal assumes that nothing fails, and the choice isn't made again.
- It doesn't pick the best order for each part of a mixed job. One is used for all of it, so separate
  runs may do better.
- It may take many loads when shots each need several large shared files, in combinations that don't
  form scenes.

## When something goes wrong

After exit code 3, a Ctrl-C or a crash, run it again. Shots that are already delivered are checked and
skipped. One that you may not read is left alone, and is blocked with `name taken`.

A tape whose image is missing when the run begins won't load, and the run goes on with its duplicates.
A tape has *gone away* if its image could be opened when the run began, but can't be at loading. Then the
run names it and stops, and none of its copies fails. **A network mount that drops while a tape is in a
drive can look like a read error, and have good files called lost.** If many are lost that way, check the
mount and run again.

A tape is *denied* if you may not read its image, or the image is a link that leads out of tapes/. If
denied tapes that aren't away have a copy of any listed file, the run doesn't start, and names them all:

    recall: demo/archive/tapes/CEL01: access is denied

The output folder has to be able to hold every shot. One that it can't hold, such as a shot with both
`sky` and `Sky` on a disk that ignores case, stops the run with a message that names the file.

## What is proved

The proofs cover what the program decides, and which steps it takes as a result. `stet prove` checks them.

- *Space.* A shot is begun only with the full size of each of its files reserved, and the reservations
  never exceed the space. A file is read onto the staging disk only if it has space reserved, and keeps
  that until the read fails or the file is to be removed.
- *Shared files.* A staged file is removed only if no begun shot needs it, unless the run stops early. A
  shot stays begun until it's delivered, or is given up because one of its files is lost or in the vault.
- *Lost files.* A file is called lost only after each of its cataloged copies has failed, and a copy fails
  only if a drive found a fault in reading that copy or in loading its tape. After a failed read, another
  copy is chosen unless the file is lost or in the vault. A tape that won't load isn't tried again.
- *Away tapes.* An away tape is never loaded, none of its copies fails, and a file with a copy on it is
  never called lost. A file is said to be in the vault only if it has an away copy and all its others
  have failed. A shot that's known to need such a file when its turn comes takes no space, and doesn't
  wait for any.
- *Worn tapes.* A tape is called worn just when drives have reported failed reads of at least N of its
  copies in this run. Without `--worn-after`, none is. A file is read from a worn tape only if each of
  its copies on tapes that aren't worn has failed, is away or is known not to load. The same goes for its
  copies on tapes with at most half as many failed reads, as they stand when the read is ordered. Setting
  a tape aside gives up no file, and the copies that are passed over don't fail.
- *Tapes to fetch.* The chosen tapes are away and have a copy of every awaited file, and none of them
  could be left out.
- *Denied, busy and vanished tapes.* No copy fails because its tape was denied or busy, and a failed load
  fails copies only if the tape was noted as bad when the run began. A run that's refused for its tapes
  changes no file or folder.
- *Whole shots.* A shot is handed off only when all its files are staged, and counts as delivered just
  when that has finished, even in a run that's stopping. A folder gets a shot's name, or counts as
  already delivered, only if every file on the shot's list is cataloged and has passed a check in that
  folder. Checking a shot that's already there never ends the run because access is denied.
- *Drives.* No two drives are given the same tape. A tape enters or leaves a drive only by the arm, and
  counts as back on the shelf only once it's unloaded.
- *Tape order.* A drive reads the nearest wanted file at or after the place where its last read began,
  so it may back up to repeat that read. Only when there's none does it go back, to the first wanted file
  on the tape. It keeps its tape while any file is waiting to be read from it.

## What is checked on every run

- Each copy's SHA-256 is checked as it's read. A shot is read back and checked again, and synced,
  before its folder gets the shot's name.
- A read, a failed load or a hand-off is recorded only if it was ordered. A hand-off is recorded before
  the staging disk's next job is chosen, and a shot that's begun isn't begun again. The proofs rely on
  these checks, and the run would end if one failed.

## What is only tested

`stet test --scripts` runs the tests. They alone cover reading the options and the CSV files, what a step
really does to a tape or a disk, and carrying the results into the report. They also cover these parts of
the subjects above:

- *Space.* A drive writes no more than the file's size, a failed read leaves nothing behind, and a
  removal is finished before its space is used again.
- *Shared files.* The staging disk is emptied after an early stop.
- *Lost files.* A drive reads the right bytes, and tells a fault from a full disk or a Ctrl-C.
- *Away tapes.* A file is found to be in the vault as early as possible.
- *Worn tapes.* A drive reports every failed read. Two equally bad tapes are seldom swapped, and swaps
  stay few once a worn tape's shots turn to its duplicates.
- *Tapes to fetch.* The right files are awaited, a choice of tapes is always reached, and the preferred
  tapes are listed in order with the right counts. If they're sound, the next run delivers every shot that
  was waiting. A run that stops early names no tape to fetch.
- *Denied, busy and vanished tapes.* The right tapes are noted as bad, the right runs are refused, and a
  tape that's busy, denied or gone during a run stops it.
- *Whole shots.* The check of a file's size and SHA-256 is right, and a shot that can't be checked is
  blocked.
- *Drives.* The arm serves one drive at a time.
- *Tape order.* A drive lets the staging disk finish handing off and removing files before it goes back
  or swaps tapes.

These rules about a whole run are only tested too:

- Every shot that can be restored is delivered, each of the others is listed with all that holds it
  back, and the run ends. So a waiting shot never keeps another from being delivered, and nor does a
  worn tape. That's tried on random archives, damage, away tapes and orders of events. If a shot's name
  is taken, the files that its folder already has aren't checked on tape (see NOTES.md).
- The real tasks keep within the space, share the arm and read in tape order, on random archives and a
  simulated disk.
- Both orders of shots deliver all that can be. Drawn jobs of scenes take no more loads than a run for each
  scene would, plus one for each drive if there are several.
- A kill, a power cut or a failing disk leaves no shot half delivered, and the next run finishes.

## The code

In src/, `scheduler` holds a run's state and makes every decision, with a part in src/scheduler/ for each
of its jobs. It uses `ledger` for space, `spares` for the staged files that no begun shot needs, `lineup`
for the order of shots, `dispatcher` for the drives, `copies` for duplicates, `wear` for worn tapes and
`risk` for how far a tape is trusted. It starts from a `setup`, on which `rehearsal` first tries both orders.

`shelf` checks the tapes before a run. `worker` has the tasks that carry out the decisions, on the
`library`, the `staging` disk and the `outbox`. `report` writes the result, and `fetch` chooses the tapes
to bring from the vault.

A module's tests are beside it. Those in src/runs/ run the whole command on a simulated machine, and the
scripts in test/ run the built program. NOTES.md has the rules that a change has to keep.
