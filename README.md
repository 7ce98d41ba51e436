# recall

Restores the drawings and backgrounds of chosen animated shots from archive tapes, through a staging
disk that's too small to hold them all. It directs a simulated library whose drives work at the same
time and share one loading arm. It restores together the shots that share tapes, reads in tape
order, turns to duplicates after errors, and hands off each shot as soon as it's whole.

## Running it

    stet build
    tmp/main demo/archive demo/shots.csv --staging tmp/disk --space 100 --out tmp/shots

Three copies in the demo are damaged, and a duplicate makes up for one. Progress goes to standard
error, and this report to standard output:

    delivered ep1-c01
    delivered ep1-c02
    blocked ep1-c03
      lost: c03/ren.txt
        CEL02 at 0: wrong checksum
        DUP01 at 32: the tape ends too soon
    delivered ep1-c04
    3 of 4 shots delivered, 4 tape loads, 3 failed copies

| Argument | What it is |
|-|-|
| `ARCHIVE/catalog.csv` | A row for each copy of a file, with the columns `file,size,sha256,tape,offset` |
| `ARCHIVE/tapes/LABEL` | A tape's image. A copy is the `size` bytes at its `offset` |
| `SHOTS` | A CSV file with a row for each file of each chosen shot, and the columns `shot,file` |
| `--staging FOLDER` | A folder on the staging disk |
| `--space SIZE` | How much may be staged at once, such as `100` (bytes), `500MB` or `2GiB` |
| `--out FOLDER` | Each shot becomes a folder here, with its own copy of any shared file |
| `--drives N` | How many drives the library has (4) |
| `--speedup N` | How many times faster than real hardware it runs (1000) |

It exits with 0 if every shot is delivered, 1 if some are blocked, 2 if it couldn't start, and 3 if a
disk failed or the report couldn't be written. After that, a Ctrl-C or a crash, run it again: shots
that are already delivered are checked and skipped.

## How sure it is

**Proved**
- In the staging disk's accounts, every file of a begun shot has its full size reserved for as long
  as that shot is begun, and the reservations never exceed the space. A shot is refused space only if
  it doesn't fit. That the files on the disk follow those accounts is only tested.
- A file can be listed as lost only with a failure on record for each of its cataloged copies. The
  worker reports a failed read or load only if the drive found a fault. That the drive tells a fault
  from a full disk or a Ctrl-C, and that the failure is put down to the right copy, is only tested.
- No two drives are assigned the same tape, and none is told to give up a tape that has reads queued.

**Checked on every run**
- Each copy's SHA-256 is checked as it's read. A shot is read back and checked again, and synced,
  before its folder gets the shot's name.
- A file's space is given back only after a check that no begun shot needs it. The first proof relies
  on this check.

**Only tested**
- Every shot that can be restored is delivered, each of the others is listed with all that blocks it,
  and the run ends. That's tried on random archives, damage and orders of events.
- Reads are in tape order, the arm serves one drive at a time, and swaps are few. The order of shots
  is a heuristic, and doesn't promise the fewest.
- A kill, a power cut or a failing disk leaves no shot half delivered, and the next run finishes.
- Reading the two CSV files, and writing the report.

## The code

In src/, `scheduler` makes every decision, with `ledger` for space, `lineup` for the order of shots,
`dispatcher` for the drives and `copies` for duplicates. `worker` has the tasks that carry them out,
on the `library`, the `staging` disk and the `outbox`.
