# Reviews

The bugs below have been fixed, and the questions settled. README.md and NOTES.md say what holds today.

## 2027-01-08, at 21a2328

### Bug: `--worn-after` can move the reads onto the shedding tape

**Input.** 600 shots have one file each. Tape A is shedding, and every other copy on it is damaged. Tape B
has all the files, and only two are damaged. In an empty folder:

```python
import hashlib, os
os.makedirs("a/tapes")
rows = ["file,size,sha256,tape,offset"]
for tape, count, damaged in [("A", 599, range(0, 600, 2)), ("B", 600, [11, 13])]:
    with open(f"a/tapes/{tape}", "wb") as image:
        for n in range(count):
            data = b"%8d" % n
            rows.append(f"f{n},8,{hashlib.sha256(data).hexdigest()},{tape},{8 * n}")
            image.write(b"????????" if n in damaged else data)
open("a/catalog.csv", "w").write("\n".join(rows))
open("shots.csv", "w").write("shot,file\n" + "".join(f"c{n},f{n}\n" for n in range(600)))
```

    recall a shots.csv --staging disk --space 1MB --out out --worn-after 2

**Right answer.** All 600 shots, with a handful of failed copies. The option is there because every
further read harms a shedding tape, and the ticket has a worn tape's files come from their duplicates.
Without the option, this job has 2 failed copies, and reads A only twice.

**What it did.** It set B aside, and then A, but went on to read all the remaining files from A, though B
was in a drive and had good copies of them. 293 of the failed reads were on A:

    worn A
    worn B
    600 of 600 shots delivered, 2 tape loads, 295 failed copies

The count is the same with `--space 80`, or with `--drives 1`. With B's rows first in the catalog, it's 4.
On 6,000 files, with 40% of A and 0.5% of B damaged at random, `--worn-after 5` took the failed reads of A
from 9 to 2,248. No shot was lost. Rule 15 in NOTES.md and the claims allow this, since both tapes are worn,
but the option causes the very harm that it was added to prevent.

### For the owner to decide

Each of these follows NOTES.md, and could hurt a user.

1. **Should a run stop if the archive goes away in the middle of it?** I renamed tapes/ during a run, as
   if its mount had dropped. The run went on, called 12 good files `lost` ("the tape won't load (no such
   file or folder)") and exited with 1. Before a run, the same state is refused so that it won't look lost.
2. **Should a worn tape be read to its end when its duplicate is in the vault?** This is open in NOTES.md.
   With half of a tape's 600 copies damaged and a sound duplicate away, `--worn-after 2` still went through
   300 failed reads, and the duplicate had to be fetched anyway.
3. **Should a worn tape be read just for shots that can't be delivered?** This is open too. With no
   duplicate, and every shot blocked by an uncataloged file, that tape had 300 failed reads for no shot.
4. **May the option have a worn tape loaded more often?** One tape had the backgrounds of 600 shots, a
   tenth of them with no duplicate, and the drawings were on 12 others. With 2 drives and space for 20
   shots, `--worn-after 5` cut its failed reads from 299 to 5, but raised its loads from 2 to 7.

### Tried, with no bug found

- 12,000 random runs of the built program against a separate model, comparing the shots' outcomes, the
  `worn` and `fetch` lines, the exit code and the delivered bytes. They mixed damaged, short, missing,
  away and worn tapes, empty files, taken names, tight space and 1 to 5 drives.
- Odd CSV (byte-order mark, line endings, quotes, ragged rows, a repeated header, Shift JIS), Japanese and
  255-byte names, a path 300 folders deep, and the edges of the numeric options.
- A tape that's a pipe, a folder or a link, a linked archive, the staging and output folders inside each
  other, a piped shot list, and a full standard output or error.
- Ctrl-C, a kill, and the staging or output folder removed during a run, each followed by another run.
- 160,000 files in up to 16,000 shots or on 1,000 tapes (11 to 43 s), and one 4.4 GB file (13 s). With
  files scattered over 3 to 30 sound tapes, it took fewer loads than plain batching would.

Not tried: busy tapes, file permissions (I ran as root), and a real power cut or full disk.

## 2027-01-08, at e752bdb

A second look at the same code, where the review above didn't look. That review's bug is still open.

### Bug: shots that share a background are split up, at nine times the tape loads

**Input.** 600 shots are listed in story order, in 20 scenes of 30. Each scene has one background, and each
shot has 8 small drawings of its own, scattered over 8 tapes. Nothing is damaged or away. A whole scene is
320 KB, so it fits on the staging disk. In an empty folder:

```python
import hashlib, os, random
os.makedirs("a/tapes")
rng, rows, shots = random.Random(1), ["file,size,sha256,tape,offset"], ["shot,file"]
def archive(file, size, tape):
    data = rng.randbytes(size)
    with open(f"a/tapes/{tape}", "ab") as image:
        rows.append(f"{file},{size},{hashlib.sha256(data).hexdigest()},{tape},{image.tell()}")
        image.write(data)
for scene in range(20):
    archive(f"bg{scene}", 200_000, "BG")
    for shot in range(30 * scene, 30 * scene + 30):
        shots.append(f"c{shot},bg{scene}")
        for n in range(8):
            archive(f"d{shot}-{n}", 500, f"CEL{rng.randrange(8)}")
            shots.append(f"c{shot},d{shot}-{n}")
open("a/catalog.csv", "w").write("\n".join(rows))
open("shots.csv", "w").write("\n".join(shots))
```

    recall a shots.csv --staging disk --space 500KB --out out

**Right answer.** All 600 shots, in at most about 180 loads. The spec is about limiting swaps for shots that
share artwork scattered over many tapes, and README.md says that swaps are few. Running this same program
20 times, on one scene each, takes 180 loads, though each run starts with empty drives. Just filling the disk
with shots in the list's order, a batch at a time, takes 104 in a model of the same 4 drives.

**What it did.** It delivered every shot, but with more loads than shots:

    600 of 600 shots delivered, 978 tape loads, 0 failed copies

The count depends on timing. A second run had 912, and one that was slowed by strace had 675. That one read
each background 22 to 29 times, where NOTES.md says that a shared file "may be read twice". At `--speedup 1`,
978 loads are over 5 hours of the arm's time. More space doesn't close the gap:

| Options | The program's loads | Batches in the list's order |
|-|-|-|
| `--space 500KB` | 978 | 104 |
| `--space 1MB` | 386 | 39 |
| `--space 2MB`, about a third of the job | 170 | 24 |
| `--space 500KB --drives 2` | 1,203 | 142 |

Nine other jobs like it, with 4 to 12 drawings a shot on 8 or 12 tapes, took 4 to 20 times the batches' loads.
So it isn't just that the order "doesn't promise the fewest": it's far worse than the order that it was given.

Two backgrounds that alternate, as in a dialogue, do it too if the disk can't hold both. With one drive and
one tape of drawings, 600 shots took 601 loads, though 133 shots' drawings fitted beside either background.

### For the owner to decide

1. **Should one unreadable shot in the output folder refuse the whole run?** I made a delivered shot's folder
   unreadable, as an artist might, and ran again for another shot. It said `out/c1/f1: access is denied`,
   exited with 2 and restored nothing. NOTES.md has both that trouble with the output folder stops the run,
   and that a shot whose name is taken is just blocked.
2. **Is a tape busy if another program has a write lease on its image,** as a file server may? The run didn't
   stop as for a busy tape. All its drives stood still for 45 s, until the kernel broke the lease, and then it
   finished. A SIGTERM in that time ended it after 30 s, with no report.
3. **Should a tape that leaves for the vault during a run have its files called lost?** I added one to
   vault.csv and removed its image before its turn. Its file was `lost`, with exit code 1, and the next run
   had the shot waiting. Likewise, a read that fails with ESTALE, ENOTCONN or ETIMEDOUT, as when a network
   mount drops, fails the copy. Both go with the first question of the review above.

### Tried, with no bug found

- 1,354 runs with ENOSPC, EIO or a kill injected at one system call after another, each followed by another
  run. No shot was half delivered, and the next run always finished. If the sync after a shot's rename fails,
  the shot is whole but listed as unfinished.
- Fifteen kinds of error in reading a tape. Busy and denied ones stopped the run, and failed no copy.
- Real permissions, with root's override dropped: a tape, tapes/ and the archive, and a read-only output
  folder. Low limits on open files and on a file's size, `nohup`, a suspended run, and `--speedup 1`.
- During a run: a second run, a shot's name being taken, a delivered shot moved away, a tape's image replaced
  and the output folder renamed. Links as a shot's name and as `.recall-partial`.
- Names with wide spaces, joiners and variation selectors. A left-to-right mark is refused.
- A catalog of 3 million rows on 20,000 tapes (6 s, 1.1 GB), 5,000 away tapes, and 500 drives. Two unlikely
  jobs were slow: a file with 45,000 damaged copies (57 s), and 8,000 small shots with one of 30,000 files that
  fills the disk (73 s, against 46 s with room for all).

Not tried: a real power cut or full disk, and a disk that ignores case.
