# Reviews

## 2027-01-08, at 21a2328

### Bug: `--worn-after` can move the reads onto the shedding tape

**Input.** 600 shots have one file each. Tape A is shedding, and every other copy on it is damaged. Tape B
has all the files, and only two are damaged. In an empty folder:

```python
import hashlib, os
os.makedirs("a/tapes")
rows = ["file,size,sha256,tape,offset"]
for tape, count, damaged in [("A", 599, range(0, 600, 2)), ("B", 600, [11, 13])]:
    with open(f"a/tapes/{tape}", "wb") as image:
        for n in range(count):
            data = b"%8d" % n
            rows.append(f"f{n},8,{hashlib.sha256(data).hexdigest()},{tape},{8 * n}")
            image.write(b"????????" if n in damaged else data)
open("a/catalog.csv", "w").write("\n".join(rows))
open("shots.csv", "w").write("shot,file\n" + "".join(f"c{n},f{n}\n" for n in range(600)))
```

    recall a shots.csv --staging disk --space 1MB --out out --worn-after 2

**Right answer.** All 600 shots, with a handful of failed copies. The option is there because every
further read harms a shedding tape, and the ticket has a worn tape's files come from their duplicates.
Without the option, this job has 2 failed copies, and reads A only twice.

**What it did.** It set B aside, and then A, but went on to read all the remaining files from A, though B
was in a drive and had good copies of them. 293 of the failed reads were on A:

    worn A
    worn B
    600 of 600 shots delivered, 2 tape loads, 295 failed copies

The count is the same with `--space 80`, or with `--drives 1`. With B's rows first in the catalog, it's 4.
On 6,000 files, with 40% of A and 0.5% of B damaged at random, `--worn-after 5` took the failed reads of A
from 9 to 2,248. No shot was lost. Rule 15 in NOTES.md and the claims allow this, since both tapes are worn,
but the option causes the very harm that it was added to prevent.

### For the owner to decide

Each of these follows NOTES.md, and could hurt a user.

1. **Should a run stop if the archive goes away in the middle of it?** I renamed tapes/ during a run, as
   if its mount had dropped. The run went on, called 12 good files `lost` ("the tape won't load (no such
   file or folder)") and exited with 1. Before a run, the same state is refused so that it won't look lost.
2. **Should a worn tape be read to its end when its duplicate is in the vault?** This is open in NOTES.md.
   With half of a tape's 600 copies damaged and a sound duplicate away, `--worn-after 2` still went through
   300 failed reads, and the duplicate had to be fetched anyway.
3. **Should a worn tape be read just for shots that can't be delivered?** This is open too. With no
   duplicate, and every shot blocked by an uncataloged file, that tape had 300 failed reads for no shot.
4. **May the option have a worn tape loaded more often?** One tape had the backgrounds of 600 shots, a
   tenth of them with no duplicate, and the drawings were on 12 others. With 2 drives and space for 20
   shots, `--worn-after 5` cut its failed reads from 299 to 5, but raised its loads from 2 to 7.

### Tried, with no bug found

- 12,000 random runs of the built program against a separate model, comparing the shots' outcomes, the
  `worn` and `fetch` lines, the exit code and the delivered bytes. They mixed damaged, short, missing,
  away and worn tapes, empty files, taken names, tight space and 1 to 5 drives.
- Odd CSV (byte-order mark, line endings, quotes, ragged rows, a repeated header, Shift JIS), Japanese and
  255-byte names, a path 300 folders deep, and the edges of the numeric options.
- A tape that's a pipe, a folder or a link, a linked archive, the staging and output folders inside each
  other, a piped shot list, and a full standard output or error.
- Ctrl-C, a kill, and the staging or output folder removed during a run, each followed by another run.
- 160,000 files in up to 16,000 shots or on 1,000 tapes (11 to 43 s), and one 4.4 GB file (13 s). With
  files scattered over 3 to 30 sound tapes, it took fewer loads than plain batching would.

Not tried: busy tapes, file permissions (I ran as root), and a real power cut or full disk.
