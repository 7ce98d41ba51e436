#!/usr/bin/env python3
"""Runs the built program, $PROGRAM, on a large archive that's all in the vault, and checks its report.

Each file is on up to three tapes. Set TAPES=50000 FILES=1000000 for the largest that has been tried.
"""
import os
import random
import subprocess
import time
from collections import Counter, defaultdict
from pathlib import Path

TAPES = int(os.environ.get("TAPES", 2000))
FILES = int(os.environ.get("FILES", 50_000))
FILES_PER_SHOT = 20
rng = random.Random(1)

# One tape has a file of every shot, so that its line has commas.
tapes_of = [[f"T{n}" for n in rng.sample(range(TAPES), 3)] for _ in range(FILES)]
for file in range(0, FILES, FILES_PER_SHOT):
    tapes_of[file] = ["ART"]

rows, expected, files_on = ["file,size,sha256,tape,offset"], [], defaultdict(list)
for file, tapes in enumerate(tapes_of):
    if file % FILES_PER_SHOT == 0:
        expected.append(f"waiting c{file // FILES_PER_SHOT}")
    expected.append(f"  in the vault: f{file}")
    for tape in tapes:
        rows.append(f"f{file},1,{'0' * 64},{tape},{len(files_on[tape])}")
        expected.append(f"    {tape} at {len(files_on[tape])}: away")
        files_on[tape].append(file)

Path("archive/tapes").mkdir(parents=True)
Path("archive/catalog.csv").write_text("\n".join(rows))
Path("archive/vault.csv").write_text("\n".join(["tape", *files_on]))
Path("shots.csv").write_text(
    "shot,file\n" + "".join(f"c{file // FILES_PER_SHOT},f{file}\n" for file in range(FILES))
)

start = time.monotonic()
arguments = "archive shots.csv --staging disk --space 100 --out out".split()
run = subprocess.run([os.environ["PROGRAM"], *arguments], capture_output=True, text=True)
assert run.returncode == 4, run.stderr[-1000:]
lines = run.stdout.splitlines()
fetched = [line.split()[1].rstrip(":") for line in lines if line.startswith("fetch ")]
print(f"{len(fetched)} of {len(files_on)} tapes to fetch, in {time.monotonic() - start:.1f} s")

# The tapes have every file, and each has one that no other does.
holders = Counter(file for tape in fetched for file in files_on[tape])
assert len(holders) == FILES
assert all(any(holders[file] == 1 for file in files_on[tape]) for tape in fetched)


def counted(count, noun):
    return f"{count:,} {noun}{'' if count == 1 else 's'}"


for tape in fetched:
    shots = {file // FILES_PER_SHOT for file in files_on[tape]}
    expected.append(
        f"fetch {tape}: {counted(len(files_on[tape]), 'file')} for {counted(len(shots), 'shot')}"
    )
total = len(files_on["ART"])
expected.append(f"0 of {total:,} shots delivered, {total:,} waiting, 0 tape loads, 0 failed copies")
assert lines == expected
