#!/usr/bin/env python3
"""Runs the built program, $PROGRAM, on a large archive that's all in the vault, and checks its report.

Each file is on up to three tapes. Set TAPES=50000 FILES=1000000 for the largest that has been tried.
"""
import os
import random
from collections import Counter, defaultdict

from harness import Archive, recall, write_shots

TAPES = int(os.environ.get("TAPES", 2000))
FILES = int(os.environ.get("FILES", 50_000))
FILES_PER_SHOT = 20
rng = random.Random(1)

# One tape has a file of every shot, so that its line has commas.
tapes_of = [[f"T{n}" for n in rng.sample(range(TAPES), 3)] for _ in range(FILES)]
for file in range(0, FILES, FILES_PER_SHOT):
    tapes_of[file] = ["ART"]

archive, expected, files_on = Archive(), [], defaultdict(list)
for file, tapes in enumerate(tapes_of):
    if file % FILES_PER_SHOT == 0:
        expected.append(f"waiting c{file // FILES_PER_SHOT}")
    expected.append(f"  in the vault: f{file}")
    for tape in tapes:
        offset = archive.add(tape, f"f{file}", b".")
        expected.append(f"    {tape} at {offset}: away")
        files_on[tape].append(file)

archive.write(away=files_on.keys())
write_shots((f"c{file // FILES_PER_SHOT}", f"f{file}") for file in range(FILES))
lines = recall(f"{len(files_on)} tapes", "--space 100", exit_code=4)
fetched = [line.split()[1].rstrip(":") for line in lines if line.startswith("fetch ")]
print(f"{len(fetched)} of {len(files_on)} tapes to fetch")

# The tapes have every file, and each has one that no other does.
holders = Counter(file for tape in fetched for file in files_on[tape])
assert len(holders) == FILES
assert all(any(holders[file] == 1 for file in files_on[tape]) for tape in fetched)


def counted(count, noun):
    return f"{count:,} {noun}{'' if count == 1 else 's'}"


for tape in fetched:
    shots = {file // FILES_PER_SHOT for file in files_on[tape]}
    expected.append(
        f"fetch {tape}: {counted(len(files_on[tape]), 'file')} for {counted(len(shots), 'shot')}"
    )
total = len(files_on["ART"])
expected.append(f"0 of {total:,} shots delivered, {total:,} waiting, 0 tape loads, 0 failed copies")
assert lines == expected
