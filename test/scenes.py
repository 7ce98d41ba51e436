#!/usr/bin/env python3
"""Counts the loads that the built program, $PROGRAM, takes for shots that share large backgrounds.

Set SHOTS=6000 for the largest that has been tried.
"""
import os
import random

from harness import Archive, recall, tape_loads, write_shots

SHOTS = int(os.environ.get("SHOTS", 600))
SCENES = SHOTS // 30
rng = random.Random(1)


def write_job(background_of, tapes_of, drawing_size=500, shuffled=False):
    """Each shot has a 200 KB background, and a drawing on each tape that `tapes_of` lists for it."""
    archive, archived, lists = Archive(), set(), []
    for shot in range(SHOTS):
        files = [(f"bg{background_of(shot)}", 200_000, "BG")]
        files += [(f"d{shot}-{n}", drawing_size, tape) for n, tape in enumerate(tapes_of(shot))]
        lists.append([(f"c{shot}", file) for file, _, _ in files])
        for file, size, tape in files:
            if file not in archived:
                archived.add(file)
                archive.add(tape, file, rng.randbytes(size))
    if shuffled:
        rng.shuffle(lists)

    archive.write()
    write_shots(row for rows in lists for row in rows)


def check(name, options, most_loads):
    totals = recall(name, f"--speedup 10000 {options}")[-1]
    assert tape_loads(totals) <= most_loads, totals


# Running it a scene at a time takes 9 loads for each.
for shuffled, drives in [(False, 4), (True, 2)]:
    write_job(lambda shot: shot // 30, lambda _: [f"CEL{rng.randrange(8)}" for _ in range(8)], 500, shuffled)
    check("scenes", f"--space 500KB --drives {drives}", 9 * SCENES)

write_job(lambda shot: shot % 2, lambda _: ["CEL"], 750)
check("dialogue", "--space 300KB --drives 1", 10)

# In these, the backgrounds recur throughout, so it's best to read them again and load each tape once.
write_job(lambda _: rng.randrange(SCENES), lambda shot: [f"EP{shot // 60}"] * 2)
check("episodes", "--space 500KB --drives 2", 1 + SHOTS // 60)

write_job(lambda _: rng.randrange(SCENES), lambda shot: [f"{team}{shot // 200}" for team in ["KEY", "FX"]])
check("departments", "--space 500KB --drives 4", 1 + 2 * SHOTS // 200)
