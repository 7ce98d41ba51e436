#!/usr/bin/env python3
"""Counts the loads that the built program, $PROGRAM, takes for shots that share large backgrounds.

Set SHOTS=6000 for the largest that has been tried.
"""
import hashlib
import os
import random
import re
import shutil
import subprocess
import time
from collections import defaultdict
from pathlib import Path

SHOTS = int(os.environ.get("SHOTS", 600))
SCENES = SHOTS // 30
rng = random.Random(1)


def write_job(background_of, tapes_of, drawing_size=500, shuffled=False):
    """Each shot has a 200 KB background, and a drawing on each tape that `tapes_of` lists for it."""
    images, rows, lists = defaultdict(bytearray), {}, []
    for shot in range(SHOTS):
        files = [(f"bg{background_of(shot)}", 200_000, "BG")]
        files += [(f"d{shot}-{n}", drawing_size, tape) for n, tape in enumerate(tapes_of(shot))]
        lists.append("".join(f"c{shot},{file}\n" for file, _, _ in files))
        for file, size, tape in files:
            if file not in rows:
                data = rng.randbytes(size)
                rows[file] = f"{file},{size},{hashlib.sha256(data).hexdigest()},{tape},{len(images[tape])}"
                images[tape] += data
    if shuffled:
        rng.shuffle(lists)

    shutil.rmtree("archive", ignore_errors=True)
    Path("archive/tapes").mkdir(parents=True)
    for tape, image in images.items():
        Path("archive/tapes", tape).write_bytes(image)
    Path("archive/catalog.csv").write_text("\n".join(["file,size,sha256,tape,offset", *rows.values()]))
    Path("shots.csv").write_text("".join(["shot,file\n", *lists]))


def check(name, options, most_loads):
    start = time.monotonic()
    arguments = f"archive shots.csv --staging disk --out out --speedup 10000 {options}".split()
    run = subprocess.run([os.environ["PROGRAM"], *arguments], capture_output=True, text=True)
    assert run.returncode == 0, run.stderr[-1000:]
    totals = run.stdout.splitlines()[-1]
    print(f"{name}, {options}: {totals}, in {time.monotonic() - start:.1f} s")
    assert int(re.search(r"([\d,]+) tape loads", totals)[1].replace(",", "")) <= most_loads, totals
    shutil.rmtree("out")


# Running it a scene at a time takes 9 loads for each.
for shuffled, drives in [(False, 4), (True, 2)]:
    write_job(lambda shot: shot // 30, lambda _: [f"CEL{rng.randrange(8)}" for _ in range(8)], 500, shuffled)
    check("scenes", f"--space 500KB --drives {drives}", 9 * SCENES)

write_job(lambda shot: shot % 2, lambda _: ["CEL"], 750)
check("dialogue", "--space 300KB --drives 1", 10)

# In these, the backgrounds recur throughout, so it's best to read them again and load each tape once.
write_job(lambda _: rng.randrange(SCENES), lambda shot: [f"EP{shot // 60}"] * 2)
check("episodes", "--space 500KB --drives 2", 1 + SHOTS // 60)

write_job(lambda _: rng.randrange(SCENES), lambda shot: [f"{team}{shot // 200}" for team in ["KEY", "FX"]])
check("departments", "--space 500KB --drives 4", 1 + 2 * SHOTS // 200)
