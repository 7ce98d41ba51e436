#!/usr/bin/env python3
"""Runs the built program, $PROGRAM, on a large tape that's shedding, with and without --worn-after.

A third of its copies are damaged, and one file in thirty is sound but has no duplicate.
Set FILES=150000 for the largest that has been tried.
"""
import hashlib
import os
import shutil
import subprocess
import time
from pathlib import Path

FILES = int(os.environ.get("FILES", 3000))
FILES_PER_SHOT = 30
SIZE = 8


def contents(file):
    return file.to_bytes(SIZE, "big")


tapes = {"OLD": range(FILES), "DUP": [file for file in range(FILES) if file % 30 != 1]}
damaged = range(0, FILES, 3)
shots = FILES // FILES_PER_SHOT

Path("archive/tapes").mkdir(parents=True)
rows = ["file,size,sha256,tape,offset"]
for label, files in tapes.items():
    image = bytearray()
    for file in files:
        rows.append(f"f{file},{SIZE},{hashlib.sha256(contents(file)).hexdigest()},{label},{len(image)}")
        image += b"?" * SIZE if label == "OLD" and file in damaged else contents(file)
    Path("archive/tapes", label).write_bytes(image)
Path("archive/catalog.csv").write_text("\n".join(rows))
Path("shots.csv").write_text(
    "shot,file\n" + "".join(f"c{file // FILES_PER_SHOT},f{file}\n" for file in range(FILES))
)


def check(options, worn, failed):
    start = time.monotonic()
    arguments = f"archive shots.csv --staging disk --out out {options}".split()
    run = subprocess.run([os.environ["PROGRAM"], *arguments], capture_output=True, text=True)
    print(f"{options}: {time.monotonic() - start:.1f} s")
    assert run.returncode == 0, run.stderr[-1000:]
    assert run.stdout.splitlines() == [
        *(f"delivered c{shot}" for shot in range(shots)),
        *worn,
        f"{shots:,} of {shots:,} shots delivered, 2 tape loads, {failed:,} failed copies",
    ]
    for file in range(FILES):
        assert Path(f"out/c{file // FILES_PER_SHOT}/f{file}").read_bytes() == contents(file)
    shutil.rmtree("out")


check("--space 1GB", [], len(damaged))

# When the tape is found to be worn, either every shot is begun, or only a few are.
for space in ["1GB", "1KB"]:
    check(f"--space {space} --worn-after 5", ["worn OLD"], 5)
