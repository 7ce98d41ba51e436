#!/usr/bin/env python3
"""Runs the built program, $PROGRAM, on a large tape that's shedding, with and without --worn-after.

A third of its copies are damaged, and one file in thirty is sound but has no duplicate.
Set FILES=150000 for the largest that has been tried.
"""
import os
from pathlib import Path

from harness import Archive, recall, write_shots

FILES = int(os.environ.get("FILES", 3000))
FILES_PER_SHOT = 30
SIZE = 8


def contents(file):
    return file.to_bytes(SIZE, "big")


tapes = {"OLD": range(FILES), "DUP": [file for file in range(FILES) if file % 30 != 1]}
damaged = range(0, FILES, 3)
shots = FILES // FILES_PER_SHOT

archive = Archive()
for label, files in tapes.items():
    for file in files:
        stored = b"?" * SIZE if label == "OLD" and file in damaged else None
        archive.add(label, f"f{file}", contents(file), stored)
archive.write()
write_shots((f"c{file // FILES_PER_SHOT}", f"f{file}") for file in range(FILES))


def check(options, worn, failed):
    assert recall(f"{FILES} files", options) == [
        *(f"delivered c{shot}" for shot in range(shots)),
        *worn,
        f"{shots:,} of {shots:,} shots delivered, 2 tape loads, {failed:,} failed copies",
    ]
    for file in range(FILES):
        assert Path(f"out/c{file // FILES_PER_SHOT}/f{file}").read_bytes() == contents(file)


check("--space 1GB", [], len(damaged))

# When the tape is found to be worn, either every shot is begun, or only a few are.
for space in ["1GB", "1KB"]:
    check(f"--space {space} --worn-after 5", ["worn OLD"], 5)
