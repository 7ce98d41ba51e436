"""What the Python scripts share: writing a job in the working folder, and running $PROGRAM on it."""
import hashlib
import os
import re
import shutil
import subprocess
import time
from collections import defaultdict
from pathlib import Path


class Archive:
    """Tapes that are filled a copy at a time, and their catalog."""

    def __init__(self):
        self.images = defaultdict(bytearray)
        self.rows = []

    def add(self, tape, file, data, stored=None):
        """Puts a copy at the tape's end, and returns its offset. `stored` is a damaged copy's bytes."""
        offset = len(self.images[tape])
        self.rows.append(f"{file},{len(data)},{hashlib.sha256(data).hexdigest()},{tape},{offset}")
        self.images[tape] += data if stored is None else stored
        return offset

    def write(self, missing=(), away=()):
        """Replaces archive/. A tape that's missing or away has no image there."""
        shutil.rmtree("archive", ignore_errors=True)
        Path("archive/tapes").mkdir(parents=True)
        for tape, image in self.images.items():
            if tape not in missing and tape not in away:
                Path("archive/tapes", tape).write_bytes(image)
        write_csv("archive/catalog.csv", "file,size,sha256,tape,offset", self.rows)
        if away:
            write_csv("archive/vault.csv", "tape", away)


def write_csv(path, header, rows):
    Path(path).write_text("\n".join([header, *rows]))


def write_shots(pairs):
    """Takes a (shot, file) pair for each row."""
    write_csv("shots.csv", "shot,file", (f"{shot},{file}" for shot, file in pairs))


def recall(name, options, exit_code=0):
    """Restores the shots to a new out/, prints how long that took, and returns the report's lines."""
    shutil.rmtree("out", ignore_errors=True)
    arguments = f"archive shots.csv --staging disk --out out {options}".split()
    start = time.monotonic()
    run = subprocess.run([os.environ["PROGRAM"], *arguments], capture_output=True, text=True)
    assert run.returncode == exit_code, run.stderr[-1000:]
    lines = run.stdout.splitlines()
    print(f"{name}, {options}: {lines[-1]}, in {time.monotonic() - start:.1f} s")
    return lines


def tape_loads(totals):
    """Reads the count from a report's last line."""
    return int(re.search(r"([\d,]+) tape loads", totals)[1].replace(",", ""))
