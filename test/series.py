#!/usr/bin/env python3
"""Recalls a made-up series with the built program, $PROGRAM, and checks every byte and report line.

Each episode has two tapes of drawings, and shares backgrounds with the others. Every tape has a
duplicate, one tape is missing, and one copy in a hundred is damaged.
Set EPISODES=26 for a whole series.
"""
import os
import random
from pathlib import Path

from harness import Archive, recall, tape_loads, write_shots

EPISODES = int(os.environ.get("EPISODES", 4))
SHOTS_PER_EPISODE = 300
SPACE = int(os.environ.get("SPACE", 600_000))  # about twenty shots
MISSING_TAPE = "EP01-0"
rng = random.Random(1)


def contents(path):
    own = random.Random(path)
    return own.randbytes(own.randrange(20_000 if path.startswith("bg/") else 2000))


def plan_series():
    tapes = {f"BG{n}": [f"bg/{n}-{i}.tga" for i in range(100)] for n in range(2)}
    backgrounds = tapes["BG0"] + tapes["BG1"]
    shots = {}
    for episode in range(EPISODES):
        for cut in range(SHOTS_PER_EPISODE):
            name = f"ep{episode:02}-c{cut:03}"
            cels = [f"cels/{name}-{n}.tga" for n in range(rng.randrange(1, 40))]
            for cel in cels:
                tapes.setdefault(f"EP{episode:02}-{rng.randrange(2)}", []).append(cel)
            shots[name] = cels + [rng.choice(backgrounds)]
    tapes |= {f"DUP-{label}": paths for label, paths in tapes.items()}
    return tapes, dict(rng.sample(list(shots.items()), len(shots)))


def write_archive(tapes):
    """Returns the files that have a good copy."""
    archive, readable = Archive(), set()
    for label, paths in tapes.items():
        for path in paths:
            data = contents(path)
            stored = bytearray(data)
            if data and rng.random() < 0.01:
                stored[-1] ^= 1
            elif label != MISSING_TAPE:
                readable.add(path)
            archive.add(label, path, data, stored)
    archive.write(missing={MISSING_TAPE})
    return readable


tapes, shots = plan_series()
readable = write_archive(tapes)
write_shots((name, path) for name, paths in shots.items() for path in paths)
*lines, totals = recall(f"{len(tapes)} tapes", f"--space {SPACE}", exit_code=1)

expected, delivered = [], []
for name, paths in shots.items():
    lost = [f"  lost: {path}" for path in paths if path not in readable]
    expected += [f"blocked {name}", *lost] if lost else [f"delivered {name}"]
    if not lost:
        delivered.append(name)
        assert all(Path("out", name, path).read_bytes() == contents(path) for path in paths), name

assert [line for line in lines if not line.startswith("    ")] == expected
assert sorted(os.listdir("out")) == sorted(delivered)
assert os.listdir("disk/.recall-staging") == []

# Taking the shots in the list's order would need hundreds of loads.
assert tape_loads(totals) <= 4 * len(tapes), totals
