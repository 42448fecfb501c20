#!/usr/bin/env python3
"""Corrects full-size frames and long bursts, and checks the result and the memory that it takes."""
import random
import resource
from pathlib import Path

from reference import Model, stack

SATURATION = 62_000
PERIOD = 10_007  # This is prime, so a band of a set that's out of place has other samples.
rng = random.Random(1)


def make(folder, width, height, exposures, lights, set_size, drift):
    folder.mkdir()
    groups = [("flat", "3", set_size), ("dark", "3", set_size)]
    for exposure in exposures:
        groups += [("light", exposure, lights), ("dark", exposure, set_size)]
    lines = ["file,exposure,dx,dy,kind"]
    for kind, exposure, frames in groups:
        for _ in range(frames):
            name, area = f"{len(lines)}.pgm", width * height
            samples = (rng.randbytes(2 * PERIOD) * (area // PERIOD + 1))[: 2 * area]
            (folder / name).write_bytes(f"P5 {width} {height} 65535\n".encode() + samples)
            dx, dy = (rng.randint(-most, most) if kind == "light" else "" for most in drift)
            lines.append(f"{name},{exposure},{dx},{dy},{kind}")
    (folder / "frames.csv").write_text("\n".join(lines))


def check(name, width, height, exposures, lights, set_size, drift, **options):
    make(Path(name), width, height, exposures, lights, set_size, drift)
    stack(name, "out.fits", saturation=SATURATION, **options)
    count = 100_000 // (lights * set_size) + 100
    places = [(rng.randrange(width), rng.randrange(height)) for _ in range(count)]
    places += [(x, y) for y in [0, height - 1] for x in [*range(40), *range(width - 40, width)]]
    Model(name, SATURATION, period=min(PERIOD, width * height), **options).check("out.fits", places)


# The memory depends on the frames' size and the number of exposures, so bursts can be short.
check("full-size", 6000, 4000, [f"1/{4**n}" for n in range(7)], 3, 3, (300, 300))
assert resource.getrusage(resource.RUSAGE_CHILDREN).ru_maxrss * 1024 < 10**9

check("long-sets", 101, 50, ["4", "1/1000000"], 100, 40, (60, 30), trim=5, min_frames=30)
