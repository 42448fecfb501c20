#!/usr/bin/env python3
"""Stacks full-size frames, a long burst and odd shapes, and checks them against a plain sort."""
import filecmp
import random
import resource
import time
from pathlib import Path

from reference import Model, check_preview, stack

SATURATION = 60_000
rng = random.Random(1)


def make(folder, width, height, exposures, frames, drift):
    """A burst's frames have the same samples, but their offsets differ."""
    folder.mkdir()
    lines = ["file,exposure,dx,dy"]
    for burst, exposure in enumerate(exposures):
        samples = bytearray(rng.randbytes(2 * width * height))

        # A saturated stripe narrows with each burst, so shorter ones are read in separate runs.
        stripe = width // 3 * (len(exposures) - 1 - burst) // len(exposures)
        for y in range(height):
            start = 2 * (y * width + width // 2)
            samples[start : start + 2 * stripe] = b"\xff\xff" * stripe
        contents = f"P5 {width} {height} 65535\n".encode() + samples
        for frame in range(frames):
            (folder / f"{burst}-{frame}.pgm").write_bytes(contents)
            dx, dy = (rng.randint(-most, most) for most in drift)
            lines.append(f"{burst}-{frame}.pgm,{exposure},{dx},{dy}")
    (folder / "frames.csv").write_text("\n".join(lines))


def check(name, width, height, exposures, frames, drift, **options):
    make(Path(name), width, height, exposures, frames, drift)

    # Many systems start programs with a limit this low on open files.
    limits = resource.getrlimit(resource.RLIMIT_NOFILE)
    resource.setrlimit(resource.RLIMIT_NOFILE, (256, limits[1]))
    started = time.monotonic()
    stack(name, "out.fits", saturation=SATURATION, **options)
    print(f"{name}: {time.monotonic() - started:.2f} s")
    resource.setrlimit(resource.RLIMIT_NOFILE, limits)

    places = [(rng.randrange(width), rng.randrange(height)) for _ in range(500_000 // frames)]
    rows = {0, height // 2, height - 1}
    places += [(x, y) for y in rows for x in range(width) if x < 6000 or x > width - 200]
    Model(name, SATURATION, **options).check("out.fits", set(places))

    stack(name, "both.fits", saturation=SATURATION, preview="look.pgm", **options)
    assert filecmp.cmp("both.fits", "out.fits", shallow=False)
    check_preview("look.pgm", "both.fits", places)


check("full-size", 6000, 4000, ["2", "1/4", "1/30", "1/250", "1/2000"], 16, (20, 20), trim=3)
check("long-burst", 101, 50, ["1/100"], 600, (60, 30), trim=30, min_frames=100)
check("one-row", 300_001, 1, ["1", "1/3"], 5, (50_000, 0), black=1000)
check("one-column", 1, 300_001, ["1", "1/3"], 5, (0, 50_000), black=1000)
