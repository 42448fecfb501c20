#!/usr/bin/env python3
"""Stacks full-size frames, a long burst and odd shapes, and checks them against a plain sort."""
import random

from large_runs import check, make

rng = random.Random(1)


def striped_lights(width, height, exposures, frames):
    """A burst's frames have the same samples, but their offsets will differ."""
    for burst, exposure in enumerate(exposures):
        samples = bytearray(rng.randbytes(2 * width * height))

        # A saturated stripe narrows with each burst, so shorter ones are read in separate runs.
        stripe = width // 3 * (len(exposures) - 1 - burst) // len(exposures)
        for y in range(height):
            start = 2 * (y * width + width // 2)
            samples[start : start + 2 * stripe] = b"\xff\xff" * stripe
        yield from [("light", exposure, samples)] * frames


def case(name, width, height, exposures, frames, drift, **options):
    make(name, width, height, striped_lights(width, height, exposures, frames), drift, rng)
    places = [(rng.randrange(width), rng.randrange(height)) for _ in range(500_000 // frames)]
    rows = {0, height // 2, height - 1}
    places += [(x, y) for y in rows for x in range(width) if x < 6000 or x > width - 200]
    check(name, places, saturation=60_000, **options)


case("full-size", 6000, 4000, ["2", "1/4", "1/30", "1/250", "1/2000"], 16, (20, 20), trim=3)
case("long-burst", 101, 50, ["1/100"], 600, (60, 30), trim=30, min_frames=100)
case("one-row", 300_001, 1, ["1", "1/3"], 5, (50_000, 0), black=1000)
case("one-column", 1, 300_001, ["1", "1/3"], 5, (0, 50_000), black=1000)
