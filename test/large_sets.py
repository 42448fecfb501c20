#!/usr/bin/env python3
"""Corrects full-size frames and long bursts, and checks the result and the memory that it takes."""
import random
import resource

from large_runs import check, make

PERIOD = 10_007  # This is prime, so a band of a set that's out of place has other samples.
rng = random.Random(1)


def periodic_frames(area, exposures, lights, set_size):
    """Flats, and a burst of each exposure, all with their own darks."""
    groups = [("flat", "3", set_size), ("dark", "3", set_size)]
    for exposure in exposures:
        groups += [("light", exposure, lights), ("dark", exposure, set_size)]
    for kind, exposure, frames in groups:
        for _ in range(frames):
            yield kind, exposure, (rng.randbytes(2 * PERIOD) * (area // PERIOD + 1))[: 2 * area]


def case(name, width, height, exposures, lights, set_size, drift, **options):
    area = width * height
    make(name, width, height, periodic_frames(area, exposures, lights, set_size), drift, rng)
    count = 100_000 // (lights * set_size) + 100
    places = [(rng.randrange(width), rng.randrange(height)) for _ in range(count)]
    places += [(x, y) for y in [0, height - 1] for x in [*range(40), *range(width - 40, width)]]
    check(name, places, period=min(PERIOD, area), saturation=62_000, **options)


# The memory depends on the frames' size and the number of exposures, so bursts can be short.
case("full-size", 6000, 4000, [f"1/{4**n}" for n in range(7)], 3, 3, (300, 300))
assert resource.getrusage(resource.RUSAGE_CHILDREN).ru_maxrss * 1024 < 10**9

case("long-sets", 101, 50, ["4", "1/1000000"], 100, 40, (60, 30), trim=5, min_frames=30)
