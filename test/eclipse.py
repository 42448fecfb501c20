#!/usr/bin/env python3
"""Stacks the demo's eclipse, and compares it with a plain sort and with the true scene."""
import math
import random
import statistics
import sys
from pathlib import Path

sys.path.append(str(Path(__file__).resolve().parent.parent / "demo"))
import make_eclipse as demo
from program import stack
from reference import Model, check_preview, read_output

demo.make(Path("eclipse"))
levels = {"saturation": demo.SATURATION, "black": demo.BLACK}
places = [(x, y) for y in range(demo.HEIGHT) for x in range(demo.WIDTH)]

summary = stack("eclipse", "corona.fits", **levels)
assert summary.endswith("marked: 0 pixels\n")
Model("eclipse", **levels).check("corona.fits", places)
stack("eclipse", "strict.fits", **levels, trim=2, min_frames=4)
Model("eclipse", **levels, trim=2, min_frames=4).check("strict.fits", places)

heading, *lines = Path("eclipse/frames.csv").read_text().splitlines()
random.Random(1).shuffle(lines)
Path("eclipse/frames.csv").write_text("\n".join([heading, *lines]))
assert stack("eclipse", "shuffled.fits", **levels, preview="look.pgm") == summary
assert Path("shuffled.fits").read_bytes() == Path("corona.fits").read_bytes()
check_preview("look.pgm", "corona.fits", places)


def errors(path):
    """Each pixel's true value and its error, where the drift leaves all the frames in play."""
    picture, _ = read_output(path)
    scale = float(picture.header["BSCALE"]) / float(picture.header["EXPTIME"])
    edge = demo.MAX_DRIFT
    return [
        (demo.light(x, y), picture.at(x, y) * scale - demo.light(x, y))
        for x, y in places
        if edge <= x < demo.WIDTH - edge and edge <= y < demo.HEIGHT - edge
    ]


def specks(found):
    """Counts the errors that noise can't explain."""
    return sum(abs(error) > 5 + 2 * math.sqrt(truth) + truth / 10 for truth, error in found)


trimmed = errors("corona.fits")
stack("eclipse", "untrimmed.fits", **levels, trim=0)
assert specks(errors("untrimmed.fits")) > 100
assert specks(trimmed) == 0

# The faintest light is weaker than a frame's noise, and still comes out right on average.
faint = [error for truth, error in trimmed if truth < 2]
assert len(faint) > 1000 and abs(sum(faint) / len(faint)) < 0.03


def scatter(found, low, high):
    """The typical error of the pixels whose true values are in this range."""
    return math.sqrt(statistics.fmean(error**2 for truth, error in found if low <= truth < high))


# Darks and flats take out a fixed pattern and dust.
demo.make(Path("flawed"), is_flawed=True)
stack("flawed", "corrected.fits", **levels)
Model("flawed", **levels).check("corrected.fits", places[::13])
flawed_list = Path("flawed/frames.csv")
flawed_list.write_text("\n".join(flawed_list.read_text().splitlines()[: 1 + len(lines)]))
stack("flawed", "uncorrected.fits", **levels)
corrected, uncorrected = errors("corrected.fits"), errors("uncorrected.fits")
for low, high in [(0, 2), (2, 50)]:
    print([round(scatter(found, low, high), 2) for found in [trimmed, corrected, uncorrected]])
    assert scatter(corrected, low, high) < 1.2 * scatter(trimmed, low, high)
    assert scatter(uncorrected, low, high) > 1.5 * scatter(trimmed, low, high)
