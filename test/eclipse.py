#!/usr/bin/env python3
"""Stacks the demo's eclipse, and compares it with a plain sort and with the true scene."""
import math
import os
import random
import statistics
import sys
from pathlib import Path

sys.path.append(str(Path(__file__).resolve().parent.parent / "demo"))
import make_eclipse as demo
from program import refusal, stack
from reference import Model, check_preview, read_output

demo.make(Path("eclipse"))
levels = {"saturation": demo.SATURATION, "black": demo.BLACK}
places = [(x, y) for y in range(demo.HEIGHT) for x in range(demo.WIDTH)]

summary = stack("eclipse", "corona.fits", **levels)
assert summary.endswith("marked: 0 pixels\n")
Model("eclipse", **levels).check("corona.fits", places)
stack("eclipse", "strict.fits", **levels, trim=2, min_frames=4)
Model("eclipse", **levels, trim=2, min_frames=4).check("strict.fits", places)

heading, *lines = Path("eclipse/frames.csv").read_text().splitlines()
random.Random(1).shuffle(lines)
Path("eclipse/frames.csv").write_text("\n".join([heading, *lines]))
assert stack("eclipse", "shuffled.fits", **levels, preview="look.pgm") == summary
assert Path("shuffled.fits").read_bytes() == Path("corona.fits").read_bytes()
check_preview("look.pgm", "corona.fits", places)


def errors(path):
    """Each pixel's true value and its error, where the drift leaves all the frames in play."""
    picture, _ = read_output(path)
    scale = float(picture.header["BSCALE"]) / float(picture.header["EXPTIME"])
    edge = demo.MAX_DRIFT
    return [
        (demo.light(x, y), picture.at(x, y) * scale - demo.light(x, y))
        for x, y in places
        if edge <= x < demo.WIDTH - edge and edge <= y < demo.HEIGHT - edge
    ]


def specks(found):
    """Counts the errors that noise can't explain."""
    return sum(abs(error) > 5 + 2 * math.sqrt(truth) + truth / 10 for truth, error in found)


trimmed = errors("corona.fits")
stack("eclipse", "untrimmed.fits", **levels, trim=0)
assert specks(errors("untrimmed.fits")) > 100
assert specks(trimmed) == 0

# The faintest light is weaker than a frame's noise, and still comes out right on average.
faint = [error for truth, error in trimmed if truth < 2]
assert len(faint) > 1000 and abs(sum(faint) / len(faint)) < 0.03


def scatter(found, low, high):
    """The typical error of the pixels whose true values are in this range."""
    return math.sqrt(statistics.fmean(error**2 for truth, error in found if low <= truth < high))


# Darks and flats take out a fixed pattern and dust.
demo.make(Path("flawed"), is_flawed=True)
stack("flawed", "corrected.fits", **levels)
Model("flawed", **levels).check("corrected.fits", places[::13])
flawed_list = Path("flawed/frames.csv")
flawed_list.write_text("\n".join(flawed_list.read_text().splitlines()[: 1 + len(lines)]))
stack("flawed", "uncorrected.fits", **levels)
corrected, uncorrected = errors("corrected.fits"), errors("uncorrected.fits")
for low, high in [(0, 2), (2, 50)]:
    print([round(scatter(found, low, high), 2) for found in [trimmed, corrected, uncorrected]])
    assert scatter(corrected, low, high) < 1.2 * scatter(trimmed, low, high)
    assert scatter(uncorrected, low, high) > 1.5 * scatter(trimmed, low, high)

# An output that's a link stays one, and the file that it leads to keeps its permissions.
kept = Path("kept.fits")
kept.write_bytes(Path("strict.fits").read_bytes())
assert Path("corona.fits").stat().st_mode == kept.stat().st_mode
kept.chmod(0o640)
Path("link.fits").symlink_to(kept)
stack("eclipse", "link.fits", **levels)
assert Path("link.fits").is_symlink() and kept.stat().st_mode & 0o777 == 0o640
assert kept.read_bytes() == Path("corona.fits").read_bytes()

# A frame can't be replaced under another name either.
name = lines[0].split(",")[0]
frame = Path("eclipse", name)
original = frame.read_bytes()
Path("frame-link.fits").symlink_to(frame)
Path("folder-link").symlink_to("eclipse")
for alias in ["frame-link.fits", f"folder-link/{name}", f"eclipse/../eclipse/{name}"]:
    assert refusal("eclipse", alias) == f"{alias}: it's an input, so it can't be the output"
    assert frame.read_bytes() == original

# Nor can any other file, and it's the one that a link leads to that counts.
raw = Path("IMG_0412.CR2")
raw.write_bytes(b"II*raw")
Path("raw-link.fits").symlink_to(raw)
os.mkfifo("pipe")
names = sorted(os.listdir())
for out in [raw, "raw-link.fits", "pipe", "eclipse"]:
    assert refusal("eclipse", out) == f"{out}: it isn't an earlier result, so it can't be replaced"
    assert raw.read_bytes() == b"II*raw" and sorted(os.listdir()) == names

# A preview that's a link stays one too.
Path("link.pgm").symlink_to("look.pgm")
stack("eclipse", "link.fits", **levels, trim=0, preview="link.pgm")
assert Path("link.pgm").is_symlink()
check_preview("look.pgm", "untrimmed.fits", places)

# No link lets it replace a listed frame or another file, or be an OUT that isn't there yet.
Path("eclipse/old.pgm").write_bytes(Path("look.pgm").read_bytes())
Path("eclipse/frames.csv").write_text("file,exposure,dx,dy\nold.pgm,1,0,0\n")
Path("soft.pgm").symlink_to("eclipse/old.pgm")
os.link("eclipse/old.pgm", "hard.pgm")
Path("ahead").symlink_to("new.fits")
names = sorted(os.listdir())
for out, preview, message in [
    ("new.fits", "soft.pgm", "it's an input, so it can't be the output"),
    ("new.fits", "hard.pgm", "it's an input, so it can't be the output"),
    ("new.fits", "raw-link.fits", "it isn't an earlier preview, so it can't be replaced"),
    ("new.fits", "pipe", "it isn't an earlier preview, so it can't be replaced"),
    ("new.fits", "ahead", "it's OUT, so it can't be the preview too"),
    ("ahead", "new.fits", "it's OUT, so it can't be the preview too"),
]:
    assert refusal("eclipse", out, "--preview", preview) == f"{preview}: {message}"
    assert sorted(os.listdir()) == names
