#!/usr/bin/env python3
"""Tries links among the inputs on a real disk, where the runtime can print its own advice."""
import itertools
from pathlib import Path

from program import refusal, stack

FRAME = b"P5 2 1 255\nAB"


def list_frame(name):
    Path("in/frames.csv").write_text(f"file,exposure,dx,dy\n{name},1,0,0\n")


for folder in ["in", "elsewhere"]:
    Path(folder).mkdir()
Path("elsewhere/a.pgm").write_bytes(FRAME)
Path("in/a.pgm").symlink_to("../elsewhere/a.pgm")
Path("in/away").symlink_to("../elsewhere")
for name in ["a.pgm", "away/a.pgm"]:
    list_frame(name)
    assert refusal("in", "out.fits") == f"in/{name}: it leads out of the folder"

Path("in/light.pgm").write_bytes(FRAME)
for kind in ["dark", "flat"]:
    Path("in/frames.csv").write_text(f"file,exposure,dx,dy,kind\nlight.pgm,1,0,0,\na.pgm,1,,,{kind}")
    assert refusal("in", "out.fits") == "in/a.pgm: it leads out of the folder"

# Every kind of target, for a frame or its subfolder, however the folder is named.
here = Path.cwd()
for folder in ["in", "in/sub", "in/sub/deep", "in/in", "in2", "elsewhere", "elsewhere/in", "."]:
    Path(folder).mkdir(exist_ok=True)
    Path(folder, "real.pgm").write_bytes(FRAME)
Path("alias").symlink_to("in")
Path(here.name).symlink_to("in")
Path("in/down").symlink_to("sub/deep")
Path("in/sub/top").symlink_to("..")
Path("elsewhere/back").symlink_to("../in")

relative = ["in", "./in", "alias", here.name, "elsewhere/../in", "in/../in"]
for folder in relative + [f"{here}/in", f"{here}/alias"]:
    inside = [".", "sub", "sub/..", "sub//./deep", "down/../..", "sub/top", f"{here}/in/sub/.."]
    inside += [here / folder, here / folder / "in"]
    outside = ["..", "../in2", "../in", "../missing", "away", "away/back", "sub/../..", "sub/top/.."]
    outside += ["/", here, here / "in2", here / "in/away", here / folder / "..", here / "missing"]
    for target, is_subfolder in itertools.product(inside + outside, [False, True]):
        link = Path("in/link")
        link.unlink(missing_ok=True)
        link.symlink_to(target if is_subfolder else f"{target}/real.pgm")
        name = "link/real.pgm" if is_subfolder else "link"
        list_frame(name)
        if target in inside:
            stack(folder, "out.fits", saturation=255)
        else:
            assert refusal(folder, "out.fits") == f"{folder}/{name}: it leads out of the folder"

# A copy of the folder isn't the folder, and a link that's broken inside it doesn't lead out.
for name, target, message in [
    ("copy.pgm", here / "elsewhere/in/copy.pgm", "it leads out of the folder"),
    ("broken.pgm", "missing.pgm", "no such file or folder"),
    ("loop.pgm", "loop.pgm", "the path or the operation is invalid"),
]:
    Path("in", name).symlink_to(target)
    list_frame(name)
    assert refusal("in", "out.fits") == f"in/{name}: {message}"

# The list is judged only by where it ends up.
list_frame("real.pgm")
for folder in ["in", "elsewhere"]:
    Path(folder, "list.csv").write_text(Path("in/frames.csv").read_text())
inside = ["list.csv", "../in/list.csv", "away/back/list.csv", here / "alias/list.csv"]
for target in inside + ["../elsewhere/list.csv", "away/list.csv", here / "elsewhere/list.csv"]:
    Path("in/frames.csv").unlink()
    Path("in/frames.csv").symlink_to(target)
    if target in inside:
        stack("in", "out.fits", saturation=255)
    else:
        assert refusal("in", "out.fits") == "in/frames.csv: it leads out of the folder"
assert refusal("no/folder", "out.fits") == "no/folder/frames.csv: no such file or folder"
