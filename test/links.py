#!/usr/bin/env python3
"""Tries links on a real disk, since the runtime prints its own advice only there."""
from pathlib import Path

from reference import refusal

FRAME = b"P5 2 1 255\nAB"


def list_frame(name):
    Path("in/frames.csv").write_text(f"file,exposure,dx,dy\n{name},1,0,0\n")


for folder in ["in", "elsewhere"]:
    Path(folder).mkdir()
Path("elsewhere/a.pgm").write_bytes(FRAME)
Path("in/a.pgm").symlink_to("../elsewhere/a.pgm")
Path("in/away").symlink_to("../elsewhere")
for name in ["a.pgm", "away/a.pgm"]:
    list_frame(name)
    assert refusal("in", "out.fits") == f"in/{name}: it leads out of the folder"
