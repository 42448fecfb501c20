#!/usr/bin/env python3
"""Gives links, and files that mustn't be replaced, as OUT and the preview on a real disk."""
import itertools
import os
from pathlib import Path

from program import refusal, stack
from reference import check_preview

IS_INPUT = "it's an input, so it can't be the output"
IS_OUT = "it's OUT, so it can't be the preview too"
NOT_A_RESULT = "it isn't an earlier result, so it can't be replaced"
NOT_A_PREVIEW = "it isn't an earlier preview, so it can't be replaced"

here = Path.cwd()
for folder in ["in", "elsewhere"]:
    Path(folder).mkdir()
for number, samples in enumerate([b"AB", b"CD", b"\xf0\xf0"]):
    Path(f"in/{number}.pgm").write_bytes(b"P5 2 1 255\n" + samples)
Path("in/frames.csv").write_text("file,exposure,dx,dy\n0.pgm,1,0,0\n1.pgm,1,0,0\n2.pgm,1,0,0\n")
stack("in", "out.fits", saturation=255, preview="look.pgm")
stack("in", "untrimmed.fits", saturation=255, trim=0)

# An output that's a link stays one, and the file that it leads to keeps its permissions.
kept = Path("kept.fits")
kept.write_bytes(Path("untrimmed.fits").read_bytes())
assert Path("out.fits").stat().st_mode == kept.stat().st_mode
kept.chmod(0o640)
Path("link.fits").symlink_to(kept)
stack("in", "link.fits", saturation=255)
assert Path("link.fits").is_symlink() and kept.stat().st_mode & 0o777 == 0o640
assert kept.read_bytes() == Path("out.fits").read_bytes()

# A preview that's a link stays one too.
Path("link.pgm").symlink_to("look.pgm")
stack("in", "link.fits", saturation=255, trim=0, preview="link.pgm")
assert Path("link.pgm").is_symlink()
check_preview("look.pgm", "untrimmed.fits", [(0, 0), (1, 0)])

# A frame can't be replaced under another name.
frame = Path("in/0.pgm")
original = frame.read_bytes()
Path("frame-link.fits").symlink_to(frame)
Path("folder-link").symlink_to("in")
for alias in ["frame-link.fits", "folder-link/0.pgm", "in/../in/0.pgm"]:
    assert refusal("in", alias) == f"{alias}: {IS_INPUT}"
    assert frame.read_bytes() == original

# Nor can any other file, and it's the one that a link leads to that counts.
raw = Path("IMG_0412.CR2")
raw.write_bytes(b"II*raw")
Path("raw-link.fits").symlink_to(raw)
os.mkfifo("pipe")
names = sorted(os.listdir())
for out in [raw, "raw-link.fits", "pipe", "in"]:
    assert refusal("in", out) == f"{out}: {NOT_A_RESULT}"
    assert raw.read_bytes() == b"II*raw" and sorted(os.listdir()) == names

# No link lets a preview replace a listed frame or another file, or be an OUT that isn't there yet.
Path("previews").mkdir()
Path("previews/old.pgm").write_bytes(Path("look.pgm").read_bytes())
Path("previews/frames.csv").write_text("file,exposure,dx,dy\nold.pgm,1,0,0\n")
Path("soft.pgm").symlink_to("previews/old.pgm")
os.link("previews/old.pgm", "hard.pgm")
Path("ahead").symlink_to("new.fits")
names = sorted(os.listdir())
for out, preview, message in [
    ("new.fits", "soft.pgm", IS_INPUT),
    ("new.fits", "hard.pgm", IS_INPUT),
    ("new.fits", "raw-link.fits", NOT_A_PREVIEW),
    ("new.fits", "pipe", NOT_A_PREVIEW),
    ("new.fits", "ahead", IS_OUT),
    ("ahead", "new.fits", IS_OUT),
]:
    assert refusal("previews", out, "--preview", preview) == f"{preview}: {message}"
    assert sorted(os.listdir()) == names

# A link into a missing folder, as on an unplugged disk.
Path("unplugged").symlink_to("disk/result")
assert refusal("in", "unplugged") == "unplugged: no such file or folder"
assert refusal("in", "out.fits", "--preview", "unplugged") == "unplugged: no such file or folder"

# However links lead to a place where nothing can be saved, the reason is the one that the place
# itself gets, and the name is the one that was given. Nothing is changed.
Path("mount").symlink_to("disk")
Path("elsewhere/up").symlink_to("../unsaved")
Path("chain").symlink_to("elsewhere/up")
missing = ["disk/result", "disk/", "disk/a/result", "disk/../result", "mount/result", "in/a/result"]
places = [(place, "no such file or folder") for place in missing]
places += [("in/0.pgm/result", "it isn't a folder")]
before = Path("out.fits").read_bytes()
for (place, reason), start in itertools.product(places, ["", f"{here}/"]):
    Path("unsaved").unlink(missing_ok=True)
    os.symlink(start + place, "unsaved")
    names = sorted(os.listdir())

    # Given directly, a name with .. after a missing folder can be called invalid instead.
    direct = [] if ".." in place else [start + place]
    for name in direct + ["unsaved", "chain", "elsewhere/up", f"{here}/unsaved"]:
        for files in [[name], [name, "--preview", "new.pgm"], ["out.fits", "--preview", name]]:
            message = refusal("in", *files)
            assert message == f"{name}: {reason}", (place, files, message)
    assert sorted(os.listdir()) == names and Path("out.fits").read_bytes() == before

# A link to a file that isn't there yet, in a folder that is, still works.
Path("disk").mkdir()
stack("in", "unplugged", saturation=255)
assert Path("unplugged").is_symlink() and Path("disk/result").read_bytes() == before
