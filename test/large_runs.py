"""Makes up a large expedition, and checks a sample of its pixels against a plain sort."""
import filecmp
import resource
import time
from pathlib import Path

from program import stack
from reference import Model, check_preview


def make(name, width, height, frames, drift, rng):
    """Takes each frame's kind, exposure and 16-bit samples. Lights get offsets of up to `drift`."""
    Path(name).mkdir()
    lines = ["file,exposure,dx,dy,kind"]
    for number, (kind, exposure, samples) in enumerate(frames):
        Path(name, f"{number}.pgm").write_bytes(f"P5 {width} {height} 65535\n".encode() + samples)
        dx, dy = (rng.randint(-most, most) if kind == "light" else "" for most in drift)
        lines.append(f"{number}.pgm,{exposure},{dx},{dy},{kind}")
    Path(name, "frames.csv").write_text("\n".join(lines))


def check(name, places, period=None, **options):
    # Many systems start programs with a limit this low on open files.
    limits = resource.getrlimit(resource.RLIMIT_NOFILE)
    resource.setrlimit(resource.RLIMIT_NOFILE, (256, limits[1]))
    started = time.monotonic()
    stack(name, "out.fits", **options)
    print(f"{name}: {time.monotonic() - started:.2f} s")
    resource.setrlimit(resource.RLIMIT_NOFILE, limits)
    stack(name, "both.fits", preview="look.pgm", **options)

    # This comes after the runs, since a child's peak memory starts at its parent's.
    Model(name, period=period, **options).check("out.fits", set(places))
    assert filecmp.cmp("both.fits", "out.fits", shallow=False)
    check_preview("look.pgm", "both.fits", places)
