#!/usr/bin/env python3
"""Suspends and interrupts real runs, since only they have the system's locks and the limits."""
import os
import signal
import subprocess
from pathlib import Path

from program import command, stack

# Many frames make a run long enough to catch, and its files stay small.
Path("in").mkdir()
lines = ["file,exposure,dx,dy"]
for number in range(50):
    with open(f"in/{number}.pgm", "wb") as frame:
        frame.truncate(frame.write(b"P5 1000 1000 65535\n") + 2_000_000)
    lines.append(f"{number}.pgm,1,0,0")
Path("in/frames.csv").write_text("\n".join(lines))
runs = []


def hidden():
    return set(Path().glob("**/.*.saving~"))


def suspended_run(out, preview):
    """Returns a run that's stopped while it writes, and its two hidden files."""
    for _ in range(100):
        before = hidden()
        arguments = command("in", out, saturation=255, preview=preview)
        run = subprocess.Popen(arguments, stdout=subprocess.DEVNULL)
        runs.append(run)
        while run.poll() is None and len(hidden() - before) < 2:
            pass
        if run.returncode is None:
            os.kill(run.pid, signal.SIGSTOP)
            os.waitid(os.P_PID, run.pid, os.WSTOPPED | os.WEXITED | os.WNOWAIT)
            files = hidden() - before
            if len(files) == 2 and all(file.stat().st_size for file in files):
                return run, files
        finish(run)
    raise AssertionError("no run was caught while it wrote")


def finish(run):
    run.send_signal(signal.SIGCONT)
    assert run.wait() == 0


def interrupt(run):
    run.kill()
    run.wait()


try:
    first, _ = suspended_run("out.fits", "look.pgm")
    second, _ = suspended_run("out.fits", "look.pgm")
    interrupt(second)
    finish(first)
    stack("in", "out.fits", saturation=255, preview="look.pgm")
    assert hidden() == set(), hidden()

    # Links lead the drafts to other folders. Only the last of many runs leave files, one run is
    # still writing, and another's files have other names.
    for link, target in [("out", "results/out.fits"), ("look", "in/look.pgm")]:
        Path(target).parent.mkdir(exist_ok=True)
        Path(link).symlink_to(target)
    stranger, strangers = suspended_run("results/other.fits", "in/other.pgm")
    overlapping = [suspended_run("out", "look") for _ in range(12)]
    writer, writers = overlapping.pop(5)
    interrupt(stranger)
    for run, _ in overlapping[:8]:
        finish(run)
    for run, _ in overlapping[8:]:
        interrupt(run)

    # A folder, a pipe and a link aren't leftovers, whatever they're called.
    [draft] = [str(file) for file in overlapping[0][1] if "fits" in file.name]
    mine = [Path(draft.replace(".saving~", f"-{number}.saving~")) for number in [20, 21, 22]]
    mine[0].mkdir()
    os.mkfifo(mine[1])
    mine[2].symlink_to("out.fits")
    stack("in", "out", saturation=255, preview="look")
    assert hidden() == strangers | writers | set(mine), hidden()
    finish(writer)
    assert hidden() == strangers | set(mine), hidden()
finally:
    for run in runs:
        interrupt(run)
