"""Runs the built program for the scripts."""
import os
import subprocess


def command(folder, out, *flags, **options):
    named = [f"--{name.replace('_', '-')}={value}" for name, value in options.items()]
    return [os.environ["PROGRAM"], folder, out, *named, *flags]


def stack(folder, out, **options):
    """The summary of a run that has to succeed, with no warning."""
    run = subprocess.run(command(folder, out, **options), capture_output=True, text=True)
    assert (run.returncode, run.stderr) == (0, ""), run
    return run.stdout


def refusal(folder, out, *flags):
    """The message of a run that has to be refused, in one line."""
    arguments = command(folder, out, *flags, saturation=255)
    run = subprocess.run(arguments, capture_output=True, text=True)
    assert (run.returncode, run.stdout, run.stderr.count("\n")) == (1, "", 1), run
    assert run.stderr.startswith("stacker: "), run
    return run.stderr[len("stacker: ") : -1]
