"""What the scripts share: a FITS reader, and README.md's rules worked out with a plain sort."""
import csv
import math
import mmap
import os
import struct
import subprocess
from collections import defaultdict
from fractions import Fraction


def stack(folder, out, **options):
    flags = [f"--{name.replace('_', '-')}={value}" for name, value in options.items()]
    command = [os.environ["PROGRAM"], folder, out, *flags]
    return subprocess.run(command, check=True, stdout=subprocess.PIPE, text=True).stdout


def refusal(folder, out):
    """The message of a run that has to be refused, in one line."""
    command = [os.environ["PROGRAM"], folder, out, "--saturation=255"]
    run = subprocess.run(command, capture_output=True, text=True)
    assert (run.returncode, run.stdout, run.stderr.count("\n")) == (1, "", 1), run
    assert run.stderr.startswith("stacker: "), run
    return run.stderr[len("stacker: ") : -1]


def mapped(path):
    with open(path, "rb") as file:
        return mmap.mmap(file.fileno(), 0, access=mmap.ACCESS_READ)


class Image:
    """The image in a FITS file whose header begins at `start`."""

    def __init__(self, data, start):
        cards = [data[at : at + 80].decode("ascii") for at in range(start, start + 2880, 80)]
        self.header = {card[:8].strip(): card[10:].split("/")[0].strip() for card in cards}
        assert "END" in self.header
        self.width, self.height = int(self.header["NAXIS1"]), int(self.header["NAXIS2"])
        self.format = struct.Struct({"16": ">h", "64": ">q"}[self.header["BITPIX"]])
        self.data, self.start = data, start + 2880
        self.end = self.start + math.ceil(self.width * self.height * self.format.size / 2880) * 2880

    def at(self, x, y):
        """The stored integer, or None if it's marked."""
        place = self.start + (y * self.width + x) * self.format.size
        [stored] = self.format.unpack_from(self.data, place)
        return None if str(stored) == self.header.get("BLANK") else stored


def read_output(path):
    data = mapped(path)
    picture = Image(data, 0)
    counts = Image(data, picture.end)
    assert counts.end == len(data)
    return picture, counts


def rounded(number):
    return math.floor(number + Fraction(1, 2))


class Model:
    """Takes 16-bit frames whose header is one line."""

    def __init__(self, folder, saturation, black=0, trim=1, min_frames=1):
        self.saturation, self.black, self.trim, self.min_frames = saturation, black, trim, min_frames
        bursts = defaultdict(list)
        with open(f"{folder}/frames.csv") as lines:
            for line in csv.DictReader(lines):
                data = mapped(f"{folder}/{line['file']}")
                self.width, self.height = map(int, data.readline().split()[1:3])
                frame = (data, data.tell(), int(line["dx"]), int(line["dy"]))
                bursts[Fraction(line["exposure"])].append(frame)
        self.bursts = sorted(bursts.items(), reverse=True)

    def pixel(self, x, y):
        for exposure, frames in self.bursts:
            values = [
                struct.unpack_from(">H", data, start + 2 * ((y + dy) * self.width + x + dx))[0]
                for data, start, dx, dy in frames
                if 0 <= x + dx < self.width and 0 <= y + dy < self.height
            ]
            usable = sorted(value for value in values if value < self.saturation)
            if len(usable) >= 2 * self.trim + self.min_frames:
                kept = usable[self.trim : len(usable) - self.trim]
                mean = rounded(Fraction(256 * sum(kept), len(kept)))
                gain = Fraction(rounded(65536 * self.bursts[0][0] / exposure), 65536)
                return rounded((mean - 256 * self.black) * gain), len(kept)
        return None, 0

    def check(self, path, places):
        picture, counts = read_output(path)
        assert (picture.width, picture.height) == (self.width, self.height)
        for x, y in places:
            found, expected = (picture.at(x, y), counts.at(x, y)), self.pixel(x, y)
            assert found == expected, f"({x}, {y}) is {found}, but a plain sort gives {expected}"
