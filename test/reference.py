"""A FITS reader, and README.md's rules worked out with a plain sort."""
import csv
import math
import mmap
import struct
from collections import defaultdict
from fractions import Fraction


def mapped(path):
    with open(path, "rb") as file:
        return mmap.mmap(file.fileno(), 0, access=mmap.ACCESS_READ)


class Image:
    """The image in a FITS file whose header begins at `start`."""

    def __init__(self, data, start):
        cards = [data[at : at + 80].decode("ascii") for at in range(start, start + 2880, 80)]
        self.header = {card[:8].strip(): card[10:].split("/")[0].strip() for card in cards}
        assert "END" in self.header
        self.width, self.height = int(self.header["NAXIS1"]), int(self.header["NAXIS2"])
        self.format = struct.Struct({"16": ">h", "64": ">q"}[self.header["BITPIX"]])
        self.data, self.start = data, start + 2880
        self.end = self.start + math.ceil(self.width * self.height * self.format.size / 2880) * 2880

    def at(self, x, y):
        """The stored integer, or None if it's marked."""
        place = self.start + (y * self.width + x) * self.format.size
        [stored] = self.format.unpack_from(self.data, place)
        return None if str(stored) == self.header.get("BLANK") else stored


def read_output(path):
    data = mapped(path)
    picture = Image(data, 0)
    counts = Image(data, picture.end)
    assert counts.end == len(data)
    return picture, counts


def grey(stored):
    if stored is None:
        return 255
    return min(((256 + max(stored, 0)) ** 10).bit_length() - 81, 254)


def check_preview(path, out, places):
    picture, _ = read_output(out)
    data = mapped(path)
    header = f"P5\n# Eclipse Frame Stacker preview\n{picture.width} {picture.height}\n255\n".encode()
    assert data[: len(header)] == header
    assert len(data) == len(header) + picture.width * picture.height
    for x, y in places:
        assert data[len(header) + y * picture.width + x] == grey(picture.at(x, y)), (x, y)


def rounded(number):
    return math.floor(number + Fraction(1, 2))


def sample(data, start, position):
    return struct.unpack_from(">H", data, start + 2 * position)[0]


class Model:
    """Takes 16-bit frames whose header is one line.

    If the flats and their darks repeat every `period` positions, M is found from one period.
    """

    def __init__(self, folder, saturation, black=0, trim=1, min_frames=1, period=None):
        self.saturation, self.black, self.trim, self.min_frames = saturation, black, trim, min_frames
        groups = {kind: defaultdict(list) for kind in ["light", "dark", "flat"]}
        with open(f"{folder}/frames.csv") as lines:
            for line in csv.DictReader(lines):
                data = mapped(f"{folder}/{line['file']}")
                self.width, self.height = map(int, data.readline().split()[1:3])
                frame = (data, data.tell(), int(line["dx"] or 0), int(line["dy"] or 0))
                groups[line.get("kind") or "light"][Fraction(line["exposure"])].append(frame)
        self.bursts = sorted(groups["light"].items(), reverse=True)
        self.darks, self.flats = groups["dark"], groups["flat"]
        if self.flats:
            area = self.width * self.height
            responses = [self.response(at) for at in range(period or area)]
            repeats, rest = divmod(area, len(responses))
            whole, part = ([r for r in some if r > 0] for some in [responses, responses[:rest]])
            total, count = repeats * sum(whole) + sum(part), repeats * len(whole) + len(part)
            self.mean_response = rounded(Fraction(total, count))

    def average(self, values, min_frames):
        """The mean of what the trim leaves, and how many values that is."""
        kept = sorted(values)[self.trim : max(len(values) - self.trim, 0)]
        if len(kept) < min_frames:
            return None, 0
        return rounded(Fraction(sum(kept), len(kept))), len(kept)

    def set_average(self, frames, position):
        values = [sample(data, start, position) for data, start, _, _ in frames]
        return self.average([256 * value for value in values if value < self.saturation], 1)[0]

    def dark_level(self, darks, position):
        return self.set_average(darks, position) if darks else 256 * self.black

    def response(self, position):
        """It's 0 if it's missing."""
        [(exposure, flats)] = self.flats.items()
        flat = self.set_average(flats, position)
        dark = self.dark_level(self.darks.get(exposure), position)
        return 0 if None in (flat, dark) else flat - dark

    def corrected(self, value, darks, position):
        dark = self.dark_level(darks, position)
        if value >= self.saturation or dark is None:
            return None
        if not self.flats:
            return 256 * value - dark
        response = self.response(position)
        if response <= 0 or response < self.mean_response / 8:
            return None
        factor = Fraction(rounded(Fraction(65536 * self.mean_response, response)), 65536)
        return rounded((256 * value - dark) * factor)

    def pixel(self, x, y):
        for exposure, frames in self.bursts:
            darks, values = self.darks.get(exposure), []
            for data, start, dx, dy in frames:
                if 0 <= x + dx < self.width and 0 <= y + dy < self.height:
                    position = (y + dy) * self.width + x + dx
                    values.append(self.corrected(sample(data, start, position), darks, position))
            mean, count = self.average([v for v in values if v is not None], self.min_frames)
            if count:
                gain = Fraction(rounded(65536 * self.bursts[0][0] / exposure), 65536)
                return rounded(mean * gain), count
        return None, 0

    def check(self, path, places):
        picture, counts = read_output(path)
        assert (picture.width, picture.height) == (self.width, self.height)
        for x, y in places:
            found, expected = (picture.at(x, y), counts.at(x, y)), self.pixel(x, y)
            assert found == expected, f"({x}, {y}) is {found}, but a plain sort gives {expected}"
