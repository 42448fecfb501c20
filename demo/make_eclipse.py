"""Makes up an eclipse to try the stacker on: python3 demo/make_eclipse.py FOLDER [--flawed]

It writes four bursts of nine 12-bit frames, with drift, noise and passing specks. With --flawed,
the sensor has a fixed pattern and dust, and there are darks and flats to correct them.
"""
import math
import random
import struct
import sys
from pathlib import Path

WIDTH, HEIGHT = 400, 300
MOON_RADIUS = 40
BLACK, SATURATION = 64, 4095
READ_NOISE = 2
EXPOSURES = {"2": 2, "1/4": 1 / 4, "1/30": 1 / 30, "1/250": 1 / 250}
FRAMES_PER_BURST = 9
MAX_DRIFT = 6
STREAMERS = [(0.3, 0.22), (2.7, 0.15), (3.5, 0.25), (5.6, 0.12)]  # direction and width, in radians
DUST = [(70, 60, 18), (310, 230, 25), (330, 70, 12)]  # x, y and radius
PATTERN = 3
FLAT_LIGHT = 500_000  # counts per second


def light(x, y):
    """The scene's true brightness, in counts per second."""
    east, south = x - WIDTH / 2, y - HEIGHT / 2
    radius = math.hypot(east, south) / MOON_RADIUS
    if radius < 1:
        return 1
    angle = math.atan2(south, east)
    streamers = sum(
        math.exp(-((math.remainder(angle - direction, math.tau) / width) ** 2) * radius / 2)
        for direction, width in STREAMERS
    )
    rays = 1 + 0.15 * math.sin(37 * angle + 3 * math.sin(5 * angle))
    return 1 + 300_000 * radius**-16 + 5000 * (0.15 + streamers) * rays * radius**-4.5


def flawed_sensor(rng):
    """Each position's dark level, and the share of the light that reaches it."""
    return [
        (
            BLACK + rng.gauss(0, PATTERN),
            1 - sum(0.4 * math.exp(-((math.hypot(x - a, y - b) / r) ** 4)) for a, b, r in DUST),
        )
        for y in range(HEIGHT)
        for x in range(WIDTH)
    ]


def expose(scene, sensor, seconds, dx, dy, rng):
    samples = []
    for y in range(HEIGHT):
        for x in range(WIDTH):
            dark_level, response = sensor[y * WIDTH + x]
            signal = scene[x - dx, y - dy] * seconds * response
            noise = rng.gauss(0, math.sqrt(READ_NOISE**2 + signal / 4))
            samples.append(min(max(round(dark_level + signal + noise), 0), SATURATION))
    return samples


def add_specks(samples, frame, dx, dy, rng):
    """Each frame of a burst has its own strips of the scene, so no two specks cross one pixel."""
    for top in range(3 * frame, HEIGHT, 3 * FRAMES_PER_BURST):
        left = rng.randrange(WIDTH)
        value = rng.choice([BLACK, 3000, SATURATION])
        for y in range(max(top + dy, 0), min(top + dy + 3, HEIGHT)):
            for x in range(max(left + dx, 0), min(left + dx + 3, WIDTH)):
                samples[y * WIDTH + x] = value


def write_frame(path, samples):
    header = f"P5 {WIDTH} {HEIGHT} {SATURATION}\n".encode()
    path.write_bytes(header + struct.pack(f">{len(samples)}H", *samples))


def write_sets(folder, sensor, rng):
    """Writes darks for each exposure and flats for the shortest, and yields their lines."""
    sets = [("dark", exposure, 0) for exposure in EXPOSURES] + [("flat", "1/250", FLAT_LIGHT)]
    for number, (kind, exposure, brightness) in enumerate(sets):
        scene = {(x, y): brightness for x in range(WIDTH) for y in range(HEIGHT)}
        for frame in range(FRAMES_PER_BURST):
            name = f"{kind}-{'abcde'[number]}{frame + 1}.pgm"
            write_frame(folder / name, expose(scene, sensor, EXPOSURES[exposure], 0, 0, rng))
            yield f"{name},{exposure},,,{kind}"


def make(folder, is_flawed=False):
    rng = random.Random(2027)
    sensor = flawed_sensor(rng) if is_flawed else [(BLACK, 1)] * (WIDTH * HEIGHT)
    scene = {
        (x, y): light(x, y)
        for x in range(-MAX_DRIFT, WIDTH + MAX_DRIFT)
        for y in range(-MAX_DRIFT, HEIGHT + MAX_DRIFT)
    }
    folder.mkdir(parents=True)
    lines = ["file,exposure,dx,dy"]
    for burst, (exposure, seconds) in enumerate(EXPOSURES.items()):
        for frame in range(FRAMES_PER_BURST):
            dx, dy = rng.randint(-MAX_DRIFT, MAX_DRIFT), rng.randint(-MAX_DRIFT, MAX_DRIFT)
            samples = expose(scene, sensor, seconds, dx, dy, rng)
            add_specks(samples, frame, dx, dy, rng)
            name = f"{'abcd'[burst]}{frame + 1}.pgm"
            write_frame(folder / name, samples)
            lines.append(f"{name},{exposure},{dx},{dy}")
    if is_flawed:
        lights = [f"{line},light" for line in lines[1:]]
        lines = [f"{lines[0]},kind", *lights, *write_sets(folder, sensor, rng)]
    (folder / "frames.csv").write_text("\n".join(lines) + "\n")


if __name__ == "__main__":
    if len(sys.argv) < 2 or sys.argv[2:] not in ([], ["--flawed"]):
        sys.exit(__doc__)
    make(Path(sys.argv[1]), is_flawed=len(sys.argv) == 3)
