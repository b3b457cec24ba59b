"""Times builds of knead on a queue of visitors' pictures, and checks that they print the same.

    python3 bench/load.py tmp/old tmp/main

The pictures are made in tmp/load the first time.
"""
import hashlib
import math
import os
import random
import subprocess
import sys
import time

FOLDER = "tmp/load"
RECIPES = ["fold", "stack,cut:1/7", "fold,cut:1/3,stack,turn,flip"]


def painting(side, rng):
    """Discs, bars and slanted strokes in a dozen flat colors, on white."""
    rows = [bytearray(b"\xff" * 3 * side) for _ in range(side)]
    colors = [rng.randbytes(3) for _ in range(12)]
    for shape in range(40):
        x, y, radius = rng.randrange(side), rng.randrange(side), rng.randrange(side // 40, side // 7)
        for row in range(max(y - radius, 0), min(y + radius, side)):
            reach = [math.isqrt(radius**2 - (row - y) ** 2), radius // 2, radius // 6][shape % 3]
            middle = x + (row - y if shape % 3 == 2 else 0)
            left, right = max(middle - reach, 0), min(middle + reach, side)
            if left < right:
                rows[row][3 * left : 3 * right] = colors[shape % 12] * (right - left)
    return rows


def photograph(side, rng):
    """Gradients with grain."""
    for y in range(side):
        row = bytearray(3 * side)
        for channel in range(3):
            for x in range(0, side, 100):
                level = int(110 + 90 * math.sin((x * (channel - 1) + y * (channel + 1)) / 700))
                grain = bytes((level + i) & ~3 for i in range(16)) * 16
                size = min(100, side - x)
                row[3 * x + channel : 3 * (x + size) : 3] = rng.randbytes(size).translate(grain)
        yield row


# Each picture's maker, its side, and how often it's in the queue.
QUEUE = [(painting, 1080, 4), (painting, 2160, 2), (painting, 4096, 1), (photograph, 3001, 1)]


def commands(maker, picture, recipe):
    measure = ["--measure", "origins"] if maker is photograph else []
    return {
        "show": ["show", picture, recipe],
        "chart": ["chart", picture, recipe, *measure],
        "compare": ["compare", picture, recipe, *measure],
        "predict": ["predict", picture, recipe],
        "run": ["run", picture, recipe, "-n", "20"],
        "back": ["run", f"{FOLDER}/run.out", recipe, "-n", "20", "--backward"],
        "far": ["run", picture, recipe, "-n", "1000000"],
    }


def measure(command, output):
    """Returns the seconds, the peak in MB, and a digest of what was printed."""
    with open(output, "w+b") as file:
        start = time.perf_counter()
        _, status, usage = os.wait4(subprocess.Popen(command, stdout=file).pid, 0)
        seconds = time.perf_counter() - start
        assert status == 0, f"{command} failed"
        file.seek(0)
        digest = hashlib.sha1()
        while piece := file.read(1 << 20):
            digest.update(piece)
    return seconds, usage.ru_maxrss // 1024, digest.digest()


def make_pictures():
    os.makedirs(FOLDER, exist_ok=True)
    for maker, side, _ in QUEUE:
        if not os.path.exists(f"{FOLDER}/{side}.ppm"):
            with open(f"{FOLDER}/{side}.ppm", "wb") as file:
                file.write(b"P6\n%d %d\n255\n" % (side, side))
                file.writelines(maker(side, random.Random(side)))


def main():
    # A child's peak starts at its parent's, so the pictures are made in another process.
    if os.fork() == 0:
        return make_pictures()
    os.wait()

    digests = {}
    for program in sys.argv[1:]:
        times, peak = {}, 0
        for maker, side, repeats in QUEUE:
            for recipe in RECIPES * repeats:
                for name, arguments in commands(maker, f"{FOLDER}/{side}.ppm", recipe).items():
                    seconds, memory, digest = measure([program, *arguments], f"{FOLDER}/{name}.out")
                    assert digests.setdefault((side, recipe, name), digest) == digest, arguments
                    times[name], peak = times.get(name, 0) + seconds, max(peak, memory)
        parts = ", ".join(f"{name} {seconds:.2f}" for name, seconds in times.items())
        print(f"{program}: {sum(times.values()):.2f} s, {peak} MB ({parts})")


main()
