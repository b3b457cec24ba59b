#!/usr/bin/env python3
"""Checks that `predict` isn't slow on a page that's nearly blank, wherever the paint is.

A far `run` follows the same cycles and also moves every pixel, so it's the yardstick. CPU times are
compared, which a busy or a slow machine changes alike.
"""
import os
import subprocess

SIDE = 4096
HEADER = b"P6\n%d %d\n255\n" % (SIDE, SIDE)
MOST_TIMES_SLOWER = 10

# Each gives the column, the row and the color of the pixels that aren't black.
PAINT = {
    "a dot in the middle": [(2048, 2048, 1)],
    "a dot in the last corner": [(4095, 4095, 1)],
    "a small square": [(1365 + i % 100, 2048 + i // 100, 1) for i in range(10_000)],
    "a short upright line": [(3000, 3000 + i, 1) for i in range(40)],
    "a speck with too many colors for a palette": [
        (3500 + i % 17, 3500 + i // 17, 1 + i) for i in range(17 * 17)
    ],
}

RECIPES = ["cut:1/3,turn,flip", "fold,cut:1/3,flip", "stack,cut:1/7", "fold,turn", "turn"]


def draw(paint):
    with open("page", "wb") as page:
        page.write(HEADER)
        page.truncate(len(HEADER) + 3 * SIDE * SIDE)
        for x, y, color in paint:
            page.seek(len(HEADER) + 3 * (y * SIDE + x))
            page.write(color.to_bytes(3, "big"))


def cpu_seconds(*arguments):
    command = [os.environ["PROGRAM"], *arguments]
    _, status, usage = os.wait4(subprocess.Popen(command, stdout=subprocess.DEVNULL).pid, 0)
    assert status == 0, f"{arguments} failed"
    return usage.ru_utime + usage.ru_stime


for name, paint in PAINT.items():
    draw(paint)
    for recipe in RECIPES:
        limit = MOST_TIMES_SLOWER * cpu_seconds("run", "page", recipe, "-n", "1000003")

        # Noise only adds time, so the best of three counts.
        assert any(cpu_seconds("predict", "page", recipe) <= limit for _ in range(3)), (
            f"{name}, {recipe}: predict took more than {limit:.2f} s"
        )
