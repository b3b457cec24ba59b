#!/usr/bin/env python3
"""Checks that `predict` isn't slow on a page that's nearly blank, wherever the paint is.

A far `run` follows the same cycles and also moves every pixel, so it's the yardstick. CPU times are
compared, which a busy or a slow machine changes alike.
"""
from harness import save_ppm, usage_of

SIDE = 4096
MOST_TIMES_SLOWER = 10

# Each gives the column, the row and the color of the pixels that aren't black.
PAINT = {
    "a dot in the middle": [(2048, 2048, 1)],
    "a dot in the last corner": [(4095, 4095, 1)],
    "a small square": [(1365 + i % 100, 2048 + i // 100, 1) for i in range(10_000)],
    "a short upright line": [(3000, 3000 + i, 1) for i in range(40)],
    "a speck with too many colors for a palette": [
        (3500 + i % 17, 3500 + i // 17, 1 + i) for i in range(17 * 17)
    ],
}

RECIPES = ["cut:1/3,turn,flip", "fold,cut:1/3,flip", "stack,cut:1/7", "fold,turn", "turn"]


def draw(paint):
    levels = bytearray(3 * SIDE * SIDE)
    for x, y, color in paint:
        at = 3 * (y * SIDE + x)
        levels[at : at + 3] = color.to_bytes(3, "big")
    save_ppm("page", SIDE, levels)


def cpu_seconds(*arguments):
    usage = usage_of(*arguments)
    return usage.ru_utime + usage.ru_stime


for name, paint in PAINT.items():
    draw(paint)
    for recipe in RECIPES:
        limit = MOST_TIMES_SLOWER * cpu_seconds("run", "page", recipe, "-n", "1000003")

        # Noise only adds time, so the best of three counts.
        assert any(cpu_seconds("predict", "page", recipe) <= limit for _ in range(3)), (
            f"{name}, {recipe}: predict took more than {limit:.2f} s"
        )
