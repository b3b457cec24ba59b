#!/usr/bin/env python3
"""Plays the built program's films with Python's zlib, and compares each frame with `run`'s picture."""
import collections
import hashlib
import math
import os
import pathlib
import random
import re
import struct
import zlib

from harness import knead, save_ppm, usage_of

DRAWINGS = pathlib.Path(__file__).resolve().parent.parent / "drawings"
WHITE = b"\xff\xff\xff"


def chunks(film):
    assert film[:8] == b"\x89PNG\r\n\x1a\n"
    at = 8
    while at < len(film):
        end = at + 8 + int.from_bytes(film[at : at + 4], "big")
        assert zlib.crc32(film[at + 4 : end]) == int.from_bytes(film[end : end + 4], "big")
        yield film[at + 4 : at + 8], film[at + 8 : end]
        at = end + 4


def play(film):
    """Yields each frame's rows, and its seconds."""
    (_, header), (_, animation), *middle, last = chunks(film)
    width, height, pixel_format = struct.unpack(">II5s", header)
    assert pixel_format == b"\x08\x02\0\0\0" and last == (b"IEND", b"")
    numbers = [int.from_bytes(body[:4], "big") for kind, body in middle if kind != b"IDAT"]
    assert numbers == list(range(len(numbers)))

    frames = []
    for kind, body in middle:
        if kind == b"fcTL":
            *area, part, whole, disposal, blending = struct.unpack(">4xIIIIHHBB", body)
            assert (area, disposal, blending) == ([width, height, 0, 0], 0, 0)
            frames.append(([], part / whole))
        else:
            assert kind == (b"IDAT" if len(frames) == 1 else b"fdAT")
            frames[-1][0].append(body if kind == b"IDAT" else body[4:])

    assert animation == struct.pack(">II", len(frames), 0)
    for pieces, seconds in frames:
        lines, rows = zlib.decompress(b"".join(pieces)), []
        assert len(lines) == height * (1 + 3 * width)
        for line in split(lines, 1 + 3 * width):
            assert line[0] == 0 or line == b"\2" + bytes(3 * width)
            rows.append(rows[-1] if line[0] else line[1:])
        yield rows, seconds


def split(items, size):
    return [items[at : at + size] for at in range(0, len(items), size)]


def pixels_of(still):
    """Returns the characters of a text drawing, or the colors that a PPM's film should have."""
    header = re.match(rb"P6\n\d+ \d+\n(\d+)\n", still)
    if not header:
        return list(still.decode().replace("\n", ""))
    stretched = bytes(min(int(level * 255 / int(header[1]) + 0.5), 255) for level in range(256))
    return split(still[header.end() :].translate(stretched), 3)


def rounds_to_show(drawing, recipe, rounds):
    """Returns the rounds that a film should have, which end at the one that `predict` announces."""
    home = int(re.search(rb"first home after (\d+)", knead("predict", drawing, recipe))[1])
    return sorted({r for k in range(rounds + 1) for r in (k, home - k) if 0 <= r <= home})


def colors_in(picture, still, scale):
    """Returns the color that a frame's picture has for each kind of pixel in the still."""
    corners = (color for row in picture[::scale] for color in split(row, 3)[::scale])
    return dict(zip(still, corners, strict=True))


def check_count(printed, shown):
    skipped = shown[-1] + 1 - len(shown)
    assert printed == f"{len(shown)} frames, {skipped} round{'s' * (skipped != 1)} skipped\n"


def check_timing(durations, shown):
    assert durations == [0.4 if number - 1 in shown and number + 1 in shown else 2 for number in shown]


def check_pixels(pictures, stills, colors, scale):
    """Each frame's picture is its still, enlarged, and the last is the drawing again."""
    assert stills[-1] == stills[0]
    for frame, (picture, still) in enumerate(zip(pictures, stills, strict=True)):
        for y, pixels in enumerate(split(still, math.isqrt(len(still)))):
            row = b"".join(colors[pixel] * scale for pixel in pixels)
            assert picture[y * scale : (y + 1) * scale] == [row] * scale, (frame, y)


def check_strips(strips):
    """Each frame has a label of its own."""
    assert len({b"".join(strip) for strip in strips}) == len(strips)


def check_colors(colors, still, chosen):
    assert len(set(colors.values())) == len(colors)
    if chosen:
        assert all(colors[letter] == chosen[letter] for letter in colors.keys() & chosen.keys())
    elif isinstance(still[0], str):
        assert colors[collections.Counter(still).most_common(1)[0][0]] == WHITE
    else:
        assert all(pixel == color for pixel, color in colors.items())


def check_film(drawing, recipe, rounds=None, scale=None, chosen={}):
    """Saves film.png, checks it, and returns each pixel's color. `chosen` has the colors to ask for."""
    options = ["-n", rounds] * (rounds is not None) + ["--scale", scale] * (scale is not None)
    if chosen:
        options += ["--colors", ",".join(f"{letter}={color.hex()}" for letter, color in chosen.items())]
    printed = knead("film", drawing, recipe, "-o", "film.png", *options).decode()
    frames = list(play(pathlib.Path("film.png").read_bytes()))

    shown = rounds_to_show(drawing, recipe, 12 if rounds is None else rounds)
    stills = [pixels_of(knead("run", drawing, recipe, "-n", number)) for number in shown]
    side = math.isqrt(len(stills[0]))
    scale = scale or math.ceil(512 / side)
    pictures = [rows[: side * scale] for rows, _ in frames]
    colors = colors_in(pictures[0], stills[0], scale)

    check_count(printed, shown)
    check_timing([seconds for _, seconds in frames], shown)
    check_pixels(pictures, stills, colors, scale)
    check_strips([rows[side * scale :] for rows, _ in frames])
    check_colors(colors, stills[0], chosen)
    return colors


def save_speckles(name, side, brightest, kinds):
    palette = [bytes(random.choices(range(brightest + 1), k=3)) for _ in range(kinds)]
    return save_ppm(name, side, b"".join(random.choices(palette, k=side * side)), brightest)


def check_usual_films():
    """The checksums are of the films that the program saved before it had --colors."""
    rows = ("".join(chr(0x4E00 + (x * x + 7 * y) % 300) for x in range(20)) for y in range(20))
    pathlib.Path("many").write_bytes("\n".join(rows).encode())
    for drawing, checksum in (
        (DRAWINGS / "cat.txt", "b112339470a70433"),
        (DRAWINGS / "cat.ppm", "c02d6c769b26aed9"),
        ("many", "b93e244d487ecbde"),
    ):
        knead("film", drawing, "stack,cut:1/7", "-o", "film.png")
        assert hashlib.sha256(pathlib.Path("film.png").read_bytes()).hexdigest()[:16] == checksum


def main():
    random.seed(1)

    # This comes first, since a child's peak includes what this script held when it started it.
    photo = save_speckles("photo", 300, 255, 50_000)
    few, many = (
        usage_of("film", photo, "fold,cut:1/7", "--scale", 6, "-n", n, "-o", "film.png").ru_maxrss
        for n in (3, 100)
    )
    assert many < 1.5 * few, (few, many)

    check_usual_films()
    for cat in DRAWINGS / "cat.ppm", DRAWINGS / "cat.txt":
        for recipe in "fold", "stack,cut:1/7":
            check_film(cat, recipe)
            assert os.path.getsize("film.png") < 1_000_000

    check_film(DRAWINGS / "cat.txt", "stack,cut:1/7", 100, 4)
    check_film(DRAWINGS / "cat.ppm", "fold,cut:1/3", 1, 128)
    check_film(photo, "fold,turn,cut:1/3,flip", 2)
    check_film(save_speckles("dim", 129, 6, 200), "turn,stack,cut:2/5", 3, 1)
    check_film(save_speckles("painting", 1080, 99, 8), "fold,cut:1/3,flip", 1)
    check_film(save_speckles("dot", 1, 1, 1), "fold")

    letters = [chr(0x4E00 + random.randrange(1000)) for _ in range(45 * 45)]
    pathlib.Path("letters").write_bytes("\n".join(map("".join, split(letters, 45))).encode())
    usual = check_film("letters", "stack,turn,fold", 0)
    piped = knead("film", "letters", "stack,turn,fold", "-n", 0, "-o", "/dev/stdout")
    assert piped == pathlib.Path("film.png").read_bytes()

    # Half of the characters take the usual colors of the other half, and those that aren't drawn share one.
    chosen = dict(zip(list(usual)[::2], list(usual.values())[1::2])) | dict.fromkeys(" ,=-", WHITE)
    check_film("letters", "stack,turn,fold", 1, chosen=chosen)
    check_film(DRAWINGS / "cat.txt", "stack,cut:1/7", chosen={"o": b"\xff\x80\0", "#": b"\0\0\0"})


main()
