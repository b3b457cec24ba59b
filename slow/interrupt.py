#!/usr/bin/env python3
"""Interrupts a film whose recipe is so long that one round outlasts the time to clean up.

It takes minutes, so the gate doesn't run it: PROGRAM=$PWD/tmp/knead slow/interrupt.py
"""
import os
import pathlib
import signal
import sys
import tempfile
import time

# The helpers are in test/, since the gate's quicker interruptions use them too.
sys.path.insert(0, str(pathlib.Path(__file__).resolve().parent.parent / "test"))
from interruptions import OLDER, OUT, expect_end_by, partial_files, pause_in_save, save_noise

with tempfile.TemporaryDirectory() as folder:
    os.chdir(folder)
    OUT.parent.mkdir()
    photo = save_noise("photo", 4096)

    # The first signal comes during round 1. The second comes once the opening frames are saved,
    # where the film needs the drawing as it is two rounds before home.
    for recipe, rounds, frames in ("fold," * 20_000 + "cut", 1, 1), ("fold,cut:1/3," * 3000 + "cut", 2, 3):
        child = pause_in_save("film", photo, recipe, "-n", rounds)
        child.send_signal(signal.SIGCONT)
        (partial,) = partial_files()
        while partial.stat().st_size < 0.99 * frames * os.path.getsize(photo):
            time.sleep(0.01)
        time.sleep(0.5)
        expect_end_by(signal.SIGINT, child, seconds=4)
        assert partial_files() == [], partial_files()
        assert OUT.read_bytes() == OLDER
