#!/usr/bin/env python3
"""Interrupts a film whose recipe is so long that one round outlasts the time to clean up.

It takes minutes, so the gate doesn't run it: PROGRAM=$PWD/tmp/knead slow/interrupt.py
"""
import os
import pathlib
import runpy
import signal
import tempfile
import time
import types

quick = types.SimpleNamespace(**runpy.run_path(pathlib.Path(__file__).parent / "../test/interrupt.py"))

with tempfile.TemporaryDirectory() as folder:
    os.chdir(folder)
    quick.OUT.parent.mkdir()
    photo = quick.save_noise("photo", 4096)

    # The first signal comes during round 1. The second comes once the opening frames are saved,
    # where the film needs the drawing as it is two rounds before home.
    for recipe, rounds, frames in ("fold," * 20_000 + "cut", 1, 1), ("fold,cut:1/3," * 3000 + "cut", 2, 3):
        child = quick.pause_in_save("film", photo, recipe, "-n", str(rounds))
        child.send_signal(signal.SIGCONT)
        (partial,) = quick.partial_files()
        while partial.stat().st_size < 0.99 * frames * os.path.getsize(photo):
            time.sleep(0.01)
        time.sleep(0.5)
        quick.expect_end_by(signal.SIGINT, child, seconds=4)
        assert quick.partial_files() == [], quick.partial_files()
        assert quick.OUT.read_bytes() == quick.OLDER
