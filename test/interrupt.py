#!/usr/bin/env python3
"""Sends the built program a signal while it saves, and looks at what it leaves beside --out."""
import os
import pathlib
import signal

from interruptions import (
    OLDER, OUT, SIGNALS, expect_end_by, partial_files, pause_in_save, save_noise, start_heeding_signals
)


def main():
    OUT.parent.mkdir()
    photo, poster = save_noise("photo", 2000), save_noise("poster", 6000)
    for number in SIGNALS:
        expect_end_by(number, pause_in_save("film", photo, "fold,cut:1/3", "-n", "50"))
        assert partial_files() == [], partial_files()
        assert OUT.read_bytes() == OLDER

        expect_end_by(number, pause_in_save("run", poster, "flip,flip"))
        assert partial_files() == [], partial_files()
        assert OUT.read_bytes() in (OLDER, pathlib.Path(poster).read_bytes())

    # A pipe has nothing to clean up, so one that's full doesn't delay the end.
    os.mkfifo("pipe")
    child = start_heeding_signals("run", photo, "fold", "-o", "pipe")
    with open("pipe", "rb") as pipe:
        pipe.read(1)
        expect_end_by(signal.SIGINT, child, seconds=4)


main()
