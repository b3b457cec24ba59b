#!/usr/bin/env python3
"""Sends the built program a signal while it saves, and looks at what it leaves beside --out."""
import os
import pathlib
import signal
import subprocess
import time

PROGRAM = os.environ["PROGRAM"]
SIGNALS = signal.SIGINT, signal.SIGTERM, signal.SIGHUP
OUT = pathlib.Path("saved/out")
OLDER = b"an older file"


def save_noise(name, side):
    pathlib.Path(name).write_bytes(b"P6\n%d %d\n255\n" % (side, side) + os.urandom(3 * side * side))
    return name


def start(*arguments):
    def heed_signals():  # Whatever started this script may ignore them.
        for number in SIGNALS:
            signal.signal(number, signal.SIG_DFL)

    return subprocess.Popen(
        [PROGRAM, *arguments], stdout=subprocess.PIPE, stderr=subprocess.PIPE, preexec_fn=heed_signals
    )


def expect_end_by(number, child, seconds=10):
    child.send_signal(number)
    child.send_signal(signal.SIGCONT)
    try:
        printed = child.communicate(timeout=seconds)
    finally:
        child.kill()
    assert (child.returncode, printed) == (-number, (b"", b"")), (child.returncode, printed)


def partial_files():
    return [path for path in OUT.parent.iterdir() if path != OUT]


def pause_in_save(*arguments):
    """Returns the command, stopped while it has a partial file. It's run again if it was too quick."""
    for _ in range(20):
        OUT.write_bytes(OLDER)
        child = start(*arguments, "-o", OUT)
        while child.poll() is None and not partial_files():
            time.sleep(0.001)
        child.send_signal(signal.SIGSTOP)
        if child.returncode is None:
            os.waitid(os.P_PID, child.pid, os.WSTOPPED | os.WEXITED | os.WNOWAIT)
        if partial_files():
            return child
        child.kill()
        child.communicate()
    raise AssertionError(f"{arguments} was never seen to save")


def main():
    OUT.parent.mkdir()
    photo, poster = save_noise("photo", 2000), save_noise("poster", 6000)
    for number in SIGNALS:
        expect_end_by(number, pause_in_save("film", photo, "fold,cut:1/3", "-n", "50"))
        assert partial_files() == [], partial_files()
        assert OUT.read_bytes() == OLDER

        expect_end_by(number, pause_in_save("run", poster, "flip,flip"))
        assert partial_files() == [], partial_files()
        assert OUT.read_bytes() in (OLDER, pathlib.Path(poster).read_bytes())

    # A pipe has nothing to clean up, so one that's full doesn't delay the end.
    os.mkfifo("pipe")
    child = start("run", photo, "fold", "-o", "pipe")
    with open("pipe", "rb") as pipe:
        pipe.read(1)
        expect_end_by(signal.SIGINT, child, seconds=4)


if __name__ == "__main__":
    main()
