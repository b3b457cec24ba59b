"""Catches the built program in a save, and sends it a signal, for test/interrupt.py and slow/interrupt.py."""
import os
import pathlib
import signal
import subprocess
import time

from harness import save_ppm, start

SIGNALS = signal.SIGINT, signal.SIGTERM, signal.SIGHUP
OUT = pathlib.Path("saved/out")
OLDER = b"an older file"


def save_noise(name, side):
    return save_ppm(name, side, os.urandom(3 * side * side))


def start_heeding_signals(*arguments):
    def heed_signals():  # Whatever started this script may ignore them.
        for number in SIGNALS:
            signal.signal(number, signal.SIG_DFL)

    return start(*arguments, stdout=subprocess.PIPE, stderr=subprocess.PIPE, preexec_fn=heed_signals)


def expect_end_by(number, child, seconds=10):
    child.send_signal(number)
    child.send_signal(signal.SIGCONT)
    try:
        printed = child.communicate(timeout=seconds)
    finally:
        child.kill()
    assert (child.returncode, printed) == (-number, (b"", b"")), (child.returncode, printed)


def partial_files():
    return [path for path in OUT.parent.iterdir() if path != OUT]


def pause_in_save(*arguments):
    """Returns the command, stopped while it has a partial file. It's run again if it was too quick."""
    for _ in range(20):
        OUT.write_bytes(OLDER)
        child = start_heeding_signals(*arguments, "-o", OUT)
        while child.poll() is None and not partial_files():
            time.sleep(0.001)
        child.send_signal(signal.SIGSTOP)
        if child.returncode is None:
            os.waitid(os.P_PID, child.pid, os.WSTOPPED | os.WEXITED | os.WNOWAIT)
        if partial_files():
            return child
        child.kill()
        child.communicate()
    raise AssertionError(f"{arguments} was never seen to save")
