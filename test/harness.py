"""What the Python scripts share: writing a PPM, and starting the built program."""
import os
import subprocess


def save_ppm(name, side, levels, brightest=255):
    """`levels` is the red, green and blue of each pixel, row by row. Returns the name."""
    with open(name, "wb") as file:
        file.write(b"P6\n%d %d\n%d\n" % (side, side, brightest))
        file.write(levels)
    return name


def start(*arguments, **popen_options):
    return subprocess.Popen([os.environ["PROGRAM"], *map(str, arguments)], **popen_options)


def knead(*arguments):
    """Runs a command that has to succeed, and returns what it printed."""
    child = start(*arguments, stdout=subprocess.PIPE)
    printed, _ = child.communicate()
    assert child.returncode == 0, f"{arguments} failed"
    return printed


def usage_of(*arguments):
    """Runs a command that has to succeed, and returns the time and the memory that it used."""
    child = start(*arguments, stdout=subprocess.DEVNULL)
    _, status, usage = os.wait4(child.pid, 0)
    assert status == 0, f"{arguments} failed"
    return usage
