"""Helpers for the scripts, which play the built program on a pseudo-terminal."""
import csv
import fcntl
import os
import select
import struct
import subprocess
import tempfile
import termios

PROGRAM = os.path.abspath(os.environ["PROGRAM"])


def run_checks(*checks):
    """Runs them in order in one empty folder, so each can use the files of those before it."""
    with tempfile.TemporaryDirectory() as folder:
        os.chdir(folder)
        for check in checks:
            check()


def play(keys, *arguments):
    """Types the keys, which have to end the program."""
    ours, theirs = os.openpty()
    fcntl.ioctl(theirs, termios.TIOCSWINSZ, struct.pack("HHHH", 24, 80, 0, 0))
    environment = dict(os.environ, TERM="xterm-256color")
    child = subprocess.Popen([PROGRAM, *arguments], stdin=theirs, stdout=theirs, env=environment)
    os.close(theirs)
    try:
        output, unsent = b"", keys.encode()
        while select.select([ours], [], [], 120)[0]:
            try:
                chunk = os.read(ours, 1 << 16)
            except OSError:  # This is how Linux says that the other end has closed.
                break
            if not chunk:
                break
            output += chunk
            if unsent and b"quit" in output:
                unsent = unsent[os.write(ours, unsent):]
        assert child.wait(10) == 0
    finally:
        child.kill()
        os.close(ours)


def table(path):
    with open(path, newline="") as file:
        rows = [(int(row["x"]), int(row["y"]), row["group"]) for row in csv.DictReader(file)]
    assert all(0 <= x <= 100 and 0 <= y <= 100 for x, y, _ in rows)
    return rows


def read(path):
    with open(path, encoding="utf-8", newline="") as file:
        return file.read()


def write(path, text):
    with open(path, "w") as file:
        file.write(text)
