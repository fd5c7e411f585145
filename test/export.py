#!/usr/bin/env python3
"""Plays the built program on a pseudo-terminal, and judges its saved tables with fractions."""
import csv
import fcntl
import os
import select
import struct
import subprocess
import tempfile
import termios
from fractions import Fraction

PROGRAM = os.path.abspath(os.environ["PROGRAM"])


def play(keys, *arguments):
    """Types the keys, which have to end the program."""
    ours, theirs = os.openpty()
    fcntl.ioctl(theirs, termios.TIOCSWINSZ, struct.pack("HHHH", 24, 80, 0, 0))
    environment = dict(os.environ, TERM="xterm-256color")
    child = subprocess.Popen([PROGRAM, *arguments], stdin=theirs, stdout=theirs, env=environment)
    os.close(theirs)
    try:
        output, unsent = b"", keys.encode()
        while select.select([ours], [], [], 120)[0]:
            try:
                chunk = os.read(ours, 1 << 16)
            except OSError:  # This is how Linux says that the other end has closed.
                break
            if not chunk:
                break
            output += chunk
            if unsent and b"quit" in output:
                unsent = unsent[os.write(ours, unsent):]
        assert child.wait(10) == 0
    finally:
        child.kill()
        os.close(ours)


def table(path):
    with open(path, newline="") as file:
        rows = [(int(row["x"]), int(row["y"]), row["group"]) for row in csv.DictReader(file)]
    assert all(0 <= x <= 100 and 0 <= y <= 100 for x, y, _ in rows)
    return rows


def slope(rows):
    mean_x = Fraction(sum(x for x, _, _ in rows), len(rows))
    return sum((x - mean_x) * y for x, y, _ in rows) / sum((x - mean_x) ** 2 for x, _, _ in rows)


def check_paradox():
    rising = "     lk     "
    keys = "nnn" + "hk" * 6 + rising + "e2" + "lj" * 5 + rising + "3" + "lj" * 5 + rising + "gr\req"
    play(keys)
    play(keys)
    assert sorted(os.listdir("designs")) == ["4-simpsons-paradox-1.csv", "4-simpsons-paradox-2.csv"]
    rows = table("designs/4-simpsons-paradox-1.csv")
    assert len(rows) == 30 and slope(rows) <= Fraction(-1, 2)
    for group in ["blue", "orange", "green"]:
        assert slope([row for row in rows if row[2] == group]) >= Fraction(1, 2)


def check_crowded_plot():
    with open("crowd.txt", "w") as file:
        file.write("title: Crowd\ngoal: n = 15000\ngoal: slope < 0\n")
    play("c" * 1000 + "ma" + "r" * 18 + "\req", "--challenges", "crowd.txt", "--out", "class/ann")
    rows = table("class/ann/1-crowd-1.csv")
    assert len(rows) == 15000 and slope(rows) < 0


with tempfile.TemporaryDirectory() as folder:
    os.chdir(folder)
    check_paradox()
    check_crowded_plot()
