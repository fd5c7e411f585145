#!/usr/bin/env python3
"""Plays the built program on a pseudo-terminal, and judges its saved tables with fractions."""
import csv
import fcntl
import os
import re
import select
import struct
import subprocess
import tempfile
import termios
import textwrap
from collections import Counter
from fractions import Fraction

PROGRAM = os.path.abspath(os.environ["PROGRAM"])
README = os.path.join(os.path.dirname(os.path.abspath(__file__)), "..", "README.md")


def play(keys, *arguments):
    """Types the keys, which have to end the program."""
    ours, theirs = os.openpty()
    fcntl.ioctl(theirs, termios.TIOCSWINSZ, struct.pack("HHHH", 24, 80, 0, 0))
    environment = dict(os.environ, TERM="xterm-256color")
    child = subprocess.Popen([PROGRAM, *arguments], stdin=theirs, stdout=theirs, env=environment)
    os.close(theirs)
    try:
        output, unsent = b"", keys.encode()
        while select.select([ours], [], [], 120)[0]:
            try:
                chunk = os.read(ours, 1 << 16)
            except OSError:  # This is how Linux says that the other end has closed.
                break
            if not chunk:
                break
            output += chunk
            if unsent and b"quit" in output:
                unsent = unsent[os.write(ours, unsent):]
        assert child.wait(10) == 0
    finally:
        child.kill()
        os.close(ours)


def table(path):
    with open(path, newline="") as file:
        rows = [(int(row["x"]), int(row["y"]), row["group"]) for row in csv.DictReader(file)]
    assert all(0 <= x <= 100 and 0 <= y <= 100 for x, y, _ in rows)
    return rows


def slope(rows):
    mean_x = Fraction(sum(x for x, _, _ in rows), len(rows))
    return sum((x - mean_x) * y for x, y, _ in rows) / sum((x - mean_x) ** 2 for x, _, _ in rows)


def check_paradox():
    rising = "     lk     "
    keys = "nnn" + "hk" * 6 + rising + "e2" + "lj" * 5 + rising + "3" + "lj" * 5 + rising + "gr\req"
    play(keys)
    play(keys)
    assert sorted(os.listdir("designs")) == ["4-simpsons-paradox-1.csv", "4-simpsons-paradox-2.csv"]
    rows = table("designs/4-simpsons-paradox-1.csv")
    assert len(rows) == 30 and slope(rows) <= Fraction(-1, 2)
    for group in ["blue", "orange", "green"]:
        assert slope([row for row in rows if row[2] == group]) >= Fraction(1, 2)


def check_crowded_plot():
    with open("crowd.txt", "w") as file:
        file.write("title: Crowd\ngoal: n = 15000\ngoal: slope < 0\n")
    play("c" * 1000 + "ma" + "r" * 18 + "\req", "--challenges", "crowd.txt", "--out", "class/ann")
    rows = table("class/ann/1-crowd-1.csv")
    assert len(rows) == 15000 and slope(rows) < 0


def read(path):
    with open(path, encoding="utf-8", newline="") as file:
        return file.read()


def write(path, text):
    with open(path, "w") as file:
        file.write(text)


def check_readme_example():
    os.mkdir("week2")
    for name in ["line.csv", "stray.csv", "lesson.txt"]:
        block = re.search(re.escape(name) + r":\n\n((?:    .*\n|\n)+)", read(README))[1]
        write(f"week2/{name}", textwrap.dedent(block).strip() + "\n")
    play("2* en" + "l" * 18 + "j" * 18 + "xeq", "--challenges", "week2/lesson.txt")
    assert read("designs/1-topple-it-1.csv") == read("week2/line.csv") + "1,100,orange\n"
    assert read("designs/2-find-the-stray-1.csv") == read("week2/line.csv")

    play("eq", *re.search(r"tmp/main (.*--open .*)", read(README))[1].split())
    for number in [1, 2]:
        assert read(f"designs/2-find-the-stray-{number}.csv") == read("week2/line.csv")


def check_large_start():
    play("p" + "".join(group + "c" * 175 + "lk" for group in "1234") + "eq")
    start = table("designs/free-play-1.csv")
    assert len(start) == 10500

    # The table is outside the lesson's folder.
    os.mkdir("week3")
    heading = "start: ../designs/free-play-1.csv\n"
    write("week3/same.txt", f"title: Same\n{heading}goal: added = 0\ngoal: removed = 0\n")
    play("eq", "--challenges", "week3/same.txt")
    assert read("designs/1-same-1.csv") == read("designs/free-play-1.csv")

    # The design is saved only if the program counts what's worked out here.
    moved = [(x + 5 * (group == "blue"), y, group) for x, y, group in start]
    added = sum((Counter(moved) - Counter(start)).values())
    goals = f"goal: added = {added}\ngoal: blue removed = {added}\ngoal: pink added = 0\n"
    write("week3/moved.txt", f"title: Moved\n{heading}{goals}")
    play("g" + "lh" * 100 + "l\req", "--challenges", "week3/moved.txt")
    assert table("designs/1-moved-1.csv") == moved


def check_large_opened_table():
    """Every row is locked, and the opened table has them in another order."""
    heading, *rows = read("designs/free-play-1.csv").splitlines(keepends=True)
    handed_in = heading + "".join(sorted(rows))
    write("week3/1-ann.csv", handed_in)
    write("week3/locked.txt", "title: Locked\nlocked: ../designs/free-play-1.csv\ngoal: added = 0\n")
    play("Xeq", "--challenges", "week3/locked.txt", "--open", "week3/1-ann.csv", "--out", "marked")
    assert read("marked/1-locked-1.csv") == read("week3/1-ann.csv") == handed_in


with tempfile.TemporaryDirectory() as folder:
    os.chdir(folder)
    check_paradox()
    check_crowded_plot()
    check_readme_example()
    check_large_start()
    check_large_opened_table()
