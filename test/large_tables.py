#!/usr/bin/env python3
"""Reads a table of 10,500 points, as a challenge's start and by --open."""
import os
from collections import Counter

from playing import play, read, run_checks, table, write


def check_large_start():
    play("p" + "".join(group + "c" * 175 + "lk" for group in "1234") + "eq")
    start = table("designs/free-play-1.csv")
    assert len(start) == 10500

    # The table is outside the lesson's folder.
    os.mkdir("week3")
    heading = "start: ../designs/free-play-1.csv\n"
    write("week3/same.txt", f"title: Same\n{heading}goal: added = 0\ngoal: removed = 0\n")
    play("eq", "--challenges", "week3/same.txt")
    assert read("designs/1-same-1.csv") == read("designs/free-play-1.csv")

    # The design is saved only if the program counts what's worked out here.
    moved = [(x + 5 * (group == "blue"), y, group) for x, y, group in start]
    added = sum((Counter(moved) - Counter(start)).values())
    goals = f"goal: added = {added}\ngoal: blue removed = {added}\ngoal: pink added = 0\n"
    write("week3/moved.txt", f"title: Moved\n{heading}{goals}")
    play("g" + "lh" * 100 + "l\req", "--challenges", "week3/moved.txt")
    assert table("designs/1-moved-1.csv") == moved


def check_large_opened_table():
    """Every row is locked, and the opened table has them in another order."""
    heading, *rows = read("designs/free-play-1.csv").splitlines(keepends=True)
    handed_in = heading + "".join(sorted(rows))
    write("week3/1-ann.csv", handed_in)
    write("week3/locked.txt", "title: Locked\nlocked: ../designs/free-play-1.csv\ngoal: added = 0\n")
    play("Xeq", "--challenges", "week3/locked.txt", "--open", "week3/1-ann.csv", "--out", "marked")
    assert read("marked/1-locked-1.csv") == read("week3/1-ann.csv") == handed_in


run_checks(check_large_start, check_large_opened_table)
