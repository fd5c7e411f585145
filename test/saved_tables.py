#!/usr/bin/env python3
"""Judges the built program's saved tables again, with fractions."""
import os
from fractions import Fraction

from playing import play, run_checks, table, write


def slope(rows):
    mean_x = Fraction(sum(x for x, _, _ in rows), len(rows))
    return sum((x - mean_x) * y for x, y, _ in rows) / sum((x - mean_x) ** 2 for x, _, _ in rows)


def check_paradox():
    rising = "     lk     "
    keys = "nnn" + "hk" * 6 + rising + "e2" + "lj" * 5 + rising + "3" + "lj" * 5 + rising + "gr\req"
    play(keys)
    play(keys)
    assert sorted(os.listdir("designs")) == ["4-simpsons-paradox-1.csv", "4-simpsons-paradox-2.csv"]
    rows = table("designs/4-simpsons-paradox-1.csv")
    assert len(rows) == 30 and slope(rows) <= Fraction(-1, 2)
    for group in ["blue", "orange", "green"]:
        assert slope([row for row in rows if row[2] == group]) >= Fraction(1, 2)


def check_crowded_plot():
    write("crowd.txt", "title: Crowd\ngoal: n = 15000\ngoal: slope < 0\n")
    play("c" * 1000 + "ma" + "r" * 18 + "\req", "--challenges", "crowd.txt", "--out", "class/ann")
    rows = table("class/ann/1-crowd-1.csv")
    assert len(rows) == 15000 and slope(rows) < 0


run_checks(check_paradox, check_crowded_plot)
