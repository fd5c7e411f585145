#!/usr/bin/env python3
"""Runs README.md's examples, with the files and commands that it shows."""
import os
import re
import textwrap

from playing import play, read, run_checks, table, write

README = read(os.path.join(os.path.dirname(os.path.abspath(__file__)), "..", "README.md"))

# The arguments of each command, in order. A new example fails here until it has a check.
FIRST_TRY, WEEK1, WEEK2, OPENING = map(str.split, re.findall(r"^    tmp/main(.*)", README, re.M))


def save_example(path):
    """Saves the indented block that follows the file's name."""
    block = re.search(re.escape(os.path.basename(path)) + r":\n\n((?:    .*\n|\n)+)", README)[1]
    write(path, textwrap.dedent(block).strip() + "\n")


def check_first_try():
    play("c2m* uUqy", *FIRST_TRY)

    # Saving from free play shows what those keys drew.
    play("c2m* uUpeq", *FIRST_TRY)
    groups = [group for _, _, group in table("designs/free-play-1.csv")]
    assert groups == ["blue"] * 15 + ["orange"]


def check_week1():
    save_example("week1.txt")
    falling = " LJ" * 5
    play(falling + "2" + "lk" * 5 + falling + "eq", *WEEK1)
    assert len(table("class/ann/1-two-stories-1.csv")) == 10


def check_week2():
    os.mkdir("week2")
    for name in ["line.csv", "stray.csv", "lesson.txt"]:
        save_example(f"week2/{name}")
    play("2* en" + "l" * 18 + "j" * 18 + "xeq", *WEEK2)
    assert read("designs/1-topple-it-1.csv") == read("week2/line.csv") + "1,100,orange\n"
    assert read("designs/2-find-the-stray-1.csv") == read("week2/line.csv")


def check_opening():
    play("eq", *OPENING)
    for number in [1, 2]:
        assert read(f"designs/2-find-the-stray-{number}.csv") == read("week2/line.csv")


run_checks(check_first_try, check_week1, check_week2, check_opening)
