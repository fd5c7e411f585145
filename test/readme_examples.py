#!/usr/bin/env python3
"""Runs README.md's examples, with the files and commands that it shows."""
import os
import re
import textwrap

from playing import play, read, run_checks, write

README = os.path.join(os.path.dirname(os.path.abspath(__file__)), "..", "README.md")


def check_readme_example():
    os.mkdir("week2")
    for name in ["line.csv", "stray.csv", "lesson.txt"]:
        block = re.search(re.escape(name) + r":\n\n((?:    .*\n|\n)+)", read(README))[1]
        write(f"week2/{name}", textwrap.dedent(block).strip() + "\n")
    play("2* en" + "l" * 18 + "j" * 18 + "xeq", "--challenges", "week2/lesson.txt")
    assert read("designs/1-topple-it-1.csv") == read("week2/line.csv") + "1,100,orange\n"
    assert read("designs/2-find-the-stray-1.csv") == read("week2/line.csv")

    play("eq", *re.search(r"tmp/main (.*--open .*)", read(README))[1].split())
    for number in [1, 2]:
        assert read(f"designs/2-find-the-stray-{number}.csv") == read("week2/line.csv")


run_checks(check_readme_example)
