#!/usr/bin/env python3
"""Checks that archives that are large in each awkward way are surveyed rightly, and in seconds."""
import json
import os
import random
import string
import subprocess

rng = random.Random(1)


def word():
    return "".join(rng.choices(string.ascii_lowercase, k=8))


def write(path, rows):
    os.makedirs(os.path.dirname(path), exist_ok=True)
    with open(path, "w") as file:
        file.writelines(",".join(map(str, row)) + "\n" for row in rows)


def survey(*args):
    run = subprocess.run([os.environ["PROGRAM"], *args, "--json"], stdout=subprocess.PIPE, check=True, timeout=40)
    return json.loads(run.stdout)


def check_long_lists_and_many_loggers():
    """A row of a seed list that has no year might be a header. Each logger has headings of its own."""
    for number in range(200):
        rows = [[word(), word(), word(), rng.choice(["", 2004])] for _ in range(1500)]
        write(f"seeds/Ames/list{number}.csv", [["Name", "Mother", "Father", "Year"], *rows])
    for number in range(1200):
        headings = ["Date", f"Temp °F (S/N: {number})", f"RH % (S/N: {number})"]
        rows = [[f"{1920 + number // 12}-{number % 12 + 1:02}-{day:02}", 70, 60] for day in range(1, 9)]
        write(f"seeds/Boone/logger{number}.csv", [headings, *rows])

    found = survey("seeds")
    assert len(found["layouts"]) == 1201 and len(found["renames"]) == 2 * 1199, len(found["renames"])


def check_thousands_of_decisions():
    """Gives the loggers of the check above a same line and a different line each."""
    with open("decisions.txt", "w", encoding="utf-8") as file:
        for number in range(1, 1200):
            file.write(f"same|Temp °F (S/N: 0)|Temp °F (S/N: {number})\ndifferent|Year|RH % (S/N: {number})\n")

    renames = survey("seeds", "--decisions", "decisions.txt")["renames"]
    assert [rename["evidence"] == ["decided"] for rename in renames] == [True] * 1199 + [False] * 1199


def check_many_candidates_for_renames():
    """Every line's markers look like every other's, so each pair of columns might be a rename."""
    for year in range(2000, 2008):
        rows = [[f"m{marker}", *rng.choices(["AA", "AB", "BB"], k=400)] for marker in range(30)]
        write(f"markers/Ames/{year}.csv", [["Marker", *(word() for _ in range(400))], *rows])
    for number in range(50):
        write(f"markers/Clay{number}/spectra.csv", [[f"scan{number} band{band}" for band in range(400)], [1] * 400])

    assert len(survey("markers")["layouts"]) == 58


def check_widest_tables():
    """These are as wide as the top of a file allows, with wide gaps, marks, thousands and remarks."""
    names = [f"{word()} {word()}* (1 = none)" for _ in range(1200)]
    os.makedirs("wide")
    for name, delimiter, blanks in [("gaps", "  ", 0), ("semicolons", ";", 1199)]:
        row = ["4.500" if blanks else "4500"] * 1200 + ["ok"] * blanks
        with open(f"wide/{name}.txt", "w", encoding="utf-8") as file:
            file.writelines("\ufeff" + delimiter.join(cells) + "\n" for cells in [names + [""] * blanks, *[row] * 9])

    found = survey("wide")
    assert [[column["heading"] for column in layout["columns"]] for layout in found["layouts"]] == [names]
    assert all("layout" in file for file in found["files"]) and found["warnings"] == []


check_long_lists_and_many_loggers()
check_thousands_of_decisions()
check_many_candidates_for_renames()
check_widest_tables()
