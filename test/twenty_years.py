#!/usr/bin/env python3
"""Makes twenty years of tables with a known history, and checks that the survey finds just that."""
import datetime
import json
import math
import os
import random
import subprocess
import sys

STATIONS = ["Ames", "Boone", "Clay", "Dale", "Élan", "Floyd", "Greene", "Hardin", "Ida", "Jasper"]
VARIETIES = ["Apollo", "Brock", "Cadenza", "Drake", "Encore", "Flame", "Genesis", "Hereward"]
rng = random.Random(int(sys.argv[1]) if len(sys.argv) > 1 else 1)
truth = {}  # Each table's headings, station, year and header line.


def write(station, year, name, headings, rows):
    delimiter = rng.choice([",", ",", ";", "\t", "|"])
    preamble = rng.choice([
        [],
        [f"Station: {station}", "Sown late, after rain, by hand.", ""],
        [f"Station{delimiter}{station}", f"Latitude{delimiter}42.1", f"Operator{delimiter}Bo"],
        ["# Exported by the logger", '# 5" pots'],
    ])
    mark = "," if delimiter == ";" else "."
    body = [
        delimiter.join(f"{cell:.1f}".replace(".", mark) if isinstance(cell, float) else str(cell) for cell in row)
        for row in rows
    ]
    path = f"{station}/{year}/{name}.csv"
    os.makedirs(f"archive/{station}/{year}", exist_ok=True)
    encoding, newline = rng.choice(["utf-8", "utf-8-sig", "latin-1", "utf-16"]), rng.choice(["\n", "\r\n"])
    with open(f"archive/{path}", "w", encoding=encoding, newline=newline) as file:
        file.write("\n".join(preamble + [delimiter.join(headings)] + body) + "\n")
    truth[path] = (tuple(headings), station, year, len(preamble) + 1)


def write_trial(station, year, number):
    headings = ["Date", "Plot", "Cultivar" if year < 2012 else "Variety", "Yld" if year < 2015 else "Grain yield"]
    headings += ["Height"] + (["Moisture %"] if year >= 2009 else [])
    scale = 0.001 if station == "Clay" and year >= 2018 else 1
    level, height = rng.uniform(3500, 7500), rng.uniform(70, 100)
    rows = []
    for plot in range(rng.randint(20, 200)):
        harvest = "NA" if rng.random() < 0.03 else rng.gauss(level, 500) * scale
        day = datetime.date(year, 8, rng.randint(1, 28)).strftime("%d/%m/%Y")
        row = [day, 100 * number + plot, rng.choice(VARIETIES), harvest, rng.gauss(height, 6), rng.gauss(13, 1)]
        rows.append(row[: len(headings)])
    if station == "Dale" and year >= 2020:
        for row in [headings] + rows:
            row[0], row[1] = row[1], row[0]
    write(station, year, f"trial{number}", headings, rows)


def write_weather(station, year, month):
    headings = ["date", "tmin", "tmax", "rain"] if year < 2016 else ["date", "temp_min", "temp_max", "rain"]
    usual = 10 - 12 * math.cos((month - 1) * math.pi / 6)
    rows = []
    for day in range(1, 29):
        rain = rng.expovariate(1 / 6) if rng.random() < 0.3 else 0.0
        low, high = rng.gauss(usual - 5, 3), rng.gauss(usual + 5, 3)
        if station == "Floyd" and year < 2010:
            low, high, rain = low * 1.8 + 32, high * 1.8 + 32, f"{rain / 25.4:.2f}"
        rows.append([datetime.date(year, month, day), low, high, rain])
    write(station, year, f"weather{month}", headings, rows)


def write_soil(station, year):
    in_fahrenheit = station == "Boone" and year < 2010
    rows = []
    for plot in range(30):
        warmth = rng.gauss(15, 2)
        rows.append([year, plot, rng.gauss(6.5, 0.3), warmth * 1.8 + 32 if in_fahrenheit else warmth])
    write(station, year, "soil", ["Year", "Plot", "pH", "Soil temp"], rows)


for station in STATIONS:
    for year in range(2005, 2025):
        for number in range(1, 8):
            write_trial(station, year, number)
        for month in range(1, 13):
            write_weather(station, year, month)
        write_soil(station, year)

# Reading all of this one would take many minutes, and find that most of it isn't text.
write("Ames", 2024, "huge", ["Year", "Plot", "pH", "Soil temp"], [[2024, plot, 6.5, 15.0] for plot in range(9000)])
os.truncate("archive/Ames/2024/huge.csv", 1 << 38)
others = {"README.txt": b"Dear all,\nHere are the files, at last.\n", "empty.csv": b"", "old.xls": b"\xd0\xcf\0"}
for name, contents in others.items():
    with open(f"archive/{name}", "wb") as file:
        file.write(contents)

output = subprocess.run([os.environ["PROGRAM"], "archive", "--json"], stdout=subprocess.PIPE, check=True).stdout
os.remove("archive/Ames/2024/huge.csv")
survey = json.loads(output)
headings_of = {layout["label"]: tuple(column["heading"] for column in layout["columns"]) for layout in survey["layouts"]}

assert sorted(file["path"] for file in survey["files"]) == sorted([*truth, *others])
for file in survey["files"]:
    if file["path"] in others:
        assert "reason" in file and "layout" not in file, file
    else:
        (station,), year = file["stations"], int(file["period"]["first"][:4])
        assert (headings_of[file["layout"]], station, year, file["header_line"]) == truth[file["path"]], file

assert len(headings_of) == len({headings for headings, *_ in truth.values()})
assert sum("descent" not in layout for layout in survey["layouts"]) == 3
renames = {(rename["from"], rename["to"]) for rename in survey["renames"]}
assert renames == {("cultivar", "variety"), ("yld", "grain yield"), ("tmin", "temp min"), ("tmax", "temp max")}, renames

odd_ones = {
    tuple(warning["columns"]): sorted(min((scale["files"] for scale in warning["scales"]), key=len))
    for warning in survey["warnings"]
}
imperial = sorted(f"Floyd/{year}/weather{month}.csv" for year in range(2005, 2010) for month in range(1, 13))
assert odd_ones == {
    ("tmin", "temp min"): imperial,
    ("tmax", "temp max"): imperial,
    ("rain",): imperial,
    ("yld", "grain yield"): [f"Clay/{year}/trial{number}.csv" for year in range(2018, 2025) for number in range(1, 8)],
    ("soil temp",): [f"Boone/{year}/soil.csv" for year in range(2005, 2010)],
}, odd_ones

# A line for every table gives it its station. Every table's odd columns get one unit, rightly or not.
lines = [f"station|{station} Farm|{path}" for path, (_, station, *_) in truth.items()]
lines += [f"unit|{key}|{unit}|*" for keys, unit in [
    (["tmin", "temp min", "tmax", "temp max", "soil temp"], "°C"),
    (["yld", "grain yield"], "kg/ha"),
    (["rain"], "mm"),
] for key in keys]
with open("decisions.txt", "w", encoding="utf-8") as file:
    file.write("\n".join(lines + ["unit|rain|in|Floyd/200*"]))

command = [os.environ["PROGRAM"], "archive", "--json", "--decisions", "decisions.txt"]
survey = json.loads(subprocess.run(command, stdout=subprocess.PIPE, check=True).stdout)
assert [lines[number - 1] for number in survey["unused"]] == ["station|Ames Farm|Ames/2024/huge.csv"]
assert all(file["stations"] == [f"{truth[file['path']][1]} Farm"] for file in survey["files"] if "layout" in file)
(warning,) = survey["warnings"]
sides = {scale["unit"]: sorted(scale["files"]) for scale in warning["scales"]}
assert warning["columns"] == ["rain"] and len(warning["scales"]) == 2 and sides["inches"] == imperial, warning

# A line for each table in odd units skips it, which leaves the same renames and nothing to warn of.
odd_paths = sorted({path for paths in odd_ones.values() for path in paths})
with open("decisions.txt", "w", encoding="utf-8") as file:
    file.write("\n".join(["skip|no table|README.txt"] + [f"skip|odd units|{path}" for path in odd_paths]))

survey = json.loads(subprocess.run(command, stdout=subprocess.PIPE, check=True).stdout)
skipped = {file["path"]: file["reason"] for file in survey["files"] if file["path"] in truth and "layout" not in file}
assert skipped == {path: f"skipped on line {at + 2}: odd units" for at, path in enumerate(odd_paths)}, skipped
assert sum(use["files"] for layout in survey["layouts"] for use in layout["usage"]) == len(truth) - 1 - len(odd_paths)
assert {(rename["from"], rename["to"]) for rename in survey["renames"]} == renames
assert survey["warnings"] == [] and survey["unused"] == [1], survey["warnings"]
