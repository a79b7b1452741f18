#!/usr/bin/env python3
"""Opens a chart far larger than a mate would draw in the built program, $PROGRAM, and exports it.

The exports are read by Python's own parsers, and checked against shoals that are boxes of latitude
and longitude, so that none of the program's geometry is taken on trust.
"""
import csv
import fcntl
import json
import math
import os
import pty
import random
import re
import struct
import subprocess
import termios
import time
import xml.etree.ElementTree as xml

rng = random.Random(1)


def corner(lat, lon):
    return {"lat": round(lat, 6), "lon": round(lon, 6)}


def floe(lat, lon):
    """A ragged field of 50 corners, which overlaps its neighbors."""
    corners = []
    for step in range(50):
        angle, radius = step * math.tau / 50, rng.uniform(0.06, 0.08)
        corners.append(corner(lat + radius * math.sin(angle), lon + 2.3 * radius * math.cos(angle)))
    if rng.random() < 0.2:
        return {"corners": corners}
    drift = {"knots": rng.randrange(60) / 100, "toward": rng.randrange(360)}
    return {"drift": drift, "corners": corners}


def write_chart():
    """Returns the shoals, each as (south, west, north, east)."""
    shoals = []
    for _ in range(200):
        lat, lon = round(rng.uniform(64, 65.5), 3), round(rng.uniform(21, 25.5), 3)
        shoals.append((lat, lon, lat + 0.02, lon + 0.04))
    chart = {
        "fields": [floe(64 + 0.1 * row, 21 + 0.23 * column) for row in range(15) for column in range(20)],
        "shoals": [
            {"corners": [corner(s, w), corner(s, e), corner(n, e), corner(n, w)]} for s, w, n, e in shoals
        ],
        "channels": [
            {"corners": [corner(64 + 0.03 * row + rng.uniform(0, 0.05), 21 + 0.09 * step) for step in range(50)]}
            for row in range(50)
        ],
    }
    with open("bay.json", "w") as file:
        json.dump(chart, file)
    return shoals


def type_into_program(keys):
    keyboard, terminal = pty.openpty()
    fcntl.ioctl(terminal, termios.TIOCSWINSZ, struct.pack("4H", 60, 200, 0, 0))
    program = subprocess.Popen([os.environ["PROGRAM"], "bay.json"], stdin=terminal, stdout=terminal)
    os.close(terminal)
    screen = b""
    while b"Start" not in screen:
        screen += os.read(keyboard, 65536)

    began = time.monotonic()
    os.write(keyboard, keys)
    try:
        while os.read(keyboard, 65536):
            pass
    except OSError:
        pass  # On Linux, this is how a read says that the program has closed the terminal.
    assert program.wait() == 0
    print(f"{len(keys)} keys took {time.monotonic() - began:.2f} s")


def read(name):
    with open(name, "rb") as file:
        return file.read()


def waypoints(name):
    """Every column of an export but the notes."""
    return [row[:-1] for row in csv.reader(read(f"{name}.csv").decode().splitlines())]


def northing(lat):
    return math.asinh(math.tan(math.radians(lat)))


def meets_box(start, end, box):
    """Whether a steady course between two (lat, lon) positions touches a box."""
    south, west, north, east = box
    first, last = 0, 1
    for a, b, low, high in [
        (start[1], end[1], west, east),
        (northing(start[0]), northing(end[0]), northing(south), northing(north)),
    ]:
        if a != b:
            enters, leaves = sorted([(low - a) / (b - a), (high - a) / (b - a)])
            first, last = max(first, enters), min(last, leaves)
        elif not low <= a <= high:
            return False
    return first <= last


def check_list(name, rows, shoals):
    """The radio list has the CSV's waypoints, and its legs are off the shoals as they're read out."""
    title, *blocks = read(f"{name}.txt").decode().removesuffix("\n").split("\n\n")
    sections = {}
    for row in rows:
        sections.setdefault(f"{row['section']} {row['status']}: {row['note']}", []).append(row)
    assert title == f"bay at +{rows[0]['hour']} h"
    assert [block.split("\n")[0] for block in blocks] == list(sections)

    longer = 0
    for block in blocks:
        heading, *lines = block.split("\n")
        assert len(lines) == len(sections[heading])
        points = []
        for line, row in zip(lines, sections[heading]):
            number, *parts = re.fullmatch(r"(\d+)\. (\d\d)°(\d\d\.\d+)'N (\d{3})°(\d\d\.\d+)'E", line).groups()
            lat, lon = (int(parts[i]) + float(parts[i + 1]) / 60 for i in (0, 2))
            error = 60 * max(abs(lat - float(row["latitude"])), abs(lon - float(row["longitude"])))
            assert number == row["waypoint"] and error < 0.0503, line
            longer += len(parts[1]) > len("00.0")
            points.append((lat, lon))
        if "SHOAL" not in heading:
            for start, end in zip(points, points[1:]):
                assert not any(meets_box(start, end, box) for box in shoals), f"{heading} is read onto a shoal"

    # Each end of a shoal's gap is listed twice, and few other waypoints are close to a shoal.
    print(f"{name}.txt has {len(rows)} waypoints, and {longer} of them are longer")
    assert 0 < longer < 4 * sum("SHOAL" in heading for heading in sections)


def check_export(name, shoals):
    with open(f"{name}.csv", newline="", encoding="utf-8") as file:
        rows = list(csv.DictReader(file))
    stretches = {}
    for row in rows:
        if row["status"] == "usable":
            stretches.setdefault(row["section"], []).append((float(row["latitude"]), float(row["longitude"])))
    assert len(stretches) > 500 and any("SHOAL" in row["note"] for row in rows)

    for section, points in stretches.items():
        for start, end in zip(points, points[1:]):
            assert not any(meets_box(start, end, box) for box in shoals), f"{section} is on a shoal"

    gpx = xml.parse(f"{name}.gpx").getroot()
    routes = {
        route.findtext("{*}name"): [(float(p.get("lat")), float(p.get("lon"))) for p in route.findall("{*}rtept")]
        for route in gpx.findall("{*}rte")
    }
    assert routes == stretches
    assert len(gpx.findall("{*}wpt")) == sum(row["status"] == "gap" for row in rows)
    check_list(name, rows, shoals)


shoals = write_chart()
chart = read("bay.json")
type_into_program(b"eq")
original = read("bay-h000.csv")
os.remove("bay-h000.csv")

type_into_program(b"}e" + b"}" * 39 + b"e0eq")
assert read("bay-h000.csv") == original and read("bay.json") == chart
for hour in ["000", "006", "240"]:
    check_export(f"bay-h{hour}", shoals)

# The wind turns every day, from hour 6 on. That leaves hour 6 as it was, but for the notes.
steady = waypoints("bay-h006")
turns = [{"hour": hour, "knots": rng.randrange(60) / 100, "toward": rng.randrange(360)} for hour in range(6, 240, 24)]
type_into_program(b"}" + b"".join(f"W{turn['knots']} {turn['toward']}\r".encode() + b"}" * 4 for turn in turns) + b"eq")
for field in json.loads(read("bay.json"))["fields"]:
    assert field.get("turns") == (turns if "drift" in field else None)

turned = read("bay-h240.csv")
os.remove("bay-h240.csv")
type_into_program(b"ete" + b"}" * 39 + b"eq")
assert read("bay-h000.csv") == original and waypoints("bay-h006") == steady and read("bay-h240.csv") == turned
check_export("bay-h240", shoals)
