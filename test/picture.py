#!/usr/bin/env python3
"""Checks the built program's SVG against the CSV files, using none of the program's code."""
import csv
import math
import os
import re
import subprocess
import xml.etree.ElementTree as ET
from pathlib import Path

SAMPLE = Path(__file__).resolve().parent.parent / "sample"
ALONG, ACROSS, HEADING = 10, 8, 1
SVG = "{http://www.w3.org/2000/svg}"
DIRECTIONS = {
    "forward": (0, 1), "back": (0, -1),
    "left": (1, 1), "right": (1, -1),
    "counterclockwise": (2, 1), "clockwise": (2, -1),
}


def read_stops():
    docks = {row["dock"]: row for row in csv.DictReader(open(SAMPLE / "docks.csv"))}
    for row in csv.DictReader(open(SAMPLE / "stops.csv")):
        dock = docks[row["dock"]]
        x, y, turn = (float(row[key]) - float(dock[key]) for key in ("x_mm", "y_mm", "heading_deg"))
        bearing = math.atan2(y, x) - math.radians(float(dock["heading_deg"]))
        distance = math.hypot(x, y)
        yield row["robot"], row["dock"], (distance * math.cos(bearing), distance * math.sin(bearing), turn)


def passes(miss, move=(0, 0, 0)):
    forward, left, turn = (round(a + b, 3) for a, b in zip(miss, move))
    return abs(forward) <= ALONG and abs(left) <= ACROSS and min(turn % 360, -turn % 360) <= HEADING


def misses_of(title):
    return [
        miss for robot, dock, miss in read_stops()
        if title in (f"Robot {robot}", f"Dock {dock}", f"{robot} + {dock}")
        or (title == "4 robots + 4 docks (with R1)" and robot != "R5")
    ]


def with_class(element, name):
    return [each for each in element.iter() if name in each.get("class", "").split()]


def words(group):
    return [text.text or "" for text in group.findall(SVG + "text")]


def check_card(card):
    misses = misses_of(card.find(SVG + "title").text)
    passed = sum(map(passes, misses))
    assert f"{passed} of {len(misses)} passed" in words(card)

    marks = [
        (float(x), float(y), "pass" in path.get("class"))
        for path in with_class(card, "stop")
        for x, y in re.findall(r"M(-?[\d.]+) (-?[\d.]+)", path.get("d"))
    ]
    assert len(marks) == len(misses) and sum(mark[2] for mark in marks) == passed

    # Coordinates are written to a hundredth of a pixel.
    [circle] = with_class(card, "enclosing")
    cx, cy, radius = (float(circle.get(key)) for key in ("cx", "cy", "r"))
    assert abs(max(math.hypot(x - cx, y - cy) for x, y, _ in marks) - radius) < 0.03


def check_correction(row):
    _, title, movement, _, brought_in, pushed_out = words(row)
    move = [0, 0, 0]
    for amount, direction in re.findall(r"([\d.]+)(?: mm|°) (\w+)", movement):
        axis, sign = DIRECTIONS[direction]
        move[axis] = sign * float(amount)

    misses = misses_of(title)
    assert int(brought_in) == sum(passes(miss, move) and not passes(miss) for miss in misses)
    assert int(pushed_out) == sum(passes(miss) and not passes(miss, move) for miss in misses)
    return title


picture = ET.fromstring(subprocess.check_output([
    os.environ["PROGRAM"], SAMPLE / "docks.csv", SAMPLE / "stops.csv",
    f"--along={ALONG}", f"--across={ACROSS}", f"--heading={HEADING}",
]))

cards = [group for group in picture.iter(SVG + "g") if group.find(SVG + "title") is not None]
assert len(cards) == 10
for card in cards:
    check_card(card)

ranking = [check_correction(row) for row in picture.findall(SVG + "g") if with_class(row, "bar")]
assert ranking == ["Robot R2", "Dock Conveyor", "R5 + Cold-store", "Robot R4"], ranking

# These are the faults that the sample was made with.
verdicts = {words(card)[0]: text.text for card in cards for text in with_class(card, "warning")}
assert verdicts == {
    "Robot R2": "Robot at fault: steady offset",
    "Robot R3": "Robot at fault: wide scatter",
    "Robot R4": "Robot at fault: steady offset",
    "Dock Conveyor": "Dock at fault: steady offset",
    "R5 + Cold-store": "Shared offset: can’t tell robot from dock",
}, verdicts
