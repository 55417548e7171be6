#!/usr/bin/env python3
"""Checks the pictures and work orders of 300 drawn trials from outside. Their docks face every way."""
import math
import random
from pathlib import Path

import recount
import replay
from recount import Stop

TOLERANCES = [(10, 8, 1), (5, 20, 2.5), (0.5, 0.5, 0.1), (100, 60, 10)]


def draw_stops(rng, tolerance):
    """No stop is as much as three tolerances from another, so none is wild."""

    def miss(offset, noise):
        shares = [part + rng.uniform(-noise, noise) for part in offset]
        return [round(share * limit, 3) for share, limit in zip(shares, tolerance)]

    # Up to three fleets, each with its own docks and at most one fault.
    stops = []
    for fleet in range(rng.randint(1, 3)):
        robots = [f"R{5 * fleet + at}" for at in range(rng.choice([1, 1, 2, 3, 5]))]
        docks = [f"D{5 * fleet + at}" for at in range(rng.choice([1, 1, 2, 3, 5]))]
        culprit, fault = rng.choice(robots + docks), [0, 0, 0]
        fault[rng.randrange(3)] = rng.choice([0, -0.5, 1, -1, 1.3])
        coverage, noise = rng.choice([0.4, 0.7, 1]), rng.choice([0, 0.1, 0.3])
        pairings = [(robot, dock) for robot in robots for dock in docks if rng.random() < coverage]
        for robot, dock in pairings or [(robots[0], docks[0])]:
            offset = fault if culprit in (robot, dock) else (0, 0, 0)
            stops += [Stop(robot, dock, miss(offset, noise)) for _ in range(rng.choice([1, 2, 3, 6]))]

    rng.shuffle(stops)
    return stops


def draw_stray(rng, stops, tolerance):
    """Its robot and its dock each have enough other stops to show it up, but may not be linked."""
    robots = [it.robot for it in stops if sum(it.robot == other.robot for other in stops) >= 3]
    docks = [it.dock for it in stops if sum(it.dock == other.dock for other in stops) >= 3]
    if not robots or not docks:
        return []
    return [Stop(rng.choice(robots), rng.choice(docks), (-70 * tolerance[0], 0, 0))]


def write_files(rng, stops, folder):
    docks = {
        name: (rng.randint(-90_000, 90_000), rng.randint(-90_000, 90_000), rng.randint(-720, 720) / 2)
        for name in sorted({stop.dock for stop in stops} | {"Unused"})
    }
    with open(folder / "docks.csv", "w") as file:
        print("dock,x_mm,y_mm,heading_deg", file=file)
        for name, place in docks.items():
            print(name, *place, sep=",", file=file)

    with open(folder / "stops.csv", "w") as file:
        print("robot,dock,x_mm,y_mm,heading_deg", file=file)
        for robot, dock, (forward, left, turn) in stops:
            x, y, heading = docks[dock]
            sin, cos = math.sin(math.radians(heading)), math.cos(math.radians(heading))
            place = (x + forward * cos - left * sin, y + forward * sin + left * cos, (heading + turn) % 360)
            print(robot, dock, *(f"{part:.6f}" for part in place), sep=",", file=file)


seen, adjusted, given = set(), [], []
for seed in range(300):
    rng = random.Random(seed)
    tolerance = rng.choice(TOLERANCES)
    stops = draw_stops(rng, tolerance)
    strays = draw_stray(rng, stops, tolerance) if seed % 2 else []
    write_files(rng, strays + stops, Path("."))
    try:
        picture = recount.check(Path("."), tolerance, wild_rows=range(len(strays)))
        adjusted += replay.check(Path("."), tolerance, picture, wild_rows=range(len(strays)))
        for side in ("docks", "robots"):
            titles = replay.check(Path("."), tolerance, picture, range(len(strays)), shared=side)
            given += [title for title in titles if f" {side}" in title]
    except AssertionError as error:
        raise AssertionError(f"the trial with seed {seed}") from error
    seen.update(picture.verdicts.values())

# The trials have to reach each kind of blame, or the checks on it would show nothing.
assert seen >= {
    "Robot at fault: steady offset",
    "Dock at fault: steady offset",
    "Shared offset: can’t tell robot from dock",
}, seen
assert all(sum(kind in title for title in adjusted) >= 20 for kind in ("Robot ", "Dock ", " + "))
assert len(given) >= 20, given
