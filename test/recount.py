"""Checks the built program's SVG against the CSV files, using none of the program's code."""
import csv
import math
import os
import re
import subprocess
import xml.etree.ElementTree as ET
from collections import namedtuple

SVG = "{http://www.w3.org/2000/svg}"
RIM = 120  # A target's radius, in pixels.
DIRECTIONS = {
    "forward": (0, 1), "fwd": (0, 1), "back": (0, -1),
    "left": (1, 1), "right": (1, -1),
    "counterclockwise": (2, 1), "ccw": (2, 1), "clockwise": (2, -1), "cw": (2, -1),
}

# A miss is forward and left in millimeters, and a turn in degrees. A tolerance has the same parts.
Stop = namedtuple("Stop", "robot dock miss")
Picture = namedtuple("Picture", "source stops titles_of offsets ranking verdicts")


def read_stops(folder):
    docks = {row["dock"]: row for row in csv.DictReader(open(folder / "docks.csv"))}
    for row in csv.DictReader(open(folder / "stops.csv")):
        dock = docks[row["dock"]]
        x, y, turn = (float(row[key]) - float(dock[key]) for key in ("x_mm", "y_mm", "heading_deg"))
        bearing = math.atan2(y, x) - math.radians(float(dock["heading_deg"]))
        distance = math.hypot(x, y)
        miss = (distance * math.cos(bearing), distance * math.sin(bearing), (turn + 180) % 360 - 180)
        yield Stop(row["robot"], row["dock"], tuple(round(part, 3) for part in miss))


def moved(miss, by, sign=1):
    return [a + sign * b for a, b in zip(miss, by)]


def mark_of(miss, tolerance):
    forward, left, turn = (round(abs(part), 3) for part in (*miss[:2], (miss[2] + 180) % 360 - 180))
    if forward > tolerance[0] or left > tolerance[1]:
        return "displaced"
    return "turned" if turn > tolerance[2] else "pass"


def passes(miss, tolerance):
    return mark_of(miss, tolerance) == "pass"


def compared(stops):
    """Returns the titles of the robots and docks that share a partner with another."""
    robots = {a.robot for a in stops for b in stops if a.dock == b.dock and a.robot != b.robot}
    docks = {a.dock for a in stops for b in stops if a.robot == b.robot and a.dock != b.dock}
    return {f"Robot {name}" for name in robots} | {f"Dock {name}" for name in docks}


def group_title(robot, stops):
    robots = {robot}
    while True:
        docks = {stop.dock for stop in stops if stop.robot in robots}
        reached = {stop.robot for stop in stops if stop.dock in docks}
        if reached == robots:
            break
        robots = reached

    first = min(robots, key=lambda name: (len(name), name))
    title = " + ".join(
        min(names) if len(names) == 1 else f"{len(names)} {plural}"
        for names, plural in ((robots, "robots"), (docks, "docks"))
    )
    return title + (f" (with {first})" if len(robots) > 1 and len(docks) > 1 else "")


def with_class(element, *names):
    return [each for each in element.iter() if set(names) <= set(each.get("class", "").split())]


def words(group):
    return [text.text or "" for text in group.findall(SVG + "text")]


def figure(card, label):
    return words(card)[words(card).index(label) + 1]


def parse_movement(text):
    movement = [0, 0, 0]
    for amount, direction in re.findall(r"([\d.]+)(?: mm|°) (\w+)", text):
        axis, sign = DIRECTIONS[direction]
        movement[axis] = sign * float(amount)
    return movement


def points(card, command, *classes):
    return [
        (float(x), float(y))
        for path in with_class(card, *classes)
        for x, y in re.findall(command + r"(-?[\d.]+) (-?[\d.]+)", path.get("d"))
    ]


def check_card(card, misses, wild, tolerance):
    passed = sum(passes(miss, tolerance) for miss in misses)
    assert words(card)[1] == f"{passed} of {len(misses)} passed"

    # The wild stops that are drawn for these checks are all far beyond the rim.
    misses = [miss for miss in misses if miss not in wild]
    tips = points(card, "M", "pointer")
    assert len(tips) == len(wild)
    for (forward, left, _), tip in zip(wild, tips):
        outward = (RIM + 5) / math.hypot(forward, left)
        assert math.dist(tip, (-left * outward, -forward * outward)) < 0.02

    # Each place is a pair of a miss and where it's drawn. The box's corner is the tolerance.
    [box] = with_class(card, "tolerance")
    places = [(tolerance, (float(box.get("x")), float(box.get("y"))))]
    for mark in ("pass", "turned", "displaced"):
        own = [miss for miss in misses if mark_of(miss, tolerance) == mark]
        drawn, ticks = points(card, "M", "stop", mark), points(card, "l", "tick", mark)
        assert len(drawn) == len(own) and points(card, "M", "tick", mark) == drawn
        assert all(miss[2] * lean <= 0 for miss, (lean, _) in zip(own, ticks))
        places += zip(own, drawn)

    # Coordinates are written to a hundredth of a pixel, so the farthest place gives the best scale.
    far, far_point = max(places, key=lambda place: math.hypot(*place[1]))
    scale = math.hypot(*far_point) / math.hypot(*far[:2])
    for miss, point in places:
        assert math.dist(point, (-miss[1] * scale, -miss[0] * scale)) < 0.02
        assert math.hypot(*point) < RIM

    if wild:
        return check_cut_circle(card, misses + wild, scale, tolerance)

    [circle] = with_class(card, "enclosing")
    cx, cy, radius = (float(circle.get(key)) for key in ("cx", "cy", "r"))
    farthest = max(math.dist(point, (cx, cy)) for _, point in places[1:])
    assert -0.03 < radius - farthest < 0.03 + 0.001 * scale  # It's rounded up to a micrometer.
    stated = float(figure(card, "Circle").split()[0])
    assert radius - 0.02 < stated * scale < radius + 0.02 + min(tolerance[:2]) / 50 * scale


def smallest_circle(places, on_edge=()):
    """Returns a center and a radius. Places are complex numbers."""
    if len(on_edge) == 3:
        a, b, c = on_edge
        ratio = (c - a) / (b - a)
        center = a + (b - a) * (ratio - abs(ratio) ** 2) / (2j * ratio.imag)
        return center, abs(a - center)

    center = sum(on_edge) / max(len(on_edge), 1)
    radius = abs(on_edge[0] - center) if on_edge else -1
    for at, place in enumerate(places):
        if abs(place - center) > radius + 1e-9:
            center, radius = smallest_circle(places[:at], (*on_edge, place))
    return center, radius


def check_cut_circle(card, misses, scale, tolerance):
    center, radius = smallest_circle([complex(-left, -forward) for forward, left, _ in misses])
    stated = float(figure(card, "Circle").split()[0])
    assert radius - 1e-6 <= stated <= radius + 0.002 + min(tolerance[:2]) / 50

    # The scale was measured within the rim, so it's only good to about one part in a thousand.
    [arc] = with_class(card, "enclosing")
    x, y, size, _, _, is_long, is_clockwise, end_x, end_y = map(float, re.findall(r"-?[\d.]+", arc.get("d")))
    start, end = complex(x, y), complex(end_x, end_y)
    assert math.isclose(size, radius * scale, rel_tol=0.001)
    for point in (start, end):
        assert abs(abs(point) - RIM) < 0.02
        assert math.isclose(abs(point - center * scale), size, rel_tol=0.001)

    # A short arc that runs clockwise has its center to its right.
    assert (is_long, is_clockwise) == (0, 1) and ((center * scale - start) / (end - start)).imag > 0


def check_ranking(picture, plots, offsets, tolerance):
    def counts(title):
        outcomes = [
            (passes(miss, tolerance), passes(moved(miss, offsets[title], -1), tolerance))
            for miss in plots[title]
        ]
        return outcomes.count((False, True)), outcomes.count((True, False))

    ranking = []
    for row in picture.findall(SVG + "g"):
        if with_class(row, "bar"):
            rank, title, movement, _, brought_in, pushed_out = words(row)
            ranking.append(title)
            assert int(rank) == len(ranking)
            assert moved(parse_movement(movement), offsets[title]) == [0, 0, 0]
            assert (int(brought_in), int(pushed_out)) == counts(title)

    assert ranking == sorted(ranking, key=lambda title: (-counts(title)[0], counts(title)[1]))
    assert all(ranking.count(title) == 1 for title in plots if counts(title)[0] > 0)
    return ranking


def check_summary(lines, stops, group_of, offsets, tolerance):
    failed = sum(not passes(stop.miss, tolerance) for stop in stops)
    assert lines[0] == f"Robot docking: {len(stops) - failed} of {len(stops)} passed"
    if failed == 0:
        assert lines[1] == "Every stop was in tolerance."
        return

    remainders = []
    for robot, dock, miss in stops:
        for title in (f"Robot {robot}", f"Dock {dock}", group_of[robot]):
            miss = moved(miss, offsets.get(title, (0, 0, 0)), -1)
        remainders.append(miss)

    # Each of a stop's three offsets is printed to within a hundredth of the tolerance.
    least, most = (
        sum(not passes(miss, [limit * share for limit in tolerance]) for miss in remainders)
        for share in (1.03, 0.97)
    )
    assert lines[1] in [
        f"{failed} failed. With every fitted offset taken away, {left} would have failed."
        for left in range(least, most + 1)
    ]


def command(folder, tolerance):
    return [
        os.environ["PROGRAM"], folder / "docks.csv", folder / "stops.csv",
        *(f"--{name}={limit}" for name, limit in zip(("along", "across", "heading"), tolerance)),
    ]


def check(folder, tolerance, wild_rows=()):
    """Runs the program on a folder's two files, and returns what its picture says."""
    source = subprocess.check_output(command(folder, tolerance))
    picture = ET.fromstring(source)

    stops = list(read_stops(folder))
    typical = [stop for row, stop in enumerate(stops) if row not in wild_rows]
    group_of = {stop.robot: group_title(stop.robot, typical) for stop in stops}

    def titles_of(stop):
        return {f"Robot {stop.robot}", f"Dock {stop.dock}", group_of[stop.robot]}

    plots = {title: [] for title in compared(stops) | set(group_of.values())}
    for stop in stops:
        for title in plots.keys() & titles_of(stop):
            plots[title].append(stop.miss)

    titled = [group for group in picture.iter(SVG + "g") if group.find(SVG + "title") is not None]
    cards = {card.find(SVG + "title").text: card for card in titled}
    assert cards.keys() == plots.keys() and len(titled) == len(plots)
    for title, card in cards.items():
        wild = [stops[row].miss for row in wild_rows if title in titles_of(stops[row])]
        check_card(card, plots[title], wild, tolerance)
        stated = re.findall(r"^(\d+) wild stops?$", "\n".join(words(card)), re.MULTILINE)
        assert stated == ([str(len(wild))] if wild else [])

    offsets = {title: parse_movement(figure(card, "Offset")) for title, card in cards.items()}
    ranking = check_ranking(picture, plots, offsets, tolerance)
    lines = [line for group in picture.findall(SVG + "g") for line in words(group)]
    check_summary(lines, stops, group_of, offsets, tolerance)
    wild_counts = re.findall(r": (\d+) wild stops?\.", "\n".join(lines))
    assert wild_counts == ([str(len(wild_rows))] if wild_rows else [])

    verdicts = {
        title: text.text for title, card in cards.items() for text in with_class(card, "warning")
        if text.text != "zoomed out"
    }
    for title, card in cards.items():
        if title in group_of.values():
            assert not any("at fault" in line for line in words(card))
        elif title in verdicts or title in ranking or any(offsets[title]):
            assert title in compared(typical)

    return Picture(source, stops, titles_of, offsets, ranking, verdicts)
