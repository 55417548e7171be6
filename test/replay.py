"""Carries out the built program's work order on the CSV files, using none of the program's code."""
import re
import subprocess
from pathlib import Path

from recount import command, group_title, moved, parse_movement, passes

SHARED = " (shared: adjust one side only)"
WORDS = [(" mm forward", " mm back"), (" mm left", " mm right"), ("° counterclockwise", "° clockwise")]
FAULTS = {
    "offset left as it is": "fault: steady offset|fault: offset and|Shared offset",
    "wide scatter": "[Ww]ide scatter",
    "often goes astray": "often goes astray",
}


def axes_outside(miss, tolerance):
    parts = [round(part, 3) for part in (*miss[:2], 180 - (180 - miss[2]) % 360)]
    return ", ".join(
        f"{abs(part):.3f}".rstrip("0").rstrip(".") + words[part < 0]
        for part, limit, words in zip(parts, tolerance, WORDS)
        if abs(part) > limit
    )


def takers_by_group(stops, side):
    """Returns the titles that are to take each group's correction. A lone pair's goes to neither."""
    pairings = {}
    for robot, dock in {stop[:2] for stop in stops}:
        pairings.setdefault(group_title(robot, stops), []).append({"robots": f"Robot {robot}", "docks": f"Dock {dock}"})
    return {
        group: sorted({pairing[side] for pairing in own}, key=lambda title: (len(title), title))
        for group, own in pairings.items()
        if len(own) > 1
    }


def corrections_in(step, takers):
    """Yields each card that a step corrects, its movement, and the titles that are told to make it."""
    lines = step.splitlines()
    while lines:
        title, movement = re.fullmatch(r"  (.*?): (.*)", lines[0]).groups()
        told = [title]
        if movement.endswith(" (shared)"):
            [(title, told)] = [(group, own) for group, own in takers.items() if title in own]
        else:
            assert title not in takers and movement.endswith(SHARED) == (" + " in title)

        assert lines[: len(told)] == [f"  {each}: {movement}" for each in told]
        lines = lines[len(told) :]
        yield title, parse_movement(movement), told


def check(folder, tolerance, picture, wild_rows=(), shared=None):
    """`picture` is what recount.check found. Returns the titles that are adjusted, in order."""
    options = ["--plan", "-o", "plan.svg"] + (["--shared", shared] if shared else [])
    printed = subprocess.check_output(command(folder, tolerance) + options).decode()
    assert Path("plan.svg").read_bytes() == picture.source

    typical = [stop for row, stop in enumerate(picture.stops) if row not in wild_rows]
    takers = takers_by_group(typical, shared) if shared else {}

    # The order is written out again here, from just the titles in its steps.
    misses = [stop.miss for stop in picture.stops]
    passed = [passes(miss, tolerance) for miss in misses]
    lines, adjusted, before = [f"{sum(passed):,} of {len(misses):,} passed"], [], passed
    for number, step in enumerate(re.findall(r"^Step .*\n((?:  .*\n)+)", printed, re.MULTILINE), 1):
        for title, movement, told in corrections_in(step, takers):
            assert title not in adjusted
            assert moved(movement, picture.offsets[title]) == [0, 0, 0]
            adjusted.append(title)
            for row, stop in enumerate(picture.stops):
                for _ in picture.titles_of(stop) & set(told):
                    misses[row] = moved(misses[row], movement)

        after = [passes(miss, tolerance) for miss in misses]
        brought_in, pushed_out = (list(zip(before, after)).count(it) for it in ((False, True), (True, False)))
        assert brought_in > pushed_out
        lines += [f"Step {number}: {brought_in:,} in, {pushed_out:,} out, {sum(after):,} would pass"]
        lines += step.splitlines()
        before = after

    for title, verdict in picture.verdicts.items():
        faults = [fault for fault, pattern in FAULTS.items() if re.search(pattern, verdict)]
        assert faults
        left = [fault for fault in faults if not (fault.startswith("offset") and title in adjusted)]
        lines += [f"Inspect {title}: {', '.join(left)}"] if left else []

    for row, (stop, miss) in enumerate(zip(picture.stops, misses)):
        if not passes(miss, tolerance):
            notes = " (wild)" * (row in wild_rows) + " (passed before)" * passed[row]
            lines += [f"Line {row + 2}: {stop.robot} at {stop.dock}, {axes_outside(miss, tolerance)}{notes}"]

    assert printed == "".join(line + "\n" for line in lines), printed
    return adjusted
