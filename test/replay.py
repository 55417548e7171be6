"""Carries out the built program's work order on the CSV files, using none of the program's code."""
import re
import subprocess
from pathlib import Path

from recount import command, moved, parse_movement, passes

SHARED = " (shared: adjust one side only)"
WORDS = [(" mm forward", " mm back"), (" mm left", " mm right"), ("° counterclockwise", "° clockwise")]
FAULTS = {
    "offset left as it is": "fault: steady offset|fault: offset and|Shared offset",
    "wide scatter": "[Ww]ide scatter",
    "often goes astray": "often goes astray",
}


def axes_outside(miss, tolerance):
    parts = [round(part, 3) for part in (*miss[:2], 180 - (180 - miss[2]) % 360)]
    return ", ".join(
        f"{abs(part):.3f}".rstrip("0").rstrip(".") + words[part < 0]
        for part, limit, words in zip(parts, tolerance, WORDS)
        if abs(part) > limit
    )


def check(folder, tolerance, picture, wild_rows=()):
    """`picture` is what recount.check found. Returns the titles that are adjusted, in order."""
    printed = subprocess.check_output([*command(folder, tolerance), "--plan", "-o", "plan.svg"]).decode()
    assert Path("plan.svg").read_bytes() == picture.source

    # The order is written out again here, from just the titles in its steps.
    misses = [stop.miss for stop in picture.stops]
    passed = [passes(miss, tolerance) for miss in misses]
    lines, adjusted, before = [f"{sum(passed):,} of {len(misses):,} passed"], [], passed
    for number, step in enumerate(re.findall(r"^Step .*\n((?:  .*\n)+)", printed, re.MULTILINE), 1):
        for title, movement in re.findall(r"  (.*?): (.*)", step):
            assert title not in adjusted and movement.endswith(SHARED) == (" + " in title)
            assert moved(parse_movement(movement), picture.offsets[title]) == [0, 0, 0]
            adjusted.append(title)
            for row, stop in enumerate(picture.stops):
                if title in picture.titles_of(stop):
                    misses[row] = moved(misses[row], parse_movement(movement))

        after = [passes(miss, tolerance) for miss in misses]
        brought_in, pushed_out = (list(zip(before, after)).count(it) for it in ((False, True), (True, False)))
        assert brought_in > pushed_out
        lines += [f"Step {number}: {brought_in:,} in, {pushed_out:,} out, {sum(after):,} would pass"]
        lines += step.splitlines()
        before = after

    for title, verdict in picture.verdicts.items():
        faults = [fault for fault, pattern in FAULTS.items() if re.search(pattern, verdict)]
        assert faults
        left = [fault for fault in faults if not (fault.startswith("offset") and title in adjusted)]
        lines += [f"Inspect {title}: {', '.join(left)}"] if left else []

    for row, (stop, miss) in enumerate(zip(picture.stops, misses)):
        if not passes(miss, tolerance):
            notes = " (wild)" * (row in wild_rows) + " (passed before)" * passed[row]
            lines += [f"Line {row + 2}: {stop.robot} at {stop.dock}, {axes_outside(miss, tolerance)}{notes}"]

    assert printed == "".join(line + "\n" for line in lines), printed
    return adjusted
