#!/usr/bin/env python3
"""Checks the sample's picture and its work order from outside."""
from pathlib import Path

import recount
import replay

folder, tolerance = Path(__file__).resolve().parent.parent / "sample", (10, 8, 1)
picture = recount.check(folder, tolerance)
ranking, verdicts = picture.ranking, picture.verdicts
assert ranking == ["Robot R2", "Dock Conveyor", "R5 + Cold-store", "Robot R4"], ranking
for shared in (None, "docks", "robots"):
    assert replay.check(folder, tolerance, picture, shared=shared) == ranking

# These are the faults that the sample was made with.
assert verdicts == {
    "Robot R2": "Robot at fault: steady offset",
    "Robot R3": "Robot at fault: wide scatter",
    "Robot R4": "Robot at fault: steady offset",
    "Dock Conveyor": "Dock at fault: steady offset",
    "R5 + Cold-store": "Shared offset: can’t tell robot from dock",
}, verdicts
