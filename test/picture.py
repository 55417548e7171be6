#!/usr/bin/env python3
"""Checks the sample's picture from outside."""
from pathlib import Path

import recount

ranking, verdicts = recount.check(Path(__file__).resolve().parent.parent / "sample", (10, 8, 1))
assert ranking == ["Robot R2", "Dock Conveyor", "R5 + Cold-store", "Robot R4"], ranking

# These are the faults that the sample was made with.
assert verdicts == {
    "Robot R2": "Robot at fault: steady offset",
    "Robot R3": "Robot at fault: wide scatter",
    "Robot R4": "Robot at fault: steady offset",
    "Dock Conveyor": "Dock at fault: steady offset",
    "R5 + Cold-store": "Shared offset: can’t tell robot from dock",
}, verdicts
