#!/usr/bin/env python3
"""Checks the summary of a strip that's 300 km long, which is too large for the tests in src/."""
from plans import strip
from program import Run

transect = strip(300_000, 400) | {"name": "Transecto", "range": 150, "cell_width": 100, "cell_height": 100}
assert Run(transect).summary.splitlines() == [
    "Transecto",
    "Sensors: 120,000 kept, 0 moved, 0 dropped",
    "Sources: 120,000 kept, 0 moved, 0 dropped",
    "Pairs within 150 m: 7,330,544",
    "Pairs with no obstacles: 7,330,544",
    "Cells: 3000 by 4, each 100 m by 100 m",
    "Cells that lost over half their pairs: 0",
    "Cells that lost all their pairs: 0",
]
