#!/usr/bin/env python3
"""Runs the built program, $PROGRAM, on a plan with exactly as many stations and cells as are allowed.

It takes about two minutes, 8 GB of memory and 5 GB of temporary files, so the gate doesn't run it.
"""
import pathlib
import sys

sys.path.append(str(pathlib.Path(__file__).resolve().parent.parent / "test"))
from program import Run

lines = {"line_spacing": 100, "station_spacing": 10, "max_move": 60}
plan = {
    "bounds": {"west": 0, "south": 0, "east": 100_000, "north": 50_000},
    "sensors": lines,
    "sources": lines,
    "range": 20,
    "cell_width": 10,
    "cell_height": 5,
}

run = Run(plan)

# Each of the 500,000 places where two lines cross has 12 pairs.
assert run.summary.splitlines()[1:6] == [
    "Sensors: 5,000,000 kept, 0 moved, 0 dropped",
    "Sources: 5,000,000 kept, 0 moved, 0 dropped",
    "Pairs within 20 m: 6,000,000",
    "Pairs with no obstacles: 6,000,000",
    "Cells: 10000 by 10000, each 10 m by 5 m",
], run.summary
for table, rows in (("stations.csv", 10_000_000), ("coverage.csv", 100_000_000)):
    with open(run.out / table, "rb") as saved:
        assert sum(1 for _ in saved) == 1 + rows, table
