#!/usr/bin/env python3
"""Checks that a long survey takes the built program about as long, whichever way it runs."""
import json
import os
import pathlib
import subprocess

from timing import check, run


def strip(length, breadth):
    """It runs east-west."""
    return {
        "bounds": {"west": 0, "south": 0, "east": length, "north": breadth},
        "sensors": {"line_spacing": 100, "station_spacing": 10, "max_move": 60},
        "sources": {"line_spacing": 100, "station_spacing": 10, "max_move": 150},
        "range": 500,
        "cell_width": 25,
        "cell_height": 25,
    }


def turned(plan):
    bounds = plan["bounds"]
    return plan | {"bounds": bounds | {"east": bounds["north"], "north": bounds["east"]}}


def slowdown(plan):
    """The slower way against the quicker."""
    seconds = [run(each)[0] for each in (plan, turned(plan))]
    return max(seconds) / min(seconds)


slowdowns = {"100 km by 2 km": slowdown(strip(100_000, 2000))}
check({case: (measured, 2) for case, measured in slowdowns.items()})

transect = strip(300_000, 400) | {"name": "Transecto", "range": 150, "cell_width": 100, "cell_height": 100}
pathlib.Path("plan.json").write_text(json.dumps(transect))
assert subprocess.check_output([os.environ["PROGRAM"], "plan.json", "--out", "out"], text=True).splitlines() == [
    "Transecto",
    "Sensors: 120,000 kept, 0 moved, 0 dropped",
    "Sources: 120,000 kept, 0 moved, 0 dropped",
    "Pairs within 150 m: 7,330,544",
    "Pairs with no obstacles: 7,330,544",
    "Cells: 3000 by 4, each 100 m by 100 m",
    "Cells that lost over half their pairs: 0",
    "Cells that lost all their pairs: 0",
]
