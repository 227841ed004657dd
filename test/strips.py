#!/usr/bin/env python3
"""Checks that a long survey takes the built program about as long, whichever way it runs."""
import json
import math
import os
import pathlib
import random
import subprocess

from timing import check, least_times, run


def strip(length, breadth):
    """It runs east-west."""
    return {
        "bounds": {"west": 0, "south": 0, "east": length, "north": breadth},
        "sensors": {"line_spacing": 100, "station_spacing": 10, "max_move": 60},
        "sources": {"line_spacing": 100, "station_spacing": 10, "max_move": 150},
        "range": 500,
        "cell_width": 25,
        "cell_height": 25,
        "forbidden": [],
    }


def turned(plan):
    """Swaps east and north. The two kinds swap too, so that the same stations are blocked."""

    def mirrored(area):
        points = {name: [point[::-1] for point in area[name]] for name in ("corners", "path") if name in area}
        return area | (points or {"centre": area["centre"][::-1]})

    bounds = plan["bounds"]
    return plan | {
        "bounds": bounds | {"east": bounds["north"], "north": bounds["east"]},
        "sensors": plan["sources"],
        "sources": plan["sensors"],
        "forbidden": [mirrored(area) for area in plan["forbidden"]],
    }


def generated_strip(rng, obstacles):
    """It has 100,000 to 250,000 stations."""
    breadth = rng.choice([400, 1000])
    length = 100_000_000 // breadth
    plan = strip(length, breadth) | {"range": rng.choice([100, 200])}
    for kind in ("sensors", "sources"):
        plan[kind] = {"line_spacing": rng.choice([100, 200]), "station_spacing": rng.choice([8, 10]), "max_move": 10}
        plan[kind]["search_step"] = 2

    line = [[x, round(100 + 60 * math.sin(x / 70), 2)] for x in range(0, length + 1, 10)]
    wells = ([rng.randrange(length), rng.randrange(breadth)] for _ in range(5000))
    plan["forbidden"] = {
        "wells": [{"shape": "circle", "name": "Pozo", "centre": centre, "radius": 12} for centre in wells],
        "a coast": [{"shape": "polygon", "name": "Mar", "corners": line + [[length, -900], [0, -900]]}],
        "a road": [{"shape": "corridor", "name": "Ruta", "path": line, "margin": 8}],
    }[obstacles]
    return plan


def slowdown(plan, with_stakes=False):
    """The slower way against the quicker."""

    def seconds(each):
        fresh, stations = run(each)
        pathlib.Path("stakes.csv").write_text(stations)
        return run(each, "--staked", "stakes.csv")[0] if with_stakes else fresh

    both = least_times(lambda: seconds(plan), lambda: seconds(turned(plan)))
    return max(both) / min(both)


rng = random.Random(1)
slowdowns = {"100 km by 2 km": slowdown(strip(100_000, 2000))}
for obstacles in ("wells", "a coast", "a road"):
    slowdowns[f"a strip with {obstacles}"] = slowdown(generated_strip(rng, obstacles))
slowdowns["a strip with wells and stakes"] = slowdown(generated_strip(rng, "wells"), with_stakes=True)
check({case: (measured, 2) for case, measured in slowdowns.items()})

transect = strip(300_000, 400) | {"name": "Transecto", "range": 150, "cell_width": 100, "cell_height": 100}
pathlib.Path("plan.json").write_text(json.dumps(transect))
assert subprocess.check_output([os.environ["PROGRAM"], "plan.json", "--out", "out"], text=True).splitlines() == [
    "Transecto",
    "Sensors: 120,000 kept, 0 moved, 0 dropped",
    "Sources: 120,000 kept, 0 moved, 0 dropped",
    "Pairs within 150 m: 7,330,544",
    "Pairs with no obstacles: 7,330,544",
    "Cells: 3000 by 4, each 100 m by 100 m",
    "Cells that lost over half their pairs: 0",
    "Cells that lost all their pairs: 0",
]
