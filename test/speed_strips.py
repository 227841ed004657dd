#!/usr/bin/env python3
"""Checks that a long survey takes the built program about as long, whichever way it runs."""
import math
import random

from plans import lines, river, sea, strip, wells
from program import Run
from timing import check, least_times


def turned(plan):
    """Swaps east and north. The two kinds swap too, so that the same stations are blocked."""

    def mirrored(area):
        points = {name: [point[::-1] for point in area[name]] for name in ("corners", "path") if name in area}
        return area | (points or {"centre": area["centre"][::-1]})

    bounds = plan["bounds"]
    return plan | {
        "bounds": bounds | {"east": bounds["north"], "north": bounds["east"]},
        "sensors": plan["sources"],
        "sources": plan["sensors"],
        "forbidden": [mirrored(area) for area in plan["forbidden"]],
    }


def generated_strip(rng, obstacles):
    """It has 100,000 to 250,000 stations."""
    breadth = rng.choice([400, 1000])
    length = 100_000_000 // breadth
    plan = strip(length, breadth) | {"range": rng.choice([100, 200])}
    for kind in ("sensors", "sources"):
        plan[kind] = lines(rng.choice([100, 200]), rng.choice([8, 10]), 10) | {"search_step": 2}

    line = [[x, round(100 + 60 * math.sin(x / 70), 2)] for x in range(0, length + 1, 10)]
    centres = ([rng.randrange(length), rng.randrange(breadth)] for _ in range(5000))
    plan["forbidden"] = {
        "wells": wells(centres, 12),
        "a coast": [sea(line, [length, -900], [0, -900])],
        "a river": [river(line, 8)],
    }[obstacles]
    return plan


def slowdown(plan, with_stakes=False):
    """The slower way against the quicker."""

    def seconds(each):
        fresh = Run(each)
        return (Run(each, fresh.text("stations.csv")) if with_stakes else fresh).seconds

    both = least_times(lambda: seconds(plan), lambda: seconds(turned(plan)))
    return max(both) / min(both)


rng = random.Random(1)
slowdowns = {"100 km by 2 km": slowdown(strip(100_000, 2000))}
for obstacles in ("wells", "a coast", "a river"):
    slowdowns[f"a strip with {obstacles}"] = slowdown(generated_strip(rng, obstacles))
slowdowns["a strip with wells and stakes"] = slowdown(generated_strip(rng, "wells"), with_stakes=True)
check({case: (measured, 2) for case, measured in slowdowns.items()})
