#!/usr/bin/env python3
"""Audits the names that the built program, $PROGRAM, gives to areas of every shape, size and place."""
import random

from map_audit import Map, audit_names
from program import Run


def generated_plan(seed):
    """Lengths are whole units, so areas often just touch the bounds. A unit is from a centimetre to 1 km."""
    rng = random.Random(seed)
    unit = rng.choice([1, 1, 7, 100, 1250, 100_000])
    width, height = rng.choice([(29, 24), (280, 240), (280, 4), (4, 240)])

    def metres(units):
        return units * unit / 100

    def place():
        beyond = rng.choice([0, 2, 30, 300, 9000])
        return rng.randint(-beyond, width + beyond), rng.randint(-beyond, height + beyond)

    def outline(least):
        """Its points are strewn about, or huddle around one place."""
        (x, y), spread = place(), rng.choice([None, None, 0, 3, 40])
        points = [
            place() if spread is None else (x + rng.randint(-spread, spread), y + rng.randint(-spread, spread))
            for _ in range(rng.randint(least, 6))
        ]
        return [[metres(u), metres(v)] for u, v in points]

    def margin(least):
        return metres(rng.randint(least, rng.choice([1, 4, 40, 400])))

    def area(number):
        there = outline(3)
        return {"name": f"Area {number}"} | rng.choice([
            {"shape": "circle", "centre": there[0], "radius": margin(1)},
            {"shape": "corridor", "path": outline(2), "margin": margin(1)},
            {"shape": "polygon", "corners": there},
            {"shape": "polygon", "corners": there, "margin": margin(0)},
            # There and back, it encloses nothing.
            {"shape": "polygon", "corners": there + there[::-1]},
        ])

    lines = {"line_spacing": metres(8), "station_spacing": metres(8), "max_move": 0}
    return {
        "bounds": {"west": 0, "south": 0, "east": metres(width), "north": metres(height)},
        "sensors": lines,
        "sources": lines,
        "range": metres(1),
        "forbidden": [area(number) for number in range(40)],
    }


faults = []
for seed in range(100):
    plan = generated_plan(seed)
    run = Run(plan)
    try:
        audit_names(Map(run.out / "map.svg", plan), plan["forbidden"])
    except AssertionError as error:
        faults.append((seed, error))
assert not faults, f"{len(faults)} of the maps are wrong, and the first by seed is {faults[0]}"
