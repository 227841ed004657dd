#!/usr/bin/env python3
"""Checks that obstacles which change nothing don't double the time that the built program takes."""
import math
import pathlib

from timing import check, run


def survey(side):
    return {
        "bounds": {"west": 0, "south": 0, "east": side, "north": side},
        "sensors": {"line_spacing": 200, "station_spacing": 25, "max_move": 60},
        "sources": {"line_spacing": 200, "station_spacing": 25, "max_move": 150},
        "range": 1000,
    }


def sea(south, north):
    shore = [[round(5000 + 800 * math.sin(y / 1500), 2), y] for y in range(south, north + 1, 10)]
    return [{"shape": "polygon", "name": "Mar", "corners": shore + [[-9000, north], [-9000, south]]}]


def houses(count):
    """They stand in fives between the lines, and block no station."""
    centres = ([i % 100 * 200 + 20 + i // 10000 * 12, i // 100 % 100 * 200 + 40] for i in range(count))
    return [{"shape": "circle", "name": "Casa", "centre": centre, "radius": 5} for centre in centres]


def slowdown(plan, few, many):
    """The two lists of areas give the same tables."""
    quick, stations = run(plan | {"forbidden": few})
    cells = pathlib.Path("out/coverage.csv").read_text()
    slow, same_stations = run(plan | {"forbidden": many})
    assert same_stations == stations and pathlib.Path("out/coverage.csv").read_text() == cells
    return slow / quick


slowdowns = {
    "2,000 km of shore": slowdown(survey(20_000), sea(-1000, 21_000), sea(-1_000_000, 1_000_000)),
    "50,000 houses": slowdown(survey(20_000), [], houses(50_000)),
}
check({case: (measured, 2) for case, measured in slowdowns.items()})
