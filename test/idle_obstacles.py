#!/usr/bin/env python3
"""Checks that obstacles which change nothing don't double the time that the built program takes."""
import math
import pathlib
import random

from timing import check, least_times, run


def survey(side):
    return {
        "bounds": {"west": 0, "south": 0, "east": side, "north": side},
        "sensors": {"line_spacing": 200, "station_spacing": 25, "max_move": 60},
        "sources": {"line_spacing": 200, "station_spacing": 25, "max_move": 150},
        "range": 1000,
    }


def sea(south, north):
    shore = [[round(5000 + 800 * math.sin(y / 1500), 2), y] for y in range(south, north + 1, 10)]
    return [{"shape": "polygon", "name": "Mar", "corners": shore + [[-9000, north], [-9000, south]]}]


def houses(count):
    """They stand in fives between the lines, and block no station."""
    centres = ([i % 100 * 200 + 20 + i // 10000 * 12, i // 100 % 100 * 200 + 40] for i in range(count))
    return [{"shape": "circle", "name": "Casa", "centre": centre, "radius": 5} for centre in centres]


def winding_line(bearing, length):
    """It has a point every 10 m. Whatever its length, it's the same within a survey of 10 km."""
    steps = range(-length // 2, length // 2 + 1, 10)
    return [turned(bearing, along, 400 * math.sin(along / 300) + 2000) for along in steps]


def turned(bearing, along, across):
    east, north = math.sin(math.radians(bearing)), math.cos(math.radians(bearing))
    return [round(5000 + along * east - across * north, 2), round(5000 + along * north + across * east, 2)]


def coast(bearing, length):
    offshore = [turned(bearing, end, 9000) for end in (length / 2, -length / 2)]
    return [{"shape": "polygon", "name": "Mar", "corners": winding_line(bearing, length) + offshore}]


def river(bearing, length):
    return [{"shape": "corridor", "name": "Río", "path": winding_line(bearing, length), "margin": 400}]


def strewn(rng, count, low, high):
    """They're of every shape, in no order, and all between the lines."""

    def area():
        x, y = (rng.randrange(low, high, 200) + rng.randint(-60, 60) for _ in "xy")
        return {"name": "Casa"} | rng.choice([
            {"shape": "circle", "centre": [x, y], "radius": 5},
            {"shape": "corridor", "path": [[x, y], [x + 20, y - 20]], "margin": 2},
            {"shape": "polygon", "corners": [[x, y], [x + 10, y], [x + 10, y + 10], [x, y + 10]]},
        ])

    return [area() for _ in range(count)]


def slowdown(plan, few, many, *options):
    """The two lists of areas give the same tables."""
    tables = set()

    def seconds(areas):
        taken, stations = run(plan | {"forbidden": areas}, *options)
        tables.add((stations, pathlib.Path("out/coverage.csv").read_text()))
        return taken

    quick, slow = least_times(lambda: seconds(few), lambda: seconds(many))
    assert len(tables) == 1
    return slow / quick


slowdowns = {
    "2,000 km of shore": slowdown(survey(20_000), sea(-1000, 21_000), sea(-1_000_000, 1_000_000)),
    "50,000 houses": slowdown(survey(20_000), [], houses(50_000)),
}

rng, small = random.Random(1), survey(10_000)
for shape in (coast, river):
    for bearing in (90, 180, rng.randrange(360)):
        case = f"a {shape.__name__} of 1,000 km, at {bearing} degrees"
        slowdowns[case] = slowdown(small, shape(bearing, 16_000), shape(bearing, 1_000_000))

shore = coast(0, 16_000)
slowdowns["areas far from a coast"] = slowdown(small, shore, shore + strewn(rng, 12_000, -100_000, -1000))
pathlib.Path("stakes.csv").write_text(run(small)[1])
slowdowns["areas among stakes"] = slowdown(small, [], strewn(rng, 12_000, 0, 10_000), "--staked", "stakes.csv")
check({case: (measured, 2) for case, measured in slowdowns.items()})
