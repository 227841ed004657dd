#!/usr/bin/env python3
"""Checks that long outlines and many areas cost little, when a plainer plan gives the same design."""
import math
import random

from plans import diagonal, half_sea, long_range, river, sea, short_range, wells
from program import Run
from timing import check, least_times

# Obstacles that change nothing may at most double a run's time.
IDLE_LIMIT = 2


def western_sea(south, north):
    shore = [[round(5000 + 800 * math.sin(y / 1500), 2), y] for y in range(south, north + 1, 10)]
    return sea(shore, [-9000, north], [-9000, south])


def winding_line(bearing, length):
    """It has a point every 10 m. Whatever its length, it's the same within a survey of 10 km."""
    steps = range(-length // 2, length // 2 + 1, 10)
    return [turned(bearing, along, 400 * math.sin(along / 300) + 2000) for along in steps]


def turned(bearing, along, across):
    east, north = math.sin(math.radians(bearing)), math.cos(math.radians(bearing))
    return [round(5000 + along * east - across * north, 2), round(5000 + along * north + across * east, 2)]


def winding_coast(bearing, length):
    return sea(winding_line(bearing, length), *(turned(bearing, end, 9000) for end in (length / 2, -length / 2)))


def winding_river(bearing, length):
    return river(winding_line(bearing, length), 400)


def strewn(rng, count, low, high):
    """They're of every shape, in no order, and all between the lines."""

    def area():
        x, y = (rng.randrange(low, high, 200) + rng.randint(-60, 60) for _ in "xy")
        return {"name": "Casa"} | rng.choice([
            {"shape": "circle", "centre": [x, y], "radius": 5},
            {"shape": "corridor", "path": [[x, y], [x + 20, y - 20]], "margin": 2},
            {"shape": "polygon", "corners": [[x, y], [x + 10, y], [x + 10, y + 10], [x, y + 10]]},
        ])

    return [area() for _ in range(count)]


def tables(run):
    return run.text("stations.csv"), run.text("coverage.csv")


def idle_case(plan, few, many, stakes=None):
    """Returns the slowdown and its limit. The two lists of areas give the same tables."""
    seen = set()

    def seconds(areas):
        run = Run(plan | {"forbidden": areas}, stakes)
        seen.add(tables(run))
        return run.seconds

    quick, slow = least_times(lambda: seconds(few), lambda: seconds(many))
    assert len(seen) == 1
    return slow / quick, IDLE_LIMIT


def long_outlines(rng):
    """Nearly all of each outline is far from the survey."""
    clipped, whole = western_sea(-1000, 21_000), western_sea(-1_000_000, 1_000_000)
    cases = {"2,000 km of shore": idle_case(long_range(20_000), [clipped], [whole])}
    for name, shape in (("coast", winding_coast), ("river", winding_river)):
        for bearing in (90, 180, rng.randrange(360)):
            clipped, whole = shape(bearing, 16_000), shape(bearing, 1_000_000)
            cases[f"a {name} of 1,000 km, at {bearing} degrees"] = idle_case(long_range(10_000), [clipped], [whole])
    return cases


def idle_areas(rng):
    """None is on a line, so they block no station."""
    in_fives = wells(([i % 100 * 200 + 20 + i // 10000 * 12, i // 100 % 100 * 200 + 40] for i in range(50_000)), 5)
    at_sea = wells(([10 + i % 70, 10 + i // 70] for i in range(5000)), 1)
    far_off, among_lines = strewn(rng, 12_000, -100_000, -1000), strewn(rng, 12_000, 0, 10_000)
    small, coast, water = long_range(10_000), [winding_coast(0, 16_000)], [half_sea(8000)]
    return {
        "50,000 areas between the lines": idle_case(long_range(20_000), [], in_fives),
        "5,000 areas in the sea": idle_case(short_range(8000), water, at_sea + water),
        "areas far from a coast": idle_case(small, coast, coast + far_off),
        "areas among stakes": idle_case(small, [], among_lines, Run(small).text("stations.csv")),
    }


def detailed_outlines():
    """A straight outline across the survey is cut into 4,000 pieces."""
    plan = short_range(8000)
    plain, detailed = (Run(plan | {"forbidden": [river(diagonal(8000, pieces), 500)]}) for pieces in (1, 4000))
    assert tables(plain) == tables(detailed)
    return {
        "a coast of 4,000 points": idle_case(plan, [half_sea(8000)], [half_sea(8000, 4000)]),
        # These pieces aren't idle. The margin is so wide that hundreds are near each spot that's tried.
        "a river of 4,000 points": (detailed.seconds / plain.seconds, 9),
    }


def crossing_check():
    """The same points are a polygon, which is checked for crossings, and a corridor, which isn't."""
    plan, coast = short_range(100), half_sea(1_000_000, 200_000)
    checked, unchecked = (Run(plan | {"forbidden": [area]}) for area in (coast, river(coast["corners"], 1)))
    return {"checking 200,000 edges for crossings": (checked.seconds / unchecked.seconds, 4)}


rng = random.Random(1)
check(long_outlines(rng) | idle_areas(rng) | detailed_outlines() | crossing_check())
