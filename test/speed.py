#!/usr/bin/env python3
"""Checks that obstacles cost the built program, $PROGRAM, little beyond the moves that they cause,
and that a full list of stakes takes about as long as a fresh design.

Each check compares the processor time of two runs, so it doesn't depend on the machine's speed.
"""
import pathlib

from timing import check, run


def survey(side, forbidden):
    return {
        "bounds": {"west": 0, "south": 0, "east": side, "north": side},
        "sensors": {"line_spacing": 200, "station_spacing": 25, "max_move": 40},
        "sources": {"line_spacing": 200, "station_spacing": 50, "max_move": 150},
        "range": 300,
        "forbidden": forbidden,
    }


def diagonal(side, pieces):
    return [[side * i // pieces, side - side * i // pieces] for i in range(pieces + 1)]


def sea(side, pieces=1):
    """It covers the south-west half of the survey."""
    return {"shape": "polygon", "name": "Mar", "corners": diagonal(side, pieces) + [[0, 0]]}


def river(side, pieces=1):
    return {"shape": "corridor", "name": "Río", "path": diagonal(side, pieces), "margin": 500}


def wells(count):
    """They're all in the sea, and none is on a line, so they change nothing."""
    centres = ([10 + i % 70, 10 + i // 70] for i in range(count))
    return [{"shape": "circle", "name": "Pozo", "centre": centre, "radius": 1} for centre in centres]


def slowdown_by_detail(plain, detailed):
    """The two lists of areas give the same design."""
    (quick, expected), (slow, stations) = (run(survey(8000, areas)) for areas in (plain, detailed))
    assert stations == expected
    return slow / quick


def slowdown_by_crossing_check(pieces):
    """The same points are a polygon, which is checked for crossings, and a corridor, which isn't."""
    coast = sea(1_000_000, pieces)
    path = {"shape": "corridor", "name": "Mar", "path": coast["corners"], "margin": 1}
    return run(survey(100, [coast]))[0] / run(survey(100, [path]))[0]


def slowdown_by_sources_on_sensors():
    """A source is 27.95 m from the sensors where its line crosses theirs, so the wider gap moves it."""
    plan = survey(20_000, [])
    plan["sources"]["max_move"] = 20
    return run(plan | {"min_gap": 28})[0] / run(plan | {"min_gap": 27})[0]


def slowdown_by_stakes(width, height, sensors, sources):
    """The list is the design's own, and has all of its 160,000 or more stations."""
    plan = survey(width, [])
    plan["bounds"]["north"] = height
    plan["sensors"] |= sensors
    plan["sources"] |= sources
    fresh, stations = run(plan)
    pathlib.Path("stakes.csv").write_text(stations)
    again, stations = run(plan, "--staked", "stakes.csv")
    assert stations.count(",leave\n") >= 160_000
    return again / fresh


# Each has the slowdown that was measured, and the most that's allowed.
slowdowns = {
    "a coast of 4,000 points": (slowdown_by_detail([sea(8000)], [sea(8000, 4000)]), 4),
    "a river of 4,000 points": (slowdown_by_detail([river(8000)], [river(8000, 4000)]), 9),
    "checking 200,000 edges for crossings": (slowdown_by_crossing_check(200_000), 4),
    "5,000 areas elsewhere": (slowdown_by_detail([sea(8000)], wells(5000) + [sea(8000)]), 4),
    "20,000 sources moved off sensors": (slowdown_by_sources_on_sensors(), 10),
    "half of 120,000 stations dropped": (run(survey(20_000, [sea(20_000)]))[0] / run(survey(20_000, []))[0], 12),
    "a full list": (slowdown_by_stakes(20_000, 20_000, {"max_move": 20_000}, {"station_spacing": 25}), 2.5),
    "a full list of one long line": (
        slowdown_by_stakes(1_000_000, 200, {"station_spacing": 6.25}, {"line_spacing": 5000}),
        2.5,
    ),
}
check(slowdowns)
