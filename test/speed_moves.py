#!/usr/bin/env python3
"""Checks that a large survey stays quick when thousands of its stations are moved or dropped."""
from plans import half_sea, short_range
from program import Run
from timing import check


def slowdown_by_sources_on_sensors():
    """A source is 27.95 m from the sensors where its line crosses theirs, so the wider gap moves it."""
    plan = short_range(20_000)
    plan["sources"]["max_move"] = 20
    return Run(plan | {"min_gap": 28}).seconds / Run(plan | {"min_gap": 27}).seconds


def slowdown_by_drops():
    plan = short_range(20_000)
    return Run(plan | {"forbidden": [half_sea(20_000)]}).seconds / Run(plan).seconds


check({
    "20,000 sources moved off sensors": (slowdown_by_sources_on_sensors(), 10),
    "half of 120,000 stations dropped": (slowdown_by_drops(), 12),
})
