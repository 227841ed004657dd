#!/usr/bin/env python3
"""Checks that a full list of stakes takes about as long as a fresh design."""
from plans import lines, survey
from program import Run
from timing import check


def slowdown(plan):
    """The list is the design's own, and has all of its 160,000 or more stations."""
    fresh = Run(plan)
    again = Run(plan, fresh.text("stations.csv"))
    assert again.text("stations.csv").count(",leave\n") >= 160_000
    return again.seconds / fresh.seconds


square = survey(20_000, 20_000, lines(200, 25, 20_000), lines(200, 25, 150), 300)
long_line = survey(1_000_000, 200, lines(200, 6.25, 40), lines(5000, 50, 150), 300)
check({"a full list": (slowdown(square), 2.5), "a full list of one long line": (slowdown(long_line), 2.5)})
