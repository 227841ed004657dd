#!/usr/bin/env python3
"""Runs the built program, $PROGRAM, and audits the survey's rules from the saved files alone."""
import collections
import csv
import json
import math
import os
import pathlib
import random
import subprocess

from map_audit import audit_map


def centimetres(metres):
    return round(float(metres) * 100)


def is_forbidden(area, x, y):
    """Works in metres, by each edge's nearest point and the even-odd rule."""
    if area["shape"] == "circle":
        return math.dist((x, y), area["centre"]) <= area["radius"]
    points = area.get("path") or area["corners"] + area["corners"][:1]
    is_inside = False
    for (x1, y1), (x2, y2) in zip(points, points[1:]):
        dx, dy = x2 - x1, y2 - y1
        t = min(1, max(0, ((x - x1) * dx + (y - y1) * dy) / (dx * dx + dy * dy)))
        if math.dist((x, y), (x1 + t * dx, y1 + t * dy)) <= area.get("margin", 0):
            return True
        if (y1 > y) != (y2 > y) and x < x1 + (y - y1) * dx / dy:
            is_inside = not is_inside
    return is_inside and area["shape"] == "polygon"


def audit_stations(plan, rows, summary):
    """Returns where the stations of each kind stand, in centimetres."""
    assert len({row["id"] for row in rows}) == len(rows)
    assert {row["status"] for row in rows} == {"kept", "moved", "dropped"}
    standing = {"sensor": [], "source": []}
    for row in rows:
        planned = float(row["planned_easting"]), float(row["planned_northing"])
        is_blocked = any(is_forbidden(area, *planned) for area in plan["forbidden"])
        assert is_blocked == (row["status"] != "kept") == (row["blocked_by"] != ""), row
        if row["status"] == "dropped":
            assert row["easting"] == row["northing"] == "", row
            assert f"Dropped {row['id']}: " in summary, row
            continue

        spot = float(row["easting"]), float(row["northing"])
        assert is_blocked == (spot != planned), row
        if is_blocked:
            assert not any(is_forbidden(area, *spot) for area in plan["forbidden"]), row
        east, north = (centimetres(a) - centimetres(b) for a, b in zip(spot, planned))
        assert east**2 + north**2 <= centimetres(plan[row["kind"] + "s"]["max_move"]) ** 2, row
        standing[row["kind"]].append(tuple(map(centimetres, spot)))
    return standing


def audit_counts(plan, standing, cells):
    """The plan has to use the default cells, whose doubled sizes are the station spacings."""
    west, south = (centimetres(plan["bounds"][edge]) for edge in ("west", "south"))
    width, height = (centimetres(plan[kind]["station_spacing"]) for kind in ("sensors", "sources"))
    reach = centimetres(plan["range"])
    expected = collections.Counter()
    for x, y in standing["source"]:
        expected.update(
            ((x + u - 2 * west) // width + 1, (y + v - 2 * south) // height + 1)
            for u, v in standing["sensor"]
            if -reach <= y - v <= reach and (x - u) ** 2 + (y - v) ** 2 <= reach * reach
        )
    counts = {(int(cell["column"]), int(cell["row"])): int(cell["count"]) for cell in cells}
    assert {cell: count for cell, count in counts.items() if count} == expected
    return sum(expected.values())


def read_rows(path):
    with open(path, encoding="utf-8") as table:
        return list(csv.DictReader(table))


def audit(plan):
    pathlib.Path("plan.json").write_text(json.dumps(plan))
    command = [os.environ["PROGRAM"], "plan.json", "--out", "out"]
    summary = subprocess.run(command, check=True, stdout=subprocess.PIPE, encoding="utf-8").stdout
    stations, cells = read_rows("out/stations.csv"), read_rows("out/coverage.csv")
    pairs = audit_counts(plan, audit_stations(plan, stations, summary), cells)
    assert f" m: {pairs:,}\n" in summary
    cell_size = [plan[kind]["station_spacing"] / 2 for kind in ("sensors", "sources")]
    audit_map("out/map.svg", plan, cell_size, stations, cells, summary)


def large_plan():
    """8 km by 6 km, with 12,800 stations and 100 obstacles."""
    rng = random.Random(1)
    circles = [
        {
            "shape": "circle",
            "name": f"Casa {number}",
            "centre": [500_000 + rng.randrange(8000), 7_400_000 + rng.randrange(6000)],
            "radius": rng.randrange(20, 200) + 0.01,
        }
        for number in range(100)
    ]
    return {
        "bounds": {"west": 500_000, "south": 7_400_000, "east": 508_000, "north": 7_406_000},
        "sensors": {"line_spacing": 200, "station_spacing": 25, "max_move": 40},
        "sources": {"line_spacing": 300, "station_spacing": 50, "max_move": 150},
        "range": 1500,
        "forbidden": circles,
    }


example = pathlib.Path(__file__).parent.parent / "examples" / "quebrada.json"
audit(json.loads(example.read_text(encoding="utf-8")))
audit(large_plan())
