#!/usr/bin/env python3
"""Runs the built program on the examples, a large survey and generated plans, and audits what it saves."""
import collections
import csv
import io
import json
import random

from design_audit import STATUSES, Rules, audit_design, staked_place, station_id
from program import EXAMPLES, Run


def list_of(stakes):
    """Returns a list as a spreadsheet would save it. `stakes` has the places, by id."""
    table = io.StringIO()
    rows = [(y / 100, 'a, "note"', number, x / 100) for number, (x, y) in stakes.items()]
    csv.writer(table).writerows([("northing", "note", "id", "easting"), *rows])
    return "\ufeff" + table.getvalue()


# The rows of a run's stations.csv, and the text of that file.
Design = collections.namedtuple("Design", "rows staking_list")


def places_in(design):
    return {row["id"]: staked_place(row) for row in design.rows if row["easting"]}


def audit(plan, stakes=None, list_text=None):
    """Runs the program, and returns its design. `stakes` has the places by id, and is written out as the
    list unless `list_text` already has it."""
    run = Run(plan, None if stakes is None else list_text or list_of(stakes))
    audit_design(run, plan, stakes)
    return Design(run.rows("stations.csv"), run.text("stations.csv"))


def audit_after(earlier, plan):
    """Takes an earlier design's stations.csv as the list."""
    return audit(plan, places_in(earlier), earlier.staking_list)


def audit_redo(earlier, plan):
    """Given its own stations.csv, a design pulls nothing and changes nothing."""
    again = audit_after(earlier, plan)
    for old, new in zip(earlier.rows, again.rows, strict=True):
        assert all(old[column] == new[column] for column in ("status", "easting", "northing")), (old, new)
        assert new["action"] == ("leave" if old["easting"] else ""), new
    return again


def large_plan():
    """8 km by 6 km, with 12,800 stations and 100 obstacles."""
    rng = random.Random(1)
    circles = [
        {
            "shape": "circle",
            "name": f"Casa {number}",
            "centre": [500_000 + rng.randrange(8000), 7_400_000 + rng.randrange(6000)],
            "radius": rng.randrange(20, 200) + 0.01,
        }
        for number in range(100)
    ]
    return {
        "bounds": {"west": 500_000, "south": 7_400_000, "east": 508_000, "north": 7_406_000},
        "sensors": {"line_spacing": 200, "station_spacing": 25, "max_move": 40},
        "sources": {"line_spacing": 300, "station_spacing": 50, "max_move": 150},
        "range": 1500,
        "forbidden": circles,
    }


def generated_plan(seed):
    """Every length is a few units, so ties are common. A unit is from a centimetre to 100 km."""
    rng = random.Random(seed)
    unit = rng.choice([1, 1, 7, 100, 1250, 10_000_000])
    x, y = (rng.choice([-20 * unit, -(10**9) + 10 * unit, 10**9 - 70 * unit]) for _ in "xy")

    def length(least, most, origin=0):
        return (origin + rng.randint(least, most) * unit) / 100

    def places(least, most):
        return [[length(-10, 70, x), length(-10, 70, y)] for _ in range(rng.randint(least, most))]

    def some_of(**settings):
        return {name: value for name, value in settings.items() if rng.random() < 0.5}

    def lines():
        spacings = {"line_spacing": length(5, 30), "station_spacing": length(3, 15)}
        return spacings | {"max_move": length(0, 8)} | some_of(search_step=length(1, 5))

    def area(number):
        return {"name": f'Área "{number}", <&>'} | rng.choice([
            {"shape": "circle", "centre": places(1, 1)[0], "radius": length(1, 20)},
            {"shape": "corridor", "path": places(2, 4), "margin": length(1, 6)},
            {"shape": "polygon", "corners": places(3, 7)} | some_of(margin=length(0, 4)),
        ])

    return {
        "bounds": {"west": x / 100, "south": y / 100, "east": length(15, 60, x), "north": length(15, 60, y)},
        "sensors": lines(),
        "sources": lines(),
        "range": length(1, 70),
        "forbidden": [area(number) for number in range(rng.randint(0, 4))],
    } | some_of(cell_width=length(1, 70), cell_height=length(1, 20), min_gap=length(1, 8)) | some_of(
        tolerance=length(0, 9)
    )


def generated_stakes(plan, seed):
    """They're at the planned place, at the end of its reach, a gap from it, or anywhere about."""
    rng, rules, stakes = random.Random(seed), Rules(plan), {}
    share = rng.choice([0.1, 0.5, 1])
    for kind, line, station, (x, y) in rules.layout():
        reach = rules.max_move[kind]
        offsets = [0, 0, reach, reach + 1, rules.min_gap, rng.randint(0, reach)]
        spot = tuple(n + rng.choice([-1, 0, 1]) * rng.choice(offsets) for n in (x, y))
        if rng.random() < share and max(map(abs, spot)) <= 10**9:
            stakes[station_id(kind, line, station)] = spot
    return dict(rng.sample(list(stakes.items()), len(stakes)))


def example(name):
    return json.loads((EXAMPLES / name).read_text(encoding="utf-8"))


def statuses(design):
    return [row["status"] for row in design.rows]


def check_the_example():
    plan = example("quebrada.json")
    design = audit(plan)
    assert set(statuses(design)) == set(STATUSES)
    (saved,) = (row for row in design.rows if row["id"] == "R8-24")
    assert (saved["easting"], saved["northing"]) == ("513232.23", "7432482.00"), saved


def check_a_new_obstacle_changes_only_the_stations_that_it_covers():
    plan = example("quebrada.json")
    staked = audit_redo(audit(plan), plan)
    later = audit_after(staked, example("later.json"))
    changed = [new["id"] for old, new in zip(staked.rows, later.rows, strict=True) if old != new]
    assert changed == ["R6-18", "S5-21", "S5-22"], changed


def check_a_tolerance_leaves_only_the_real_moves():
    """Every stake is a few centimetres off."""
    plan, rng = example("later.json"), random.Random(1)
    exact = audit_after(audit(example("quebrada.json")), plan)
    stakes = {number: (x + rng.randint(-4, 4), y + rng.randint(-4, 4)) for number, (x, y) in places_in(exact).items()}
    assert statuses(audit(plan | {"tolerance": 0.1}, stakes)) == statuses(exact)


def check_a_large_survey():
    assert set(statuses(audit(large_plan()))) == set(STATUSES)


def check_generated_plans():
    """Each is designed afresh, around generated stakes, and then around its own list."""
    seen, actions, near = collections.Counter(), collections.Counter(), collections.Counter()
    for seed in range(150):
        plan = generated_plan(seed)
        stakes = generated_stakes(plan, seed)
        try:
            fresh, staked = audit(plan), audit(plan, stakes)
            redone = audit_redo(staked, plan)
        except Exception as error:
            raise AssertionError(f"with this plan: {json.dumps(plan)}, and these stakes: {stakes}") from error

        seen.update(set(statuses(fresh)))
        actions.update({row["action"] for row in staked.rows})
        near.update({
            (row["status"], row["action"] == "leave")
            for row in staked.rows + redone.rows
            if row["moved_by"] and 0 < float(row["moved_by"]) < plan.get("tolerance", 0)
        })

    assert all(seen[status] >= 30 for status in STATUSES), seen
    assert all(actions[action] >= 30 for action in ("leave", "restake", "remove", "stake", "")), actions

    # Within the tolerance, there were stakes that were kept, stakes that looked like moves, and real moves.
    assert all(near[case] >= 30 for case in (("kept", True), ("moved", True), ("moved", False))), near


check_the_example()
check_a_new_obstacle_changes_only_the_stations_that_it_covers()
check_a_tolerance_leaves_only_the_real_moves()
check_a_large_survey()
check_generated_plans()
