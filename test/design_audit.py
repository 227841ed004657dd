"""Audits the survey's rules from a run's saved files alone.

The arithmetic is in whole centimetres and exact fractions, so that a station on an edge is judged too.
"""
import collections
import functools
import itertools
import json
import math
from fractions import Fraction

from map_audit import audit_map

KINDS = ("sensor", "source")
STATUSES = ("kept", "moved", "dropped")


def centimetres(metres):
    return round(float(metres) * 100)


def point(*metres):
    return tuple(map(centimetres, metres))


def squared_distance(a, b):
    return (a[0] - b[0]) ** 2 + (a[1] - b[1]) ** 2


class Area:
    def __init__(self, area):
        self.name = area["name"]
        self.margin = centimetres(area.get("radius") or area.get("margin", 0))
        self.is_closed = area["shape"] == "polygon"
        points = [point(*p) for p in area.get("path") or area.get("corners") or [area["centre"]]]
        self.edges = list(zip(points, points[1:] + [points[0 if self.is_closed else -1]]))
        self.eastings = range(min(points)[0] - self.margin, max(points)[0] + self.margin + 1)

    def covers(self, x, y):
        """Works by each edge's nearest point, and by the edges that pass to the south."""
        if x not in self.eastings:
            return False

        turns = 0
        for (x1, y1), (x2, y2) in self.edges:
            dx, dy = x2 - x1, y2 - y1
            along = (x - x1) * dx + (y - y1) * dy
            t = min(1, Fraction(along, dx * dx + dy * dy)) if along > 0 else 0
            if squared_distance((x, y), (x1 + t * dx, y1 + t * dy)) <= self.margin**2:
                return True
            if (x1 > x) != (x2 > x) and y > y1 + Fraction((x - x1) * dy, dx):
                turns += 1 if dx > 0 else -1
        return self.is_closed and turns != 0

    def crosses_itself(self):
        for ((x1, y1), (x2, y2)), ((x3, y3), (x4, y4)) in itertools.combinations(self.edges, 2):
            if whole := (x2 - x1) * (y4 - y3) - (y2 - y1) * (x4 - x3):
                first = Fraction((x3 - x1) * (y4 - y3) - (y3 - y1) * (x4 - x3), whole)
                second = Fraction((x3 - x1) * (y2 - y1) - (y3 - y1) * (x2 - x1), whole)
                if 0 < first < 1 and 0 < second < 1:
                    return self.is_closed
        return False


class Rules:
    """A plan in centimetres, with the defaults that README.md and NOTES.md give."""

    def __init__(self, plan):
        def setting(settings, name, default=None):
            return centimetres(settings[name]) if name in settings else default

        def of_each_kind(name):
            return {kind: setting(plan[kind + "s"], name) for kind in KINDS}

        self.west, self.south, self.east, self.north = (
            setting(plan["bounds"], edge) for edge in ("west", "south", "east", "north")
        )
        self.range = setting(plan, "range")
        self.line_spacing = of_each_kind("line_spacing")
        self.spacing = of_each_kind("station_spacing")
        self.max_move = of_each_kind("max_move")
        half = {kind: math.ceil(self.spacing[kind] / 2) for kind in KINDS}
        self.step = {
            kind: step or max(1, min(self.max_move[kind] // 10, half[kind]))
            for kind, step in of_each_kind("search_step").items()
        }
        self.cell_width = setting(plan, "cell_width", Fraction(self.spacing["sensor"], 2))
        self.cell_height = setting(plan, "cell_height", Fraction(self.spacing["source"], 2))
        self.columns = math.ceil((self.east - self.west) / self.cell_width)
        self.rows = math.ceil((self.north - self.south) / self.cell_height)
        self.min_gap = setting(plan, "min_gap", math.ceil(min(self.spacing.values()) / 4))
        self.tolerance = setting(plan, "tolerance", 0)
        self.areas = [Area(area) for area in plan["forbidden"]]

    @functools.cache
    def allows(self, x, y):
        is_in_bounds = self.west <= x <= self.east and self.south <= y <= self.north
        return is_in_bounds and not any(area.covers(x, y) for area in self.areas)

    def search(self, kind, planned):
        """Returns the spots on a station's lattice, and the ends of its rows and columns."""
        (x, y), limit, step = planned, self.max_move[kind], self.step[kind]
        offsets = range(-(limit // step) * step, limit + 1, step)
        lattice = [(x + u, y + v) for u in offsets for v in offsets if u * u + v * v <= limit**2]
        chords = [(u, sign * math.isqrt(limit**2 - u * u)) for u in offsets for sign in (-1, 1)]
        return lattice, [(x + u, y + v) for u, v in chords] + [(x + v, y + u) for u, v in chords]

    def layout(self):
        """Yields each station's kind, line, number along the line and planned place."""
        for kind, other in (KINDS, KINDS[::-1]):
            xs, ys = range(self.west, self.east + 1), range(self.south, self.north + 1)
            alongs, acrosses = (xs, ys) if kind == "sensor" else (ys, xs)
            half = self.line_spacing[kind] // 2
            lines = acrosses[half - half % self.spacing[other] :: self.line_spacing[kind]]
            for line, across in enumerate(lines, 1):
                for station, along in enumerate(alongs[self.spacing[kind] // 2 :: self.spacing[kind]], 1):
                    yield kind, line, station, (along, across) if kind == "sensor" else (across, along)


@functools.cache
def rules_of(plan_text):
    """Runs of one plan share their rules, so that each spot is tested against the areas only once."""
    return Rules(json.loads(plan_text))


def planned_place(row):
    return point(row["planned_easting"], row["planned_northing"])


def staked_place(row):
    return point(row["easting"], row["northing"])


def station_id(kind, line, station):
    return f"{'R' if kind == 'sensor' else 'S'}{line}-{station}"


# Where a station stands, or would stand.
Stand = collections.namedtuple("Stand", "id kind planned spot")


def clashes(rules, stand, others):
    """Returns the ids of the others that it clashes with."""
    return [
        other.id
        for other in others
        if abs(other.spot[0] - stand.spot[0]) < rules.min_gap
        and squared_distance(stand.spot, other.spot) < rules.min_gap**2
        and other.id != stand.id
        and (stand.kind, stand.spot, other.spot) != (other.kind, stand.planned, other.planned)
    ]


def judge(rules, stakes):
    """Returns how each held station stands, and the reason for each pull, by id."""
    held, pulled = {}, {}
    for kind, line, station, planned in rules.layout():
        number = station_id(kind, line, station)
        if number not in stakes:
            continue

        stand = Stand(number, kind, planned, stakes[number])
        if names := [area.name for area in rules.areas if area.covers(*stand.spot)]:
            pulled[number] = "; ".join(names)
        elif not rules.allows(*stand.spot):
            pulled[number] = "outside the survey"
        elif squared_distance(stand.spot, planned) > rules.max_move[kind] ** 2:
            pulled[number] = "too far"
        elif others := clashes(rules, stand, held.values()):
            pulled[number] = "; ".join(others)
        else:
            held[number] = stand
    return held, pulled


def is_kept_by_tolerance(rules, stand, standing):
    """A held stake within the tolerance is kept, unless it looks just like one of the design's moves."""
    if squared_distance(stand.spot, stand.planned) > rules.tolerance**2:
        return False

    is_blocked = not rules.allows(*stand.planned) or clashes(rules, stand._replace(spot=stand.planned), standing)
    return not (is_blocked and any(stand.spot in spots for spots in rules.search(stand.kind, stand.planned)))


def audit_stations(rules, rows, held):
    assert len({row["id"] for row in rows}) == len(rows)
    standing = [
        Stand(row["id"], row["kind"], planned_place(row), staked_place(row)) for row in rows if row["easting"]
    ]
    fixed = [one for one in standing if one.id in held or (one.kind, one.spot) == ("sensor", one.planned)]
    for row, (kind, line, station, planned) in zip(rows, rules.layout(), strict=True):
        assert row["id"] == station_id(kind, line, station), row
        assert (row["kind"], row["line"], row["station"]) == (kind, str(line), str(station)), row
        assert planned_place(row) == planned, row
        blockers = [area.name for area in rules.areas if area.covers(*planned)]
        if not blockers and (kind == "source" or held):
            blockers = clashes(rules, Stand(row["id"], kind, planned, planned), fixed)
        assert row["blocked_by"] == "; ".join(blockers), row
        if row["id"] in held:
            assert staked_place(row) == held[row["id"]].spot, row
        else:
            assert row["status"] in (("moved", "dropped") if blockers else ("kept",)), row
        if row["status"] == "dropped":
            assert row["easting"] == row["northing"] == row["moved_by"] == "", row
            continue

        spot = staked_place(row)
        is_kept = spot == planned or (row["id"] in held and is_kept_by_tolerance(rules, held[row["id"]], standing))
        assert row["status"] == ("kept" if is_kept else "moved"), row
        assert spot == planned or rules.allows(*spot), row
        assert squared_distance(spot, planned) <= rules.max_move[kind] ** 2, row
        assert centimetres(row["moved_by"]) == math.isqrt(squared_distance(spot, planned)), row


def audit_room(rules, rows, held):
    """A station that's off its planned place is clear of the others, and a dropped one had nowhere to go."""
    standing = {row["id"]: staked_place(row) for row in rows if row["status"] != "dropped"}
    for row in rows:
        planned, limit = planned_place(row), rules.max_move[row["kind"]]
        if standing.get(row["id"]) == planned:
            continue

        others = [
            other
            for number, other in standing.items()
            if abs(other[0] - planned[0]) <= limit + rules.min_gap and number != row["id"]
        ]
        lattice, ends = rules.search(row["kind"], planned)

        def is_free(spot):
            return rules.allows(*spot) and all(
                squared_distance(spot, other) >= rules.min_gap**2 for other in others
            )

        if row["status"] != "dropped":
            spot = staked_place(row)
            assert is_free(spot), row
            assert row["id"] in held or spot in lattice or (spot in ends and not any(map(is_free, lattice))), row
        else:
            assert not any(map(is_free, lattice + ends)), row


def audit_actions(rows, stakes, held):
    """There's a last column for the crew just if there's a list."""
    assert list(rows[0])[-1] == ("blocked_by" if stakes is None else "action")
    for row in rows if stakes is not None else []:
        if row["id"] in held:
            expected = "leave"
        elif row["id"] in stakes:
            expected = "restake" if row["easting"] else "remove"
        else:
            expected = "stake" if row["easting"] else ""
        assert row["action"] == expected, row


def audit_counts(rules, rows, place, cells, column):
    sensors, sources = ([place(row) for row in rows if row["kind"] == kind] for kind in KINDS)
    west, south, reach = 2 * rules.west, 2 * rules.south, rules.range
    width, height = int(2 * rules.cell_width), int(2 * rules.cell_height)
    midpoints = collections.Counter()
    for x, y in sources:
        midpoints.update(
            ((x + u - west) // width + 1, (y + v - south) // height + 1)
            for u, v in sensors
            if -reach <= y - v <= reach and (x - u) ** 2 + (y - v) ** 2 <= reach * reach
        )

    # A midpoint on the survey's own east or north edge belongs to the last cell.
    expected = collections.Counter()
    for (east, north), count in midpoints.items():
        expected[min(east, rules.columns), min(north, rules.rows)] += count
    counts = {(int(cell["column"]), int(cell["row"])): int(cell[column]) for cell in cells}
    assert {cell: count for cell, count in counts.items() if count} == expected


def audit_grid(rules, cells):
    assert len(cells) == rules.columns * rules.rows
    for index, cell in enumerate(cells):
        row, column = divmod(index, rules.columns)
        assert (int(cell["column"]), int(cell["row"])) == (column + 1, row + 1), cell
        assert point(cell["easting"], cell["northing"]) == (
            rules.west + (2 * column + 1) * rules.cell_width // 2,
            rules.south + (2 * row + 1) * rules.cell_height // 2,
        ), cell


def audit_summary(rules, rows, cells, stakes, pulled, summary):
    def length(centimetres):
        return f"{float(centimetres) / 100:,.3f}".rstrip("0").rstrip(".") + " m"

    totals = collections.Counter((row["kind"], row["status"]) for row in rows)
    counts = [(int(cell["count"]), int(cell["unobstructed_count"])) for cell in cells]
    assert summary.splitlines()[1:] == [
        *(
            f"{kind.title()}s: " + ", ".join(f"{totals[kind, status]:,} {status}" for status in STATUSES)
            for kind in KINDS
        ),
        *([] if stakes is None else [f"Stakes: {len(stakes) - len(pulled):,} held, {len(pulled):,} pulled"]),
        f"Pairs within {length(rules.range)}: {sum(count for count, _ in counts):,}",
        f"Pairs with no obstacles: {sum(full for _, full in counts):,}",
        f"Cells: {rules.columns} by {rules.rows}, each {length(rules.cell_width)} by {length(rules.cell_height)}",
        f"Cells that lost over half their pairs: {sum(count < full / 2 for count, full in counts):,}",
        f"Cells that lost all their pairs: {sum(count == 0 < full for count, full in counts):,}",
        *(f"Dropped {row['id']}: {row['blocked_by']}" for row in rows if row["status"] == "dropped"),
        *(f"Pull {number}: {reason}" for number, reason in pulled.items()),
    ]


def audit_warnings(rules, stderr):
    """After those of areas outside the survey, there's one for each polygon that crosses itself."""
    rest = itertools.dropwhile(lambda line: "is outside the survey" in line, stderr.splitlines())
    assert list(rest) == [
        f'seismap: warning: "{area.name}" crosses itself, so check the order of its corners'
        for area in rules.areas
        if area.crosses_itself()
    ]


def audit_design(run, plan, stakes):
    """`stakes` has the places in the run's list by id, and is None if it had no list."""
    rules = rules_of(json.dumps(plan))
    stations, cells = run.rows("stations.csv"), run.rows("coverage.csv")
    standing = [row for row in stations if row["status"] != "dropped"]
    held, pulled = judge(rules, stakes or {})
    audit_stations(rules, stations, held)
    audit_room(rules, stations, held)
    audit_actions(stations, stakes, held)
    audit_grid(rules, cells)
    audit_counts(rules, standing, staked_place, cells, "count")
    audit_counts(rules, stations, planned_place, cells, "unobstructed_count")
    audit_summary(rules, stations, cells, stakes, pulled, run.summary)
    audit_warnings(rules, run.warnings)
    cell_size = rules.cell_width / 100, rules.cell_height / 100
    pulls = None if stakes is None else {number: [n / 100 for n in stakes[number]] for number in pulled}
    audit_map(run.out / "map.svg", plan, cell_size, stations, cells, pulls, run.summary)
