"""Reads map.svg as a person with a ruler and the legend would, and compares it with the tables."""
import math
import re
import xml.etree.ElementTree as xml
from fractions import Fraction

# Places on the sheet are written to a thousandth of a millimetre, and one may add up three of them.
ROUNDING_MM = 0.002


def numbers(text):
    return [float(number) for number in re.findall(r"-?[\d.]+", text.replace(",", ""))]


def attributes(element, *names):
    return [float(element.get(name)) for name in names]


def assert_close(drawn, expected):
    assert len(drawn) == len(expected), (drawn, expected)
    assert all(abs(a - b) <= ROUNDING_MM for a, b in zip(drawn, expected)), (drawn, expected)


class Map:
    """Finds places from the scale that the map states, and the south-west corner of its border."""

    def __init__(self, path, plan):
        self.svg = xml.parse(path).getroot()
        for element in self.svg.iter():
            element.tag = element.tag.removeprefix("{http://www.w3.org/2000/svg}")
        self.bounds = plan["bounds"]
        self.legend = self.svg[-1]
        self.scale = numbers(re.fullmatch(r"Scale 1:(.*) on A3", self.legend[0].text)[1])[0]
        self.border = attributes(self.by_id("border")[0], "x", "y", "width", "height")

    def by_id(self, name):
        (element,) = self.svg.findall(f".//*[@id='{name}']")
        return element

    def length(self, metres):
        return float(metres) * 1000 / self.scale

    def place(self, easting, northing):
        left, top, _, height = self.border
        return [
            left + self.length(float(easting) - self.bounds["west"]),
            top + height - self.length(float(northing) - self.bounds["south"]),
        ]

    def legend_rows(self, heading):
        rest = list(self.legend)[[element.text for element in self.legend].index(heading) + 1 :]
        return rest[: next((i for i, row in enumerate(rest) if row.tag != "g"), len(rest))]


def audit_paper(sheet):
    """A browser shrinks a drawing that doesn't fit within the page's margins, even at 100%."""
    size = [sheet.svg.get(name) for name in ("width", "height", "viewBox")]
    assert size == ["420mm", "297mm", "0 0 420 297"]
    page = re.search(r"@page *{(.*?)}", sheet.svg.findtext("style", ""))
    assert page, "the map leaves its paper and margins to the browser"
    settings = dict(re.findall(r"(\w+): *([^;]*)", page[1]))
    assert numbers(settings["size"]) == [420, 297] and not any(numbers(settings["margin"])), settings


def audit_scale(sheet):
    left, top, width, height = sheet.border
    assert_close(sheet.place(sheet.bounds["east"], sheet.bounds["north"]), [left + width, top])
    legend_left = numbers(sheet.legend.get("transform"))[0]
    assert 0 < left < left + width < legend_left and 0 < top < top + height < 297

    (label,) = (text.text for text in sheet.legend.findall("text") if text.text.endswith(" m"))
    assert_close(attributes(sheet.by_id("scale-bar"), "width"), [sheet.length(numbers(label)[0])])

    ticks = [text for text in sheet.svg.iter("text") if re.fullmatch(r"-?[\d.]+ [EN]", text.text)]
    assert ticks
    for tick in ticks:
        coordinate, axis = tick.text.split()
        x, y = sheet.place(coordinate, coordinate)
        assert_close(attributes(tick, "x" if axis == "E" else "y"), [x if axis == "E" else y])


def audit_layers(sheet):
    """Whatever is drawn has to show: not buried, clipped away, or painted with a missing pattern."""
    order = list(sheet.svg.iter())
    edges = sheet.svg.find(".//rect[@mask='url(#edges)']")
    stations = sheet.svg.findall("g[@class]")
    layers = [sheet.svg.find("rect"), sheet.by_id("cells"), edges, sheet.by_id("forbidden"), *stations]
    assert layers == sorted(layers, key=order.index)
    assert attributes(sheet.by_id("bounds")[0], "x", "y", "width", "height") == sheet.border
    for element in order:
        for value in element.attrib.values():
            if reference := re.fullmatch(r"url\(#(.*)\)", value):
                assert len(sheet.by_id(reference[1])) > 0


def audit_shading(sheet, cell_size, cells):
    """Each cell is painted once, in the colour that the legend gives for its count."""
    bands = {}
    for swatch, label in reversed(sheet.legend_rows("Midpoints in each cell")):
        assert swatch.get("fill") not in bands
        ends = numbers(label.text)
        bands[swatch.get("fill")] = range(int(ends[0]), int(ends[-1]) + 1)
    highest = max(int(cell["count"]) for cell in cells)
    assert [count for band in bands.values() for count in band] == list(range(highest + 1))

    layer = sheet.by_id("cells")
    x, y, width, height = numbers(layer.get("transform"))
    assert_close([x, y], sheet.place(sheet.bounds["west"], sheet.bounds["south"]))
    columns, rows = int(cells[-1]["column"]), int(cells[-1]["row"])
    assert_close(
        [width * columns, -height * rows],
        [sheet.length(cell_size[0] * columns), sheet.length(cell_size[1] * rows)],
    )

    painted = {}
    for path in layer:
        for run in path.get("d").split("z")[:-1]:
            first, row, length = map(int, re.fullmatch(r"M(\d+) (\d+)h(\d+)v1h-\3", run).groups())
            for column in range(first, first + length):
                assert (column + 1, row + 1) not in painted
                painted[column + 1, row + 1] = bands[path.get("fill")]
    assert len(painted) == len(cells)
    for cell in cells:
        assert int(cell["count"]) in painted[int(cell["column"]), int(cell["row"])], cell


def audit_shapes(sheet, areas, shapes, extra_margin):
    assert len(shapes) == len(areas)
    for area, shape in zip(areas, shapes):
        margin = sheet.length(area.get("radius") or area.get("margin", 0)) + extra_margin
        if area["shape"] == "circle":
            assert (shape.tag, shape.get("fill"), shape.get("stroke")) == ("circle", None, "none")
            assert_close(attributes(shape, "cx", "cy", "r"), sheet.place(*area["centre"]) + [margin])
            continue

        style = ("polyline", "none") if area["shape"] == "corridor" else ("polygon", None)
        assert (shape.tag, shape.get("fill")) == style
        points = area.get("path") or area["corners"]
        assert_close(numbers(shape.get("points")), [n for p in points for n in sheet.place(*p)])
        assert_close(attributes(shape, "stroke-width"), [2 * margin])


def audit_areas(sheet, areas):
    """Each area is hatched and edged where the plan has it, with its margin."""
    hatched = sheet.by_id("forbidden")
    ((swatch, _),) = sheet.legend_rows("Obstacles")
    assert hatched.get("fill") == hatched.get("stroke") == swatch.get("fill") == "url(#hatch)"
    assert hatched.get("stroke-linecap") == hatched.get("stroke-linejoin") == "round"
    audit_shapes(sheet, areas, hatched, 0)
    outer, inner = sheet.by_id("edges")
    audit_shapes(sheet, areas, outer, float(swatch.get("stroke-width")))
    audit_shapes(sheet, areas, inner, 0)


def exact(metres):
    return Fraction(round(metres * 100), 100)


def outline_and_margin(area):
    points = area.get("path") or area.get("corners") or [area["centre"]]
    return [(exact(x), exact(y)) for x, y in points], exact(area.get("radius") or area.get("margin", 0))


def has_ground_in(area, west, south, east, north):
    """Whether any of the area, with its margin, is in the rectangle. It's exact, so a sliver counts."""
    if west > east or south > north:
        return False

    points, margin = outline_and_margin(area)
    is_closed, turns = area["shape"] == "polygon", 0
    for (x, y), (x2, y2) in zip(points, points[1:] + [points[0 if is_closed else -1]]):
        # An edge is nearest at an end, on the line of a side, or square across from a corner.
        dx, dy = x2 - x, y2 - y
        shares = [0, 1] + [(u - x) / dx for u in (west, east) if dx] + [(v - y) / dy for v in (south, north) if dy]
        if length := dx * dx + dy * dy:
            shares += [((u - x) * dx + (v - y) * dy) / length for u in (west, east) for v in (south, north)]
        for u, v in ((x + t * dx, y + t * dy) for t in shares if 0 <= t <= 1):
            if max(west - u, 0, u - east) ** 2 + max(south - v, 0, v - north) ** 2 <= margin**2:
                return True
        if (x > west) != (x2 > west) and south > y + (west - x) * dy / dx:
            turns += 1 if dx > 0 else -1
    return is_closed and turns != 0


def audit_names(sheet, areas):
    """An area is named just if it's 6 mm across and has ground within the bounds, and then the middle of
    its name is within 5 mm of that ground. No two of the areas may have the same name."""
    (layer,) = sheet.svg.findall("g[@font-style='italic']")
    assert layer.get("text-anchor") == "middle"
    west, south, east, north = (exact(sheet.bounds[edge]) for edge in ("west", "south", "east", "north"))
    millimetre = Fraction(int(sheet.scale), 1000)

    def needs_name(area):
        points, margin = outline_and_margin(area)
        across = max(max(axis) - min(axis) for axis in zip(*points)) + 2 * margin
        return across >= 6 * millimetre and has_ground_in(area, west, south, east, north)

    named = list(filter(needs_name, areas))
    drawn, expected = [text.text for text in layer], [area["name"] for area in named]
    assert drawn == expected, (drawn, expected)

    # These rectangles have their corners on a circle of 5 mm, and nearly fill it.
    halves = [[Fraction(5 * f(math.radians(angle))) * millimetre for f in (math.cos, math.sin)] for angle in range(85, 0, -10)]
    left, top, _, _ = sheet.border
    for area, text in zip(named, layer):
        # A capital is about 0.7 of the font's size, and `y` is the baseline.
        across, baseline = attributes(text, "x", "y")
        middle = baseline - 0.35 * float(layer.get("font-size"))
        x, y = west + Fraction(across - left) * millimetre, north - Fraction(middle - top) * millimetre
        assert any(
            has_ground_in(area, max(x - u, west), max(y - v, south), min(x + u, east), min(y + v, north))
            for u, v in halves
        ), f"the name is more than 5 mm from {area}"


def look(layer, symbol):
    """A symbol's colours and shape, whatever its size and place."""
    return layer.get("fill"), layer.get("stroke"), re.sub(r"[^a-z]", "", symbol.get("d"))


def audit_marks(sheet, layer, rows, legend_look):
    paths = iter(layer)
    for row in rows:
        planned = sheet.place(row["planned_easting"], row["planned_northing"])
        spot = planned if row["status"] == "dropped" else sheet.place(row["easting"], row["northing"])
        if row["status"] == "moved":
            assert_close(numbers(next(paths).get("d")), planned + spot)
        symbol = next(paths)
        assert_close(numbers(symbol.get("d"))[:2], spot)
        assert look(layer, symbol) == legend_look
        if row["status"] != "kept":
            number, outcome = symbol.find("title").text.split(", ")
            assert (number, outcome.split()[0]) == (row["id"], row["status"])
            assert numbers(outcome) == numbers(row["moved_by"])
    assert next(paths, None) is None


def audit_stations(sheet, plan, stations):
    """Each station is drawn once, where the list has it, with the symbol that the legend gives."""
    looks = set()
    for kind in ("sensor", "source"):
        key = sheet.legend_rows(f"{kind.title()}s")
        for status, (sample, label) in zip(("kept", "moved", "dropped"), key, strict=True):
            rows = [row for row in stations if (row["kind"], row["status"]) == (kind, status)]
            limit = [plan[kind + "s"]["max_move"]] if status == "moved" else []
            assert status in label.text and numbers(label.text) == [len(rows)] + limit
            (layer,) = sheet.svg.findall(f"g[@class='{kind} {status}']")
            audit_marks(sheet, layer, rows, look(sample, sample[0]))
            looks.add(look(sample, sample[0]))
    assert len(looks) == 6

    # The crew finds a line by the number at its end.
    by_number = {row["id"]: row for row in stations}
    labels = [text for text in sheet.svg.iter("text") if re.fullmatch(r"[RS]\d+", text.text)]
    assert {"R1", "S1"} <= {label.text for label in labels}
    for label in labels:
        first = by_number[f"{label.text}-1"]
        x, y = sheet.place(first["planned_easting"], first["planned_northing"])
        is_sensor = first["kind"] == "sensor"
        assert_close(attributes(label, "y" if is_sensor else "x"), [y if is_sensor else x])


def audit_pulls(sheet, pulls):
    """Each pulled stake within the bounds is marked where it stood, with a symbol that's its own."""
    layers = sheet.svg.findall("g[@class='stake pulled']")
    if pulls is None:
        assert not layers and "Stakes" not in [element.text for element in sheet.legend]
        return

    (layer,), ((sample, label),) = layers, sheet.legend_rows("Stakes")
    assert "pulled" in label.text and numbers(label.text) == [len(pulls)]
    for other, _ in sheet.legend_rows("Sensors") + sheet.legend_rows("Sources"):
        assert look(other, other[0])[2] != look(sample, sample[0])[2]

    west, south, east, north = (sheet.bounds[edge] for edge in ("west", "south", "east", "north"))
    inside = [number for number, (x, y) in pulls.items() if west <= x <= east and south <= y <= north]
    for number, mark in zip(inside, layer, strict=True):
        assert_close(numbers(mark.get("d"))[:2], sheet.place(*pulls[number]))
        assert look(layer, mark) == look(sample, sample[0])
        assert mark.findtext("title") == f"{number}, pulled"


def audit_map(path, plan, cell_size, stations, cells, pulls, summary):
    """`cell_size` is in metres, and `stations` and `cells` are the rows of the two tables.

    `pulls` has each pulled stake's place in metres, by its id, and is None if there's no list.
    """
    sheet = Map(path, plan)
    audit_paper(sheet)
    audit_scale(sheet)
    audit_layers(sheet)
    audit_shading(sheet, cell_size, cells)
    audit_areas(sheet, plan["forbidden"])
    audit_names(sheet, plan["forbidden"])
    audit_stations(sheet, plan, stations)
    audit_pulls(sheet, pulls)
    figures = summary.splitlines()[3 if pulls is None else 4 :][:5]
    assert [row[0].text for row in sheet.legend_rows("Coverage")] == figures
