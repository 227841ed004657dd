"""The large surveys and areas that the scripts time."""


def lines(line_spacing, station_spacing, max_move):
    return {"line_spacing": line_spacing, "station_spacing": station_spacing, "max_move": max_move}


def survey(width, height, sensors, sources, listening_range):
    bounds = {"west": 0, "south": 0, "east": width, "north": height}
    return {"bounds": bounds, "sensors": sensors, "sources": sources, "range": listening_range, "forbidden": []}


def short_range(side):
    """It has few pairs to count, so any other work stands out."""
    return survey(side, side, lines(200, 25, 40), lines(200, 50, 150), 300)


def long_range(side):
    return survey(side, side, lines(200, 25, 60), lines(200, 25, 150), 1000)


def strip(length, breadth):
    """It runs east-west."""
    cells = {"cell_width": 25, "cell_height": 25}
    return survey(length, breadth, lines(100, 10, 60), lines(100, 10, 150), 500) | cells


def sea(shore, *offshore):
    return {"shape": "polygon", "name": "Mar", "corners": [*shore, *offshore]}


def river(path, margin):
    return {"shape": "corridor", "name": "Río", "path": path, "margin": margin}


def wells(centres, radius):
    return [{"shape": "circle", "name": "Pozo", "centre": centre, "radius": radius} for centre in centres]


def diagonal(side, pieces=1):
    """It runs from a square survey's north-west corner to its south-east one."""
    return [[side * i // pieces, side - side * i // pieces] for i in range(pieces + 1)]


def half_sea(side, pieces=1):
    """It covers the south-west half of a square survey."""
    return sea(diagonal(side, pieces), [0, 0])
