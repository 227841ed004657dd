// The spots that a blocked station tries: a square lattice around its planned place, and failing
// that, the ends of the lattice's rows and columns.
import ./areas { Area }
import ./geometry { Axis, Coordinate, Point, Rectangle, is_within, near_on_both_axes }
import ./layout { Station }
import ./plan { Lines, Plan }

pub type Search = lattice | ends

// Whether the search takes in the spot that's this far from the planned place.
spec fn Search.has(self, lines: Lines, east: Int, north: Int) -> Bool {
  match self {
    :lattice => east % lines.search_step == 0 and north % lines.search_step == 0
    :ends => is_end(lines, east, north) or is_end(lines, north, east)
  }
}

// Whether a spot ends the row or column that's `across` from the planned place.
spec fn is_end(lines: Lines, along: Int, across: Int) -> Bool {
  across % lines.search_step == 0
    and across.abs() <= lines.max_move
    and is_farthest(lines, along, across)
}

// It's within reach, and one more centimetre along wouldn't be.
spec fn is_farthest(lines: Lines, along: Int, across: Int) -> Bool {
  room = lines.max_move * lines.max_move - across * across
  along * along <= room < (along.abs() + 1) * (along.abs() + 1)
}

// Whether the search could move the station to this spot, if no other station were in the way.
pub spec fn is_open_to(plan: Plan, station: Station, search: Search, spot: Point) -> Bool {
  lines = plan.lines(station.number.kind)
  search.has(lines, spot.x - station.planned.x, spot.y - station.planned.y)
    and is_within(station.planned, spot, lines.max_move)
    and plan.is_open_at(spot)
}

// Whether either search takes in the spot, whatever is there.
pub spec fn is_searched(plan: Plan, station: Station, spot: Point) -> Bool {
  lines = plan.lines(station.number.kind)
  (east, north) = (spot.x - station.planned.x, spot.y - station.planned.y)
  Search.lattice.has(lines, east, north) or Search.ends.has(lines, east, north)
}

// Whether these areas forbid just what the plan's do, as far as the station can reach.
pub spec fn are_all_in_reach(plan: Plan, station: Station, nearby: [read Area]) -> Bool {
  every spot: Point {
    if is_within(station.planned, spot, plan.lines(station.number.kind).max_move) {
      nearby.any(area => area.covers(spot)) == plan.forbidden.areas.any(area => area.covers(spot))
    }
  }
}

// Tries a square lattice around the planned place.
pub fn open_spots(plan: Plan, station: Station, nearby: [read Area]) -> List<Point> {
  proved require are_all_in_reach(plan, station, nearby)
  claim every spot in result { is_open_to(plan, station, :lattice, spot) }
  claim every spot: Point {
    if is_open_to(plan, station, :lattice, spot) { result.has(spot) }
  }

  planned = station.planned
  lines = plan.lines(station.number.kind)
  bounds = plan.bounds
  eastings = lattice(planned.x, lines, bounds.west, bounds.east)
  northings = lattice(planned.y, lines, bounds.south, bounds.north)
  prove every spot: Point {
    if is_open_to(plan, station, :lattice, spot) { eastings.has(spot.x) and northings.has(spot.y) }
  } by {
    near_on_both_axes(planned, spot, lines.max_move)
  }

  var found = List<Point>()
  for row, y in northings {
    // Each open spot that has been tried was found.
    invariant every spot: Point {
      if is_open_to(plan, station, :lattice, spot) and northings[..row].has(spot.y) {
        found.has(spot)
      }
    }

    for column, x in eastings {
      invariant every spot in found { is_open_to(plan, station, :lattice, spot) }
      invariant every spot: Point {
        is_tried = northings[..row].has(spot.y) or (spot.y == y and eastings[..column].has(spot.x))
        if is_open_to(plan, station, :lattice, spot) and is_tried { found.has(spot) }
      }

      spot = Point { x, y }
      if is_within(planned, spot, lines.max_move) and not nearby.any(area => area.covers(spot)) {
        // The lattice keeps to the bounds, and no other area comes this close.
        prove bounds.has(spot)
        prove plan.is_open_at(spot)
        found.push(spot)
      }
    }
  }

  found
}

// Tries both ends of each of the lattice's rows and columns. A spot may be in the result twice.
pub fn open_ends(plan: Plan, station: Station, nearby: [read Area]) -> List<Point> {
  proved require are_all_in_reach(plan, station, nearby)
  claim every spot in result { is_open_to(plan, station, :ends, spot) }
  claim every spot: Point {
    if is_open_to(plan, station, :ends, spot) { result.has(spot) }
  }

  planned = station.planned
  lines = plan.lines(station.number.kind)
  found =
    ends_along(:east, planned, lines, plan.bounds) + ends_along(:north, planned, lines, plan.bounds)
  found.filter(spot => not nearby.any(area => area.covers(spot)))
}

// The ends that are within the bounds, of the rows if the axis is east, and of the columns if it's
// north.
fn ends_along(axis: Axis, planned: Point, lines: Lines, bounds: Rectangle) -> List<Point> {
  claim every spot: Point {
    (along, across) = offsets(axis, planned, spot)
    result.has(spot) == (bounds.has(spot) and is_end(lines, along, across))
  }

  other = axis.other()
  (low, high) = bounds.span(axis)
  (first, last) = bounds.span(other)
  levels = lattice(other.of(planned), lines, first, last)
  var found = List<Point>()
  for done, level in levels {
    invariant every spot: Point {
      (along, across) = offsets(axis, planned, spot)
      found.has(spot)
        == (levels[..done].has(other.of(spot))
          and bounds.has(spot)
          and is_farthest(lines, along, across))
    }

    both = ends(axis.of(planned), level - other.of(planned), lines, low, high)
    found.append(both.map(end => axis.point(end, level)))
  }

  found
}

// How far a spot is from the planned place, along the axis and across it.
spec fn offsets(axis: Axis, planned: Point, spot: Point) -> (Int, Int) {
  (east, north) = (spot.x - planned.x, spot.y - planned.y)
  if axis == :east { (east, north) } else { (north, east) }
}

// Whether the spot is on the station's lattice, or ends one of its rows or columns.
pub fn is_tried(plan: Plan, station: Station, spot: Point) -> Bool {
  claim result == is_searched(plan, station, spot)

  lines = plan.lines(station.number.kind)
  (east, north) = (spot.x - station.planned.x, spot.y - station.planned.y)
  (east % lines.search_step == 0 and north % lines.search_step == 0)
    or ends_row_or_column(lines, east, north)
    or ends_row_or_column(lines, north, east)
}

fn ends_row_or_column(lines: Lines, along: Int, across: Int) -> Bool {
  claim result == is_end(lines, along, across)

  across % lines.search_step == 0
    and across.abs() <= lines.max_move
    and along.abs() == half_length(lines, across)
}

// How far a row or column that's `across` from the planned place reaches to each side.
fn half_length(lines: Lines, across: Int) -> Int {
  require across.abs() <= lines.max_move

  (lines.max_move * lines.max_move - across * across).isqrt()
}

// The farthest coordinates in reach along a row or column that's `across` from the planned place.
// One that's beyond `low` or `high` is left out.
fn ends(
  planned: Coordinate,
  across: Int,
  lines: Lines,
  low: Coordinate,
  high: Coordinate,
) -> List<Coordinate> {
  require low <= planned <= high, across.abs() <= lines.max_move
  claim every end in result {
    low <= end <= high and is_farthest(lines, end - planned, across)
  }

  claim every end in low..=high {
    if is_farthest(lines, end - planned, across) { result.has(end) }
  }

  along = half_length(lines, across)
  var found = List<Coordinate>()
  if planned - along >= low { found.push(planned - along) }
  if planned + along <= high { found.push(planned + along) }
  found
}

// Along one axis, the coordinates from `low` to `high` that are whole steps away and within reach.
fn lattice(
  planned: Coordinate,
  lines: Lines,
  low: Coordinate,
  high: Coordinate,
) -> List<Coordinate> {
  require low <= planned <= high
  claim every step in result {
    (step - planned) % lines.search_step == 0
      and low <= step <= high
      and (step - planned).abs() <= lines.max_move
  }

  claim every step in low..=high {
    if (step - planned) % lines.search_step == 0 and (step - planned).abs() <= lines.max_move {
      result.has(step)
    }
  }

  first = planned - min(lines.max_move, planned - low) / lines.search_step * lines.search_step
  var found = List<Coordinate>()
  for step in first..=min(planned + lines.max_move, high) by lines.search_step { found.push(step) }
  found
}
