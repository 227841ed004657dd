// Moves each blocked station to the nearby legal spot that best fills thin coverage.
import parallel
import ./areas { Area }
import ./blocking { is_blocked }
import ./coverage { add_pairs, count_midpoints }
import ./geometry {
  Coordinate, Point, Rectangle, TwoLengths, began_nearby, is_within, near_on_both_axes,
  reaches_add_up, squared_distance,
}
import ./layout { Station }
import ./placement {
  Placement, has_nowhere_to_go, is_crowded, is_end, is_farthest, is_open_to, moves_keep_gap, spots,
}
import ./plan { Lines, Plan }
import ./stakes { Stakes, are_judged }
import ./station_index { StationIndex }
import ./scoring { choose, gain }

// Returns a placement for each station, in the same order. `wanted` has the count that each cell
// would get with no obstacles.
pub fn place(plan: Plan, index: StationIndex, stakes: Stakes, wanted: [Int]) -> List<Placement> {
  proved require are_judged(plan, index.stations, stakes.verdicts)
  claim result.size == index.stations.size
  claim every i, placement in result {
    placement.station == index.stations[i]
      and placement.obeys(plan, index.stations, stakes.verdicts, i)
  }

  claim moves_keep_gap(result, plan.min_gap)
  claim every placement in result {
    if placement.spot is none { has_nowhere_to_go(plan, placement.station, result) }
  }

  stations = index.stations
  var placements = List.filled_by(stations.size, i => Placement {
    station: stations[i],
    spot: first_spot(plan, index, stakes, i),
  })

  grid = plan.grid()
  var counts =
    count_midpoints(grid, plan.range, spots(placements, :source), spots(placements, :sensor))

  // Each move is counted at once, so that the next station goes to what's still thin.
  for i, station in stations {
    // No move takes a station so far that the index would lose it.
    invariant is_indexed(plan, placements, index)

    // A new spot is checked against all that are standing, including those that moved before it.
    invariant moves_keep_gap(placements, plan.min_gap)

    // Nothing moves twice, so a station that had nowhere to go at its turn never will have.
    invariant every j in 0..i {
      if placements[j].spot is none { has_nowhere_to_go(plan, stations[j], placements) }
    }

    if placements[i].spot is not none { continue }
    candidates = legal_spots(plan, station, placements, index)
    if candidates.is_empty() { continue }
    partners = partners_in_reach(plan, station, placements, index)
    gains = parallel.map(candidates, spot => gain(plan, spot, partners, counts, wanted))
    spot = choose(station.planned, candidates, gains)
    add_pairs(edit counts, grid, plan.range, spot, partners)

    // Distance is the same both ways, so a spot that no station crowds doesn't crowd any either.
    prove every other in placements {
      if other.spot is some(stand) {
        squared_distance(spot, stand) >= plan.min_gap * plan.min_gap
          and squared_distance(stand, spot) >= plan.min_gap * plan.min_gap
      }
    }

    placements[i].spot = spot
  }

  placements
}

// Where a station stands before any is moved. It's none if the station is blocked, and not held.
fn first_spot(plan: Plan, index: StationIndex, stakes: Stakes, i: Size) -> Point? {
  if stakes.verdicts[i] is :held(stake) { return stake }
  if is_blocked(plan, index, stakes, i) { none } else { index.stations[i].planned }
}

// Whether the index can find these placements, as each is within one move of its station there.
spec fn is_indexed(plan: Plan, placements: [Placement], index: StationIndex) -> Bool {
  placements.size == index.stations.size and every i, placement in placements {
    placement.station == index.stations[i]
      and if placement.spot is some(spot) {
        is_within(placement.station.planned, spot, plan.lines(placement.kind()).max_move)
      }
  }
}

// Whether these areas forbid just what the plan's do, as far as the station can reach.
spec fn are_all_in_reach(plan: Plan, station: Station, nearby: [read Area]) -> Bool {
  every spot: Point {
    if is_within(station.planned, spot, plan.lines(station.number.kind).max_move) {
      nearby.any(area => area.covers(spot)) == plan.forbidden.areas.any(area => area.covers(spot))
    }
  }
}

// The stations of the other kind that could be in range, wherever this one ends up.
fn partners_in_reach(
  plan: Plan,
  station: Station,
  placements: [Placement],
  index: StationIndex,
) -> List<Point> {
  proved require is_indexed(plan, placements, index)

  kind = station.number.kind
  reach = plan.range + plan.lines(kind).max_move
  standing_near(
    plan,
    station.planned,
    reach,
    placements,
    index,
    placement => placement.kind() != kind,
  )
}

fn standing_near(
  plan: Plan,
  centre: Point,
  reach: TwoLengths,
  placements: [Placement],
  index: StationIndex,
  is_wanted: fn(Placement) -> Bool,
) -> List<Point> {
  proved require is_indexed(plan, placements, index)
  claim every spot in result { placements.any(placement => placement.spot == spot) }
  claim every placement in placements {
    if placement.spot is some(spot) and is_wanted(placement) {
      if squared_distance(centre, spot) <= reach * reach { result.has(spot) }
    }
  }

  // The index knows where each station was planned, and none has gone farther than this from there.
  longest_move = max(plan.sensors.max_move, plan.sources.max_move)
  positions = index.near(centre, reach + longest_move)
  prove every i, placement in placements {
    if placement.spot is some(spot) and squared_distance(centre, spot) <= reach * reach {
      positions.has(i)
    }
  } by {
    if placement.spot is some(spot) {
      began_nearby(
        centre,
        placement.station.planned,
        spot,
        reach,
        plan.lines(placement.kind()).max_move,
      )
    }
  }

  var found = List<Point>()
  for position in positions {
    placement = placements[position]
    spot = placement.spot else continue
    if is_wanted(placement) and squared_distance(centre, spot) <= reach * reach { found.push(spot) }
  }

  found
}

// The legal spots on the station's lattice, or if there's none, at the ends of its rows and
// columns.
fn legal_spots(
  plan: Plan,
  station: Station,
  placements: [Placement],
  index: StationIndex,
) -> List<Point> {
  proved require is_indexed(plan, placements, index)
  claim every spot in result {
    (is_open_to(plan, station, :lattice, spot) or is_open_to(plan, station, :ends, spot))
      and not is_crowded(plan, spot, placements)
  }

  claim every spot: Point {
    if is_open_to(plan, station, :lattice, spot) and not is_crowded(plan, spot, placements) {
      result.has(spot) and every other in result { is_open_to(plan, station, :lattice, other) }
    }
  }

  claim if result.is_empty() { has_nowhere_to_go(plan, station, placements) }

  nearby = plan.forbidden.near(station.planned, plan.lines(station.number.kind).max_move)
  on_lattice = uncrowded(plan, station, open_spots(plan, station, nearby), placements, index)
  if not on_lattice.is_empty() { return on_lattice }
  uncrowded(plan, station, open_ends(plan, station, nearby), placements, index)
}

// Those of the open spots that are at least `min_gap` from every station.
fn uncrowded(
  plan: Plan,
  station: Station,
  open: [Point],
  placements: [Placement],
  index: StationIndex,
) -> List<Point> {
  proved require is_indexed(plan, placements, index)
  proved require every spot in open {
    is_within(station.planned, spot, plan.lines(station.number.kind).max_move)
  }

  claim every spot in result { open.has(spot) and not is_crowded(plan, spot, placements) }
  claim every spot in open { result.has(spot) or is_crowded(plan, spot, placements) }

  // A station that's deep in a lake is spared the search for neighbours.
  if open.is_empty() { return [] }

  max_move = plan.lines(station.number.kind).max_move
  neighbours =
    standing_near(plan, station.planned, max_move + plan.min_gap, placements, index, _ => true)
  var found = List<Point>()
  for spot in open {
    if neighbours.any(other => squared_distance(spot, other) < plan.min_gap * plan.min_gap) {
      continue
    }

    // A station that's too far to be a neighbour is too far to be in the way.
    prove every other in placements { not other.crowds(spot, plan.min_gap) } by {
      if other.spot is some(stand) {
        reaches_add_up(station.planned, spot, stand, max_move, plan.min_gap)
      }
    }

    found.push(spot)
  }

  found
}

// Tries a square lattice around the planned place.
fn open_spots(plan: Plan, station: Station, nearby: [read Area]) -> List<Point> {
  proved require are_all_in_reach(plan, station, nearby)
  claim every spot in result { is_open_to(plan, station, :lattice, spot) }
  claim every spot: Point {
    if is_open_to(plan, station, :lattice, spot) { result.has(spot) }
  }

  planned = station.planned
  lines = plan.lines(station.number.kind)
  bounds = plan.bounds
  eastings = lattice(planned.x, lines, bounds.west, bounds.east)
  northings = lattice(planned.y, lines, bounds.south, bounds.north)
  prove every spot: Point {
    if is_open_to(plan, station, :lattice, spot) { eastings.has(spot.x) and northings.has(spot.y) }
  } by {
    near_on_both_axes(planned, spot, lines.max_move)
  }

  var found = List<Point>()
  for row, y in northings {
    // Each open spot that has been tried was found.
    invariant every spot: Point {
      if is_open_to(plan, station, :lattice, spot) and northings[..row].has(spot.y) {
        found.has(spot)
      }
    }

    for column, x in eastings {
      invariant every spot in found { is_open_to(plan, station, :lattice, spot) }
      invariant every spot: Point {
        is_tried = northings[..row].has(spot.y) or (spot.y == y and eastings[..column].has(spot.x))
        if is_open_to(plan, station, :lattice, spot) and is_tried { found.has(spot) }
      }

      spot = Point { x, y }
      if is_within(planned, spot, lines.max_move) and not nearby.any(area => area.covers(spot)) {
        // The lattice keeps to the bounds, and no other area comes this close.
        prove bounds.has(spot)
        prove plan.is_open_at(spot)
        found.push(spot)
      }
    }
  }

  found
}

// Tries both ends of each of the lattice's rows and columns. A spot may be in the result twice.
fn open_ends(plan: Plan, station: Station, nearby: [read Area]) -> List<Point> {
  proved require are_all_in_reach(plan, station, nearby)
  claim every spot in result { is_open_to(plan, station, :ends, spot) }
  claim every spot: Point {
    if is_open_to(plan, station, :ends, spot) { result.has(spot) }
  }

  planned = station.planned
  lines = plan.lines(station.number.kind)
  found = row_ends(planned, lines, plan.bounds) + column_ends(planned, lines, plan.bounds)
  found.filter(spot => not nearby.any(area => area.covers(spot)))
}

fn row_ends(planned: Point, lines: Lines, bounds: Rectangle) -> List<Point> {
  claim every spot: Point {
    result.has(spot) == (bounds.has(spot) and is_end(lines, spot.x - planned.x, spot.y - planned.y))
  }

  northings = lattice(planned.y, lines, bounds.south, bounds.north)
  var found = List<Point>()
  for row, y in northings {
    invariant every spot: Point {
      found.has(spot)
        == (northings[..row].has(spot.y)
          and bounds.has(spot)
          and is_farthest(lines, spot.x - planned.x, spot.y - planned.y))
    }

    eastings = ends(planned.x, y - planned.y, lines, bounds.west, bounds.east)
    found.append(eastings.map(x => Point { x, y }))
  }

  found
}

fn column_ends(planned: Point, lines: Lines, bounds: Rectangle) -> List<Point> {
  claim every spot: Point {
    result.has(spot) == (bounds.has(spot) and is_end(lines, spot.y - planned.y, spot.x - planned.x))
  }

  eastings = lattice(planned.x, lines, bounds.west, bounds.east)
  var found = List<Point>()
  for column, x in eastings {
    invariant every spot: Point {
      found.has(spot)
        == (eastings[..column].has(spot.x)
          and bounds.has(spot)
          and is_farthest(lines, spot.y - planned.y, spot.x - planned.x))
    }

    northings = ends(planned.y, x - planned.x, lines, bounds.south, bounds.north)
    found.append(northings.map(y => Point { x, y }))
  }

  found
}

// The farthest coordinates in reach along a row or column that's `across` from the planned place.
// One that's beyond `low` or `high` is left out.
fn ends(
  planned: Coordinate,
  across: Int,
  lines: Lines,
  low: Coordinate,
  high: Coordinate,
) -> List<Coordinate> {
  require low <= planned <= high, across.abs() <= lines.max_move
  claim every end in result {
    low <= end <= high and is_farthest(lines, end - planned, across)
  }

  claim every end in low..=high {
    if is_farthest(lines, end - planned, across) { result.has(end) }
  }

  along = (lines.max_move * lines.max_move - across * across).isqrt()
  var found = List<Coordinate>()
  if planned - along >= low { found.push(planned - along) }
  if planned + along <= high { found.push(planned + along) }
  found
}

// Along one axis, the coordinates from `low` to `high` that are whole steps away and within reach.
fn lattice(
  planned: Coordinate,
  lines: Lines,
  low: Coordinate,
  high: Coordinate,
) -> List<Coordinate> {
  require low <= planned <= high
  claim every step in result {
    (step - planned) % lines.search_step == 0
      and low <= step <= high
      and (step - planned).abs() <= lines.max_move
  }

  claim every step in low..=high {
    if (step - planned) % lines.search_step == 0 and (step - planned).abs() <= lines.max_move {
      result.has(step)
    }
  }

  first = planned - min(lines.max_move, planned - low) / lines.search_step * lines.search_step
  var found = List<Coordinate>()
  for step in first..=min(planned + lines.max_move, high) by lines.search_step { found.push(step) }
  found
}
