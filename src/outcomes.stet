// What each station is reported as. This comes after the design, and changes nothing in it.
import ./geometry { Point, is_within, squared_distance }
import ./layout { Station }
import ./placement { Placement }
import ./plan { Lines, Plan }
import ./point_index { PointIndex }

pub type Outcome = kept | moved | dropped

// Returns an outcome for each placement, in the same order.
//
// This mustn't ask which stations are held. A design's own moves are held when its list is given
// back, and no status may change then. So the moves are told from the stakes by their places.
pub fn classify(plan: Plan, placements: [Placement]) -> List<Outcome> {
  standing = PointIndex(placements.map(placement => placement.spot))
  List.filled_by(placements.size, i => classify_one(plan, placements, standing, i))
}

fn classify_one(plan: Plan, placements: [Placement], standing: PointIndex, i: Size) -> Outcome {
  station = placements[i].station
  spot = placements[i].spot else return :dropped
  if spot == station.planned { return :kept }
  if not is_within(station.planned, spot, plan.tolerance) { return :moved }

  looks_like_a_move = is_tried(plan, station, spot)
    and (not plan.allows(station.planned) or is_displaced(plan, placements, standing, i))
  if looks_like_a_move { :moved } else { :kept }
}

// Whether the spot is on the station's lattice, or ends one of its rows or columns.
fn is_tried(plan: Plan, station: Station, spot: Point) -> Bool {
  lines = plan.lines(station.number.kind)
  (east, north) = (spot.x - station.planned.x, spot.y - station.planned.y)
  (east % lines.search_step == 0 and north % lines.search_step == 0)
    or ends_row(lines, east, north)
    or ends_row(lines, north, east)
}

fn ends_row(lines: Lines, along: Int, across: Int) -> Bool {
  room = lines.max_move * lines.max_move - across * across
  across % lines.search_step == 0 and room >= 0 and along.abs() == room.isqrt()
}

// Whether station `i`, at its planned place, would clash with another that's standing.
fn is_displaced(plan: Plan, placements: [Placement], standing: PointIndex, i: Size) -> Bool {
  station = placements[i].station
  standing.near(station.planned, plan.min_gap).any(j => {
    other = placements[j]
    spot = other.spot else return false
    is_close = squared_distance(station.planned, spot) < plan.min_gap * plan.min_gap
    j != i and is_close and (spot != other.station.planned or other.kind() != station.number.kind)
  })
}
