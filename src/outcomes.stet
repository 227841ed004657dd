// What each station is reported as. This comes after the design, and changes nothing in it.
import ./gap { clash, would_clash }
import ./geometry { Point, is_within, near_on_both_axes }
import ./placement { Placement }
import ./plan { Plan }
import ./point_index { PointIndex }
import ./search { is_searched, is_tried }

pub type Outcome = kept | moved | dropped

// Whether station `i`, at its planned place, would clash with another, `j`, that's standing.
spec fn clashes_as_planned(plan: Plan, placements: [Placement], i: Int, j: Int) -> Bool {
  i != j
    and placements.get(i) is some(own)
    and placements.get(j) is some(other)
    and other.spot is some(spot)
    and clash(plan, own.station, own.station.planned, other.station, spot)
}

// Its planned place is blocked, and it stands exactly on a spot that the search tries.
pub spec fn looks_like_a_move(plan: Plan, placements: [Placement], i: Int) -> Bool {
  placements.get(i) is some(own)
    and own.spot is some(spot)
    and is_searched(plan, own.station, spot)
    and (not plan.is_open_at(own.station.planned)
      or any j in 0..placements.size { clashes_as_planned(plan, placements, i, j) })
}

pub spec fn outcome_of(plan: Plan, placements: [Placement], i: Int) -> Outcome {
  own = placements.get(i) else return :dropped
  spot = own.spot else return :dropped
  is_near = is_within(own.station.planned, spot, plan.tolerance)
  if spot == own.station.planned or (is_near and not looks_like_a_move(plan, placements, i)) {
    :kept
  } else {
    :moved
  }
}

spec fn has_spots_of(standing: PointIndex, placements: [Placement]) -> Bool {
  standing.points.size == placements.size
    and every i, placement in placements { standing.points[i] == placement.spot }
}

// Returns an outcome for each placement, in the same order.
//
// This mustn't ask which stations are held. A design's own moves are held when its list is given
// back, and no status may change then. So the moves are told from the stakes by their places.
pub fn classify(plan: Plan, placements: [Placement]) -> List<Outcome> {
  claim result.size == placements.size
  claim every i, outcome in result { outcome == outcome_of(plan, placements, i) }

  standing = PointIndex(placements.map(placement => placement.spot))
  List.filled_by(placements.size, i => classify_one(plan, placements, standing, i))
}

fn classify_one(plan: Plan, placements: [Placement], standing: PointIndex, i: Size) -> Outcome {
  proved require has_spots_of(standing, placements)
  claim result == outcome_of(plan, placements, i)

  station = placements[i].station
  spot = placements[i].spot else return :dropped
  if spot == station.planned { return :kept }
  if not is_within(station.planned, spot, plan.tolerance) { return :moved }

  is_a_move = is_tried(plan, station, spot)
    and (not plan.allows(station.planned) or is_displaced(plan, placements, standing, i))
  if is_a_move { :moved } else { :kept }
}

// Whether station `i`, at its planned place, would clash with another that's standing.
fn is_displaced(plan: Plan, placements: [Placement], standing: PointIndex, i: Size) -> Bool {
  proved require has_spots_of(standing, placements)
  claim result == any j in 0..placements.size { clashes_as_planned(plan, placements, i, j) }

  station = placements[i].station
  positions = standing.near(station.planned, plan.min_gap)
  prove every j, other in placements {
    if clashes_as_planned(plan, placements, i, j) { positions.has(j) }
  } by {
    if other.spot is some(spot) { near_on_both_axes(station.planned, spot, plan.min_gap) }
  }

  positions.any(j => {
    other = placements[j]
    spot = other.spot else return false
    j != i and would_clash(plan, station, station.planned, other.station, spot)
  })
}
