// Finds the stations that stand near a blocked one, while the stations are being moved.
import ./gap { is_too_close }
import ./geometry { Point, TwoLengths, began_nearby, is_within, reaches_add_up, squared_distance }
import ./layout { Layout, Station }
import ./placement { Placement }
import ./placement_rules { is_crowded }
import ./plan { Plan }

// Whether each station is at most one move from its place in the layout, and so can be found there.
pub spec fn are_within_a_move(plan: Plan, placements: [Placement], layout: Layout) -> Bool {
  placements.size == layout.stations.size and every i, placement in placements {
    placement.station == layout.stations[i]
      and if placement.spot is some(spot) {
        is_within(placement.station.planned, spot, plan.lines(placement.kind()).max_move)
      }
  }
}

// The stations of the other kind that could be in range, wherever this one ends up.
pub fn partners_in_reach(
  plan: Plan,
  station: Station,
  placements: [Placement],
  layout: Layout,
) -> List<Point> {
  proved require are_within_a_move(plan, placements, layout)

  kind = station.number.kind
  reach = plan.range + plan.lines(kind).max_move
  standing_near(
    plan,
    station.planned,
    reach,
    placements,
    layout,
    placement => placement.kind() != kind,
  )
}

// Those of the open spots that are at least `min_gap` from every station.
pub fn uncrowded(
  plan: Plan,
  station: Station,
  open: [Point],
  placements: [Placement],
  layout: Layout,
) -> List<Point> {
  proved require are_within_a_move(plan, placements, layout)
  proved require every spot in open {
    is_within(station.planned, spot, plan.lines(station.number.kind).max_move)
  }

  claim every spot in result { open.has(spot) and not is_crowded(plan, spot, placements) }
  claim every spot in open { result.has(spot) or is_crowded(plan, spot, placements) }

  // A station that's deep in a lake is spared the search for neighbours.
  if open.is_empty() { return [] }

  max_move = plan.lines(station.number.kind).max_move
  neighbours =
    standing_near(plan, station.planned, max_move + plan.min_gap, placements, layout, _ => true)
  var found = List<Point>()
  for spot in open {
    if neighbours.any(other => is_too_close(plan, spot, other)) { continue }

    // A station that's too far to be a neighbour is too far to be in the way.
    prove every other in placements { not other.crowds(spot, plan.min_gap) } by {
      if other.spot is some(stand) {
        reaches_add_up(station.planned, spot, stand, max_move, plan.min_gap)
      }
    }

    found.push(spot)
  }

  found
}

fn standing_near(
  plan: Plan,
  centre: Point,
  reach: TwoLengths,
  placements: [Placement],
  layout: Layout,
  is_wanted: fn(Placement) -> Bool,
) -> List<Point> {
  proved require are_within_a_move(plan, placements, layout)
  claim every spot in result { placements.any(placement => placement.spot == spot) }
  claim every placement in placements {
    if placement.spot is some(spot) and is_wanted(placement) {
      if squared_distance(centre, spot) <= reach * reach { result.has(spot) }
    }
  }

  // The layout has where each station was planned, and none has gone farther than this from there.
  longest_move = max(plan.sensors.max_move, plan.sources.max_move)
  positions = layout.places.near(centre, reach + longest_move)
  prove every i, placement in placements {
    if placement.spot is some(spot) and squared_distance(centre, spot) <= reach * reach {
      positions.has(i)
    }
  } by {
    if placement.spot is some(spot) {
      began_nearby(
        centre,
        placement.station.planned,
        spot,
        reach,
        plan.lines(placement.kind()).max_move,
      )
    }
  }

  var found = List<Point>()
  for position in positions {
    placement = placements[position]
    spot = placement.spot else continue
    if is_wanted(placement) and squared_distance(centre, spot) <= reach * reach { found.push(spot) }
  }

  found
}
