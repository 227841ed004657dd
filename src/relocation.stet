// Moves each blocked station to the nearby legal spot that best fills thin coverage.
import parallel
import ./blocking { is_blocked }
import ./coverage { add_pairs, count_midpoints }
import ./geometry { Point, squared_distance }
import ./layout { Layout, Station }
import ./neighbours { are_within_a_move, partners_in_reach, uncrowded }
import ./placement { Placement, spots }
import ./placement_rules { has_nowhere_to_go, is_crowded, moves_keep_gap, obeys }
import ./plan { Plan }
import ./scoring { choose, gain }
import ./search { is_open_to, open_ends, open_spots }
import ./stakes { Stakes, are_judged }

// Returns a placement for each station, in the same order. `wanted` has the count that each cell
// would get with no obstacles.
pub fn place(plan: Plan, layout: Layout, stakes: Stakes, wanted: [Int]) -> List<Placement> {
  proved require are_judged(plan, layout.stations, stakes.verdicts)
  claim result.size == layout.stations.size
  claim every i, placement in result {
    placement.station == layout.stations[i]
      and obeys(placement, plan, layout.stations, stakes.verdicts, i)
  }

  claim moves_keep_gap(result, plan.min_gap)
  claim every placement in result {
    if placement.spot is none { has_nowhere_to_go(plan, placement.station, result) }
  }

  stations = layout.stations
  var placements = List.filled_by(stations.size, i => Placement {
    station: stations[i],
    spot: first_spot(plan, layout, stakes, i),
  })

  grid = plan.grid()
  var counts =
    count_midpoints(grid, plan.range, spots(placements, :source), spots(placements, :sensor))

  // Each move is counted at once, so that the next station goes to what's still thin.
  for i, station in stations {
    // No move takes a station so far that the search for neighbours would lose it.
    invariant are_within_a_move(plan, placements, layout)

    // A new spot is checked against all that are standing, including those that moved before it.
    invariant moves_keep_gap(placements, plan.min_gap)

    // Nothing moves twice, so a station that had nowhere to go at its turn never will have.
    invariant every j in 0..i {
      if placements[j].spot is none { has_nowhere_to_go(plan, stations[j], placements) }
    }

    if placements[i].spot is not none { continue }
    candidates = legal_spots(plan, station, placements, layout)
    if candidates.is_empty() { continue }
    partners = partners_in_reach(plan, station, placements, layout)
    gains = parallel.map(candidates, spot => gain(plan, spot, partners, counts, wanted))
    spot = choose(station.planned, candidates, gains)
    add_pairs(edit counts, grid, plan.range, spot, partners)

    // Distance is the same both ways, so a spot that no station crowds doesn't crowd any either.
    prove every other in placements {
      if other.spot is some(stand) {
        squared_distance(spot, stand) >= plan.min_gap * plan.min_gap
          and squared_distance(stand, spot) >= plan.min_gap * plan.min_gap
      }
    }

    placements[i].spot = spot
  }

  placements
}

// Where a station stands before any is moved. It's none if the station is blocked, and not held.
fn first_spot(plan: Plan, layout: Layout, stakes: Stakes, i: Size) -> Point? {
  if stakes.verdicts[i] is :held(stake) { return stake }
  if is_blocked(plan, layout, stakes, i) { none } else { layout.stations[i].planned }
}

// The legal spots on the station's lattice, or if there's none, at the ends of its rows and
// columns.
fn legal_spots(
  plan: Plan,
  station: Station,
  placements: [Placement],
  layout: Layout,
) -> List<Point> {
  proved require are_within_a_move(plan, placements, layout)
  claim every spot in result {
    (is_open_to(plan, station, :lattice, spot) or is_open_to(plan, station, :ends, spot))
      and not is_crowded(plan, spot, placements)
  }

  claim every spot: Point {
    if is_open_to(plan, station, :lattice, spot) and not is_crowded(plan, spot, placements) {
      result.has(spot) and every other in result { is_open_to(plan, station, :lattice, other) }
    }
  }

  claim if result.is_empty() { has_nowhere_to_go(plan, station, placements) }

  nearby = plan.forbidden.near(station.planned, plan.lines(station.number.kind).max_move)
  on_lattice = uncrowded(plan, station, open_spots(plan, station, nearby), placements, layout)
  if not on_lattice.is_empty() { return on_lattice }
  uncrowded(plan, station, open_ends(plan, station, nearby), placements, layout)
}
