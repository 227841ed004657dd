// A finished design. Every output is made from a Survey, so the rules on it hold for all of them.
part proofs/survey

import ./areas { Area, inside_is_covered }
import ./blocking
import ./coverage { count_midpoints, pairs_in_cell, pairs_in_range }
import ./gap { clash }
import ./geometry { Point, is_within, squared_distance }
import ./layout { Layout, Number, has_room, lay_out, planned_points }
import ./outcomes { Outcome, classify, outcome_of }
import ./placement { Placement, spots }
import ./placement_rules {
  has_nowhere_to_go, is_crowded, kinds_are_apart, kinds_keep_gap, moves_are_searched,
  moves_have_cause, moves_keep_gap, only_the_blocked_move, spots_are_legal,
}
import ./plan { Kind, Plan }
import ./rays { Ray }
import ./relocation
import ./search { is_open_to }
import ./stakes { Reason, Stakes, are_judged, clashes_with_held, is_fair, judge }

pub type Survey {
  pub readonly plan: Plan,
  pub readonly placements: List<Placement>,
  pub readonly outcomes: List<Outcome>,  // What each placement is reported as.
  pub readonly counts: List<Int>,
  pub readonly unobstructed_counts: List<Int>,  // The counts if nothing were in the way.
  pub readonly stakes: Stakes,
  pub readonly has_list: Bool,  // Whether a list of stakes was given, even an empty one.
  layout: Layout,
}
  claim @counts.size == @plan.grid().size() and @unobstructed_counts.size == @counts.size
  // The cell counts add up to the pairs within range, and each pair is in its midpoint's cell.
  claim @counts.sum()
    == pairs_in_range(@plan.range, spots(@placements, :source), spots(@placements, :sensor))
  claim every cell, count in @counts {
    count == pairs_in_cell(
      @plan.grid(),
      cell,
      @plan.range,
      spots(@placements, :source),
      spots(@placements, :sensor),
    )
  }
  // The same goes for the counts with no obstacles, with every station where it was planned.
  claim @unobstructed_counts.sum()
    == pairs_in_range(@plan.range, planned(@placements, :source), planned(@placements, :sensor))
  claim every cell, count in @unobstructed_counts {
    count == pairs_in_cell(
      @plan.grid(),
      cell,
      @plan.range,
      planned(@placements, :source),
      planned(@placements, :sensor),
    )
  }
  // No station stands in a forbidden area, or outside the survey.
  claim every placement in @placements {
    if placement.spot is some(spot) { @plan.is_open_at(spot) }
  }
  // No two stations share a number. `layout.text_is_unique` carries that over to how they're
  // written.
  claim every j in 0..@placements.size {
    every i in 0..j {
      @placements[i].station.number != @placements[j].station.number
    }
  }
  // Each station was planned at the place that its number stands for.
  claim every placement in @placements { placement.station.is_in_place(@plan) }
  // No station moves farther than its kind may.
  claim every placement in @placements {
    if placement.spot is some(spot) {
      is_within(placement.station.planned, spot, @plan.lines(placement.kind()).max_move)
    }
  }
  // A stake is pulled only for one of the four reasons. Otherwise its station stands exactly on it.
  claim are_judged(@plan, @placements.map(placement => placement.station), @stakes.verdicts)
  claim every i, placement in @placements {
    if @stakes.verdicts.get(i) is some(:held(stake)) { placement.spot == stake }
  }
  // Any other station that no area blocks stays where it was planned, unless it would clash there
  // with a held station or a kept sensor.
  claim moves_have_cause(@plan, @stakes.verdicts, @placements)
  // A moved station keeps its distance from every other.
  claim moves_keep_gap(@placements, @plan.min_gap)
  // No source stands too close to a sensor, whether either has moved or not.
  claim kinds_keep_gap(@placements, @plan.min_gap)
  // One that isn't held goes only to a spot on its lattice, or to the end of a row or column.
  claim moves_are_searched(@plan, @stakes.verdicts, @placements)
  // A station is only dropped if no spot on its lattice, and no end of a row or column, is legal.
  claim every placement in @placements {
    if placement.spot is none { has_nowhere_to_go(@plan, placement.station, @placements) }
  }
  // A station that's off its planned place is kept just if it's within the tolerance, and doesn't
  // look like one of the design's own moves.
  claim @outcomes.size == @placements.size
  claim every i, outcome in @outcomes { outcome == outcome_of(@plan, @placements, i) }

// The tolerance never hides a move that the design made, or a stake that's farther off, and never
// makes a station moved that wasn't.
pub proof fn no_move_is_hidden(survey: Survey, i: Size) {
  require i < survey.placements.size

  spec placement = survey.placements[i]
  spec planned_place = placement.station.planned

  claim (survey.outcomes[i] == :dropped) == (placement.spot is none)
  claim if placement.spot == planned_place { survey.outcomes[i] == :kept }
  claim if survey.outcomes[i] == :kept and placement.spot != planned_place {
    survey.stakes.verdicts[i] is :held(stake)
      and is_within(planned_place, stake, survey.plan.tolerance)
  }
}

// No station stands inside a polygon: whoever walks straight away from one, in any direction that
// misses the corners, steps out of the polygon only as often as into it.
pub proof fn no_station_is_enclosed(survey: Survey, placement: Placement, shape: Area, ray: Ray) {
  require survey.placements.has(placement), placement.spot == ray.start
  require survey.plan.forbidden.areas.has(shape), shape.is_closed, shape.misses_corners(ray)

  claim shape.turns(ray) == 0 and shape.edges_crossed(ray) % 2 == 0

  inside_is_covered(shape, ray)
}

// Given the same plan, and a design's own places as its stakes, a second design pulls none, and no
// station's place or status changes.
pub proof fn redoing_changes_nothing(first: Survey, second: Survey) {
  require identical(first.plan, second.plan), first.placements.size == second.placements.size
  require every i, placement in first.placements {
    second.placements[i].station == placement.station
      and second.stakes.verdicts[i].stake() == placement.spot
  }

  claim every verdict in second.stakes.verdicts { verdict is not :pulled(_, _) }
  claim every i, placement in first.placements { second.placements[i] == placement }
  claim second.outcomes == first.outcomes

  prove every i, placement in first.placements {
    if placement.spot is not none {
      second.stakes.verdicts[i] is :held(_) and second.placements[i] == placement
    }
  } by {
    standing_is_held(first, second, i)
  }

  prove every i, placement in first.placements {
    if placement.spot is none { second.placements[i].spot is none }
  } by {
    if placement.spot is none { dropped_stays_dropped(first, second, i) }
  }
}

// Where the stations of one kind were planned, even those that moved or were dropped.
spec fn planned(placements: [Placement], kind: Kind) -> [Point] {
  placements
    .map(placement => placement.station)
    .filter(station => station.number.kind == kind)
    .map(station => station.planned)
}

// `list` has the stakes that are already in the ground.
pub fn design(plan: Plan, list: Map<Number, Point>? = none) -> Survey {
  // A plan is only refused if it has no room for a sensor, or for a source.
  claim succeeds == (has_room(plan, :sensor) and has_room(plan, :source))

  // Every planned station is accounted for once, under its own number.
  claim if succeeds {
    identical(result.plan, plan)
      and result.placements.map(placement => placement.station) == lay_out(plan)
  }

  // Each station has the stake that the list gives it.
  claim if succeeds {
    every i, placement in result.placements {
      result.stakes.verdicts[i].stake()
        == if list is some(given) { given.get(placement.station.number) } else { none }
    }
  }

  // The moves are steered by those same counts with no obstacles.
  claim if succeeds {
    any relocation.place(_, _, _, wanted) returned placed {
      wanted == result.unobstructed_counts and placed == result.placements
    }
  }

  layout = Layout(lay_out(plan))
  stations = layout.stations
  grid = plan.grid()
  unobstructed_counts = count_midpoints(
    grid,
    plan.range,
    planned_points(stations, :source),
    planned_points(stations, :sensor),
  )
  stakes = judge(plan, stations, list else Map())
  placements = relocation.place(plan, layout, stakes, unobstructed_counts)
  counts = count_midpoints(grid, plan.range, spots(placements, :source), spots(placements, :sensor))
  outcomes = classify(plan, placements)

  proof kinds_are_apart(plan, stations, stakes.verdicts, placements)
  proof spots_are_legal(plan, stations, stakes.verdicts, placements)
  proof only_the_blocked_move(plan, stations, stakes.verdicts, placements)

  // Placing keeps the stations, so the first count was taken where these placements were planned.
  prove placements.map(placement => placement.station) == stations
  prove planned(placements, :source) == planned_points(stations, :source)
  prove planned(placements, :sensor) == planned_points(stations, :sensor)
  prove every j in 0..placements.size {
    every i in 0..j {
      placements[i].station.number.is_before(placements[j].station.number)
    }
  }

  Survey {
    plan,
    placements,
    outcomes,
    counts,
    unobstructed_counts,
    stakes,
    has_list: list is not none,
    layout,
  }
}

// What blocks the planned place of the station at this position, as the staking list and the
// summary give it.
pub fn Survey.blocked_by(self, i: Size) -> Text {
  // A station at its planned place is on open ground and clashes with none, so most need no search.
  if @placements[i].spot == @placements[i].station.planned { return "" }
  blocking.blockers(@plan, @layout, @stakes, i).join("; ")
}

// The stations of one kind that have this outcome, in order.
pub fn Survey.reported_as(self, kind: Kind, outcome: Outcome) -> List<Placement> {
  var found = List<Placement>()
  for i, placement in @placements {
    if placement.kind() == kind and @outcomes[i] == outcome { found.push(placement) }
  }

  found
}

pub fn Survey.total(self, kind: Kind, outcome: Outcome) -> Int { @reported_as(kind, outcome).size }

// A pulled stake: whose it is, where it stood and why it has to go.
pub data Pull { number: Number, stake: Point, reason: Reason }

// They're in the order that they were judged.
pub fn Survey.pulls(self) -> List<Pull> {
  var pulls = List<Pull>()
  for i, verdict in @stakes.verdicts {
    :pulled(stake, reason) = verdict else continue
    pulls.push(Pull { number: @placements[i].station.number, stake, reason })
  }

  pulls
}
