// The rules that a design's placements follow, and the proofs of what comes of them. None of this
// is built.
import ./blocking { may_stay }
import ./gap { clash }
import ./geometry { Point, is_within }
import ./layout { Station }
import ./placement { Placement }
import ./plan { Plan }
import ./search { is_open_to }
import ./stakes { Verdict, are_judged }

// A held station stands on its stake, and one that isn't blocked stays put. Any other is dropped,
// or makes a legal move. `i` is its position.
pub spec fn obeys(
  placement: Placement,
  plan: Plan,
  stations: [Station],
  verdicts: [Verdict],
  i: Int,
) -> Bool {
  station = placement.station
  if verdicts.get(i) is some(:held(stake)) { return placement.spot == stake }
  if may_stay(plan, stations, verdicts, i) { return placement.spot == station.planned }
  spot = placement.spot else return true
  spot != station.planned
    and (is_open_to(plan, station, :lattice, spot) or is_open_to(plan, station, :ends, spot))
}

pub spec fn all_obey(
  plan: Plan,
  stations: [Station],
  verdicts: [Verdict],
  placements: [Placement],
) -> Bool {
  are_judged(plan, stations, verdicts)
    and placements.size == stations.size
    and every i, placement in placements {
      placement.station == stations[i] and obeys(placement, plan, stations, verdicts, i)
    }
}

pub spec fn is_crowded(plan: Plan, spot: Point, placements: [Placement]) -> Bool {
  placements.any(other => other.crowds(spot, plan.min_gap))
}

// A station that moved is at least `gap` from every other, whichever of them was placed first.
pub spec fn moves_keep_gap(placements: [Placement], gap: Int) -> Bool {
  every i, placement in placements {
    every j, other in placements {
      if i != j and placement.spot is some(spot) and spot != placement.station.planned {
        not other.crowds(spot, gap)
      }
    }
  }
}

// No source stands less than `gap` from a sensor, whether either has moved or not.
pub spec fn kinds_keep_gap(placements: [Placement], gap: Int) -> Bool {
  every source in placements {
    every sensor in placements {
      if source.kind() == :source and sensor.kind() == :sensor and source.spot is some(spot) {
        not sensor.crowds(spot, gap)
      }
    }
  }
}

// A source and a sensor that are too close aren't both kept, and any other pair has one that moved.
pub proof fn kinds_are_apart(
  plan: Plan,
  stations: [Station],
  verdicts: [Verdict],
  placements: [Placement],
) {
  require all_obey(plan, stations, verdicts, placements), moves_keep_gap(placements, plan.min_gap)
  claim kinds_keep_gap(placements, plan.min_gap)

  prove every source in placements {
    every sensor in placements {
      if source.kind() == :source and sensor.kind() == :sensor and source.spot is some(spot) {
        not sensor.crowds(spot, plan.min_gap)
      }
    }
  }
}

// Every station stands on open ground and within its reach, whether it's held, kept or moved.
pub proof fn spots_are_legal(
  plan: Plan,
  stations: [Station],
  verdicts: [Verdict],
  placements: [Placement],
) {
  require all_obey(plan, stations, verdicts, placements)
  claim every placement in placements {
    if placement.spot is some(spot) {
      plan.is_open_at(spot)
        and is_within(placement.station.planned, spot, plan.lines(placement.kind()).max_move)
    }
  }
}

// A station that isn't held, and that no area blocks, leaves its planned place only if it would
// clash there with a held station or a kept sensor.
pub spec fn moves_have_cause(plan: Plan, verdicts: [Verdict], placements: [Placement]) -> Bool {
  every i, placement in placements {
    planned = placement.station.planned
    if verdicts.get(i) is not some(:held(_))
        and plan.is_open_at(planned)
        and placement.spot != planned {
      any j, other in placements {
        i != j
          and other.spot is some(spot)
          and clash(plan, placement.station, planned, other.station, spot)
          and (verdicts.get(j) is some(:held(_))
            or (other.kind() == :sensor and spot == other.station.planned))
      }
    }
  }
}

pub proof fn only_the_blocked_move(
  plan: Plan,
  stations: [Station],
  verdicts: [Verdict],
  placements: [Placement],
) {
  require all_obey(plan, stations, verdicts, placements)
  claim moves_have_cause(plan, verdicts, placements)
}

// A station that isn't held moves only to a spot that it tries.
pub spec fn moves_are_searched(plan: Plan, verdicts: [Verdict], placements: [Placement]) -> Bool {
  every i, placement in placements {
    if verdicts.get(i) is not some(:held(_))
        and placement.spot is some(spot)
        and spot != placement.station.planned {
      is_open_to(plan, placement.station, :lattice, spot)
        or is_open_to(plan, placement.station, :ends, spot)
    }
  }
}

// Whether every spot that's open to the station is too near one of those that are standing.
pub spec fn has_nowhere_to_go(plan: Plan, station: Station, placements: [Placement]) -> Bool {
  every spot: Point {
    if is_open_to(plan, station, :lattice, spot) or is_open_to(plan, station, :ends, spot) {
      is_crowded(plan, spot, placements)
    }
  }
}
