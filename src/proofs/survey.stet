// The steps in the proof that redoing a design changes nothing.
part of survey

// Whether the second design has the first one's plan, and its places as stakes.
spec fn is_redo(first: Survey, second: Survey) -> Bool {
  identical(first.plan, second.plan)
    and first.placements.size == second.placements.size
    and every i, placement in first.placements {
      second.placements[i].station == placement.station
        and second.stakes.verdicts.get(i) is some(verdict)
        and verdict.stake() == placement.spot
    }
}

proof fn no_two_clash(survey: Survey, i: Size, j: Size) {
  require i < survey.placements.size, j < survey.placements.size, i != j

  spec a = survey.placements[i]
  spec b = survey.placements[j]

  claim if a.spot is some(at_a) and b.spot is some(at_b) {
    not clash(survey.plan, a.station, at_a, b.station, at_b)
  }

  if a.spot is some(at_a) and b.spot is some(at_b) {
    prove squared_distance(at_a, at_b) == squared_distance(at_b, at_a)
  }
}

// Its stake is legal and clashes with no other, since that was true of the first design.
proof fn standing_is_held(first: Survey, second: Survey, i: Size) {
  require is_redo(first, second), i < first.placements.size
  claim if first.placements[i].spot is some(spot) {
    second.stakes.verdicts[i] == :held(spot) and second.placements[i].spot == spot
  }

  stake = first.placements[i].spot else return
  spec stations = second.placements.map(placement => placement.station)
  prove every j in 0..i {
    not clashes_with_held(second.plan, stations, second.stakes.verdicts, i, stake, j)
  } by {
    no_two_clash(first, i, j)
  }
}

// All that blocked it, or crowded its spots, is still standing.
proof fn dropped_stays_dropped(first: Survey, second: Survey, i: Size) {
  require is_redo(first, second), i < first.placements.size, first.placements[i].spot is none
  require every j, other in first.placements {
    if other.spot is not none { second.placements[j] == other }
  }

  claim second.placements[i].spot is none

  spot = second.placements[i].spot else return
  station = first.placements[i].station
  prove every j, other in first.placements {
    if other.spot is some(stand) { not clash(first.plan, station, spot, other.station, stand) }
  } by {
    if i != j { no_two_clash(second, i, j) }
  }

  // So it moved to a spot that the first design tried, and found crowded by a station that still
  // stands.
  prove spot != station.planned
  prove is_open_to(first.plan, station, :lattice, spot)
    or is_open_to(first.plan, station, :ends, spot)
  prove is_crowded(first.plan, spot, first.placements)
}
