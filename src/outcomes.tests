import ./areas
import ./samples { SmallPlan, SmallStakes, at, field_with, open_field, stakes_near }
import ./survey { design, fate }

// R1-2 is planned at (60, 80), and S1-2 at (80, 60). The search's step is 5, and the gap is 10.
fn field(tolerance: Int) -> Plan { Plan { ..open_field(), tolerance } }

fn rocky_field(tolerance: Int) -> Plan {
  Plan { ..field_with([areas.circle("Rock", at(60, 80), 1)]), tolerance }
}

test "a held stake is kept up to the tolerance exactly, in a straight line" {
  expect fate(field(5), "R1-2", [("R1-2", at(63, 84))]) == (:kept, "")
  expect fate(field(5), "R1-2", [("R1-2", at(55, 80))]) == (:kept, "")
  expect fate(field(5), "R1-2", [("R1-2", at(64, 84))]) == (:moved, "")
  expect fate(field(5), "R1-2", [("R1-2", at(65, 81))]) == (:moved, "")
}

test "a stake that's kept by the tolerance still names what blocks its planned place" {
  expect fate(rocky_field(5), "R1-2", [("R1-2", at(62, 81))]) == (:kept, "Rock")
  expect fate(field(5), "S1-2", [("R1-2", at(71, 60)), ("S1-2", at(82, 60))]) == (:kept, "R1-2")
}

test "a station that the design moves is moved, however large the tolerance" {
  expect fate(rocky_field(1000), "R1-2", []) == (:moved, "Rock")
  expect fate(rocky_field(1000), "R1-2", [("R1-2", at(61, 80))]) == (:moved, "Rock")
  expect fate(field(1000), "R1-2", [("S1-2", at(60, 71))]) == (:moved, "S1-2")
}

// A row that's 5 from the planned place ends 49 along, and so does a column.
test "a stake is moved if the design could have moved its station to that very spot" {
  spot = each(at(65, 80), at(11, 85), at(55, 129))
  expect fate(rocky_field(50), "R1-2", [("R1-2", spot)]) == (:moved, "Rock")
  expect fate(field(50), "R1-2", [("R1-2", spot), ("S1-2", at(51, 78))]).0 == :moved
  expect fate(field(50), "R1-2", [("R1-2", spot), ("S1-2", at(60, 70))]) == (:kept, "")
  expect fate(rocky_field(50), "R1-2", [("R1-2", at(spot.x + 1, spot.y - 1))]) == (:kept, "Rock")
}

test "a short move is still moved when the design's own place is given back as a stake" {
  plan = rocky_field(50)
  spot = design(plan).placements[1].spot else panic("it can move")
  expect fate(plan, "R1-2", [("R1-2", spot)]) == fate(plan, "R1-2", [])
}

test "the tolerance changes nothing but what a held station is called" (
  small: SmallPlan,
  stakes: SmallStakes,
) {
  plan = small.plan()
  list = stakes_near(plan, stakes)
  (loose, exact) = (design(plan, list), design(Plan { ..plan, tolerance: 0 }, list))
  expect loose.placements == exact.placements and loose.stakes.verdicts == exact.stakes.verdicts
  expect loose.counts == exact.counts and loose.unobstructed_counts == exact.unobstructed_counts
  for i, verdict in loose.stakes.verdicts {
    expect loose.blocked_by(i) == exact.blocked_by(i)
    expect verdict is :held(_) or loose.outcomes[i] == exact.outcomes[i]
  }
}
