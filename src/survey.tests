import ./areas
import ./command/plans { Draft, lines }
import ./geometry { metres }
import ./plan_file
import ./samples {
  SmallPlan, SmallStakes, at, field_with, open_field, position_of, stakes_near, stakes_of,
}

// What a station is reported as, and what blocks its planned place.
pub fn fate(plan: Plan, id: Str, list: [(Str, Point)]) -> (Outcome, Text) {
  survey = design(plan, stakes_of(plan, list))
  i = position_of(lay_out(plan), id)
  (survey.outcomes[i], survey.blocked_by(i))
}

test "with nothing in the way, every station is kept" {
  survey = design(open_field())
  expect survey.outcomes == List.filled(120, Outcome.kept)
  expect survey.counts == survey.unobstructed_counts
}

test "if everything is forbidden, every station is listed as dropped" {
  survey = design(field_with([areas.circle("All", at(0, 0), 5000)]))
  expect survey.outcomes.count(outcome => outcome == :dropped) == 120
  expect survey.counts.sum() == 0
}

test "the counts add up to the pairs of standing stations within range" (small: SmallPlan) {
  survey = design(small.plan())
  var pairs = 0
  for source in survey.placements {
    for sensor in survey.placements {
      if source.station.number.kind != :source or sensor.station.number.kind != :sensor { continue }
      (some(a), some(b)) = (source.spot, sensor.spot) else continue
      pairs += Int((a.x - b.x).pow(2) + (a.y - b.y).pow(2) <= small.range.pow(2))
    }
  }

  expect survey.counts.sum() == pairs
}

test "no source stands too close to a sensor, whether either has moved or not" (small: SmallPlan) {
  placements = design(small.plan()).placements
  for a in spots(placements, :source) {
    for b in spots(placements, :sensor) {
      expect (a.x - b.x).pow(2) + (a.y - b.y).pow(2) >= small.min_gap.pow(2)
    }
  }
}

test "given its own places as stakes, a design pulls nothing and changes nothing" (
  small: SmallPlan,
  stakes: SmallStakes,
) {
  plan = small.plan()
  first = design(plan, stakes_near(plan, stakes))
  var list = Map<Number, Point>()
  for placement in first.placements {
    if placement.spot is some(spot) { list[placement.station.number] = spot }
  }

  second = design(plan, list)
  expect second.placements == first.placements and second.outcomes == first.outcomes
  expect not second.stakes.verdicts.any(verdict => verdict is :pulled(_, _))
}

// R1-1 is planned at (20, 80), R1-2 at (60, 80), R1-3 at (100, 80), S1-2 at (80, 60) and S1-3 at
// (80, 100).
test "a station is held off its free planned place, and isn't in its own way" {
  expect fate(open_field(), "R1-2", [("R1-2", at(61, 80))]) == (:moved, "")
  expect fate(open_field(), "R1-2", [("R1-2", at(60, 80))]) == (:kept, "")
}

test "a station gives way to a held one of either kind, and not to a pulled stake" {
  expect fate(open_field(), "R1-2", [("S1-2", at(60, 71)), ("R1-3", at(60, 89))])
    == (:moved, "R1-3; S1-2")
  expect fate(open_field(), "R1-2", [("S1-2", at(60, 70))]) == (:kept, "")
  expect fate(open_field(), "R1-2", [("S1-9", at(60, 80))]) == (:kept, "")
}

test "a source gives way to the sensors that stay, held or not, and to no others" {
  plan = Plan { ..open_field(), min_gap: 29 }
  expect fate(plan, "S1-2", [("R1-3", at(100, 80))]).1 == "R1-2; R1-3"
  expect fate(plan, "S1-2", [("R1-3", at(100, 120))]).1 == "R1-2"
  expect fate(plan, "S1-2", [("S1-3", at(80, 100))]) == (:kept, "")
  expect fate(plan, "S1-2", [("S1-2", at(30, 60))]) == (:moved, "R1-2; R1-3")
}

// One line of each kind, crossing in the middle of a square, with the default cells. Every pair is
// in range, and no two have the same midpoint.
fn crossed_lines(side: Int, sensor_spacing: Int, source_spacing: Int) -> Survey {
  length = metres(side)
  draft = Draft {
    east: length,
    north: length,
    sensors: lines(length, metres(sensor_spacing), 0),
    sources: lines(length, metres(source_spacing), 0),
    range: length,
  }

  design(plan_file.read(draft.json()))
}

test "sensors 6.25 m apart leave no stripe of doubled coverage" {
  expect crossed_lines(300_000, 625, 5000).counts.max() == 1
}

type CloseSpacing = Int where 1 <= it <= 20

test "evenly spaced stations cover the default cells evenly, with no stripes or gaps" (
  sensor_spacing: CloseSpacing,
  source_spacing: CloseSpacing,
) {
  survey = crossed_lines(200, sensor_spacing, source_spacing)
  columns = survey.plan.grid().columns()
  (sensors, sources) =
    (survey.total(:sensor, :kept), planned_points(survey.layout.stations, :source).size)

  // Where the lines cross, a source may be dropped for a sensor, so this goes by the planned
  // counts.
  counts = survey.unobstructed_counts
  first = counts.find_where(count => count > 0) else panic("there are pairs")
  for cell, count in counts {
    is_sampled = 0 <= cell % columns - first % columns < sensors
      and 0 <= cell / columns - first / columns < sources
    expect count == Int(is_sampled)
  }

  expect survey.total(:source, :dropped) > 0 or survey.counts == counts
}
