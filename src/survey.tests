import ./areas
import ./geometry { metres }
import ./plan_file
import ./samples { SmallPlan, at, open_field }

test "with nothing in the way, every station is kept" {
  survey = design(open_field())
  expect survey.placements.all(placement => placement.outcome() == :kept)
  expect survey.counts == survey.unobstructed_counts
}

test "if everything is forbidden, every station is listed as dropped" {
  survey = design(Plan { ..open_field(), forbidden: [areas.circle("All", at(0, 0), 5000)] })
  expect survey.placements.count(placement => placement.outcome() == :dropped) == 120
  expect survey.counts.sum() == 0
}

test "the counts add up to the pairs of standing stations within range" (small: SmallPlan) {
  survey = design(small.plan())
  var pairs = 0
  for source in survey.placements {
    for sensor in survey.placements {
      if source.station.number.kind != :source or sensor.station.number.kind != :sensor { continue }
      (some(a), some(b)) = (source.spot, sensor.spot) else continue
      pairs += Int((a.x - b.x).pow(2) + (a.y - b.y).pow(2) <= small.range.pow(2))
    }
  }

  expect survey.counts.sum() == pairs
}

test "no source stands too close to a sensor, whether either has moved or not" (small: SmallPlan) {
  placements = design(small.plan()).placements
  for a in spots(placements, :source) {
    for b in spots(placements, :sensor) {
      expect (a.x - b.x).pow(2) + (a.y - b.y).pow(2) >= small.min_gap.pow(2)
    }
  }
}

// One line of each kind, crossing in the middle of a square, with the default cells. Every pair is
// in range, and no two have the same midpoint.
fn crossed_lines(side: Int, sensor_spacing: Int, source_spacing: Int) -> Survey {
  length = metres(side)
  design(plan_file.read("""
    \{
      "bounds": \{"west": 0, "south": 0, "east": {length}, "north": {length}},
      "sensors": \{"line_spacing": {length}, "station_spacing": {metres(sensor_spacing)}, "max_move": 0},
      "sources": \{"line_spacing": {length}, "station_spacing": {metres(source_spacing)}, "max_move": 0},
      "range": {length}
    }
    """))
}

test "sensors 6.25 m apart leave no stripe of doubled coverage" {
  expect crossed_lines(300_000, 625, 5000).counts.max() == 1
}

type CloseSpacing = Int where 1 <= it <= 20

test "evenly spaced stations cover the default cells evenly, with no stripes or gaps" (
  sensor_spacing: CloseSpacing,
  source_spacing: CloseSpacing,
) {
  survey = crossed_lines(200, sensor_spacing, source_spacing)
  columns = survey.plan.grid().columns()
  (sensors, sources) =
    (survey.total(:sensor, :kept), planned_points(survey.index.stations, :source).size)

  // Where the lines cross, a source may be dropped for a sensor, so this goes by the planned
  // counts.
  counts = survey.unobstructed_counts
  first = counts.find_where(count => count > 0) else panic("there are pairs")
  for cell, count in counts {
    is_sampled = 0 <= cell % columns - first % columns < sensors
      and 0 <= cell / columns - first / columns < sources
    expect count == Int(is_sampled)
  }

  expect survey.total(:source, :dropped) > 0 or survey.counts == counts
}
