import ./areas
import ./samples { SmallPlan, at, open_field }

test "with nothing in the way, every station is kept" {
  survey = design(open_field())
  expect survey.placements.all(placement => placement.outcome() == :kept)
  expect survey.counts == survey.unobstructed_counts
}

test "if everything is forbidden, every station is listed as dropped" {
  survey = design(Plan { ..open_field(), forbidden: [areas.circle("All", at(0, 0), 5000)] })
  expect survey.placements.count(placement => placement.outcome() == :dropped) == 120
  expect survey.counts.sum() == 0
}

test "the counts add up to the pairs of standing stations within range" (small: SmallPlan) {
  survey = design(small.plan())
  var pairs = 0
  for source in survey.placements {
    for sensor in survey.placements {
      if source.station.number.kind != :source or sensor.station.number.kind != :sensor { continue }
      (some(a), some(b)) = (source.spot, sensor.spot) else continue
      pairs += Int((a.x - b.x).pow(2) + (a.y - b.y).pow(2) <= small.range.pow(2))
    }
  }

  expect survey.counts.sum() == pairs
}
