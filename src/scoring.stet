// Scores the spots that a station could move to by the thin coverage that each fills, and picks
// one.
import ./geometry { Point, is_within, squared_distance }
import ./plan { Plan }

// A longer move has to earn its length, so the nearest spot wins among those that fill at least
// this share of what the best one would.
const good_enough_percent = 95

// A cell's missing coverage is measured in this many parts.
const parts = 1024

// How much thin coverage a station would fill from this spot.
pub fn gain(plan: Plan, spot: Point, partners: [Point], counts: [Int], wanted: [Int]) -> Int {
  grid = plan.grid()
  var total = 0
  for partner in partners {
    if not is_within(spot, partner, plan.range) { continue }
    cell = grid.midpoint_cell(spot, partner)
    total += need(counts[cell], wanted[cell])
  }

  total
}

// What one more pair is worth to a cell: the square of the share of its coverage that's missing.
// The square makes one hole matter more than several cells that are slightly short.
fn need(count: Int, wanted: Int) -> Int {
  if count >= wanted { return 0 }
  missing = (parts * (wanted - count)).ceil_div(wanted)
  missing * missing
}

// Returns the nearest candidate whose gain is good enough. Ties go to more gain, then south, then
// west.
pub fn choose(planned: Point, candidates: [Point], gains: [Int]) -> Point {
  require gains.size == candidates.size, not candidates.is_empty()
  claim candidates.has(result)

  best = gains.max() else panic("there's a candidate")
  var chosen = gains.find(best) else panic("the best gain is one of the gains")
  for i, spot in candidates {
    if gains[i] * 100 < best * good_enough_percent { continue }
    if rank(planned, spot, gains[i]) < rank(planned, candidates[chosen], gains[chosen]) {
      chosen = i
    }
  }

  candidates[chosen]
}

fn rank(planned: Point, spot: Point, spot_gain: Int) -> (Int, Int, Int, Int) {
  (squared_distance(planned, spot), -spot_gain, spot.y, spot.x)
}
