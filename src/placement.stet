// What became of a station.
import ./geometry { Point, is_within, squared_distance }
import ./layout { Station }
import ./plan { Kind, Plan }

pub type Outcome = kept | moved | dropped

// `spot` is where the station really stands, and is none if it was dropped.
pub data Placement { station: Station, spot: Point? }

pub fn Placement.kind(self) -> Kind { @station.number.kind }

pub fn Placement.outcome(self) -> Outcome {
  spot = @spot else return :dropped
  if spot == @station.planned { :kept } else { :moved }
}

// A station that isn't blocked stays put. Any other is dropped, or makes a legal move.
pub spec fn Placement.obeys(self, plan: Plan) -> Bool {
  planned = @station.planned
  if plan.allows(planned) { return @spot == planned }
  spot = @spot else return true
  plan.allows(spot) and is_within(planned, spot, plan.lines(@kind()).max_move)
}

// Rounds down, so that a move of the greatest length allowed is never shown as longer.
pub fn Placement.distance_moved(self) -> Int? {
  squared_distance(@station.planned, try @spot).isqrt()
}

// Where the stations of one kind stand.
pub fn spots(placements: [Placement], kind: Kind) -> List<Point> {
  claim every point: Point {
    result.count(spot => spot == point) == placements.count(
      placement => placement.station.number.kind == kind and placement.spot == point
    )
  }

  placements.filter_map(placement => if placement.kind() == kind { placement.spot } else { none })
}
