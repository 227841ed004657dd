// What became of a station.
import ./geometry { Point, squared_distance }
import ./layout { Station }
import ./plan { Kind }

// `spot` is where the station really stands, and is none if it was dropped.
pub data Placement { station: Station, spot: Point? }

pub fn Placement.kind(self) -> Kind { @station.number.kind }

// Whether a station is standing less than `gap` from the point.
pub spec fn Placement.crowds(self, point: Point, gap: Int) -> Bool {
  @spot is some(spot) and squared_distance(point, spot) < gap * gap
}

// Rounds down, so that a move of the greatest length allowed is never shown as longer.
pub fn Placement.distance_moved(self) -> Int? {
  squared_distance(@station.planned, try @spot).isqrt()
}

// Where the stations of one kind stand.
pub fn spots(placements: [Placement], kind: Kind) -> List<Point> {
  claim every point: Point {
    result.count(spot => spot == point) == placements.count(
      placement => placement.station.number.kind == kind and placement.spot == point
    )
  }

  placements.filter_map(placement => if placement.kind() == kind { placement.spot } else { none })
}
