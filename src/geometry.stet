// Places and distances on the ground. All of them are whole centimetres, so every comparison is
// exact, and the coordinates that the crew gets are the very ones that were checked.

part proofs/geometry

// 10,000 km covers every UTM coordinate, and keeps a squared distance within an Int.
pub const max_centimetres = 1_000_000_000

pub type Coordinate = Int where -max_centimetres <= it <= max_centimetres
pub type Length = Int where 0 <= it <= max_centimetres
pub type TwoLengths = Int where 0 <= it <= 2 * max_centimetres
pub type Spacing = Int where 1 <= it <= max_centimetres

// x grows to the east, and y to the north.
pub data Point { x: Coordinate, y: Coordinate }

pub type Axis = east | north

pub fn Axis.of(self, point: Point) -> Coordinate {
  if self == :east { point.x } else { point.y }
}

pub fn Axis.other(self) -> Axis {
  if self == :east { :north } else { :east }
}

// The point with one coordinate on this axis, and one on the other.
pub fn Axis.point(self, along: Coordinate, across: Coordinate) -> Point {
  if self == :east { Point { x: along, y: across } } else { Point { x: across, y: along } }
}

pub fn squared_distance(a: Point, b: Point) -> Int {
  claim result == Int(a.x - b.x).power(2) + Int(a.y - b.y).power(2)

  (a.x - b.x) * (a.x - b.x) + (a.y - b.y) * (a.y - b.y)
}

pub fn is_within(a: Point, b: Point, distance: Length) -> Bool {
  claim result == (Int(a.x - b.x).power(2) + Int(a.y - b.y).power(2) <= distance * distance)

  squared_distance(a, b) <= distance * distance
}

// Positive if the point is to the left of the line from `from` to `to`, and negative to its right.
// Its size is the point's distance from that line, times the distance from `from` to `to`.
pub fn side_of(point: Point, from: Point, to: Point) -> Int {
  (to.x - from.x) * (point.y - from.y) - (to.y - from.y) * (point.x - from.x)
}

// Whether the spot that's `share` / `whole` of the way along the segment is within `distance` of
// the point. Everything is multiplied by `whole`, to keep it exact.
pub spec fn is_near_spot(
  point: Point,
  from: Point,
  to: Point,
  distance: Int,
  share: Int,
  whole: Int,
) -> Bool {
  east = whole * (point.x - from.x) - share * (to.x - from.x)
  north = whole * (point.y - from.y) - share * (to.y - from.y)
  0 <= share <= whole
    and whole > 0
    and east * east + north * north <= whole * whole * distance * distance
}

// Whether some part of the segment is no farther than `distance` from the point.
pub fn is_near_segment(point: Point, from: Point, to: Point, distance: Length) -> Bool {
  along = (to.x - from.x) * (point.x - from.x) + (to.y - from.y) * (point.y - from.y)
  squared_length = squared_distance(from, to)
  if along <= 0 { return is_within(point, from, distance) }
  if along >= squared_length { return is_within(point, to, distance) }

  side = i128(side_of(point, from, to))
  side * side <= i128(distance * distance) * squared_length
}

// Whether the spot that's `first` / `whole` of the way from `a` to `b` is also `second` / `whole`
// of the way from `c` to `d`. It's an end of neither, and they don't run along each other.
pub spec fn cross_at(
  a: Point,
  b: Point,
  c: Point,
  d: Point,
  first: Int,
  second: Int,
  whole: Int,
) -> Bool {
  0 < first < whole
    and 0 < second < whole
    and whole * a.x + first * (b.x - a.x) == whole * c.x + second * (d.x - c.x)
    and whole * a.y + first * (b.y - a.y) == whole * c.y + second * (d.y - c.y)
    and (b.x - a.x) * (d.y - c.y) != (b.y - a.y) * (d.x - c.x)
}

// Whether the two pass through each other, at a point that's an end of neither.
pub fn segments_cross(a: Point, b: Point, c: Point, d: Point) -> Bool {
  are_across(a, b, c, d) and are_across(c, d, a, b)
}

// Whether `a` and `b` are on opposite sides of the line through `from` and `to`, and neither is on
// it.
fn are_across(a: Point, b: Point, from: Point, to: Point) -> Bool {
  (first, second) = (side_of(a, from, to), side_of(b, from, to))
  first < 0 < second or second < 0 < first
}

// Includes its edges.
pub data Rectangle { west: Coordinate, south: Coordinate, east: Coordinate, north: Coordinate }
  where west <= east and south <= north

pub fn Rectangle.width(self) -> Int { @east - @west }
pub fn Rectangle.height(self) -> Int { @north - @south }

// Its least and greatest coordinates on an axis.
pub fn Rectangle.span(self, axis: Axis) -> (Coordinate, Coordinate) {
  if axis == :east { (@west, @east) } else { (@south, @north) }
}

pub fn Rectangle.has(self, point: Point) -> Bool {
  @west <= point.x <= @east and @south <= point.y <= @north
}

pub fn Rectangle.at(point: Point) -> Rectangle {
  Rectangle { west: point.x, south: point.y, east: point.x, north: point.y }
}

pub fn Rectangle.stretched_to(self, point: Point) -> Rectangle { @joined_to(Rectangle.at(point)) }

pub fn Rectangle.joined_to(self, other: Rectangle) -> Rectangle {
  Rectangle {
    west: min(@west, other.west),
    south: min(@south, other.south),
    east: max(@east, other.east),
    north: max(@north, other.north),
  }
}

// It stops at the ends of the coordinates' range, since no point lies beyond them.
pub fn Rectangle.grown_by(self, margin: Length) -> Rectangle {
  Rectangle {
    west: max(@west - margin, -max_centimetres),
    south: max(@south - margin, -max_centimetres),
    east: min(@east + margin, max_centimetres),
    north: min(@north + margin, max_centimetres),
  }
}

pub spec fn Rectangle.holds(self, other: Rectangle) -> Bool {
  @west <= other.west and other.east <= @east and @south <= other.south and other.north <= @north
}

// Whether the two would touch if one grew by `distance` on every side.
pub fn Rectangle.is_near(self, other: Rectangle, distance: TwoLengths) -> Bool {
  @west - distance <= other.east
    and other.west <= @east + distance
    and @south - distance <= other.north
    and other.south <= @north + distance
}

pub fn Rectangle.corners(self) -> [Point; 4] {
  [
    Point { x: @west, y: @south },
    Point { x: @east, y: @south },
    Point { x: @east, y: @north },
    Point { x: @west, y: @north },
  ]
}

pub fn Rectangle.nearest_to(self, point: Point) -> Point {
  Point { x: point.x.clamp(@west, @east), y: point.y.clamp(@south, @north) }
}

// A segment misses only if its box does, or if every corner is on the same side of it.
pub fn Rectangle.meets_segment(self, from: Point, to: Point) -> Bool {
  @is_near(Rectangle.at(from).stretched_to(to), 0)
    and @corners().any(corner => side_of(corner, from, to) >= 0)
    and @corners().any(corner => side_of(corner, from, to) <= 0)
}

pub type Metres = Decimal(2)

pub fn metres(centimetres: Int) -> Metres { Metres.units(centimetres) }

// A length as people write it, such as "1,012.5 m".
pub fn metres_text(centimetres: Int) -> Text {
  "{metres(centimetres).text().without_trailing_zeros().with_commas()} m"
}
