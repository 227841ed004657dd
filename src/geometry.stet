// Places and distances on the ground. All of them are whole centimetres, so every comparison is
// exact, and the coordinates that the crew gets are the very ones that were checked.

// 10,000 km covers every UTM coordinate, and keeps a squared distance within an Int.
pub const max_centimetres = 1_000_000_000

pub type Coordinate = Int where -max_centimetres <= it <= max_centimetres
pub type Length = Int where 0 <= it <= max_centimetres
pub type Spacing = Int where 1 <= it <= max_centimetres

// x grows to the east, and y to the north.
pub data Point { x: Coordinate, y: Coordinate }

pub fn squared_distance(a: Point, b: Point) -> Int {
  (a.x - b.x) * (a.x - b.x) + (a.y - b.y) * (a.y - b.y)
}

pub fn is_within(a: Point, b: Point, distance: Length) -> Bool {
  claim result == (Int(a.x - b.x).power(2) + Int(a.y - b.y).power(2) <= distance * distance)

  squared_distance(a, b) <= distance * distance
}

// Includes its edges.
pub data Rectangle { west: Coordinate, south: Coordinate, east: Coordinate, north: Coordinate }
  where west <= east and south <= north

pub fn Rectangle.width(self) -> Int { @east - @west }
pub fn Rectangle.height(self) -> Int { @north - @south }

pub fn Rectangle.has(self, point: Point) -> Bool {
  @west <= point.x <= @east and @south <= point.y <= @north
}

pub type Metres = Decimal(2)

pub fn metres(centimetres: Int) -> Metres { Metres.units(centimetres) }
