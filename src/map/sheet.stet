// Fits the survey on an A3 sheet at a round scale. Places on the sheet are in millimetres from its
// top left corner.
import /src/geometry { Point, Rectangle }

pub const sheet_width = 420
pub const sheet_height = 297

// The part of the sheet that the survey may fill.
pub const panel_left = 26
pub const panel_top = 34
pub const panel_width = 290
pub const panel_height = 242

// One millimetre on the sheet is `scale` millimetres on the ground.
pub data Sheet { bounds: Rectangle, scale: Int }

pub fn fit(bounds: Rectangle) -> Sheet {
  claim result.bounds == bounds
  claim bounds.width() * 10 <= panel_width * result.scale
  claim bounds.height() * 10 <= panel_height * result.scale

  least =
    max((bounds.width() * 10).ceil_div(panel_width), (bounds.height() * 10).ceil_div(panel_height))
  Sheet { bounds, scale: round_up(least, [100, 125, 150, 200, 250, 300, 400, 500, 750]) }
}

// Returns the least whole number from `least` up that's a power of ten times one of `hundredths`.
fn round_up(least: Int, hundredths: [Int]) -> Int {
  claim result >= least

  var power = 1
  loop {
    for factor in hundredths {
      if factor * power % 100 == 0 and factor * power / 100 >= least { return factor * power / 100 }
    }

    power *= 10
  }
}

// A round length on the ground, in centimetres, that takes at least this much of the sheet.
pub fn Sheet.round_length(self, millimetres: Int) -> Int {
  round_up((millimetres * @scale).ceil_div(10), [100, 200, 500])
}

pub fn Sheet.length(self, centimetres: Int) -> F64 { F64(centimetres) * 10.0 / F64(@scale) }

// The survey is centred in the panel, with north at the top.
pub fn Sheet.x(self, easting: Int) -> F64 {
  F64(panel_left) + (F64(panel_width) + @length(2 * easting - @bounds.west - @bounds.east)) / 2.0
}

pub fn Sheet.y(self, northing: Int) -> F64 {
  F64(panel_top) + (F64(panel_height) - @length(2 * northing - @bounds.south - @bounds.north)) / 2.0
}

pub fn Sheet.place(self, point: Point) -> (F64, F64) { (@x(point.x), @y(point.y)) }

// A point as a path gives it.
pub fn Sheet.pair(self, point: Point) -> Text { "{mm(@x(point.x))} {mm(@y(point.y))}" }

pub fn mm(millimetres: F64) -> Text { millimetres.to_fixed(3).without_trailing_zeros() }
