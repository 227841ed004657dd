import math { pi }
import ./geometry { max_centimetres }
import ./samples { Corner, SmallArea, Step, at }

test "a circle includes its edge" {
  well = circle("Well", at(10, 10), 5)
  expect well.covers(at(10, 10)) and well.covers(at(13, 14)) and well.covers(at(5, 10))
  expect not well.covers(at(14, 14)) and not well.covers(at(4, 10))
}

test "a corridor has round ends, and doesn't cover the ground inside a bend" {
  road = corridor("Road", [at(0, 0), at(100, 0), at(100, 100)], 5)
  expect road.covers(at(50, 5)) and road.covers(at(-3, -4)) and road.covers(at(105, 50))
  expect not road.covers(at(50, 6)) and not road.covers(at(-4, -4))
  expect not road.covers(at(70, 30)) and not road.covers(at(50, 50))
}

test "a polygon covers its inside and its edges, and not its notch" {
  corners = [at(0, 0), at(20, 0), at(20, 20), at(10, 10), at(0, 20)]
  lake = polygon("Lake", each(copy corners[..], corners.reversed()), 0)
  expect lake.covers(at(5, 10)) and lake.covers(at(10, 10)) and lake.covers(at(0, 7))
  expect not lake.covers(at(10, 11)) and not lake.covers(at(10, 20)) and not lake.covers(at(-1, 10))
}

test "ground that an outline circles twice is forbidden" {
  star = polygon("Star", [at(0, 100), at(59, -81), at(-95, 31), at(95, 31), at(-59, -81)], 0)
  expect star.covers(at(0, 0))
}

// The outline goes in along a slit, around the island the other way, and back out.
test "ground that an outline circles once each way is a hole" {
  shore = [at(0, 0), at(90, 0), at(90, 90), at(0, 90), at(0, 0)]
  island = [at(30, 30), at(30, 60), at(60, 60), at(60, 30), at(30, 30)]
  lake = polygon("Lake", shore[..] + island[..], 0)
  expect lake.covers(at(10, 45)) and lake.covers(at(30, 45)) and not lake.covers(at(45, 45))
}

test "the largest areas are exact to the centimetre" {
  far = max_centimetres
  half = polygon("Half", [at(-far, -far), at(far, far), at(far, -far)], 0)
  expect half.covers(at(7, 7)) and not half.covers(at(7, 8)) and not half.covers(at(-far, far))
  diagonal = corridor("Diagonal", [at(-far, -far), at(far, far)], far)
  expect diagonal.covers(at(0, far)) and not diagonal.covers(at(-far, far))
  expect diagonal.covers(at(-707_106_781, 707_106_781))
  expect not diagonal.covers(at(-707_106_782, 707_106_781))
}

// Works in floats, by the nearest point of each edge and the sum of the angles that edges span.
fn model_covers(area: SmallArea, x: Int, y: Int) -> Bool {
  var points = area.outline.map(((px, py)) => (F64(px - x), F64(py - y)))
  points.push(if area.is_closed { points[0] } else { points[points.size - 1] })
  var angle = 0.0
  for i in 1..points.size {
    (x1, y1) = points[i - 1]
    (x2, y2) = points[i]
    (dx, dy) = (x2 - x1, y2 - y1)
    length = dx * dx + dy * dy
    t = if length == 0.0 { 0.0 } else { (-(x1 * dx + y1 * dy) / length).clamp(0.0, 1.0) }
    if (x1 + t * dx).hypot(y1 + t * dy) <= F64(area.margin) + 1e-9 { return true }
    angle += (x1 * y2 - y1 * x2).atan2(x1 * x2 + y1 * y2)
  }

  area.is_closed and angle.abs() > pi
}

test "matches a model at every point in and around an area" (small: SmallArea, corner: Corner) {
  offset = corner.offset.clamp(-max_centimetres + 16, max_centimetres - 77)
  shape = small.area(offset)
  for x in -16..=76 {
    for y in -16..=76 {
      expect shape.covers(at(offset + x, offset + y)) == model_covers(small, x, y)
    }
  }
}

// The same ground, with each edge cut into pieces, so that long runs of them are passed over.
test "cutting its edges into pieces changes nothing that an area covers" (
  small: SmallArea,
  pieces: Step,
) {
  var cut: List<Point> = [at(small.outline[0].0 * pieces, small.outline[0].1 * pieces)]
  for i in 1..small.outline.size {
    ((x, y), (next_x, next_y)) = (small.outline[i - 1], small.outline[i])
    for piece in 1..=pieces {
      cut.push(at(x * pieces + (next_x - x) * piece, y * pieces + (next_y - y) * piece))
    }
  }

  shape = area("Cut", cut, small.is_closed, small.margin * pieces)
  for x in -16..=76 by 2 {
    for y in -16..=76 by 2 {
      expect shape.covers(at(x * pieces, y * pieces)) == model_covers(small, x, y)
    }
  }
}
