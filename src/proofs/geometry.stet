part of geometry

// `is_near_segment` misses no spot on the segment.
pub proof fn near_spot_is_found(
  point: Point,
  from: Point,
  to: Point,
  distance: Length,
  share: Int,
  whole: Int,
) {
  require is_near_spot(point, from, to, distance, share, whole)
  claim is_near_segment(point, from, to, distance)

  (px, py) = (point.x - from.x, point.y - from.y)
  (dx, dy) = (to.x - from.x, to.y - from.y)
  along = dx * px + dy * py
  if along <= 0 {
    start_is_nearest(px, py, dx, dy, distance, share, whole)
  } else if along >= dx * dx + dy * dy {
    start_is_nearest(px - dx, py - dy, -dx, -dy, distance, whole - share, whole)
  } else {
    line_is_no_farther(px, py, dx, dy, distance, share, whole)
  }
}

// In these two, the segment runs from the origin to (dx, dy), and the point is (px, py).
proof fn start_is_nearest(
  px: Int,
  py: Int,
  dx: Int,
  dy: Int,
  distance: Int,
  share: Int,
  whole: Int,
) {
  spec east = whole * px - share * dx
  spec north = whole * py - share * dy

  require share >= 0, whole > 0, dx * px + dy * py <= 0
  require east * east + north * north <= whole * whole * distance * distance

  claim px * px + py * py <= distance * distance

  // Going along the segment only adds terms that aren't negative.
  prove east * east + north * north
    == whole * whole * (px * px + py * py)
      - 2 * (whole * share) * (dx * px + dy * py)
      + (share * dx) * (share * dx)
      + (share * dy) * (share * dy)
}

proof fn line_is_no_farther(
  px: Int,
  py: Int,
  dx: Int,
  dy: Int,
  distance: Int,
  share: Int,
  whole: Int,
) {
  spec east = whole * px - share * dx
  spec north = whole * py - share * dy
  spec side = dx * py - dy * px

  require whole > 0, east * east + north * north <= whole * whole * distance * distance

  claim side * side <= distance * distance * (dx * dx + dy * dy)

  length = dx * dx + dy * dy
  dot = dx * east + dy * north
  prove (east * east + north * north) * length == whole * whole * (side * side) + dot * dot
  cancel(whole * whole, side * side, distance * distance * length, dot)
}

// The share and the whole for the spot on the segment that's nearest to the point.
pub spec fn nearest_spot(point: Point, from: Point, to: Point) -> (Int, Int) {
  along = (to.x - from.x) * (point.x - from.x) + (to.y - from.y) * (point.y - from.y)
  squared_length = squared_distance(from, to)
  if along <= 0 {
    (0, 1)
  } else if along >= squared_length {
    (1, 1)
  } else {
    (along, squared_length)
  }
}

// `is_near_segment` finds no spot that isn't there.
pub proof fn found_spot_is_near(point: Point, from: Point, to: Point, distance: Length) {
  spec nearest = nearest_spot(point, from, to)

  require is_near_segment(point, from, to, distance)

  claim is_near_spot(point, from, to, distance, nearest.0, nearest.1)

  (px, py) = (point.x - from.x, point.y - from.y)
  (dx, dy) = (to.x - from.x, to.y - from.y)
  (share, whole) = (dx * px + dy * py, dx * dx + dy * dy)
  if 0 < share < whole { foot_is_near(px, py, dx, dy, distance, nearest.0, nearest.1) }
}

// The spot that's square across from the point is as near as the line is.
proof fn foot_is_near(px: Int, py: Int, dx: Int, dy: Int, distance: Int, share: Int, whole: Int) {
  spec east = whole * px - share * dx
  spec north = whole * py - share * dy
  spec side = dx * py - dy * px

  require share == dx * px + dy * py, whole == dx * dx + dy * dy
  require side * side <= distance * distance * whole

  claim east * east + north * north <= whole * whole * distance * distance

  prove east * east + north * north == whole * (side * side)
}

// A spot on a segment is inside any rectangle that holds both of its ends.
pub proof fn near_spot_is_near_box(
  point: Point,
  from: Point,
  to: Point,
  distance: Length,
  share: Int,
  whole: Int,
  box: Rectangle,
) {
  require is_near_spot(point, from, to, distance, share, whole), box.has(from), box.has(to)
  claim box.is_near(Rectangle.at(point), distance)

  east = whole * (point.x - from.x) - share * (to.x - from.x)
  north = whole * (point.y - from.y) - share * (to.y - from.y)
  near_on_axis(point.x, from.x, to.x, box.west, box.east, distance, share, whole, north)
  near_on_axis(point.y, from.y, to.y, box.south, box.north, distance, share, whole, east)
}

proof fn near_on_axis(
  at: Int,
  from: Int,
  to: Int,
  low: Int,
  high: Int,
  distance: Int,
  share: Int,
  whole: Int,
  across: Int,
) {
  spec gap = whole * (at - from) - share * (to - from)

  require 0 <= share <= whole, whole > 0, distance >= 0, low <= from <= high, low <= to <= high
  require gap * gap + across * across <= whole * whole * distance * distance

  claim low - distance <= at <= high + distance

  root_keeps_order(gap, whole * distance)
  prove whole * low <= (whole - share) * from + share * to <= whole * high
}

// The triangle inequality.
pub proof fn reaches_add_up(a: Point, b: Point, c: Point, first: Length, second: Length) {
  claim if squared_distance(a, b) <= first * first and squared_distance(b, c) <= second * second {
    squared_distance(a, c) <= (first + second) * (first + second)
  }

  if squared_distance(a, b) <= first * first and squared_distance(b, c) <= second * second {
    dot_is_bounded(a.x - b.x, a.y - b.y, b.x - c.x, b.y - c.y, first, second)
  }
}

proof fn dot_is_bounded(ux: Int, uy: Int, vx: Int, vy: Int, first: Int, second: Int) {
  require first >= 0, ux * ux + uy * uy <= first * first
  require second >= 0, vx * vx + vy * vy <= second * second
  claim ux * vx + uy * vy <= first * second

  // By Lagrange's identity, the dot product's square is at most the product of the squared lengths.
  (dot, side) = (ux * vx + uy * vy, ux * vy - uy * vx)
  prove dot * dot + side * side == (ux * ux + uy * uy) * (vx * vx + vy * vy)

  // Without this, the proof takes a long search.
  product_keeps_order(ux * ux + uy * uy, first * first, vx * vx + vy * vy, second * second)
  root_keeps_order(dot, first * second)
}

proof fn product_keeps_order(a: Int, a_limit: Int, b: Int, b_limit: Int) {
  require 0 <= a <= a_limit, 0 <= b <= b_limit
  claim a * b <= a_limit * b_limit
}

proof fn cancel(factor: Int, a: Int, b: Int, extra: Int) {
  require factor > 0, factor * a + extra * extra <= factor * b
  claim a <= b
}

proof fn root_keeps_order(a: Int, limit: Int) {
  require limit >= 0, a * a <= limit * limit
  claim -limit <= a <= limit
}

// A circle fits in the square around it.
pub proof fn near_on_both_axes(a: Point, b: Point, distance: Length) {
  claim if is_within(a, b, distance) {
    (b.x - a.x).abs() <= distance and (b.y - a.y).abs() <= distance
  }
}

// Whatever has moved to within `reach` of the centre began in a square that's one move wider.
pub proof fn began_nearby(
  centre: Point,
  start: Point,
  end: Point,
  reach: TwoLengths,
  move: Length,
) {
  require squared_distance(centre, end) <= reach * reach, is_within(start, end, move)
  claim (start.x - centre.x).abs() <= reach + move and (start.y - centre.y).abs() <= reach + move

  near_on_both_axes(start, end, move)
  root_keeps_order(centre.x - end.x, reach)
  root_keeps_order(centre.y - end.y, reach)
}

// `segments_cross` misses no crossing.
pub proof fn crossing_is_found(
  a: Point,
  b: Point,
  c: Point,
  d: Point,
  first: Int,
  second: Int,
  whole: Int,
) {
  require cross_at(a, b, c, d, first, second, whole)
  claim segments_cross(a, b, c, d)

  ends_are_across(a, b, c, d, first, second, whole)
  ends_are_across(c, d, a, b, second, first, whole)
}

proof fn ends_are_across(
  a: Point,
  b: Point,
  c: Point,
  d: Point,
  first: Int,
  second: Int,
  whole: Int,
) {
  require cross_at(a, b, c, d, first, second, whole)
  claim are_across(a, b, c, d)

  turn = (b.x - a.x) * (d.y - c.y) - (b.y - a.y) * (d.x - c.x)
  prove whole * side_of(a, c, d) == first * turn
}

// The two shares and the whole for the spot where the segments cross, if they do.
pub spec fn crossing_spot(a: Point, b: Point, c: Point, d: Point) -> (Int, Int, Int) {
  (first, second) = (side_of(a, c, d), -side_of(c, a, b))
  whole = (b.x - a.x) * (d.y - c.y) - (b.y - a.y) * (d.x - c.x)
  if whole > 0 { (first, second, whole) } else { (-first, -second, -whole) }
}

// `segments_cross` finds no crossing that isn't there.
pub proof fn found_crossing_is_real(a: Point, b: Point, c: Point, d: Point) {
  spec spot = crossing_spot(a, b, c, d)

  require segments_cross(a, b, c, d)

  claim cross_at(a, b, c, d, spot.0, spot.1, spot.2)
}

// A crossing is inside any rectangle that holds either segment, so two such rectangles touch.
pub proof fn crossing_joins_boxes(
  a: Point,
  b: Point,
  c: Point,
  d: Point,
  box: Rectangle,
  other: Rectangle,
) {
  require segments_cross(a, b, c, d), box.has(a), box.has(b), other.has(c), other.has(d)
  claim box.is_near(other, 0)

  found_crossing_is_real(a, b, c, d)
  (first, second, whole) = crossing_spot(a, b, c, d)

  // On each axis, the crossing is within both rectangles.
  spot_is_between(a.x, b.x, box.west, box.east, first, whole)
  spot_is_between(a.y, b.y, box.south, box.north, first, whole)
  spot_is_between(c.x, d.x, other.west, other.east, second, whole)
  spot_is_between(c.y, d.y, other.south, other.north, second, whole)
}

proof fn spot_is_between(from: Int, to: Int, low: Int, high: Int, share: Int, whole: Int) {
  require 0 <= share <= whole, low <= from <= high, low <= to <= high
  claim whole * low <= whole * from + share * (to - from) <= whole * high
}
