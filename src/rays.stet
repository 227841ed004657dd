// Straight walks in any direction, by which claims say what's inside a polygon. None of this is
// built, and it shares no arithmetic with the code that it judges.
import ./geometry { Point }

// It goes on forever, by `east` and `north` at each stride.
pub data Ray { start: Point, east: Int, north: Int }

// How far a point is to the left of the ray's line, and ahead of its start, times one stride.
pub spec fn Ray.left_of(self, point: Point) -> Int {
  @east * (point.y - @start.y) - @north * (point.x - @start.x)
}

pub spec fn Ray.ahead(self, point: Point) -> Int {
  @east * (point.x - @start.x) + @north * (point.y - @start.y)
}

// This is 1 for an edge that crosses the ray from right to left, and -1 from left to right.
pub spec fn Ray.crossing(self, from: Point, to: Point) -> Int {
  if @passes_between(from, to) { 1 } else if @passes_between(to, from) { -1 } else { 0 }
}

// The edge meets the line at an average of its ends, in which each is weighted by how far the other
// is from the line. That place has to be ahead of the start.
spec fn Ray.passes_between(self, right: Point, left: Point) -> Bool {
  @left_of(right) < 0 < @left_of(left)
    and @left_of(left) * @ahead(right) - @left_of(right) * @ahead(left) > 0
}
