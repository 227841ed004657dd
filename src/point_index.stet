// Finds the points in a list that are near a place, without looking through them all.
import ./geometry { Point }

// The list may have gaps, which are never found.
pub type PointIndex { pub readonly points: List<Point?>, northward: List<Entry> }
  claim every entry in @northward {
    entry.position < @points.size and @points[entry.position] == entry.point
  }
  claim every position, point in @points {
    if point is not none { @northward.any(entry => entry.position == position) }
  }
  claim every i, a in @northward {
    every j, b in @northward {
      if i < j { a.point.y <= b.point.y }
    }
  }

// An entry repeats its point, so that a search reads its memory in order.
data Entry { point: Point, position: Size }

pub fn PointIndex.new(take points: List<Point?>) -> PointIndex {
  claim result.points == old points

  var northward = List<Entry>()
  for position, slot in points {
    if slot is some(point) { northward.push(Entry { point, position }) }
  }

  northward.sort_by(entry => entry.point.y)
  PointIndex { points, northward }
}

// The positions in `points` of those within `reach` of the centre on both axes. They come from
// south to north, and otherwise in their own order.
pub fn PointIndex.near(self, centre: Point, reach: Int) -> List<Size> {
  require reach >= 0
  claim every position in result { position < @points.size }
  claim every position, slot in @points {
    if slot is some(point) and is_in_square(point, centre, reach) { result.has(position) }
  }

  start = @northward.partition_point(entry => entry.point.y < centre.y - reach)
  end = @northward.partition_point(entry => entry.point.y <= centre.y + reach)
  band = @northward[start..end]
  prove if start > 0 { @northward[start - 1].point.y < centre.y - reach }
  prove if end < @northward.size { @northward[end].point.y > centre.y + reach }
  prove every i, entry in @northward {
    if (entry.point.y - centre.y).abs() <= reach { start <= i < end and band[i - start] == entry }
  }

  var found = List<Size>()
  for done, entry in band {
    invariant every tried in band[..done] {
      if (tried.point.x - centre.x).abs() <= reach { found.has(tried.position) }
    }

    if (entry.point.x - centre.x).abs() <= reach { found.push(entry.position) }
  }

  prove every entry in @northward {
    if is_in_square(entry.point, centre, reach) { found.has(entry.position) }
  }

  found
}

pub spec fn is_in_square(point: Point, centre: Point, reach: Int) -> Bool {
  (point.x - centre.x).abs() <= reach and (point.y - centre.y).abs() <= reach
}
