// Finds the points in a list that are near a place, without looking through them all.
import ./band { band_around }
import ./geometry { Axis, Point }

// The list may have gaps, which are never found.
pub type PointIndex {
  pub readonly points: List<Point?>,
  eastward: List<Entry>,
  northward: List<Entry>,
}
  claim has_just(@eastward, @points) and is_sorted_along(@eastward, :east)
  claim has_just(@northward, @points) and is_sorted_along(@northward, :north)

// An entry repeats its point, so that a search reads its memory in order.
data Entry { point: Point, position: Size }

spec fn has_just(entries: [Entry], points: [Point?]) -> Bool {
  (every entry in entries {
    entry.position < points.size and points[entry.position] == entry.point
  })
    and every position, point in points {
      if point is not none { entries.any(entry => entry.position == position) }
    }
}

spec fn is_sorted_along(entries: [Entry], axis: Axis) -> Bool {
  every i, a in entries {
    every j, b in entries {
      if i < j { axis.of(a.point) <= axis.of(b.point) }
    }
  }
}

pub fn PointIndex.new(take points: List<Point?>) -> PointIndex {
  claim result.points == old points

  var entries = List<Entry>()
  for position, slot in points {
    if slot is some(point) { entries.push(Entry { point, position }) }
  }

  PointIndex {
    points,
    eastward: entries.sorted_by(entry => entry.point.x),
    northward: entries.sorted_by(entry => entry.point.y),
  }
}

// The positions in `points` of those within `reach` of the centre on both axes, in no set order.
pub fn PointIndex.near(self, centre: Point, reach: Int) -> List<Size> {
  require reach >= 0
  claim every position in result { position < @points.size }
  claim every position, slot in @points {
    if slot is some(point) and is_in_square(point, centre, reach) { result.has(position) }
  }

  // One of the two bands may run along a whole line of stations, so only the shorter is searched.
  column = band_around(centre, reach, :east, @eastward, entry => entry.point)
  row = band_around(centre, reach, :north, @northward, entry => entry.point)
  shorter = if column.size < row.size { column } else { row }
  var found = List<Size>()
  for done, entry in shorter {
    invariant every tried in shorter[..done] {
      if is_in_square(tried.point, centre, reach) { found.has(tried.position) }
    }

    if (entry.point.x - centre.x).abs() <= reach and (entry.point.y - centre.y).abs() <= reach {
      found.push(entry.position)
    }
  }

  found
}

pub spec fn is_in_square(point: Point, centre: Point, reach: Int) -> Bool {
  (point.x - centre.x).abs() <= reach and (point.y - centre.y).abs() <= reach
}
