// Narrows a sorted list of places down to a band across the ground.
import ./geometry { Axis, Point }

// The items that are within `reach` of the centre on one axis.
pub fn band_around<T: Equal>(
  centre: Point,
  reach: Int,
  axis: Axis,
  sorted: [T],
  place: fn(T) -> Point,
) -> [T] {
  require reach >= 0
  proved require every i, a in sorted {
    every j, b in sorted {
      if i < j { axis.of(place(a)) <= axis.of(place(b)) }
    }
  }

  claim every item in result { sorted.has(item) }
  claim every item in sorted {
    if (axis.of(place(item)) - axis.of(centre)).abs() <= reach { result.has(item) }
  }

  (low, high) = (axis.of(centre) - reach, axis.of(centre) + reach)
  start = sorted.partition_point(item => axis.of(place(item)) < low)
  end = sorted.partition_point(item => axis.of(place(item)) <= high)
  sorted[start..end]
}
