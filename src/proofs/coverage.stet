part of coverage

// Skipping the sensors outside the band changes no count.
proof fn band_has_every_partner(
  grid: Grid,
  range: Length,
  source: Point,
  sensors: [Point],
  northward: [Point],
) {
  require is_permutation(northward, sensors)
  require every i, a in northward {
    every j, b in northward {
      if i < j { a.y <= b.y }
    }
  }

  spec band = band_around(source, range, northward)
  claim band.count(sensor => is_within(source, sensor, range))
    == sensors.count(sensor => is_within(source, sensor, range))
  claim every cell in 0..grid.size() {
    band.count(sensor => is_sample(grid, cell, range, source, sensor))
      == sensors.count(sensor => is_sample(grid, cell, range, source, sensor))
  }

  start = northward.partition_point(point => point.y < source.y - range)
  end = northward.partition_point(point => point.y <= source.y + range)
  prove every i, sensor in northward {
    if is_within(source, sensor, range) { start <= i < end }
  }

  count_of_slice(sensors, northward, start, end, sensor => is_within(source, sensor, range))
  prove every cell in 0..grid.size() {
    band.count(sensor => is_sample(grid, cell, range, source, sensor))
      == sensors.count(sensor => is_sample(grid, cell, range, source, sensor))
  } by {
    count_of_slice(
      sensors,
      northward,
      start,
      end,
      sensor => is_sample(grid, cell, range, source, sensor),
    )
  }
}

proof fn count_of_slice(
  points: [Point],
  sorted: [Point],
  start: Int,
  end: Int,
  passes: fn(Point) -> Bool,
) {
  require is_permutation(sorted, points), 0 <= start <= end <= sorted.size
  require every i, point in sorted {
    if passes(point) { start <= i < end }
  }

  claim sorted[start..end].count(passes) == points.count(passes)

  prove sorted.count(passes) == points.count(passes)

  // Nothing before the slice passes, and nothing after it.
  prove sorted[..start].count(passes) == 0
  prove sorted[end..].count(passes) == 0
}
