part of coverage

// Skipping the sensors outside the band changes no count.
proof fn band_has_every_partner(
  grid: Grid,
  range: Length,
  source: Point,
  sensors: [Point],
  axis: Axis,
  sorted: [Point],
) {
  require is_permutation(sorted, sensors)
  require every i, a in sorted {
    every j, b in sorted {
      if i < j { axis.of(a) <= axis.of(b) }
    }
  }

  spec band = band_around(source, range, axis, sorted, sensor => sensor)
  claim band.count(sensor => is_within(source, sensor, range))
    == sensors.count(sensor => is_within(source, sensor, range))
  claim every cell in 0..grid.size() {
    band.count(sensor => is_sample(grid, cell, range, source, sensor))
      == sensors.count(sensor => is_sample(grid, cell, range, source, sensor))
  }

  start = sorted.partition_point(point => axis.of(point) < axis.of(source) - range)
  end = sorted.partition_point(point => axis.of(point) <= axis.of(source) + range)
  prove every i, sensor in sorted {
    if is_within(source, sensor, range) { start <= i < end }
  }

  count_of_slice(sensors, sorted, start, end, sensor => is_within(source, sensor, range))
  prove every cell in 0..grid.size() {
    band.count(sensor => is_sample(grid, cell, range, source, sensor))
      == sensors.count(sensor => is_sample(grid, cell, range, source, sensor))
  } by {
    count_of_slice(
      sensors,
      sorted,
      start,
      end,
      sensor => is_sample(grid, cell, range, source, sensor),
    )
  }
}

proof fn count_of_slice(
  points: [Point],
  sorted: [Point],
  start: Int,
  end: Int,
  passes: fn(Point) -> Bool,
) {
  require is_permutation(sorted, points), 0 <= start <= end <= sorted.size
  require every i, point in sorted {
    if passes(point) { start <= i < end }
  }

  claim sorted[start..end].count(passes) == points.count(passes)

  prove sorted.count(passes) == points.count(passes)

  // Nothing before the slice passes, and nothing after it.
  prove sorted[..start].count(passes) == 0
  prove sorted[end..].count(passes) == 0
}
