// Counts how often each cell is sampled, which geophysicists call its fold.
part proofs/coverage

import ./band { band_around }
import ./geometry { Axis, Length, Point, is_within }
import ./grid { Grid }

pub spec fn pairs_in_range(range: Length, sources: [Point], sensors: [Point]) -> Int {
  sources.sum(source => sensors.count(sensor => is_within(source, sensor, range)))
}

pub spec fn pairs_in_cell(
  grid: Grid,
  cell: Int,
  range: Length,
  sources: [Point],
  sensors: [Point],
) -> Int {
  sources.sum(source => sensors.count(sensor => is_sample(grid, cell, range, source, sensor)))
}

pub spec fn is_sample(grid: Grid, cell: Int, range: Length, source: Point, sensor: Point) -> Bool {
  is_within(source, sensor, range) and grid.midpoint_cell(source, sensor) == cell
}

// Returns the count of each cell. Every point has to be inside the grid's bounds.
pub fn count_midpoints(grid: Grid, range: Length, sources: [Point], sensors: [Point]) -> List<Int> {
  claim result.size == grid.size()
  claim result.sum() == pairs_in_range(range, sources, sensors)
  claim every cell, count in result { count == pairs_in_cell(grid, cell, range, sources, sensors) }

  // A band across the survey has fewer sensors than one along it.
  axis: Axis = if grid.bounds.width() > grid.bounds.height() { :east } else { :north }
  sorted = sensors.sorted_by(sensor => axis.of(sensor))
  var counts = List.filled(grid.size(), 0)
  for done, source in sources {
    // So far, the counts hold exactly the pairs of the sources that are done.
    invariant counts.sum() == pairs_in_range(range, sources[..done], sensors)
    invariant every cell, count in counts {
      count == pairs_in_cell(grid, cell, range, sources[..done], sensors)
    }

    band = band_around(source, range, axis, sorted, sensor => sensor)
    proof band_has_every_partner(grid, range, source, sensors, axis, sorted)

    // Without this, the proof takes a long search.
    prove every cell in 0..grid.size() {
      pairs_in_cell(grid, cell, range, sources[..done + 1], sensors)
        == pairs_in_cell(grid, cell, range, sources[..done], sensors)
          + band.count(sensor => is_sample(grid, cell, range, source, sensor))
    }

    add_pairs(edit counts, grid, range, source, band)
  }

  counts
}

// Counts the pairs that one station forms with those of the other kind.
pub fn add_pairs(edit counts: [Int], grid: Grid, range: Length, station: Point, partners: [Point]) {
  claim counts.sum()
    == (old counts).sum() + partners.count(partner => is_within(station, partner, range))
  claim every cell, count in counts {
    count
      == (old counts)[cell]
        + partners.count(partner => is_sample(grid, cell, range, station, partner))
  }

  for partner in partners {
    if is_within(station, partner, range) { counts[grid.midpoint_cell(station, partner)] += 1 }
  }
}
