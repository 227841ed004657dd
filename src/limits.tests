import ./geometry { Rectangle, max_centimetres }
import ./grid { CellSize }
import ./plan { Lines }
import ./samples { open_field }

fn lines(line_spacing: Int, station_spacing: Int) -> Lines {
  Lines { line_spacing, station_spacing, max_move: 0, search_step: 1 }
}

fn field(east: Int, north: Int) -> Plan {
  Plan { ..open_field(), bounds: Rectangle { west: 0, south: 0, east, north } }
}

// There's one line of sensors, with one at every centimetre, and a single source.
test "exactly 10,000,000 stations are allowed, of both kinds together, and one more isn't" {
  var plan = Plan { ..field(9_999_998, 10), sensors: lines(20, 1), sources: lines(19_000_000, 20) }
  check(plan)
  plan.bounds.east += 1
  expect check(plan) fails TooLarge { things: "stations", count: 10_000_001, .. }
}

// 100,000,001 is 17 times 5,882,353.
test "exactly 100,000,000 cells are allowed, and one more isn't" {
  var plan = field(10_000, 10_000)
  plan.cell_width = CellSize.centimetres(1)
  plan.cell_height = CellSize.centimetres(1)
  check(plan)
  plan.bounds = field(17, 5_882_353).bounds
  expect check(plan) fails TooLarge { things: "cells", count: 100_000_001, .. }
}

test "the largest plan that can be written is counted exactly" {
  far = max_centimetres
  var plan = Plan {
    ..open_field(),
    bounds: Rectangle { west: -far, south: -far, east: far, north: far },
    cell_width: CellSize.half_of(1),
    cell_height: CellSize.half_of(1),
  }

  plan.sensors = lines(1, 1)
  plan.sources = lines(1, 1)
  expect check(plan) fails TooLarge { things: "stations", count: 8_000_000_008_000_000_002, .. }
}
