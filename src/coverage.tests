import ./geometry { Rectangle }
import ./grid { CellSize }
import ./layout
import ./samples { Small, SmallPlan, at, open_field }

// Three columns and two rows.
const small_grid = Grid {
  bounds: Rectangle { west: -30, south: 0, east: 30, north: 40 },
  cell_width: CellSize.centimetres(20),
  cell_height: CellSize.centimetres(20),
}

test "a pair at exactly the range counts, and one just beyond it doesn't" {
  expect count_midpoints(small_grid, 50, [at(-30, 0)], [at(0, 40)]) == [0, 0, 0, 1, 0, 0]
  expect count_midpoints(small_grid, 49, [at(-30, 0)], [at(0, 40)]).sum() == 0
  expect count_midpoints(small_grid, 20, [at(0, 20)], [at(0, 40), at(0, 0)]) == [0, 1, 0, 0, 1, 0]
}

test "a midpoint on an edge goes to the north-east, but stays in the survey" {
  expect count_midpoints(small_grid, 99, [at(-11, 19)], [at(-9, 21)]) == [0, 0, 0, 0, 1, 0]
  expect count_midpoints(small_grid, 99, [at(-11, 19)], [at(-10, 20)]) == [1, 0, 0, 0, 0, 0]
  expect count_midpoints(small_grid, 99, [at(30, 40)], [at(30, 40)]) == [0, 0, 0, 0, 0, 1]
}

test "with no sources or no sensors, every count is zero" {
  expect count_midpoints(small_grid, 99, [], [at(0, 0)]) == [0; 6]
  expect count_midpoints(small_grid, 99, [at(0, 0)], []) == [0; 6]
}

// Far from the edges, each offset from a source to a sensor occurs once in a tile of cells as large
// as the line spacings. Here the offsets are the odd multiples of 20 in each direction.
test "a tile in the middle of a large survey samples each offset once" {
  bounds = Rectangle { west: 0, south: 0, east: 2400, north: 2400 }
  var plan = open_field()
  plan.bounds = bounds
  plan.range = 1000
  stations = layout.lay_out(plan)
  sources = layout.planned_points(stations, :source)
  sensors = layout.planned_points(stations, :sensor)
  counts = count_midpoints(plan.grid(), plan.range, sources, sensors)

  var total = 0
  for row in 55..65 { total += counts[row * 120 + 55..row * 120 + 65].sum() }

  var offsets = 0
  for x in -980..1000 by 40 {
    for y in -980..1000 by 40 { offsets += Int(x * x + y * y <= 1000 * 1000) }
  }

  expect total == offsets
}

test "matches a model that asks each cell about each pair" (
  small: SmallPlan,
  source_offsets: List<(Small, Small)>,
  sensor_offsets: List<(Small, Small)>,
) {
  plan = small.plan()
  Rectangle { west, south, east, north } = plan.bounds
  sources = source_offsets.map(((x, y)) => at(min(west + x, east), min(south + y, north)))
  sensors = sensor_offsets.map(((x, y)) => at(min(west + x, east), min(south + y, north)))

  var midpoints = List<(F64, F64)>()
  for a in sources {
    for b in sensors {
      if F64((a.x - b.x).pow(2) + (a.y - b.y).pow(2)).sqrt() > F64(plan.range) { continue }

      // One on the survey's own edge is nudged inside.
      x = min(F64(a.x + b.x) / 2.0, F64(east) - 0.25)
      y = min(F64(a.y + b.y) / 2.0, F64(north) - 0.25)
      midpoints.push((x, y))
    }
  }

  var expected = List<Int>()
  (width, height) = (plan.cell_width.halves, plan.cell_height.halves)
  for bottom in 2 * south..2 * north by height {
    for left in 2 * west..2 * east by width {
      expected.push(
        midpoints.count(
          ((x, y)) => F64(left) <= 2.0 * x < F64(left + width)
            and F64(bottom) <= 2.0 * y < F64(bottom + height)
        )
      )
    }
  }

  expect count_midpoints(plan.grid(), plan.range, sources, sensors) == expected
  expect expected.sum() == midpoints.size
}
