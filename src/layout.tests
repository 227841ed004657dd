import ./geometry { Rectangle }
import ./samples { SmallPlan, at, open_field, position_of }

fn place_of(stations: [Station], id: Str) -> Point { stations[position_of(stations, id)].planned }

test "sensor lines run east and source lines north, each between the other's stations" {
  stations = lay_out(open_field())
  expect stations.size == 3 * 20 + 4 * 15
  expect place_of(stations, "R1-1") == at(20, 80)
  expect place_of(stations, "R1-2") == at(60, 80)
  expect place_of(stations, "R3-20") == at(780, 480)
  expect place_of(stations, "S1-1") == at(80, 20)
  expect place_of(stations, "S1-2") == at(80, 60)
  expect place_of(stations, "S4-15") == at(680, 580)
}

test "a survey with no room for a line is refused" {
  bounds = Rectangle { west: 0, south: 0, east: 79, north: 600 }
  expect lay_out(Plan { ..open_field(), bounds }) fails NoRoom { kind: :source }
}

test "no two stations share a number" (small: SmallPlan) {
  stations = lay_out(small.plan())
  expect Set.of(stations.map(station => station.number.text())).size == stations.size
}

test "the lines are evenly spaced, and fill the survey" (small: SmallPlan) {
  plan = small.plan()
  stations = lay_out(plan)
  for kind in Kind.all {
    own = stations.filter(station => station.number.kind == kind)
    lines = plan.lines(kind)
    (dx, dy) = if kind == :sensor {
      (lines.station_spacing, lines.line_spacing)
    } else {
      (lines.line_spacing, lines.station_spacing)
    }

    first = own[0].planned
    expect first.x - dx < plan.bounds.west and first.y - dy < plan.bounds.south
    columns = (plan.bounds.east - first.x) / dx + 1
    rows = (plan.bounds.north - first.y) / dy + 1
    expect own.size == columns * rows
    for station in own {
      Number { line, station: along, .. } = station.number
      (column, row) = if kind == :sensor { (along, line) } else { (line, along) }
      expect station.planned == at(first.x + (column - 1) * dx, first.y + (row - 1) * dy)
    }
  }
}

test "the stations are counted without being laid out" (small: SmallPlan) {
  expect station_count(small.plan()) == lay_out(small.plan()).size
}
