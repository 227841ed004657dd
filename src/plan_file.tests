import ./samples { at }

const example = `
  {
    "bounds": {"west": 352000, "south": 7420000, "east": 352400.5, "north": 7420300},
    "sensors": {"line_spacing": 100, "station_spacing": 12.5, "max_move": 8},
    "sources": {"line_spacing": 200, "station_spacing": 50, "max_move": 60, "search_step": 2},
    "range": 250,
    "forbidden": [
      {"shape": "circle", "name": "Pozo", "centre": [1, 2], "radius": 3},
      {"shape": "corridor", "name": "Ruta", "path": [[1, 2], [3, 4]], "margin": 0.5},
      {"shape": "polygon", "name": "Salar", "corners": [[0, 0], [9, 0], [0, 9]]}
    ]
  }
  `

// Returns why the example is refused once `part` is replaced.
fn refusal(part: Str, replacement: Str) -> Text {
  _ = read(example.replace(part, replacement)) catch e { return "{e}" }
  "accepted"
}

test "metres become exact centimetres" {
  plan = read(example)
  expect plan.bounds
    == Rectangle { west: 35_200_000, south: 742_000_000, east: 35_240_050, north: 742_030_000 }
  expect plan.sensors
    == Lines { line_spacing: 10_000, station_spacing: 1250, max_move: 800, search_step: 80 }
}

test "a cell is half the station spacings, unless the plan gives its size" {
  expect read(example).cell_width.text() == "6.25 m" and read(example).cell_height.text() == "25 m"
  expect read(example.replace("12.5", "6.25")).cell_width.text() == "3.125 m"
  plan = read(example.replace(`"range"`, `"cell_width": 10, "cell_height": 20, "range"`))
  expect plan.cell_width.text() == "10 m" and plan.cell_height.text() == "20 m"
}

test "the search step and the gap have defaults that the plan can override" {
  expect read(example).sources.search_step == 200 and read(example).min_gap == 313
  expect read(example.replace(`"range"`, `"min_gap": 1, "range"`)).min_gap == 100
  expect read(example.replace(`"max_move": 8`, `"max_move": 0`)).sensors.search_step == 1
}

test "the tolerance is 0 unless the plan gives it, and may be beyond any move" {
  expect read(example).tolerance == 0
  expect read(example.replace(`"range"`, `"tolerance": 0.05, "range"`)).tolerance == 5
  expect read(example.replace(`"range"`, `"tolerance": 100, "range"`)).tolerance == 10_000
}

test "a negative or malformed tolerance is refused by name" {
  value = each("-0.01", "0.125", "10000000.01", `"5 cm"`, `""`, "true", "null", "[1]")
  expect refusal(`"range"`, "\"tolerance\": {value}, \"range\"").starts_with(`"tolerance": `)
}

test "each shape of area is read" {
  expect read(example).forbidden.areas == [
    areas.circle("Pozo", at(100, 200), 300),
    areas.corridor("Ruta", [at(100, 200), at(300, 400)], 50),
    areas.polygon("Salar", [at(0, 0), at(900, 0), at(0, 900)], 0),
  ]
}

test "a mistake in an area is refused, and never leaves the area out" {
  expect refusal(", [0, 9]]", "]") == `"forbidden[2].corners": must have at least 3 points`
  expect refusal(`"radius": 3`, `"radius": -3`) == `"forbidden[0].radius": must be 0.01 to 10000000`
  expect refusal("[3, 4]", "[3, 4, 5]")
    == `"forbidden[1].path[1][2]": has the wrong number of items`
  expect refusal(`"circle"`, `"square"`).starts_with(`"forbidden[0].shape"`)
  expect refusal(`"forbidden"`, `"forbiden"`).contains("Did you mean forbidden?")
  expect refusal(`"corners"`, `"margn": 5, "corners"`).contains("Did you mean margin?")
}

test "a mistake is refused, with its place" {
  expect refusal("12.5", "0") == `"sensors.station_spacing": must be 0.01 to 10000000`
  expect refusal("12.5", "12.505")
    == `"sensors.station_spacing": must have at most 2 digits after the point`
  expect refusal("352400.5", "352000") == `"bounds": must have west less than east`
  expect refusal("7420300", "74203000") == `"bounds.north": must be -10000000 to 10000000`
  expect refusal(`"bounds"`, `"nmae": "x", "bounds"`)
    == "line 2: nmae isn't allowed here. Did you mean name?"
}

test "a damaged plan is read or refused, and never panics" (position: u16, new_byte: u8?) {
  var contents = copy example.bytes
  index = Int(position) % contents.size
  if new_byte is some(byte) { contents[index] = byte } else { contents.truncate(index) }
  _ = read(contents) catch _ { return }
}
