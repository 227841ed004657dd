import /src/samples { at }

fn sheet_for(width: Int, height: Int) -> Sheet {
  fit(Rectangle { west: 0, south: 0, east: width, north: height })
}

test "the scale is the largest round one that fits" {
  expect sheet_for(290_000, 1).scale == 10_000
  expect sheet_for(290_001, 1).scale == 12_500
  expect sheet_for(1, 242_001).scale == 12_500
  expect sheet_for(1, 1).scale == 1
}

test "at 1:10,000, a kilometre takes 100 mm, and north is up" {
  sheet = sheet_for(290_000, 242_000)
  expect sheet.pair(at(0, 0)) == "26 276"
  expect sheet.pair(at(100_000, 100_000)) == "126 176"
  expect sheet.round_length(25) == 50_000
}

test "every survey lies inside the panel" (bounds: Rectangle) {
  sheet = fit(bounds)
  expect sheet.x(bounds.west) >= F64(panel_left) and sheet.y(bounds.north) >= F64(panel_top)
  expect sheet.x(bounds.east) <= F64(panel_left + panel_width)
  expect sheet.y(bounds.south) <= F64(panel_top + panel_height)
}
