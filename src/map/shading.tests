import /src/geometry { Rectangle }
import /src/grid { CellSize }

test "every count is in exactly one band, and no two bands look alike" (highest: u32, count: u32) {
  found = bands([0, highest])
  shown = min(count, highest)
  expect found.count(band => band.low <= shown <= band.high) == 1
  expect Set.of(found.map(band => band.colour)).size == found.size
}

test "a band's label is its range" {
  expect bands([2]).map(band => band.label()) == ["0", "1", "2"]
  expect bands([11]).map(band => band.label()) == ["0", "1–2", "3–4", "5–6", "7–8", "9–10", "11"]
}

test "cells are drawn as runs, from the south-west corner" {
  bounds = Rectangle { west: 0, south: 0, east: 2900, north: 2420 }
  grid = Grid {
    bounds,
    cell_width: CellSize.centimetres(1000),
    cell_height: CellSize.centimetres(1500),
  }

  drawn = cells(sheet.fit(bounds), grid, [2, 2, 0, 0, 1, 2]).into_text()
  expect drawn.contains("translate(26 276) scale(100 -150)")
  expect drawn.contains("fill='#ffffff' d='M2 0h1v1h-1zM0 1h1v1h-1z'")
  expect drawn.contains("fill='#fff7c2' d='M1 1h1v1h-1z'")
  expect drawn.contains("fill='#455ca6' d='M0 0h2v1h-2zM2 1h1v1h-1z'")
}
