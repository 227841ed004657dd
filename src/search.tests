test "a row's ends are its farthest centimetres in reach, and aren't pulled into the bounds" {
  lines = Lines { line_spacing: 1, station_spacing: 1, max_move: 16_000, search_step: 1250 }
  expect ends(0, 5000, lines, -15_198, 15_198) == [-15_198, 15_198]
  expect ends(0, 5000, lines, -15_197, 20_000) == [15_198]
  expect ends(0, -16_000, lines, 0, 0).has(0)
}
