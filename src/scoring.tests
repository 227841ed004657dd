import ./samples { at }

test "a move has to gain more than a twentieth to beat a shorter one" {
  candidates = [at(9, 0), at(1, 0), at(0, 1)]
  expect choose(at(0, 0), candidates, [100, 95, 0]) == at(1, 0)
  expect choose(at(0, 0), candidates, [100, 94, 0]) == at(9, 0)
  expect choose(at(0, 0), candidates, [100, 95, 96]) == at(0, 1)
}

test "a tie goes south and then west, in whatever order the spots come" {
  expect choose(at(0, 0), [at(-5, 0), at(3, -4), at(-3, -4), at(0, 5)], [7, 7, 7, 7]) == at(-3, -4)
}

test "a hole matters more than two cells that are half full, however large the counts" {
  expect need(0, 10) > 2 * need(5, 10) and need(10, 10) == 0 and need(11, 10) == 0
  expect need(0, 1 << 40) == need(0, 1) and need((1 << 40) - 1, 1 << 40) > 0
}
