import ./areas { Area }
import ./geometry { Rectangle, max_centimetres }
import ./samples { SmallArea, Step, Tiny, at, field_with }

fn covers_a_place(area: Area, bounds: Rectangle) -> Bool {
  for x in bounds.west..=bounds.east {
    for y in bounds.south..=bounds.north {
      if area.covers(at(x, y)) { return true }
    }
  }

  false
}

// An area can clip the survey between two whole centimetres, but then a wider one covers one.
test "an area is said to be outside the survey just if it misses it" (
  small: SmallArea,
  short: Tiny,
  long: Step,
  is_wide: Bool,
) {
  (width, height) = if is_wide { (long, short) } else { (short, long) }
  area = small.area(0)
  wider = if area.is_closed {
    areas.polygon("Wider", area.outline, area.margin + 1)
  } else {
    areas.corridor("Wider", area.outline, area.margin + 1)
  }

  for west in -16..76 by 4 {
    for south in -16..76 by 4 {
      bounds = Rectangle { west, south, east: west + width, north: south + height }
      given = warnings(Plan { ..field_with([area]), bounds })
      if given.all(warning => warning.contains("crosses itself")) {
        expect covers_a_place(wider, bounds)
      } else {
        expect not covers_a_place(area, bounds)
      }
    }
  }
}

fn warnings_of(areas: [Area]) -> List<Text> {
  far = max_centimetres
  bounds = Rectangle { west: -far, south: -far, east: far, north: far }
  warnings(Plan { ..field_with(copy areas), bounds })
}

// Solves for where the lines of each two edges meet, as a share of the way along each.
fn model_crosses(corners: [(Int, Int)]) -> Bool {
  for i, (ax, ay) in corners {
    for j, (cx, cy) in corners {
      (bx, by) = corners[(i + 1) % corners.size]
      (dx, dy) = corners[(j + 1) % corners.size]
      whole = (bx - ax) * (dy - cy) - (by - ay) * (dx - cx)
      first = (cx - ax) * (dy - cy) - (cy - ay) * (dx - cx)
      second = (cx - ax) * (by - ay) - (cy - ay) * (bx - ax)
      if 0 < first < whole and 0 < second < whole { return true }
    }
  }

  false
}

// On so few pegs, edges often touch or run along each other. A corner that's given many times over
// makes the outline long, and puts the edges that matter anywhere in it.
type Peg = Int where -2 <= it <= 2
type Repeats = Int where 1 <= it <= 70
type PeggedOutline = List<(Peg, Peg, Repeats)> where 3 <= it.size <= 7

test "a polygon gets a warning just if it crosses itself, and a corridor never does" (
  pegs: PeggedOutline,
  is_huge: Bool,
) {
  unit = if is_huge { max_centimetres / 2 } else { 1 }
  outline = pegs.flat_map(((x, y, repeats)) => List.filled(repeats, at(x * unit, y * unit)))
  expected: List<Text> = if model_crosses(pegs.map(((x, y, _)) => (Int(x), Int(y)))) {
    ["\"Mina\" crosses itself, so check the order of its corners"]
  } else {
    []
  }

  expect warnings_of([areas.polygon("Mina", outline, 0)]) == expected
  expect warnings_of([areas.corridor("Ruta", outline, 1)]).is_empty()
}

test "an island that's joined to its shore gets no warning" {
  shore = [at(0, 0), at(90, 0), at(90, 90), at(0, 90), at(0, 0)]
  island = [at(30, 30), at(30, 60), at(60, 60), at(60, 30), at(30, 30)]
  expect warnings_of([areas.polygon("Lake", shore[..] + island[..], 0)]).is_empty()
}

test "crossed polygons are named once each, in order, after the areas outside the survey" {
  star = [at(0, 100), at(59, -81), at(-95, 31), at(95, 31), at(-59, -81)]
  plan = field_with([
    areas.polygon("Star", copy star[..], 0),
    areas.polygon("Far star", star.map(corner => at(corner.x - 500, corner.y)), 0),
    areas.circle("Well", at(-50, -50), 1),
  ])
  expect warnings(plan) == [
    `"Far star" is outside the survey, so check its coordinates`,
    `"Well" is outside the survey, so check its coordinates`,
    `"Star" crosses itself, so check the order of its corners`,
    `"Far star" crosses itself, so check the order of its corners`,
  ]
}
