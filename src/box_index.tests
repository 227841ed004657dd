import ./samples { Reach, Small, at }

type Side = Int where 0 <= it <= 15
type Position = Int where 0 <= it <= 15

fn box_of(x: Int, y: Int, width: Int, height: Int) -> Rectangle {
  Rectangle.at(at(x, y)).stretched_to(at(x + width, y + height))
}

test "it finds just the boxes that are near, in order" (
  shapes: List<(Small, Small, Side, Side)>,
  place: (Small, Small, Side, Side),
  distance: Reach,
  first: Position,
) {
  boxes = shapes.map(((x, y, width, height)) => box_of(x, y, width, height))
  around = box_of(place.0, place.1, place.2, place.3)
  var expected = List<Size>()
  for position, box in boxes {
    if position >= first and box.is_near(around, distance) { expected.push(position) }
  }

  expect BoxIndex(boxes).near(around, distance, first) == expected
}

test "a search of a row of 1,000 boxes takes at most 20 steps" {
  index = BoxIndex(List.filled_by(1000, i => box_of(i, 0, 0, 0)))
  for x in 0..1000 {
    var next = 0, steps = 0
    while next < 1000 {
      next = index.far_run(next, box_of(x, 0, 0, 0), 0)?.end else (next + 1)
      steps += 1
    }

    expect steps <= 20
  }
}
