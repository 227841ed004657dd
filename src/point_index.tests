import ./samples { Reach, Small, at }

test "it finds just the points in reach, and passes over the gaps" (
  places: List<(Small, Small)?>,
  x: Small,
  y: Small,
  reach: Reach,
) {
  var expected = List<Size>()
  for position, place in places {
    if place is some((east, north)) and max((east - x).abs(), (north - y).abs()) <= reach {
      expected.push(position)
    }
  }

  index = PointIndex(places.map(place => place.map(((east, north)) => at(east, north))))
  expect index.near(at(x, y), reach).sorted() == expected
}
