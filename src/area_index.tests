import ./samples { Corner, Reach, Small, SmallArea, at }

test "it finds each area whose margin's box is in reach once, in the plan's order" (
  small: List<SmallArea>,
  corner: Corner,
  x: Small,
  y: Small,
  reach: Reach,
) {
  list = small.map(each_one => each_one.area(corner.offset))
  centre = at(corner.offset + x, corner.offset + y)
  expected = list.filter(area => area.box.is_near(Rectangle.at(centre), area.margin + reach))
  index = AreaIndex(list)
  found = index.near(centre, reach)
  expect found.size == expected.size
  for i, area in found { expect area == expected[i] }
}
