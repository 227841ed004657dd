import /src/geometry { Rectangle }
import /src/samples { at }
import ./sheet { fit }

// At 1:100, so 10 cm on the ground is 1 mm on the sheet.
const sample = fit(Rectangle { west: 0, south: 0, east: 2900, north: 2420 })

test "each shape is drawn to scale, with its margin" {
  corners = [at(0, 0), at(100, 0), at(0, 100)]
  drawn = draw(sample, [
    areas.circle("Well", at(100, 200), 50),
    areas.corridor("Road", corners, 20),
    areas.polygon("Lake", corners, 0),
  ]).into_text()
  (_, some(hatched)) = drawn.cut_text("id='forbidden'") else panic("the areas are missing")
  expect hatched.contains("<circle cx='36' cy='256' r='5' ")
  expect hatched.contains("<polyline points='26 276 36 276 26 266' stroke-width='4' fill='none'/>")
  expect hatched.contains("<polygon points='26 276 36 276 26 266' stroke-width='0'/>")
}

test "only areas that show and are large enough are named" {
  names = labels(sample, [
    areas.circle("Well", at(1000, 1000), 100),
    areas.circle("Hut", at(1000, 1000), 10),
    areas.circle("Far", at(9000, 9000), 100),
    areas.corridor("Road & rail", [at(-3000, 500), at(5000, 500)], 20),
  ]).into_text()
  expect names.contains("<text x='126' y='163'>Well</text>")
  expect names.contains("<text x='171' y='226'>Road &amp; rail</text>")
  expect not names.contains("Hut") and not names.contains("Far")
}

test "a polygon's name is above its highest corner, or the middle of a level top" {
  names = labels(sample, [
    areas.polygon("Slope", [at(0, 0), at(1000, 0), at(900, 1000), at(0, 200)], 50),
    areas.polygon("Yard", [at(0, 0), at(1000, 0), at(1000, 500), at(0, 500)], 0),
  ]).into_text()
  expect names.contains("<text x='116' y='168'>Slope</text>")
  expect names.contains("<text x='76' y='223'>Yard</text>")
}

test "a name stays below the top of the border, clear of the lines' numbers" {
  names = labels(sample, [areas.circle("Lake", at(1000, 2900), 490)]).into_text()
  expect names.contains("<text x='126' y='37'>Lake</text>")
}
