import ./areas { Area }
import ./geometry { Rectangle }
import ./samples { SmallArea, Step, Tiny, at, open_field }

fn covers_a_place(area: Area, bounds: Rectangle) -> Bool {
  for x in bounds.west..=bounds.east {
    for y in bounds.south..=bounds.north {
      if area.covers(at(x, y)) { return true }
    }
  }

  false
}

// An area can clip the survey between two whole centimetres, but then a wider one covers one.
test "an area gets a warning just if it misses the survey" (
  small: SmallArea,
  short: Tiny,
  long: Step,
  is_wide: Bool,
) {
  (width, height) = if is_wide { (long, short) } else { (short, long) }
  area = small.area(0)
  wider = if area.is_closed {
    areas.polygon("Wider", area.outline, area.margin + 1)
  } else {
    areas.corridor("Wider", area.outline, area.margin + 1)
  }

  for west in -16..76 by 4 {
    for south in -16..76 by 4 {
      bounds = Rectangle { west, south, east: west + width, north: south + height }
      if warnings(Plan { ..open_field(), bounds, forbidden: [area] }).is_empty() {
        expect covers_a_place(wider, bounds)
      } else {
        expect not covers_a_place(area, bounds)
      }
    }
  }
}
