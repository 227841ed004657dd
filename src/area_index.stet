// Finds the areas that are near a place, without looking through them all.
import ./areas { Area }
import ./box_index { BoxIndex }
import ./geometry { Length, Point, Rectangle, is_within, max_centimetres, near_on_both_axes }

pub type AreaIndex {
  pub readonly areas: List<Area>,  // They're in the plan's order.
  positions: List<Size>,           // For each box, where its area is in `areas`.
  extents: BoxIndex,
}
  claim @positions.size == @extents.boxes.size
  claim every position in 0..@areas.size { @positions.has(position) }
  claim every i, position in @positions {
    position < @areas.size and @extents.boxes[i] == extent(@areas[position])
  }

pub fn AreaIndex.new(take areas: List<Area>) -> AreaIndex {
  claim result.areas == old areas

  keys = areas.map(area => z_order(area.box))
  positions = List.filled_by(areas.size, i => Size(i)).sorted_by(position => keys[position])
  extents = BoxIndex(positions.map(position => extent(areas[position])))
  AreaIndex { areas, positions, extents }
}

// Leaves out only areas that cover nothing within `reach` of the centre, and keeps the plan's
// order.
pub fn AreaIndex.near(self, centre: Point, reach: Length) -> List<read Area> {
  from self
  claim every area in result { @areas.has(area) }
  claim every area in @areas {
    every point: Point {
      if is_within(centre, point, reach) and area.covers(point) { result.has(area) }
    }
  }

  positions = @extents.near(Rectangle.at(centre), reach).map(i => @positions[i]).sorted()
  prove every position, area in @areas {
    if extent(area).is_near(Rectangle.at(centre), reach) { positions.has(position) }
  }

  prove every area in @areas {
    every point: Point {
      if is_within(centre, point, reach) and area.covers(point) {
        extent(area).is_near(Rectangle.at(centre), reach)
      }
    }
  } by {
    near_on_both_axes(centre, point, reach)
  }

  var found = List<read Area>()
  for position in positions { found.push(@areas[position]) }

  found
}

// The box around all the points that an area covers.
fn extent(area: Area) -> Rectangle { area.box.grown_by(area.margin) }

// Interleaves the bits of the box's middle, so that boxes which are close on the ground mostly sort
// close together. Only the speed depends on this.
fn z_order(box: Rectangle) -> Int {
  x = (box.west + box.east) / 2 + max_centimetres
  y = (box.south + box.north) / 2 + max_centimetres
  var key = 0
  for bit in reverse 0..31 { key = 4 * key + 2 * ((y >> bit) & 1) + ((x >> bit) & 1) }
  key
}
