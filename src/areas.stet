// The areas that the crew can't enter.
import ./geometry {
  Length, Point, Rectangle, is_near_segment, is_near_spot, near_spot_is_found,
  near_spot_is_near_box, side_of,
}

pub type Outline = List<Point> where it.size > 0

// Everything within `margin` of the outline, and if it's closed, all that it encloses too. So a
// circle is one point with a margin, and a corridor is an open outline with one.
pub type Area {
  pub readonly name: Text,
  pub readonly outline: Outline,
  pub readonly is_closed: Bool,
  pub readonly margin: Length,
  pub readonly box: Rectangle,  // This is around the outline, and leaves out the margin.
}
  claim every point in @outline { @box.has(point) }

pub fn circle(name: Str, centre: Point, radius: Length) -> Area {
  area(name, [centre], is_closed: false, margin: radius)
}

pub fn corridor(name: Str, take path: Outline, margin: Length) -> Area {
  area(name, path, is_closed: false, margin: margin)
}

pub fn polygon(name: Str, take corners: Outline, margin: Length) -> Area {
  area(name, corners, is_closed: true, margin: margin)
}

fn area(name: Str, take outline: Outline, is_closed: Bool, margin: Length) -> Area {
  var box = Rectangle.at(outline[0])
  for point in outline { box = box.stretched_to(point) }
  Area { name, outline, is_closed, margin, box }
}

// Where the edge that ends at this point of the outline begins. An open outline's first edge is
// just its first point.
fn Area.edge_start(self, index: Size) -> Point {
  require index < @outline.size

  if index > 0 { return @outline[index - 1] }
  if @is_closed { @outline[@outline.size - 1] } else { @outline[0] }
}

// Anywhere within the margin of any spot on the outline is covered.
pub proof fn margin_is_covered(shape: Area, point: Point, edge: Size, share: Int, whole: Int) {
  require edge < shape.outline.size

  spec first_start = if shape.is_closed { shape.outline.size - 1 } else { 0 }
  spec from = shape.outline[if edge > 0 { edge - 1 } else { first_start }]
  spec to = shape.outline[edge]

  require is_near_spot(point, from, to, shape.margin, share, whole)

  claim shape.covers(point)

  near_spot_is_found(point, from, to, shape.margin, share, whole)
  near_spot_is_near_box(point, from, to, shape.margin, share, whole, shape.box)
}

// An area includes its edge.
pub fn Area.covers(self, point: Point) -> Bool {
  if not @box.is_near(Rectangle.at(point), @margin) { return false }

  var winding = 0
  for i, to in @outline {
    from = @edge_start(i)
    if is_near_segment(point, from, to, @margin) { return true }
    winding += crossing(point, from, to)
  }

  // Counting turns, and not just crossings, keeps ground that an outline circles twice forbidden.
  @is_closed and winding != 0
}

// Looking east from the point, this is 1 for an edge that passes going north, and -1 going south.
fn crossing(point: Point, from: Point, to: Point) -> Int {
  if from.y <= point.y < to.y and side_of(point, from, to) > 0 { return 1 }
  if to.y <= point.y < from.y and side_of(point, from, to) < 0 { return -1 }
  0
}
