// The areas that the crew can't enter.
part proofs/areas

import ./box_index { BoxIndex }
import ./geometry {
  Length, Point, Rectangle, cross_at, crossing_is_found, crossing_joins_boxes, crossing_spot,
  found_crossing_is_real, found_spot_is_near, is_near_segment, is_near_spot, is_within,
  max_centimetres, near_spot_is_found, near_spot_is_near_box, nearest_spot, segments_cross, side_of,
}
import ./rays { Ray }

pub type Outline = List<Point> where it.size > 0

// Everything within `margin` of the outline, and if it's closed, all that it encloses too. So a
// circle is one point with a margin, and a corridor is an open outline with one.
pub type Area {
  pub readonly name: Text,
  pub readonly outline: Outline,
  pub readonly is_closed: Bool,
  pub readonly margin: Length,
  pub readonly box: Rectangle,  // This is around the outline, and leaves out the margin.
  edges: BoxIndex,  // With this, testing a point passes over most of a long coast or river.
}
  claim every point in @outline { @box.has(point) }
  claim @edges.boxes.size == @outline.size
  claim every edge, to in @outline {
    @edges.boxes[edge].has(@edge_from(edge)) and @edges.boxes[edge].has(to)
  }

pub fn circle(name: Str, centre: Point, radius: Length) -> Area {
  claim result.outline == [centre] and result.margin == radius and not result.is_closed

  area(name, [centre], is_closed: false, margin: radius)
}

pub fn corridor(name: Str, take path: Outline, margin: Length) -> Area {
  claim result.outline == old path and result.margin == margin and not result.is_closed

  area(name, path, is_closed: false, margin: margin)
}

pub fn polygon(name: Str, take corners: Outline, margin: Length) -> Area {
  claim result.outline == old corners and result.margin == margin and result.is_closed

  area(name, corners, is_closed: true, margin: margin)
}

fn area(name: Str, take outline: Outline, is_closed: Bool, margin: Length) -> Area {
  box = box_around(outline)
  edges = BoxIndex(List.filled_by(outline.size, i => {
    (from, to) = edge_of(outline, is_closed, i)
    Rectangle.at(from).stretched_to(to)
  }))

  Area { name, outline, is_closed, margin, box, edges }
}

fn box_around(outline: Outline) -> Rectangle {
  claim every point in outline { result.has(point) }

  var box = Rectangle.at(outline[0])
  for point in outline { box = box.stretched_to(point) }
  box
}

// Both ends of the edge that ends at this point of the outline. An open outline's first edge is
// just its first point.
pub fn Area.edge(self, i: Size) -> (Point, Point) {
  require i < @outline.size

  edge_of(@outline, @is_closed, i)
}

// The same, for an area that's still being made.
fn edge_of(outline: [Point], is_closed: Bool, i: Size) -> (Point, Point) {
  require i < outline.size

  before = if i > 0 { i - 1 } else if is_closed { outline.size - 1 } else { 0 }
  (outline[before], outline[i])
}

// Anywhere within the margin of any spot on the outline is covered.
pub proof fn margin_is_covered(shape: Area, point: Point, edge: Size, share: Int, whole: Int) {
  require edge < shape.outline.size

  spec first_start = if shape.is_closed { shape.outline.size - 1 } else { 0 }
  spec from = shape.outline[if edge > 0 { edge - 1 } else { first_start }]
  spec to = shape.outline[edge]

  require is_near_spot(point, from, to, shape.margin, share, whole)

  claim shape.covers(point)

  near_spot_is_found(point, from, to, shape.margin, share, whole)
}

// An edge's two ends, for claims. They don't use `edge_of`, so that a slip there is noticed.
pub spec fn Area.edge_to(self, edge: Int) -> Point { @outline.get(edge) else @outline[0] }

pub spec fn Area.edge_from(self, edge: Int) -> Point {
  @edge_to(if edge > 0 { edge - 1 } else if @is_closed { @outline.size - 1 } else { 0 })
}

pub spec fn Area.misses_corners(self, ray: Ray) -> Bool {
  every corner in @outline { ray.left_of(corner) != 0 }
}

// How many times the outline goes around the ray's start, counterclockwise.
pub spec fn Area.turns(self, ray: Ray) -> Int {
  range_list(0, @outline.size).sum(edge => ray.crossing(@edge_from(edge), @edge_to(edge)))
}

// How many edges the ray crosses, whichever way they run.
pub spec fn Area.edges_crossed(self, ray: Ray) -> Int {
  range_list(0, @outline.size).count(edge => ray.crossing(@edge_from(edge), @edge_to(edge)) != 0)
}

// A polygon covers its inside: any place from which a straight walk, in any direction that misses
// the corners, crosses the outline an odd number of times, or more often one way than the other.
pub proof fn inside_is_covered(shape: Area, ray: Ray) {
  require shape.is_closed, shape.misses_corners(ray)
  claim if shape.turns(ray) != 0 or shape.edges_crossed(ray) % 2 == 1 { shape.covers(ray.start) }

  odd_crossings_leave_a_turn(shape, ray)
  if not shape.is_near_edge(ray.start) { rays_agree(shape, ray) }
}

// An area covers nothing but its margin and its inside, so no station is moved without cause.
pub proof fn nothing_else_is_covered(shape: Area, ray: Ray) {
  require shape.covers(ray.start), shape.misses_corners(ray)
  claim (shape.is_closed and shape.turns(ray) != 0) or any edge, to in shape.outline {
    (share, whole) = nearest_spot(ray.start, shape.edge_from(edge), to)
    is_near_spot(ray.start, shape.edge_from(edge), to, shape.margin, share, whole)
  }

  if not shape.is_near_edge(ray.start) { rays_agree(shape, ray) }
  prove every edge, to in shape.outline {
    (share, whole) = nearest_spot(ray.start, shape.edge_from(edge), to)
    if is_near_segment(ray.start, shape.edge_from(edge), to, shape.margin) {
      is_near_spot(ray.start, shape.edge_from(edge), to, shape.margin, share, whole)
    }
  } by {
    if is_near_segment(ray.start, shape.edge_from(edge), to, shape.margin) {
      found_spot_is_near(ray.start, shape.edge_from(edge), to, shape.margin)
    }
  }
}

// Those two leave no place out: unless it's a corner itself, this ray from it misses them all.
pub proof fn some_ray_misses_corners(shape: Area, point: Point) {
  claim shape.outline.has(point)
    or shape.misses_corners(Ray { start: point, east: 2 * max_centimetres + 1, north: 1 })
}

// An area includes its edge.
pub fn Area.covers(self, point: Point) -> Bool {
  claim result == (@is_near_edge(point) or (@is_closed and @turns_to_the_east(point) != 0))
  claim if result { @box.is_near(Rectangle.at(point), @margin) }

  // The survey's claims call this, and their proofs need to know that it returns.
  claim never panics

  proof box_hides_nothing(self, point)
  if not @box.is_near(Rectangle.at(point), @margin) { return false }

  var winding = 0, next: Size = 0
  while next < @outline.size {
    invariant next <= @outline.size and @is_scanned(point, next, winding)
    decreases @outline.size - next

    (from, to) = @edge(next)
    if @edges.far_run(next, Rectangle.at(point), @margin) is some(run) {
      proof far_run_is_known(self, point, run.box, next, run.end)
      winding += crossings_of_run(point, run.box, from, @outline[run.end - 1])
      next = run.end
    } else {
      if is_near_segment(point, from, to, @margin) { return true }
      winding += crossing(point, from, to)
      next += 1
    }
  }

  // Counting turns, and not just crossings, keeps ground that an outline circles twice forbidden.
  @is_closed and winding != 0
}

// Where an area meets a rectangle: along an edge that enters it, or at a point that both have.
pub type Contact = edge(Point, Point) | point(Point)

// Whether the area covers any part of the rectangle.
pub fn Area.reaches(self, bounds: Rectangle) -> Bool { @any_contact(bounds, _ => true) }

// There's at least one just if the area reaches the rectangle.
pub fn Area.contacts(self, bounds: Rectangle) -> List<Contact> {
  var found = List<Contact>()
  _ = @any_contact(bounds, contact => {
    found.push(contact)
    false
  })

  found
}

// Stops at the first contact that passes. Unless an edge enters the rectangle, the two are nearest
// at a corner of one or the other.
fn Area.any_contact(self, bounds: Rectangle, passes: fn(Contact) -> Bool) -> Bool {
  for i in 0..@outline.size {
    (from, to) = @edge(i)
    if bounds.meets_segment(from, to) and passes(:edge(from, to)) { return true }
    nearest = bounds.nearest_to(to)
    if is_within(to, nearest, @margin) and passes(:point(nearest)) { return true }
  }

  bounds.corners().any(corner => @covers(corner) and passes(:point(corner)))
}

// Whether it's a polygon with two edges that pass through each other. Touching doesn't count.
pub fn Area.crosses_itself(self) -> Bool {
  claim result
    == (@is_closed and any i in 0..@outline.size {
      any j in 0..@outline.size { @edges_cross(i, j) }
    })

  if not @is_closed { return false }
  proof boxes_hide_no_crossing(self)
  for i, box in @edges.boxes {
    invariant every done in 0..i {
      every j in done..@outline.size { not @edges_cross(done, j) }
    }

    (a, b) = @edge(i)
    for j in @edges.near(box, 0, first: i) {
      (c, d) = @edge(j)
      if segments_cross(a, b, c, d) { return true }
    }
  }

  false
}

// Wherever two edges of a polygon pass through each other, it's found to cross itself.
pub proof fn no_crossing_is_missed(
  shape: Area,
  i: Size,
  j: Size,
  first: Int,
  second: Int,
  whole: Int,
) {
  require shape.is_closed, i < shape.outline.size, j < shape.outline.size
  require shape.edges_cross_at(i, j, first, second, whole)

  claim shape.crosses_itself()

  crossing_is_found(
    shape.edge_from(i),
    shape.edge_to(i),
    shape.edge_from(j),
    shape.edge_to(j),
    first,
    second,
    whole,
  )
}

// And nothing else is.
pub proof fn no_crossing_is_made_up(shape: Area) {
  require shape.crosses_itself()
  claim shape.is_closed and any i in 0..shape.outline.size {
    any j in 0..shape.outline.size { shape.has_crossing(i, j) }
  }

  prove every i in 0..shape.outline.size {
    every j in 0..shape.outline.size {
      if shape.edges_cross(i, j) { shape.has_crossing(i, j) }
    }
  } by {
    found_crossing_is_real(
      shape.edge_from(i),
      shape.edge_to(i),
      shape.edge_from(j),
      shape.edge_to(j),
    )
  }
}

spec fn Area.edges_cross_at(self, i: Int, j: Int, first: Int, second: Int, whole: Int) -> Bool {
  cross_at(@edge_from(i), @edge_to(i), @edge_from(j), @edge_to(j), first, second, whole)
}

spec fn Area.has_crossing(self, i: Int, j: Int) -> Bool {
  (first, second, whole) = crossing_spot(@edge_from(i), @edge_to(i), @edge_from(j), @edge_to(j))
  @edges_cross_at(i, j, first, second, whole)
}

spec fn Area.edges_cross(self, i: Int, j: Int) -> Bool {
  opaque
  segments_cross(@edge_from(i), @edge_to(i), @edge_from(j), @edge_to(j))
}

// Whether none of the first `done` edges is near, and `winding` has the turns that they make.
spec fn Area.is_scanned(self, point: Point, done: Int, winding: Int) -> Bool {
  (not @is_closed or winding == @turns_before(point, done)) and every edge in 0..done {
    not is_near_segment(point, @edge_from(edge), @edge_to(edge), @margin)
  }
}

spec fn Area.turns_before(self, point: Point, end: Int) -> Int {
  range_list(0, end).sum(edge => crossing(point, @edge_from(edge), @edge_to(edge)))
}

spec fn Area.is_near_edge(self, point: Point) -> Bool {
  any edge, to in @outline { is_near_segment(point, @edge_from(edge), to, @margin) }
}

spec fn Area.turns_to_the_east(self, point: Point) -> Int {
  range_list(0, @outline.size).sum(edge => crossing(point, @edge_from(edge), @edge_to(edge)))
}

// Looking east from the point, this is 1 for an edge that passes going north, and -1 going south.
fn crossing(point: Point, from: Point, to: Point) -> Int {
  if from.y <= point.y < to.y and side_of(point, from, to) > 0 { return 1 }
  if to.y <= point.y < from.y and side_of(point, from, to) < 0 { return -1 }
  0
}

// What `crossing` adds up to for a run of edges that keeps within a box, seen from outside it. From
// the west, every edge that passes is crossed, so only the run's ends matter. From elsewhere, none
// is.
fn crossings_of_run(point: Point, box: Rectangle, from: Point, to: Point) -> Int {
  if point.x < box.west { Int(to.y > point.y) - Int(from.y > point.y) } else { 0 }
}
