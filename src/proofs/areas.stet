part of areas

// The outline ends where it began, so what its edges add and take away cancels out.
proof fn changes_cancel(shape: Area, term: fn(Int) -> Int, level: fn(Point) -> Int) {
  require shape.is_closed
  require every edge, to in shape.outline { term(edge) == level(to) - level(shape.edge_from(edge)) }

  claim range_list(0, shape.outline.size).sum(term) == 0

  prove every done in 1..shape.outline.size + 1 {
    range_list(0, done).sum(term) == level(shape.outline[done - 1]) - level(shape.edge_from(0))
  }
}

// Whether a corner is in the wedge between the ray to the east and this one. A wedge to the south
// counts as -1, since its two rays come in the other order.
spec fn wedge(ray: Ray, corner: Point) -> Int {
  if ray.north >= 0 {
    if corner.y > ray.start.y and ray.left_of(corner) < 0 { 1 } else { 0 }
  } else {
    if corner.y <= ray.start.y and ray.left_of(corner) > 0 { -1 } else { 0 }
  }
}

// Away from the outline, every ray finds the same number of turns as the one that `covers` uses.
proof fn rays_agree(shape: Area, ray: Ray) {
  require shape.is_closed, shape.misses_corners(ray), not shape.is_near_edge(ray.start)
  claim shape.turns(ray) == shape.turns_to_the_east(ray.start)

  prove every edge, to in shape.outline {
    crossing(ray.start, shape.edge_from(edge), to) - ray.crossing(shape.edge_from(edge), to)
      == wedge(ray, to) - wedge(ray, shape.edge_from(edge))
  } by {
    edge_agrees(ray, shape.edge_from(edge), to, shape.margin)
  }

  changes_cancel(
    shape,
    edge => crossing(ray.start, shape.edge_from(edge), shape.edge_to(edge))
      - ray.crossing(shape.edge_from(edge), shape.edge_to(edge)),
    corner => wedge(ray, corner),
  )
}

// An edge crosses just one of two rays only if it enters or leaves the wedge between them.
proof fn edge_agrees(ray: Ray, from: Point, to: Point, margin: Length) {
  require ray.left_of(from) != 0, ray.left_of(to) != 0
  require not is_near_segment(ray.start, from, to, margin)

  claim crossing(ray.start, from, to) - ray.crossing(from, to) == wedge(ray, to) - wedge(ray, from)

  (ux, uy) = (from.x - ray.start.x, from.y - ray.start.y)
  (vx, vy) = (to.x - ray.start.x, to.y - ray.start.y)
  (u_left, v_left) = (ray.left_of(from), ray.left_of(to))
  side = ux * vy - uy * vx
  crossing_by_side(ray, from, to)
  if side == 0 {
    // The edge points straight at the start and doesn't reach it, so it crosses neither ray.
    same_way(ux, uy, vx, vy, ray.east, ray.north)
  } else {
    // This ties which side of each ray the ends are on to which side of the edge the start is on.
    prove v_left * uy - u_left * vy == ray.north * side
  }
}

// An edge that crosses the ray's line does so ahead of the start just if the start is on the
// proper side of that edge.
proof fn crossing_by_side(ray: Ray, from: Point, to: Point) {
  spec side = side_of(ray.start, from, to)

  require ray.left_of(from) != 0

  claim (ray.crossing(from, to) == 1) == (ray.left_of(from) < 0 < ray.left_of(to) and side > 0)
  claim (ray.crossing(from, to) == -1) == (ray.left_of(to) < 0 < ray.left_of(from) and side < 0)

  length = ray.east * ray.east + ray.north * ray.north
  prove length > 0

  // Turning and stretching the axes to fit the ray only multiplies `side` by a positive number.
  prove ray.left_of(to) * ray.ahead(from) - ray.left_of(from) * ray.ahead(to) == length * side
}

// Two places that lie the same way from the origin are on the same side of any line through it.
proof fn same_way(ux: Int, uy: Int, vx: Int, vy: Int, east: Int, north: Int) {
  spec u_left = east * uy - north * ux
  spec v_left = east * vy - north * vx

  require ux * vy == uy * vx, ux * vx + uy * vy > 0

  claim (u_left > 0) == (v_left > 0) and (u_left < 0) == (v_left < 0)
}

// Beyond the box and its margin no edge is near and nothing is circled, so `covers` may stop early.
proof fn box_hides_nothing(shape: Area, point: Point) {
  spec is_near_box = shape.box.is_near(Rectangle.at(point), shape.margin)

  claim if shape.is_near_edge(point) { is_near_box }
  claim if shape.is_closed and shape.turns_to_the_east(point) != 0 { is_near_box }

  if shape.is_closed and not shape.box.has(point) { no_turns_outside_box(shape, point) }
  prove every edge, to in shape.outline {
    if is_near_segment(point, shape.edge_from(edge), to, shape.margin) { is_near_box }
  } by {
    (share, whole) = nearest_spot(point, shape.edge_from(edge), to)
    found_spot_is_near(point, shape.edge_from(edge), to, shape.margin)
    near_spot_is_near_box(point, shape.edge_from(edge), to, shape.margin, share, whole, shape.box)
  }
}

// No edge in a box that's far from the point is near it, and a run of them turns as its ends say.
proof fn far_run_is_known(shape: Area, point: Point, box: Rectangle, first: Size, end: Size) {
  require first < end <= shape.outline.size, not box.is_near(Rectangle.at(point), shape.margin)
  require every edge in first..end {
    box.has(shape.edge_from(edge)) and box.has(shape.edge_to(edge))
  }

  claim every edge in first..end {
    not is_near_segment(point, shape.edge_from(edge), shape.edge_to(edge), shape.margin)
  }

  claim shape.turns_before(point, end) - shape.turns_before(point, first)
    == crossings_of_run(point, box, shape.edge_from(first), shape.edge_to(end - 1))

  if end - 1 > first { far_run_is_known(shape, point, box, first, end - 1) }
  (from, to) = (shape.edge_from(end - 1), shape.edge_to(end - 1))
  prove crossing(point, from, to) == crossings_of_run(point, box, from, to)
  if is_near_segment(point, from, to, shape.margin) {
    (share, whole) = nearest_spot(point, from, to)
    found_spot_is_near(point, from, to, shape.margin)
    near_spot_is_near_box(point, from, to, shape.margin, share, whole, box)
  }
}

proof fn no_turns_outside_box(shape: Area, point: Point) {
  require shape.is_closed, not shape.box.has(point)
  claim shape.turns_to_the_east(point) == 0

  changes_cancel(
    shape,
    edge => crossing(point, shape.edge_from(edge), shape.edge_to(edge)),
    corner => crossings_of_run(point, shape.box, shape.outline[0], corner),
  )
}

proof fn odd_crossings_leave_a_turn(shape: Area, ray: Ray) {
  claim if shape.edges_crossed(ray) % 2 == 1 { shape.turns(ray) != 0 }

  prove every done in 0..shape.outline.size + 1 {
    edges = range_list(0, done)
    edges.count(edge => ray.crossing(shape.edge_from(edge), shape.edge_to(edge)) != 0)
      == edges.sum(edge => ray.crossing(shape.edge_from(edge), shape.edge_to(edge)))
        + 2 * edges.count(edge => ray.crossing(shape.edge_from(edge), shape.edge_to(edge)) == -1)
  }
}

// Two edges only cross if their boxes touch.
proof fn boxes_hide_no_crossing(shape: Area) {
  claim every i in 0..shape.outline.size {
    every j in 0..shape.outline.size {
      if shape.edges_cross(i, j) {
        shape.edges_cross(j, i) and shape.edges.boxes[j].is_near(shape.edges.boxes[i], 0)
      }
    }
  } by {
    (a, b, c, d) = (shape.edge_from(i), shape.edge_to(i), shape.edge_from(j), shape.edge_to(j))
    crossing_joins_boxes(a, b, c, d, shape.edges.boxes[i], shape.edges.boxes[j])
  }
}
