// When two stations are too close. All of the running code asks here.
import ./geometry { Point, squared_distance }
import ./layout { Station }
import ./plan { Plan }

// Two stations clash if they'd stand less than `min_gap` apart, unless they're of one kind and both
// at their planned places.
pub spec fn clash(plan: Plan, a: Station, at_a: Point, b: Station, at_b: Point) -> Bool {
  squared_distance(at_a, at_b) < plan.min_gap * plan.min_gap
    and not (a.number.kind == b.number.kind and at_a == a.planned and at_b == b.planned)
}

pub fn would_clash(plan: Plan, a: Station, at_a: Point, b: Station, at_b: Point) -> Bool {
  claim result == clash(plan, a, at_a, b, at_b)

  are_as_planned = at_a == a.planned and at_b == b.planned
  is_too_close(plan, at_a, at_b) and not (are_as_planned and a.number.kind == b.number.kind)
}

// This is the whole rule for a station that's moving, since it's off its planned place.
pub fn is_too_close(plan: Plan, a: Point, b: Point) -> Bool {
  squared_distance(a, b) < plan.min_gap * plan.min_gap
}
