import ./area_index { AreaIndex }
import ./areas
import ./geometry { is_within }
import ./layout { Number, lay_out }
import ./samples { SmallPlan, SmallStakes, at, field_with, position_of, stakes_near }
import ./stakes { judge }
import ./survey { design }

fn spot_of(plan: Plan, id: Str) -> Point? {
  design(plan).placements[position_of(lay_out(plan), id)].spot
}

// S2-8 is planned at (280, 300), and may move 50.
test "a station may move exactly as far as allowed, and is dropped if that isn't enough" {
  moved =
    spot_of(field_with([areas.circle("Pond", at(280, 300), 49)]), "S2-8") else panic("dropped")
  expect 49 * 49 < squared_distance(moved, at(280, 300)) <= 50 * 50
  expect spot_of(field_with([areas.circle("Pond", at(280, 300), 50)]), "S2-8") is none
}

// S2-1 is planned at (280, 20), and the only free ground in reach is south of the survey.
test "a station never leaves the survey" {
  yard = areas.polygon("Yard", [at(200, 0), at(400, 0), at(400, 75), at(200, 75)], 0)
  expect spot_of(field_with([yard]), "S2-1") is none
}

// S2-8 is planned at (280, 300). With a step of 40, its lattice has four other spots, and the
// sources beside it stand on those to the north and south.
test "a station tries the ends if its lattice's open spots are crowded, and not if one is legal" {
  var plan = field_with([areas.circle("Rock", at(280, 300), 1)])
  plan.sources.search_step = 40
  expect spot_of(plan, "S2-8") == at(240, 300) or spot_of(plan, "S2-8") == at(320, 300)

  plan.forbidden =
    AreaIndex(plan.forbidden.areas + [areas.corridor("Ditch", [at(240, 300), at(320, 300)], 1)])
  moved = spot_of(plan, "S2-8") else panic("dropped")
  expect squared_distance(moved, at(280, 300)) == 50 * 50
}

test "a station goes farther to fill a hole, and to the nearest spot if nothing is thin" {
  plan = field_with([areas.circle("Rock", at(100, 100), 3)])
  layout = Layout([
    Station { number: Number { kind: :sensor, line: 1, station: 1 }, planned: at(100, 300) },
    Station { number: Number { kind: :source, line: 1, station: 1 }, planned: at(100, 100) },
  ])
  no_stakes = judge(plan, layout.stations, Map())
  var wanted = List.filled(plan.grid().size(), 0)
  expect place(plan, layout, no_stakes, wanted)[1].spot == at(100, 95)

  wanted[10 * 40 + 6] = 1  // This cell begins at (120, 200).
  expect place(plan, layout, no_stakes, wanted)[1].spot == at(140, 100)
}

test "favouring thin coverage leaves fewer thin cells than the nearest spots would" {
  plan = field_with([areas.circle("Pond", at(290, 290), 70)])
  survey = design(plan)
  wanted = survey.unobstructed_counts
  nearest = place(plan, Layout(lay_out(plan)), survey.stakes, List.filled(wanted.size, 0))
  counts =
    count_midpoints(plan.grid(), plan.range, spots(nearest, :source), spots(nearest, :sensor))
  expect thin_cells(survey.counts, wanted) < thin_cells(counts, wanted)
}

fn thin_cells(counts: [Int], wanted: [Int]) -> Int {
  var thin = 0
  for cell, count in counts { thin += Int(2 * count < wanted[cell]) }
  thin
}

test "a moved station keeps its distance from every other" (small: SmallPlan) {
  placements = design(small.plan()).placements
  for i, moved in placements {
    if moved.spot == moved.station.planned { continue }
    for j, other in placements {
      (some(a), some(b)) = (moved.spot, other.spot) else continue
      expect i == j or (a.x - b.x).pow(2) + (a.y - b.y).pow(2) >= small.min_gap.pow(2)
    }
  }
}

// Whether station `i`, at this spot, would clash with any of those that are standing.
fn model_clashes(plan: Plan, stations: [Station], standing: [Point?], i: Int, a: Point) -> Bool {
  for j, other in stations {
    b = standing[j] else continue
    if other.number.kind == stations[i].number.kind
        and a == stations[i].planned
        and b == other.planned {
      continue
    }

    if (a.x - b.x).pow(2) + (a.y - b.y).pow(2) < plan.min_gap.pow(2) { return true }
  }

  false
}

// Where each station is held, if it is.
fn model_held(plan: Plan, stations: [Station], list: Map<Number, Point>) -> List<Point?> {
  var held: List<Point?> = stations.map(_ => none)
  for i, station in stations {
    stake = list.get(station.number) else continue
    distance = (stake.x - station.planned.x).pow(2) + (stake.y - station.planned.y).pow(2)
    if not plan.allows(stake) or distance > plan.lines(station.number.kind).max_move.pow(2) {
      continue
    }

    if not model_clashes(plan, stations, held, i, stake) { held[i] = stake }
  }

  held
}

// Follows the rule as NOTES.md and README.md word it. It recounts the whole survey for each
// station, and looks at every centimetre of the survey for spots.
fn model_spots(plan: Plan, stations: [Station], held: [Point?]) -> List<Point?> {
  var standing: List<Point?> = stations.map(station => station.planned)
  wanted = model_counts(plan, stations, standing)
  for i, station in stations {
    is_free =
      plan.allows(station.planned) and not model_clashes(plan, stations, held, i, station.planned)
    if held[i] is not none or not is_free { standing[i] = held[i] }
  }

  for i, source in stations {
    for j, sensor in stations {
      if source.number.kind != :source or sensor.number.kind != :sensor { continue }
      (some(a), some(b)) = (standing[i], standing[j]) else continue
      if (a.x - b.x).pow(2) + (a.y - b.y).pow(2) < plan.min_gap.pow(2) { standing[i] = none }
    }
  }

  for i, station in stations {
    if standing[i] is not none { continue }
    counts = model_counts(plan, stations, standing)
    lines = plan.lines(station.number.kind)
    var on_lattice = List<(Int, Int, Point)>(), at_ends = List<(Int, Int, Point)>()
    for y in plan.bounds.south..=plan.bounds.north {
      for x in plan.bounds.west..=plan.bounds.east {
        (east, north) = (x - station.planned.x, y - station.planned.y)
        distance = east * east + north * north
        (is_in_column, is_in_row) = (east % lines.search_step == 0, north % lines.search_step == 0)
        is_on_lattice = is_in_row and is_in_column
        is_at_end = (is_in_row and (east.abs() + 1).pow(2) + north.pow(2) > lines.max_move.pow(2))
          or (is_in_column and east.pow(2) + (north.abs() + 1).pow(2) > lines.max_move.pow(2))
        if not is_on_lattice and not is_at_end { continue }
        if distance > lines.max_move.pow(2) or not plan.allows(at(x, y)) { continue }
        if standing.any(
          other => other is some(p) and (p.x - x).pow(2) + (p.y - y).pow(2) < plan.min_gap.pow(2)
        ) {
          continue
        }

        var worth = 0
        for cell in model_cells(plan, stations, standing, station, at(x, y)) {
          if counts[cell] >= wanted[cell] { continue }
          worth += ((wanted[cell] - counts[cell]) * 1024).ceil_div(wanted[cell]).pow(2)
        }

        if is_on_lattice { on_lattice.push((distance, -worth, at(x, y))) }
        if is_at_end { at_ends.push((distance, -worth, at(x, y))) }
      }
    }

    var options = if on_lattice.is_empty() { at_ends } else { on_lattice }
    best = options.map(option => -option.1).max() else continue
    options.retain(option => -option.1 * 20 >= best * 19)
    standing[i] = options.sorted_by(option => (option.0, option.1))[0].2
  }

  standing
}

fn model_counts(plan: Plan, stations: [Station], standing: [Point?]) -> List<Int> {
  var counts = List.filled(plan.grid().size(), 0)
  for i, station in stations {
    if station.number.kind == :source and standing[i] is some(spot) {
      for cell in model_cells(plan, stations, standing, station, spot) { counts[cell] += 1 }
    }
  }

  counts
}

// The cell of each pair that the station would form from this spot.
fn model_cells(
  plan: Plan,
  stations: [Station],
  standing: [Point?],
  station: Station,
  spot: Point,
) -> List<Int> {
  var cells = List<Int>()
  for i, other in stations {
    if other.number.kind == station.number.kind { continue }
    if standing[i] is some(partner) and is_within(spot, partner, plan.range) {
      cells.push(plan.grid().midpoint_cell(spot, partner))
    }
  }

  cells
}

fn expect_matches_model(plan: Plan, list: Map<Number, Point>) {
  stations = lay_out(plan)
  expect design(plan, list).placements.map(placement => placement.spot)
    == model_spots(plan, stations, model_held(plan, stations, list))
}

test "matches a slow model" (small: SmallPlan) { expect_matches_model(small.plan(), Map()) }

test "matches a slow model around stakes" (small: SmallPlan, stakes: SmallStakes) {
  plan = small.plan()
  expect_matches_model(plan, stakes_near(plan, stakes))
}
