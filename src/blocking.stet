// What keeps a station from standing where it was planned. A station is given by its position.
import ./gap { would_clash }
import ./geometry { squared_distance }
import ./layout { Layout, Station }
import ./plan { Plan }
import ./point_index { is_in_square }
import ./stakes { Stakes, Verdict, clashes_with_held }

// Whether its planned place is on open ground, and clashes with no held station.
pub spec fn is_clear(plan: Plan, stations: [Station], verdicts: [Verdict], i: Int) -> Bool {
  station = stations.get(i) else return false
  plan.is_open_at(station.planned) and every j in 0..verdicts.size {
    not clashes_with_held(plan, stations, verdicts, i, station.planned, j)
  }
}

// A source, `i`, also gives way to a sensor, `j`, that's kept with no stake to hold it, and is less
// than `min_gap` away.
pub spec fn gives_way(
  plan: Plan,
  stations: [Station],
  verdicts: [Verdict],
  i: Int,
  j: Int,
) -> Bool {
  (some(source), some(sensor)) = (stations.get(i), stations.get(j)) else return false
  source.number.kind == :source
    and sensor.number.kind == :sensor
    and verdicts.get(j) is not some(:held(_))
    and is_clear(plan, stations, verdicts, j)
    and squared_distance(source.planned, sensor.planned) < plan.min_gap * plan.min_gap
}

pub spec fn may_stay(plan: Plan, stations: [Station], verdicts: [Verdict], i: Int) -> Bool {
  is_clear(plan, stations, verdicts, i)
    and every j in 0..stations.size { not gives_way(plan, stations, verdicts, i, j) }
}

pub fn is_blocked(plan: Plan, layout: Layout, stakes: Stakes, i: Size) -> Bool {
  claim result == not may_stay(plan, layout.stations, stakes.verdicts, i)

  is_obstructed(plan, layout, stakes, i)
    or not sensors_in_the_way(plan, layout, stakes, i).is_empty()
}

// The names of the areas that block a station, or if there are none, the numbers of the stations.
pub fn blockers(plan: Plan, layout: Layout, stakes: Stakes, i: Size) -> List<Text> {
  planned = layout.stations[i].planned
  areas = plan.names_of_areas_at(planned)
  if not areas.is_empty() { return areas }
  others =
    stakes.clashes(plan, layout.stations, i, planned) + sensors_in_the_way(plan, layout, stakes, i)
  others.sorted().map(j => layout.stations[j].number.text())
}

fn is_obstructed(plan: Plan, layout: Layout, stakes: Stakes, i: Size) -> Bool {
  claim result == not is_clear(plan, layout.stations, stakes.verdicts, i)

  planned = layout.stations[i].planned
  not plan.allows(planned) or not stakes.clashes(plan, layout.stations, i, planned).is_empty()
}

// The kept sensors that are less than `min_gap` from a source, apart from those that are held.
fn sensors_in_the_way(plan: Plan, layout: Layout, stakes: Stakes, i: Size) -> List<Size> {
  claim every j in result { gives_way(plan, layout.stations, stakes.verdicts, i, j) }
  claim every j in 0..layout.stations.size {
    if gives_way(plan, layout.stations, stakes.verdicts, i, j) { result.has(j) }
  }

  station = layout.stations[i]
  if station.number.kind == :sensor { return [] }
  prove every j, other in layout.stations {
    if gives_way(plan, layout.stations, stakes.verdicts, i, j) {
      is_in_square(other.planned, station.planned, plan.min_gap)
    }
  }

  var found = List<Size>()
  for j in layout.places.near(station.planned, plan.min_gap) {
    other = layout.stations[j]
    if other.number.kind != :sensor or stakes.verdicts[j] is :held(_) { continue }
    if not would_clash(plan, station, station.planned, other, other.planned) { continue }
    if not is_obstructed(plan, layout, stakes, j) { found.push(j) }
  }

  found
}
