// What keeps a station from standing where it was planned.
import ./geometry { near_on_both_axes, squared_distance }
import ./layout { Station }
import ./plan { Plan }
import ./station_index { StationIndex }

// A source gives way to a kept sensor that's less than `min_gap` from it.
pub spec fn gives_way(plan: Plan, source: Station, sensor: Station) -> Bool {
  source.number.kind == :source
    and sensor.number.kind == :sensor
    and plan.allows(sensor.planned)
    and squared_distance(source.planned, sensor.planned) < plan.min_gap * plan.min_gap
}

pub spec fn may_stay(plan: Plan, station: Station, stations: [Station]) -> Bool {
  plan.allows(station.planned) and every other in stations { not gives_way(plan, station, other) }
}

pub fn is_blocked(plan: Plan, station: Station, index: StationIndex) -> Bool {
  claim result == not may_stay(plan, station, index.stations)

  not plan.allows(station.planned) or not sensors_in_the_way(plan, station, index).is_empty()
}

// The names of the areas that block a station, or if there are none, the numbers of the sensors.
pub fn blockers(plan: Plan, station: Station, index: StationIndex) -> List<Text> {
  areas = plan.blockers(station.planned)
  if not areas.is_empty() { return areas }
  sensors_in_the_way(plan, station, index).map(sensor => sensor.number.text())
}

// The kept sensors that are less than `min_gap` from a source. Their lines are numbered from south
// to north, so the index gives them in the order of their numbers.
fn sensors_in_the_way(plan: Plan, station: Station, index: StationIndex) -> List<Station> {
  claim every other in result {
    index.stations.has(other) and gives_way(plan, station, other)
  }

  claim every other in index.stations {
    if gives_way(plan, station, other) { result.has(other) }
  }

  if station.number.kind == :sensor { return [] }
  prove every other in index.stations {
    if gives_way(plan, station, other) {
      (other.planned.x - station.planned.x).abs() <= plan.min_gap
        and (other.planned.y - station.planned.y).abs() <= plan.min_gap
    }
  } by {
    near_on_both_axes(station.planned, other.planned, plan.min_gap)
  }

  var found = List<Station>()
  for position in index.near(station.planned, plan.min_gap) {
    other = index.stations[position]
    is_close = squared_distance(station.planned, other.planned) < plan.min_gap * plan.min_gap
    if is_close and other.number.kind == :sensor and plan.allows(other.planned) {
      found.push(other)
    }
  }

  found
}
