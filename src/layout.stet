// Where the stations would stand if nothing were in the way.
import ./geometry { Point }
import ./plan { Kind, Plan }

// Lines, and the stations along each, count from 1 at the south-west corner.
pub data Number { kind: Kind, line: Int, station: Int }

pub fn Number.text(self) -> Text { "{@kind.letter}{@line}-{@station}" }

pub data Station { number: Number, planned: Point }

// The survey is too small to hold one station of this kind.
pub data NoRoom { kind: Kind }

// Returns the sensors and then the sources, each in the order of their numbers.
pub fn lay_out(plan: Plan) -> List<Station> {
  claim if succeeds {
    every station in result { plan.bounds.has(station.planned) }
  }

  lay_out_kind(plan, :sensor) + lay_out_kind(plan, :source)
}

pub fn planned_points(stations: [Station], kind: Kind) -> List<Point> {
  stations.filter(station => station.number.kind == kind).map(station => station.planned)
}

// Stations begin half a spacing from the edge, and lines begin a whole number of the other kind's
// station spacings from it. So a line crosses the others halfway between two of their stations,
// and midpoints land in the middle of their cells.
fn lay_out_kind(plan: Plan, kind: Kind) -> List<Station> {
  claim if succeeds {
    every station in result { plan.bounds.has(station.planned) }
  }

  bounds = plan.bounds
  lines = plan.lines(kind)
  crossing_spacing = plan.lines(kind.other()).station_spacing
  first_line = lines.line_spacing / 2 / crossing_spacing * crossing_spacing
  (line_length, breadth) = match kind {
    :sensor => (bounds.width(), bounds.height())
    :source => (bounds.height(), bounds.width())
  }

  alongs = steps(lines.station_spacing / 2, lines.station_spacing, line_length)

  var stations = List<Station>()
  for line, across in steps(first_line, lines.line_spacing, breadth) {
    for station, along in alongs {
      planned = match kind {
        :sensor => Point { x: bounds.west + along, y: bounds.south + across }
        :source => Point { x: bounds.west + across, y: bounds.south + along }
      }

      number = Number { kind, line: line + 1, station: station + 1 }
      stations.push(Station { number, planned })
    }
  }

  if stations.is_empty() { fail NoRoom { kind } }
  stations
}

fn steps(first: Int, spacing: Int, last: Int) -> List<Int> {
  require spacing > 0
  claim every step in result { first <= step <= last }

  var found = List<Int>()
  for step in first..=last by spacing { found.push(step) }
  found
}
