// Where the stations would stand if nothing were in the way.
import ./geometry { Length, Point, Spacing, TwoLengths }
import ./plan { Kind, Plan }
import ./point_index { PointIndex }

// Lines, and the stations along each, count from 1 at the south-west corner.
pub data Number { kind: Kind, line: Int, station: Int }

pub fn Number.text(self) -> Text { "{@kind.letter}{@line}-{@station}" }

// Two numbers are never written alike.
pub proof fn text_is_unique(a: Number, b: Number) {
  require a.line >= 1, b.line >= 1
  claim if a.text() == b.text() { a == b }
}

pub data Station { number: Number, planned: Point }

// `places` has each station's planned place, at the same position as in `stations`.
pub type Layout { pub readonly stations: List<Station>, pub readonly places: PointIndex }
  claim @places.points.size == @stations.size
  claim every position, station in @stations { @places.points[position] == station.planned }

pub fn Layout.new(take stations: List<Station>) -> Layout {
  claim result.stations == old stations

  planned: List<Point?> = stations.map(station => station.planned)
  Layout { stations, places: PointIndex(planned) }
}

// The survey is too small to hold one station of this kind.
pub data NoRoom { kind: Kind }

// The easting and northing that a number stands for, by the rule in NOTES.md.
pub spec fn Number.place(self, plan: Plan) -> (Int, Int) {
  (own, other) = match @kind {
    :sensor => (plan.sensors, plan.sources)
    :source => (plan.sources, plan.sensors)
  }

  half = own.line_spacing / 2
  across = half - half % other.station_spacing + (@line - 1) * own.line_spacing
  along = own.station_spacing / 2 + (@station - 1) * own.station_spacing
  match @kind {
    :sensor => (plan.bounds.west + along, plan.bounds.south + across)
    :source => (plan.bounds.west + across, plan.bounds.south + along)
  }
}

// Whether the survey is large enough to have a station with this number.
pub spec fn Number.fits(self, plan: Plan) -> Bool {
  (x, y) = @place(plan)
  @line >= 1 and @station >= 1 and x <= plan.bounds.east and y <= plan.bounds.north
}

pub spec fn Station.is_in_place(self, plan: Plan) -> Bool {
  (x, y) = @number.place(plan)
  @number.fits(plan) and @planned.x == x and @planned.y == y and plan.bounds.has(@planned)
}

pub spec fn has_room(plan: Plan, kind: Kind) -> Bool {
  Number { kind, line: 1, station: 1 }.fits(plan)
}

// Sensors come before sources, and then lower lines and lower stations come first.
pub spec fn Number.is_before(self, other: Number) -> Bool {
  if @kind != other.kind { return @kind == :sensor }
  @line < other.line or (@line == other.line and @station < other.station)
}

spec fn is_in_order(stations: [Station]) -> Bool {
  every j in 0..stations.size {
    every i in 0..j { stations[i].number.is_before(stations[j].number) }
  }
}

// Returns the sensors and then the sources, each in the order of their numbers.
pub fn lay_out(plan: Plan) -> List<Station> {
  claim succeeds == (has_room(plan, :sensor) and has_room(plan, :source))
  claim if succeeds {
    every station in result {
      plan.bounds.has(station.planned) and station.is_in_place(plan)
    }
  }

  // No number is left out, and none comes twice.
  claim if succeeds {
    every number: Number {
      if number.fits(plan) { result.any(station => station.number == number) }
    }
  }

  claim if succeeds { is_in_order(result) and result.size == station_count(plan) }

  lay_out_kind(plan, :sensor) + lay_out_kind(plan, :source)
}

// How many stations the plan has, of both kinds. It takes no time or memory, however many that is.
pub fn station_count(plan: Plan) -> Int {
  (sensor_alongs, sensor_acrosses) = steps_of(plan, :sensor)
  (source_alongs, source_acrosses) = steps_of(plan, :source)
  sensor_alongs.size() * sensor_acrosses.size() + source_alongs.size() * source_acrosses.size()
}

pub fn planned_points(stations: [Station], kind: Kind) -> List<Point> {
  stations.filter(station => station.number.kind == kind).map(station => station.planned)
}

// Distances from the west or south edge, which go no farther than `last`.
data Steps { first: Length, spacing: Spacing, last: TwoLengths }

// Returns where the stations are along each line, and where the lines are across the survey.
//
// Stations begin half a spacing from the edge, and lines begin a whole number of the other kind's
// station spacings from it. If the lines are a whole number of those apart too, each crosses the
// others halfway between two of their stations, and midpoints land in the middle of their cells.
fn steps_of(plan: Plan, kind: Kind) -> (Steps, Steps) {
  lines = plan.lines(kind)
  crossing_spacing = plan.lines(kind.other()).station_spacing
  first_line = lines.line_spacing / 2 / crossing_spacing * crossing_spacing
  (line_length, breadth) = match kind {
    :sensor => (plan.bounds.width(), plan.bounds.height())
    :source => (plan.bounds.height(), plan.bounds.width())
  }

  (
    Steps { first: lines.station_spacing / 2, spacing: lines.station_spacing, last: line_length },
    Steps { first: first_line, spacing: lines.line_spacing, last: breadth },
  )
}

fn lay_out_kind(plan: Plan, kind: Kind) -> List<Station> {
  claim succeeds == has_room(plan, kind)
  claim if succeeds {
    every station in result { station.number.kind == kind and station.is_in_place(plan) }
  }

  claim if succeeds {
    every number: Number {
      if number.kind == kind and number.fits(plan) {
        result.any(station => station.number == number)
      }
    }
  }

  claim if succeeds { is_in_order(result) }
  claim if succeeds {
    result.size == steps_of(plan, kind).0.size() * steps_of(plan, kind).1.size()
  }

  bounds = plan.bounds
  steps = steps_of(plan, kind)
  (alongs, acrosses) = (steps.0.list(), steps.1.list())

  // The numbers that fit are those that the two loops reach.
  prove every number: Number {
    if number.kind == kind and number.fits(plan) {
      number.line <= acrosses.size and number.station <= alongs.size
    }
  }

  var stations = List<Station>()
  for line, across in acrosses {
    invariant has_numbers(stations, kind, line, alongs.size)
    invariant stations.size == line * alongs.size

    for station, along in alongs {
      planned = match kind {
        :sensor => Point { x: bounds.west + along, y: bounds.south + across }
        :source => Point { x: bounds.west + across, y: bounds.south + along }
      }

      number = Number { kind, line: line + 1, station: station + 1 }
      stations.push(Station { number, planned })
    }
  }

  if stations.is_empty() { fail NoRoom { kind } }
  stations
}

// Whether there's every station of the first `lines` lines.
spec fn has_numbers(stations: [Station], kind: Kind, lines: Int, per_line: Int) -> Bool {
  every number: Number {
    if number.kind == kind and 1 <= number.line <= lines and 1 <= number.station <= per_line {
      stations.any(station => station.number == number)
    }
  }
}

fn Steps.size(self) -> Int {
  if @first > @last { 0 } else { (@last - @first) / @spacing + 1 }
}

fn Steps.list(self) -> List<Int> {
  claim every i, step in result { step == @first + i * @spacing and @first <= step <= @last }
  claim @first + result.size * @spacing > @last and result.size == @size()

  List.filled_by(@size(), i => @first + i * @spacing)
}
