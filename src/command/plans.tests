// The plans that the command's tests give it.
import /src/geometry { Metres }

pub data DraftLines {
  line_spacing: Metres,
  station_spacing: Metres,
  max_move: Metres,
  search_step: Metres? = none,
}

pub fn lines(line_spacing: Metres, station_spacing: Metres, max_move: Metres) -> DraftLines {
  DraftLines { line_spacing, station_spacing, max_move }
}

// A plan as its user would write it. It needn't be valid.
pub data Draft {
  name: Text? = none,
  west: Metres = 0,
  south: Metres = 0,
  east: Metres,
  north: Metres,
  sensors: DraftLines = lines(200, 50, 60),
  sources: DraftLines = lines(200, 50, 150),
  range: Metres,
  settings: Text = "",         // Any other members, in JSON, such as `"min_gap": 10`.
  forbidden: List<Text> = [],  // Each area, in JSON.
}

pub fn Draft.json(self) -> Text {
  var members = List<Text>()
  if @name is some(name) { members.push("\"name\": \"{name}\"") }
  edges = [("west", @west), ("south", @south), ("east", @east), ("north", @north)]
  members.push("\"bounds\": {object(edges.map(((edge, place)) => member(edge, place)))}")
  members.push("\"sensors\": {@sensors.json()}")
  members.push("\"sources\": {@sources.json()}")
  members.push(member("range", @range))
  if not @settings.is_empty() { members.push(@settings) }
  if not @forbidden.is_empty() { members.push("\"forbidden\": [{@forbidden.join(", ")}]") }
  object(members)
}

fn DraftLines.json(self) -> Text {
  var members: List<Text> = [
    member("line_spacing", @line_spacing),
    member("station_spacing", @station_spacing),
    member("max_move", @max_move),
  ]
  if @search_step is some(step) { members.push(member("search_step", step)) }
  object(members)
}

fn member(name: Str, value: Metres) -> Text {
  "\"{name}\": {value.text().without_trailing_zeros()}"
}

fn object(members: [Text]) -> Text { "\{{members.join(", ")}}" }

pub fn circle(name: Str, x: Metres, y: Metres, radius: Metres) -> Text {
  "\{\"shape\": \"circle\", \"name\": \"{name}\", \"centre\": [{x}, {y}], {member("radius", radius)}}"
}

// It has four sensors and two sources, and a well on R1-3 that's too wide to move out of.
pub fn small_plan() -> Draft {
  Draft {
    west: 1000,
    south: 5000,
    east: 1200,
    north: 5100,
    sensors: lines(100, 50, 5),
    sources: lines(200, 50, 5),
    range: 50,
    forbidden: [circle("Pozo, Ñ", 1125, 5050, 8)],
  }
}

pub fn small_plan_with(area: Str) -> Draft { Draft { ..small_plan(), forbidden: [area] } }

// It has three lines of 16 sensors, and four lines of 12 sources.
pub fn llano(take forbidden: List<Text> = [], settings: Str = "") -> Draft {
  Draft { name: "Llano", east: 800, north: 600, range: 400, settings, forbidden }
}

// Two obstacles on the Llano.
pub const pozo = circle("Pozo", 300, 300, 100)
pub const tumba = circle("Tumba", 520, 300, 50)
