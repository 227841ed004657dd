// Draws the lines, their stations and the pulled stakes.
import markup
import /src/geometry { Point, metres_text }
import /src/layout { Station }
import /src/outcomes { Outcome }
import /src/placement { Placement }
import /src/plan { Kind, Lines }
import /src/survey { Survey }
import ./sheet { Sheet, mm }

// Half a symbol's width, in full and at the least that's easily seen.
const full_radius = 0.65
const visible_radius = 0.35

// Where lines are closer than this many millimetres, only some have their numbers shown.
const least_label_spacing = 8

table colour(kind: Kind) -> Str {
  :sensor => "#10203f"
  :source => "#c81e1e"
}

pub fn draw(sheet: Sheet, survey: Survey) -> Html {
  // The stations that changed go on top.
  var layers = Kind.all.map(kind => lines(sheet, survey, kind))
  for outcome in Outcome.all {
    for kind in Kind.all {
      own = survey.reported_as(kind, outcome)
      radius = symbol_radius(sheet, survey.plan.lines(kind), outcome)
      marks = own.map(placement => mark(sheet, placement, outcome, radius))
      layers.push(styled(kind, outcome, radius, marks))
    }

    // A kept station has no title, so it mustn't take the pointer from a stake that has one.
    if outcome == :kept and survey.has_list { layers.push(pulled_stakes(sheet, survey)) }
  }

  Html.join(layers)
}

// Symbols shrink where a line's stations are close, so they don't hide the coverage. The line still
// shows where the kept ones are, but one that changed stays visible if there's room between lines.
fn symbol_radius(sheet: Sheet, own: Lines, outcome: Outcome) -> F64 {
  radius = min(sheet.length(own.station_spacing) / 4.0, full_radius)
  if outcome == :kept { return radius }
  max(radius, min(sheet.length(own.line_spacing) / 16.0, visible_radius))
}

// The symbol by itself, for the legend.
pub fn sample(kind: Kind, outcome: Outcome) -> Html {
  radius = 0.9
  styled(kind, outcome, radius, ["<path d='M4.5 -1.1{symbol(kind, outcome, radius)}'/>"])
}

fn styled(kind: Kind, outcome: Outcome, radius: F64, marks: [Html]) -> Html {
  (fill, stroke, width) = match outcome {
    :kept => (colour(kind), "#fff", 0.2)
    :moved => ("#fff", colour(kind), 0.45)
    :dropped => ("none", colour(kind), 0.75)
  }

  """
    <g class='{kind.name} {outcome.name}' fill='{fill}' stroke='{stroke}' stroke-width='{mm(width * radius)}'>
    {marks}</g>

    """
}

// A station that changed has a title, which a browser shows when the pointer is on it.
fn mark(sheet: Sheet, placement: Placement, outcome: Outcome, radius: F64) -> Html {
  number = placement.station.number.text()
  planned = sheet.pair(placement.station.planned)
  shape = symbol(placement.kind(), outcome, radius)
  (some(spot), some(distance)) = (placement.spot, placement.distance_moved())
    else return "<path d='M{planned}{shape}'><title>{number}, dropped</title></path>\n"

  if outcome == :kept { return "<path d='M{sheet.pair(spot)}{shape}'/>\n" }
  """
    <path d='M{planned}L{sheet.pair(spot)}' stroke-width='{mm(radius * 0.3)}'/>
    <path d='M{sheet.pair(spot)}{shape}'><title>{number}, moved {metres_text(distance)}</title></path>

    """
}

// The commands that draw a symbol around a path's current point.
fn symbol(kind: Kind, outcome: Outcome, radius: F64) -> Text {
  if outcome == :dropped {
    (half, whole) = (mm(1.3 * radius), mm(2.6 * radius))
    return "m-{half} -{half}l{whole} {whole}m0 -{whole}l-{whole} {whole}"
  }

  (half, whole) = (mm(radius), mm(2.0 * radius))
  match kind {
    :sensor => "m-{half} 0a{half} {half} 0 0 0 {whole} 0a{half} {half} 0 0 0 -{whole} 0z"
    :source => "m-{half} -{half}h{whole}v{whole}h-{whole}z"
  }
}

fn pulled_stakes(sheet: Sheet, survey: Survey) -> Html {
  plan = survey.plan
  radius =
    max(symbol_radius(sheet, plan.sensors, :moved), symbol_radius(sheet, plan.sources, :moved))
  var marks = List<Html>()
  for pull in survey.pulls() {
    if not plan.bounds.has(pull.stake) { continue }
    title: Html = "<title>{pull.number.text()}, pulled</title>"
    marks.push("<path d='M{sheet.pair(pull.stake)}{diamond(radius)}'>{title}</path>\n")
  }

  styled_as_pulled(radius, marks)
}

// A pulled stake's symbol by itself, for the legend.
pub fn pulled_sample() -> Html {
  styled_as_pulled(full_radius, ["<path d='M4.5 -1.1{diamond(full_radius)}'/>"])
}

// Without `pointer-events`, only the outline of a hollow symbol would show its title.
fn styled_as_pulled(radius: F64, marks: [Html]) -> Html {
  """
    <g class='stake pulled' fill='none' stroke='#ff6a00' stroke-width='{mm(0.7 * radius)}' pointer-events='all'>
    {marks}</g>

    """
}

// It goes around a station's symbol of this radius, as one often stands at the same place.
fn diamond(radius: F64) -> Text {
  half = mm(2.4 * radius)
  "m-{half} 0l{half} -{half}l{half} {half}l-{half} {half}z"
}

// The planned lines, with their numbers beyond the east and north edges.
fn lines(sheet: Sheet, survey: Survey, kind: Kind) -> Html {
  radius = symbol_radius(sheet, survey.plan.lines(kind), :kept)
  stations = survey.placements
    .map(placement => placement.station)
    .filter(station => station.number.kind == kind)
  label_every =
    (least_label_spacing * sheet.scale).ceil_div(10 * survey.plan.lines(kind).line_spacing)
  var path = "", labels = List<Html>()
  for line in stations.chunks_by(station => station.number.line) {
    path.add("M{sheet.pair(line[0].planned)}L{sheet.pair(line[line.size - 1].planned)}")
    if (line[0].number.line - 1) % label_every == 0 { labels.push(line_label(sheet, line[0])) }
  }

  """
    <path d='{path}' stroke='{colour(kind)}' stroke-width='{mm(radius * 0.2)}' opacity='0.4'/>
    <g fill='{colour(kind)}' font-size='2.8'>{labels}</g>

    """
}

fn line_label(sheet: Sheet, first: Station) -> Html {
  name = "{first.number.kind.letter}{first.number.line}"
  Point { x, y } = first.planned
  match first.number.kind {
    :sensor =>
      "<text x='{mm(sheet.x(sheet.bounds.east) + 1.5)}' y='{mm(sheet.y(y))}' dy='1'>{name}</text>\n"
    :source => "<text x='{mm(sheet.x(x))}' y='{mm(sheet.y(sheet.bounds.north) - 1.5)}' text-anchor='middle'>{name}</text>\n"
  }
}
