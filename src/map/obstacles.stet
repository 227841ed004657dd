// Draws the forbidden areas. They're hatched and not filled, since the coverage beneath them is
// what a reader most wants to see.
import markup
import /src/areas { Area, Contact }
import /src/geometry { Coordinate, Point, Rectangle }
import ./sheet { Sheet, mm }

const edge_width = 0.35

// A smaller area has no label, or a village's houses would be buried under their names.
const least_labelled_size = 6.0

// How far a name's baseline is above its area. The name's middle is 1.2 mm higher still, and has to
// be within 5 mm of the area.
const label_rise = 3.0

pub const hatch: Html = """
  <pattern id='hatch' width='1.8' height='1.8' patternUnits='userSpaceOnUse' patternTransform='rotate(45)'>
  <rect width='0.22' height='1.8' fill='#3b2a1a'/></pattern>
  """

// The edge is what's left of slightly larger areas once the true ones are masked out of them.
pub fn draw(sheet: Sheet, areas: [Area]) -> Html {
  shapes = areas.map(area => shape(sheet, area, 0.0))
  larger = areas.map(area => shape(sheet, area, edge_width))
  """
    <mask id='edges' stroke-linecap='round' stroke-linejoin='round'>
    <g fill='#fff' stroke='#fff'>{larger}</g><g fill='#000' stroke='#000'>{shapes}</g></mask>
    <rect width='100%' height='100%' fill='#3b2a1a' mask='url(#edges)'/>
    <g id='forbidden' fill='url(#hatch)' stroke='url(#hatch)' stroke-linecap='round' stroke-linejoin='round'>
    {shapes}</g>
    """
}

// A round stroke of twice the margin covers just what's within the margin of the outline.
fn shape(sheet: Sheet, area: Area, extra_margin: F64) -> Html {
  margin = sheet.length(area.margin) + extra_margin
  if area.outline is [centre] {
    return "<circle cx='{mm(sheet.x(centre.x))}' cy='{mm(sheet.y(centre.y))}' r='{mm(margin)}' stroke='none'/>\n"
  }

  points = area.outline.map(point => sheet.pair(point)).join(" ")
  if area.is_closed {
    "<polygon points='{points}' stroke-width='{mm(2.0 * margin)}'/>\n"
  } else {
    "<polyline points='{points}' stroke-width='{mm(2.0 * margin)}' fill='none'/>\n"
  }
}

pub fn labels(sheet: Sheet, areas: [Area]) -> Html {
  var names = List<Html>()
  for area in areas {
    size = sheet.length(max(area.box.width(), area.box.height()) + 2 * area.margin)
    if size < least_labelled_size { continue }
    (x, y) = label_place(sheet, area) else continue
    names.push("<text x='{mm(x)}' y='{mm(y)}'>{area.name}</text>\n")
  }

  """
    <g font-size='3.4' font-style='italic' font-weight='bold' text-anchor='middle' fill='#3b2a1a'
      stroke='#fff' stroke-width='0.9' stroke-linejoin='round' paint-order='stroke'>{names}</g>
    """
}

// A name goes above its area, clear of the stations that crowd the edge. If that's off the map, or
// the area is a corridor, the name goes on the area itself. It's none if no part of the area shows.
fn label_place(sheet: Sheet, area: Area) -> (F64, F64)? {
  highest = sheet.y(sheet.bounds.north) + label_rise
  is_corridor = not area.is_closed and area.outline.size > 1
  if not is_corridor and top_of(area, sheet.bounds) is some(top) {
    above = sheet.y(top.y) - label_rise
    if above >= highest { return (sheet.x(top.x), above) }
  }

  (x, y) = try central_place(sheet, area)
  (x, max(y, highest))
}

// The area's northernmost ground, as near its middle as may be, if that's within the bounds.
fn top_of(area: Area, bounds: Rectangle) -> Point? {
  box = area.box
  middle = (box.west + box.east) / 2
  var eastings = List<Int>()
  for i in 0..area.outline.size {
    (from, to) = area.edge(i)
    if to.y < box.north { continue }
    eastings.push(
      if from.y == to.y { middle.clamp(min(from.x, to.x), max(from.x, to.x)) } else { to.x }
    )
  }

  x = eastings.min_by(easting => (easting - middle).abs())
    else panic("a corner is at the box's top")
  top = Point { x, y: try Coordinate.of(box.north + area.margin) }
  if bounds.has(top) { top } else { none }
}

// A place on the sheet that's both in the area and within the bounds, toward the middle of that
// part.
fn central_place(sheet: Sheet, area: Area) -> (F64, F64)? {
  (bounds, box, margin) = (sheet.bounds, area.box, area.margin)
  middle = Point {
    x: middle_within(box.west - margin, box.east + margin, bounds.west, bounds.east),
    y: middle_within(box.south - margin, box.north + margin, bounds.south, bounds.north),
  }

  centre = sheet.place(middle)
  if area.covers(middle) { return centre }
  places = area.contacts(bounds).map(contact => place_of(sheet, contact))
  places.min_by(((x, y)) => (x - centre.0).hypot(y - centre.1))
}

fn middle_within(start: Int, end: Int, low: Coordinate, high: Coordinate) -> Coordinate {
  (start.clamp(low, high) + end.clamp(low, high)) / 2
}

fn place_of(sheet: Sheet, contact: Contact) -> (F64, F64) {
  match contact {
    :edge(from, to) => middle_shown(sheet, from, to)
    :point(point) => sheet.place(point)
  }
}

// Halfway along the part of an edge that's within the bounds. It isn't rounded to a Point, since a
// centimetre of a tiny survey can take 10 mm of the sheet.
fn middle_shown(sheet: Sheet, from: Point, to: Point) -> (F64, F64) {
  bounds = sheet.bounds
  across = shares_within(from.x, to.x, bounds.west, bounds.east)
  up = shares_within(from.y, to.y, bounds.south, bounds.north)
  share = (max(across.0, up.0) + min(across.1, up.1)) / 2.0
  (start, end) = (sheet.place(from), sheet.place(to))
  (start.0 + share * (end.0 - start.0), start.1 + share * (end.1 - start.1))
}

// Along one axis, the shares of its length at which an edge enters the bounds, and leaves them.
fn shares_within(from: Int, to: Int, low: Int, high: Int) -> (F64, F64) {
  if from == to { return (0.0, 1.0) }
  length = F64(to - from)
  (F64(from.clamp(low, high) - from) / length, F64(to.clamp(low, high) - from) / length)
}
