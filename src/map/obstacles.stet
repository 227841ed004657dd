// Draws the forbidden areas. They're hatched and not filled, since the coverage beneath them is
// what a reader most wants to see.
import markup
import /src/areas { Area }
import /src/geometry { Point }
import ./sheet { Sheet, mm }

const edge_width = 0.35

// A smaller area has no label, or a village's houses would be buried under their names.
const least_labelled_size = 6.0

pub const hatch: Html = """
  <pattern id='hatch' width='1.8' height='1.8' patternUnits='userSpaceOnUse' patternTransform='rotate(45)'>
  <rect width='0.22' height='1.8' fill='#3b2a1a'/></pattern>
  """

// The edge is what's left of slightly larger areas once the true ones are masked out of them.
pub fn draw(sheet: Sheet, areas: [Area]) -> Html {
  shapes = areas.map(area => shape(sheet, area, 0.0))
  larger = areas.map(area => shape(sheet, area, edge_width))
  """
    <mask id='edges' stroke-linecap='round' stroke-linejoin='round'>
    <g fill='#fff' stroke='#fff'>{larger}</g><g fill='#000' stroke='#000'>{shapes}</g></mask>
    <rect width='100%' height='100%' fill='#3b2a1a' mask='url(#edges)'/>
    <g id='forbidden' fill='url(#hatch)' stroke='url(#hatch)' stroke-linecap='round' stroke-linejoin='round'>
    {shapes}</g>
    """
}

// A round stroke of twice the margin covers just what's within the margin of the outline.
fn shape(sheet: Sheet, area: Area, extra_margin: F64) -> Html {
  margin = sheet.length(area.margin) + extra_margin
  if area.outline is [centre] {
    return "<circle cx='{mm(sheet.x(centre.x))}' cy='{mm(sheet.y(centre.y))}' r='{mm(margin)}' stroke='none'/>\n"
  }

  points = area.outline.map(point => sheet.pair(point)).join(" ")
  if area.is_closed {
    "<polygon points='{points}' stroke-width='{mm(2.0 * margin)}'/>\n"
  } else {
    "<polyline points='{points}' stroke-width='{mm(2.0 * margin)}' fill='none'/>\n"
  }
}

pub fn labels(sheet: Sheet, areas: [Area]) -> Html {
  var names = List<Html>()
  for area in areas {
    size = sheet.length(max(area.box.width(), area.box.height()) + 2 * area.margin)
    if size < least_labelled_size { continue }
    (x, y) = label_place(sheet, area) else continue
    names.push("<text x='{mm(x)}' y='{mm(y)}'>{area.name}</text>\n")
  }

  """
    <g font-size='3.4' font-style='italic' font-weight='bold' text-anchor='middle' fill='#3b2a1a'
      stroke='#fff' stroke-width='0.9' stroke-linejoin='round' paint-order='stroke'>{names}</g>
    """
}

// A name goes above its area, clear of the stations that crowd the edge. If that's off the map, or
// the area is a corridor, the name goes halfway along the part of the outline that shows.
fn label_place(sheet: Sheet, area: Area) -> (F64, F64)? {
  bounds = sheet.bounds
  middle = (area.box.west + area.box.east) / 2
  above = sheet.y(area.box.north + area.margin) - 3.0
  is_corridor = not area.is_closed and area.outline.size > 1
  is_on_map = bounds.west <= middle <= bounds.east
    and sheet.y(bounds.north) + 3.0 <= above <= sheet.y(bounds.south)
  if is_on_map and not is_corridor { return (sheet.x(middle), above) }

  shown = points_along(area.outline).filter(point => bounds.has(point))
  point = try shown.get(shown.size / 2)
  (sheet.x(point.x), sheet.y(point.y))
}

fn points_along(outline: [Point]) -> List<Point> {
  pieces = 16
  var points: List<Point> = [outline[0]]
  for i in 1..outline.size {
    (from, to) = (outline[i - 1], outline[i])
    for piece in 1..=pieces {
      x = from.x + (to.x - from.x) * piece / pieces
      y = from.y + (to.y - from.y) * piece / pieces
      points.push(Point { x, y })
    }
  }

  points
}
