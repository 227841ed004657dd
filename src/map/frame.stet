// The survey's border, with coordinates along it, a scale bar and a north arrow.
import markup
import /src/geometry { metres, metres_text }
import ./sheet { Sheet, mm }

pub fn outline(sheet: Sheet) -> Html {
  bounds = sheet.bounds
  (x, y) = (mm(sheet.x(bounds.west)), mm(sheet.y(bounds.north)))
  (width, height) = (mm(sheet.length(bounds.width())), mm(sheet.length(bounds.height())))
  "<rect x='{x}' y='{y}' width='{width}' height='{height}'/>"
}

// Eastings go along the south edge, and northings along the west one.
pub fn border(sheet: Sheet) -> Html {
  bounds = sheet.bounds
  (left, bottom) = (sheet.x(bounds.west), sheet.y(bounds.south))
  step = sheet.round_length(24)
  var ticks = "", labels = List<Html>()
  for easting in bounds.west.ceil_div(step) * step..=bounds.east by step {
    x = mm(sheet.x(easting))
    ticks.add("M{x} {mm(bottom)}v1.6")
    labels.push("<text x='{x}' y='{mm(bottom + 5.0)}'>{coordinate(easting)} E</text>\n")
  }

  for northing in bounds.south.ceil_div(step) * step..=bounds.north by step {
    y = mm(sheet.y(northing))
    ticks.add("M{mm(left)} {y}h-1.6")
    labels.push(
      "<text x='{mm(left - 2.6)}' y='{y}' dy='1' text-anchor='end'>{coordinate(northing)} N</text>\n"
    )
  }

  """
    <g id='border' fill='none' stroke='#222' stroke-width='0.3'>{outline(sheet)}<path d='{ticks}'/></g>
    <g font-size='2.8' text-anchor='middle'>{labels}</g>

    """
}

fn coordinate(centimetres: Int) -> Text { metres(centimetres).text().without_trailing_zeros() }

// Drawn from its own origin, about 75 mm wide and 16 mm high.
pub fn scale_bar(sheet: Sheet) -> Html {
  length = sheet.round_length(22)
  width = sheet.length(length)
  """
    <text y='3' font-weight='bold'>Scale 1:{sheet.scale.with_commas()} on A3</text>
    <rect id='scale-bar' y='6' width='{mm(width)}' height='1.8' fill='#fff' stroke='#222' stroke-width='0.25'/>
    <rect y='6' width='{mm(width / 2.0)}' height='1.8'/>
    <text y='12' text-anchor='middle'>0</text>
    <text x='{mm(width)}' y='12' text-anchor='middle'>{metres_text(length)}</text>
    <path d='M70 3l2.6 10l-2.6 -2.4l-2.6 2.4z'/>
    <text x='70' y='1.6' text-anchor='middle' font-weight='bold'>N</text>

    """
}
