import /src/areas
import /src/geometry { Point }
import /src/outcomes { Outcome }
import /src/plan { Kind, Lines, Plan }
import /src/samples { SmallPlan, at, field_with, open_field, stakes_of }
import /src/survey { design }

// 8 m by 6 m fits at 1:30, where 1 m takes 33.333 mm.
test "the border and the scale bar agree with the stated scale" {
  svg = draw(design(open_field()))
  expect svg.contains("width='420mm' height='297mm'") and svg.contains("viewBox='0 0 420 297'")
  expect svg.contains("Scale 1:30 on A3")
  expect svg.contains("<rect x='37.667' y='55' width='266.667' height='200'/>")
  expect svg.contains("id='scale-bar' y='6' width='33.333'") and svg.contains(">1 m</text>")
  expect svg.contains("<text x='71' y='260'>1 E</text>")
  expect svg.contains("y='221.667' dy='1' text-anchor='end'>1 N</text>")
}

// R1-1 is planned at (20, 80), and S2-8 at (280, 300).
test "a moved station is drawn where it stands, and a dropped one where it was planned" {
  plan = field_with([areas.circle("Rock", at(20, 80), 3), areas.circle("Pond", at(280, 300), 50)])
  survey = design(plan)
  svg = draw(survey)
  spot = fit(survey.plan.bounds).pair(survey.placements[0].spot else panic("it can move"))
  expect svg.contains("d='M44.333 228.333L{spot}'")
  expect svg.lines()
    .any(line => line.contains("d='M{spot}m") and line.contains("<title>R1-1, moved "))
  expect svg.lines()
    .any(line => line.contains("d='M131 155m") and line.contains("<title>S2-8, dropped"))
  expect svg.contains(">R3</text>") and svg.contains(">S4</text>")
}

// R1-1 is planned at (20, 80), and R1-2 at (60, 80).
test "a station that's kept by the tolerance has the plain symbol, on its stake, and no line" {
  plan = Plan { ..open_field(), tolerance: 5 }
  svg = draw(design(plan, stakes_of(plan, [("R1-1", at(23, 84)), ("R1-2", at(64, 84))])))
  kept = between(svg, "class='sensor kept'", "</g>")
  expect kept.contains("d='M45.333 227m") and not kept.contains("M44.333 228.333")
  expect kept.count("<path") == 59 and not kept.contains("<title>")
  moved = between(svg, "class='sensor moved'", "</g>")
  expect moved.count("<path") == 2 and moved.contains("<title>R1-2, moved ")
  key = between(svg, ">Sensors</text>", "font-weight")
  expect key.contains(">59 kept<") and key.contains(">1 moved,")
}

test "a pulled stake is marked where it stood, unless that's out of bounds" {
  list: List<(Str, Point)> = [("R1-1", at(-1, 80)), ("R1-2", at(60, 80)), ("S1-1", at(300, 600))]
  svg = draw(design(open_field(), stakes_of(open_field(), list)))
  marks = between(svg, "class='stake pulled'", "</g>")
  expect marks.count("<path") == 1
  expect marks.contains("d='M137.667 55m") and marks.contains("<title>S1-1, pulled</title>")
  key = between(svg, ">Stakes</text>", "font-weight")
  expect key.contains("class='stake pulled'") and key.contains(">2 pulled,")
}

test "without a list, the map says nothing of stakes" {
  expect not draw(design(open_field())).lower_ascii().contains("stake")
}

// The sensors are a third of a millimetre apart on the sheet, and the sources 13 mm.
test "close sensors don't shrink the sources, or a dropped sensor, out of sight" {
  var plan = field_with([areas.circle("Pond", at(400, 280), 60)])
  plan.sensors.station_spacing = 1
  svg = draw(design(plan))
  expect between(svg, "class='source kept'", "</g>").contains("h1.3v1.3")
  expect symbol_widths(svg, :sensor, :dropped)[0] >= visible_width
}

// In millimetres on the sheet.
const visible_width = 0.7

// Each symbol begins by stepping back half its width from the station.
fn symbol_widths(svg: Str, kind: Kind, outcome: Outcome) -> List<F64> {
  symbols = between(svg, "class='{kind.name} {outcome.name}'", "</g>").split_text("m-").list()
  symbols[1..].map(symbol => 2.0 * (symbol.cut(' ').0.to_float() else panic("it's a number")))
}

// The lines are 2 mm apart on the sheet.
test "rows of dropped stations leave the coverage between close lines in sight" {
  var plan = Plan { ..field_with([areas.circle("Pond", at(300, 300), 20)]), range: 10 }
  plan.sensors = Lines { line_spacing: 6, station_spacing: 1, max_move: 0, search_step: 1 }
  expect symbol_widths(draw(design(plan)), :sensor, :dropped)[0] < 2.0 / 5.0
}

type CloseSpacing = Int where 1 <= it <= 12

// At 1:30, a centimetre on the ground is a third of a millimetre on the sheet.
test "every station can be seen, unless it's one of a row too close to tell apart" (
  sensor_spacing: CloseSpacing,
  source_spacing: CloseSpacing,
) {
  var plan = Plan { ..field_with([areas.circle("Pond", at(300, 300), 70)]), range: 10 }
  plan.sensors.station_spacing = sensor_spacing
  plan.sources.station_spacing = source_spacing
  svg = draw(design(plan))
  for kind in Kind.all {
    apart = F64(plan.lines(kind).station_spacing) / 3.0
    for outcome in Outcome.all {
      least = if outcome == :kept { min(visible_width, apart / 3.0) } else { visible_width }
      expect symbol_widths(svg, kind, outcome).min() is some(width) and width >= least
    }
  }
}

test "a name can't break the file" {
  svg = draw(design(Plan { ..open_field(), name: "<b>&\u{1}" }))
  expect svg.contains("<title>&lt;b&gt;&amp;\u{fffd}</title>") and not svg.contains("<b>")
}

test "every station is drawn once" (small: SmallPlan) {
  survey = design(small.plan())
  svg = draw(survey)
  expect svg.ends_with("</svg>\n") and not svg.contains("NaN")
  for kind in Kind.all {
    for outcome in Outcome.all {
      (_, some(rest)) = svg.cut_text("class='{kind.name} {outcome.name}'") else panic("no layer")
      paths_each = if outcome == :moved { 2 } else { 1 }
      expect rest.cut_text("</g>").0.count("<path") == paths_each * survey.total(kind, outcome)
    }
  }
}

// The parts have their own tests, so these two only ask whether the map gives them the right data.
fn expect_shows_design(plan: Plan) {
  survey = design(plan)
  sheet = fit(plan.bounds)
  svg = draw(survey)
  expect svg.contains(shading.cells(sheet, plan.grid(), survey.counts).xml())
  expect svg.contains(obstacles.draw(sheet, plan.forbidden.areas).xml())
  expect svg.contains(obstacles.labels(sheet, plan.forbidden.areas).xml())
  expect legend_colours(svg)
    == shading.bands(survey.counts).reversed().map(band => (band.colour, band.label()))
}

// The colour and the label of each row in the legend's first block.
fn legend_colours(svg: Str) -> List<(Text, Text)> {
  rows = between(svg, "Midpoints in each cell</text>", "font-weight").split_text("<rect").list()
  rows[1..].map(row => (between(row, "fill='", "'"), between(row, "<text x='12'>", "<")))
}

fn between(text: Str, start: Str, end: Str) -> Text {
  (_, some(rest)) = text.cut_text(start) else panic("the map lacks a part")
  rest.cut_text(end).0
}

test "the shading and the legend show the coverage that an obstacle leaves" {
  plan = Plan { ..field_with([areas.circle("Lake", at(400, 300), 280)]), range: 900 }
  survey = design(plan)
  expect shading.bands(survey.counts) != shading.bands(survey.unobstructed_counts)
  expect_shows_design(plan)
}

test "the map shows the design's own counts and areas" (small: SmallPlan) {
  expect_shows_design(small.plan())
}
