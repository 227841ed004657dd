// The column beside the map. Each block is drawn from its own origin.
import markup
import /src/geometry { metres_text }
import /src/outcomes { Outcome }
import /src/plan { Kind }
import /src/summary
import /src/survey { Survey }
import ./frame
import ./shading
import ./sheet { Sheet, panel_top }
import ./stations

const left = 332
const row_height = 5

const forbidden_row: Html = """
  <rect y='-3.7' width='9' height='5' fill='url(#hatch)' stroke='#3b2a1a' stroke-width='0.35'/>
  <text x='12'>Forbidden area, with its margin</text>
  """

pub fn draw(survey: Survey, sheet: Sheet) -> Html {
  bands = shading.bands(survey.counts).reversed()
  var colours = List<Html>()
  for band in bands {
    colours.push("""
      <rect y='-3.7' width='9' height='5' fill='{band.colour}' stroke='#777' stroke-width='0.15'/>
      <text x='12'>{band.label()}</text>
      """)
  }

  figures = summary.coverage_lines(survey).map(line => text_row(line))
  var blocks: List<Html> = [frame.scale_bar(sheet)], top = 28
  add_block(edit blocks, edit top, "Midpoints in each cell", colours)
  for kind in Kind.all {
    add_block(edit blocks, edit top, kind.heading, station_rows(survey, kind))
  }

  if survey.has_list {
    add_block(edit blocks, edit top, "Stakes", [pulled_row(survey)])
  }

  add_block(edit blocks, edit top, "Obstacles", [forbidden_row])
  add_block(edit blocks, edit top, "Coverage", figures)
  "<g font-size='3.2' transform='translate({left} {panel_top})'>\n{blocks}</g>\n"
}

fn station_rows(survey: Survey, kind: Kind) -> List<Html> {
  limit = metres_text(survey.plan.lines(kind).max_move)
  var rows = List<Html>()
  for outcome in Outcome.all {
    total = survey.total(kind, outcome).with_commas()
    note = if outcome == :moved { ", within a limit of {limit}" } else { "" }
    rows.push("{stations.sample(kind, outcome)}<text x='12'>{total} {outcome.name}{note}</text>")
  }

  rows
}

fn pulled_row(survey: Survey) -> Html {
  total = survey.pulls().size.with_commas()
  "{stations.pulled_sample()}<text x='12'>{total} pulled, marked if within the bounds</text>"
}

fn text_row(text: Str) -> Html { "<text>{text}</text>" }

fn add_block(edit blocks: List<Html>, edit top: Int, heading: Str, rows: [Html]) {
  blocks.push("<text y='{top}' font-weight='bold'>{heading}</text>\n")
  top += 2
  for row in rows {
    top += row_height
    blocks.push("<g transform='translate(0 {top})'>{row}</g>\n")
  }

  top += 12
}
