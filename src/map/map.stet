// Draws the survey as an SVG file that's true to scale when it's printed on A3.
import markup
import /src/survey { Survey }
import ./frame
import ./legend
import ./obstacles
import ./shading
import ./sheet { fit, panel_left, sheet_height, sheet_width }
import ./stations

// Without this, a browser shrinks the sheet to fit its own paper and margins, even at 100%.
const page_setup: Html = "<style>@page \{ size: 420mm 297mm; margin: 0 }</style>"

pub fn draw(survey: Survey) -> Text {
  plan = survey.plan
  sheet = fit(plan.bounds)
  picture: Html = """
    <svg xmlns='http://www.w3.org/2000/svg' width='{sheet_width}mm' height='{sheet_height}mm'
      viewBox='0 0 {sheet_width} {sheet_height}' font-family='Helvetica, Arial, sans-serif' fill='#222'>
    <title>{plan.name}</title>
    {page_setup}
    <clipPath id='bounds'>{frame.outline(sheet)}</clipPath>
    {obstacles.hatch}
    <rect width='100%' height='100%' fill='#fff'/>
    <text x='{panel_left}' y='18' font-size='7' font-weight='bold'>{plan.name}</text>
    <text x='{panel_left}' y='24.5' font-size='3.6' fill='#555'>Seismic survey coverage. Coordinates are in metres.</text>
    <g clip-path='url(#bounds)'>
    {shading.cells(sheet, plan.grid(), survey.counts)}
    {obstacles.draw(sheet, plan.forbidden.areas)}
    </g>
    {obstacles.labels(sheet, plan.forbidden.areas)}
    {stations.draw(sheet, survey)}
    {frame.border(sheet)}
    {legend.draw(survey, sheet)}
    </svg>

    """
  picture.xml()
}
