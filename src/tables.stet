// The CSV files. Coordinates and distances are in metres.
import csv
import ./geometry { metres }
import ./outcomes { Outcome }
import ./stakes { Verdict }
import ./survey { Survey }

// The staking crew's list, with a row for each station, even if it was dropped.
pub fn staking_list(survey: Survey) -> Text {
  var writer = csv.Writer.for_people(',', line_ending: :lf)
  var header: List<Text> = [
    "id", "kind", "line", "station", "status", "easting", "northing", "moved_by", "planned_easting",
    "planned_northing", "blocked_by",
  ]
  if survey.has_list { header.push("action") }
  writer.write_row(header)
  for i in 0..survey.placements.size { writer.write_row(staking_row(survey, i)) }
  writer.take_text()
}

fn staking_row(survey: Survey, i: Size) -> List<Text> {
  placement = survey.placements[i]
  number = placement.station.number
  planned = placement.station.planned
  var row: List<Text> = [
    number.text(),
    number.kind.name,
    "{number.line}",
    "{number.station}",
    survey.outcomes[i].name,
    metres_or_blank(placement.spot?.x),
    metres_or_blank(placement.spot?.y),
    metres_or_blank(placement.distance_moved()),
    "{metres(planned.x)}",
    "{metres(planned.y)}",
    survey.blocked_by(i),
  ]
  if survey.has_list {
    row.push(action(survey.stakes.verdicts[i], survey.outcomes[i]))
  }

  row
}

// What the crew has to do about a station.
table action(verdict: Verdict, outcome: Outcome) -> Str {
  :held(_)      | _        => "leave"
  :pulled(_, _) | :dropped => "remove"
  :pulled(_, _) | _        => "restake"
  :unstaked     | :dropped => ""
  :unstaked     | _        => "stake"
}

fn metres_or_blank(centimetres: Int?) -> Text {
  if centimetres is some(value) { "{metres(value)}" } else { "" }
}

// A row for each cell, with its centre and its count of midpoints.
pub fn cell_counts(survey: Survey) -> Text {
  grid = survey.plan.grid()
  var text = "column,row,easting,northing,count,unobstructed_count\n"
  for cell, count in survey.counts {
    column = cell % grid.columns()
    row = cell / grid.columns()
    easting = metres(grid.column_centre(column))
    northing = metres(grid.row_centre(row))
    unobstructed = survey.unobstructed_counts[cell]
    text.add("{column + 1},{row + 1},{easting},{northing},{count},{unobstructed}\n")
  }

  text
}
