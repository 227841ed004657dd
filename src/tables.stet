// The CSV files. Coordinates are in metres.
import csv
import ./geometry { metres }
import ./grid { Grid }
import ./layout { Station }

// The staking crew's list, with a row for each station.
pub fn staking_list(stations: [Station]) -> Text {
  var writer = csv.Writer.for_people(',', line_ending: :lf)
  writer.write_row(["id", "kind", "line", "station", "easting", "northing"])
  for station in stations {
    number = station.number
    writer.write_row([
      number.text(),
      number.kind.name,
      "{number.line}",
      "{number.station}",
      "{metres(station.planned.x)}",
      "{metres(station.planned.y)}",
    ])
  }

  writer.take_text()
}

// A row for each cell, with its centre and its count of midpoints.
pub fn cell_counts(grid: Grid, counts: [Int]) -> Text {
  require counts.size == grid.size()

  var text = "column,row,easting,northing,count\n"
  for cell, count in counts {
    column = cell % grid.columns()
    row = cell / grid.columns()
    easting = metres(grid.column_edge(column) + grid.cell_width / 2)
    northing = metres(grid.row_edge(row) + grid.cell_height / 2)
    text.add("{column + 1},{row + 1},{easting},{northing},{count}\n")
  }

  text
}
