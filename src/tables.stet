// The CSV files. Coordinates are in metres.
import csv
import ./geometry { metres }
import ./layout { Station }

// The staking crew's list, with a row for each station.
pub fn staking_list(stations: [Station]) -> Text {
  var writer = csv.Writer.for_people(',', line_ending: :lf)
  writer.write_row(["id", "kind", "line", "station", "easting", "northing"])
  for station in stations {
    number = station.number
    writer.write_row([
      number.text(),
      number.kind.name,
      "{number.line}",
      "{number.station}",
      "{metres(station.planned.x)}",
      "{metres(station.planned.y)}",
    ])
  }

  writer.take_text()
}
