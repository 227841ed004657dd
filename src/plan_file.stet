// Reads a plan from JSON. The file gives metres, and each number's range is checked here.
import json { Json }
import ./geometry { Metres, Rectangle }
import ./plan { Lines, Plan }

type Position = Metres where -10_000_000 <= it <= 10_000_000
type PositiveDistance = Metres where 0.01 <= it <= 10_000_000

data PlanFile {
  name: Text = "Seismic survey",
  bounds: BoundsFile,
  sensors: LinesFile,
  sources: LinesFile,
  range: PositiveDistance,
  cell_width: PositiveDistance?,
  cell_height: PositiveDistance?,
}

data BoundsFile { west: Position, south: Position, east: Position, north: Position }
  where west < east, "must have west less than east",
    south < north, "must have south less than north"

data LinesFile { line_spacing: PositiveDistance, station_spacing: PositiveDistance }

PlanFile is Json

// An unknown name is refused, since a misspelled one would silently change the survey.
pub fn read(contents: [u8]) -> Plan {
  file = json.decode_strict<PlanFile>(contents)
  Plan {
    name: file.name,
    bounds: file.bounds.rectangle(),
    sensors: file.sensors.lines(),
    sources: file.sources.lines(),
    range: file.range.units,
    cell_width: file.cell_width?.units else file.sensors.midpoint_spacing(),
    cell_height: file.cell_height?.units else file.sources.midpoint_spacing(),
  }
}

// Midpoints lie half as far apart as stations do, which makes that the natural size for a cell.
fn LinesFile.midpoint_spacing(self) -> Int { @station_spacing.units.ceil_div(2) }

fn BoundsFile.rectangle(self) -> Rectangle {
  Rectangle { west: @west.units, south: @south.units, east: @east.units, north: @north.units }
}

fn LinesFile.lines(self) -> Lines {
  Lines { line_spacing: @line_spacing.units, station_spacing: @station_spacing.units }
}
