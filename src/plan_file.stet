// Reads a plan from JSON. The file gives metres, and each number's range is checked here.
import json { Json }
import ./area_index { AreaIndex }
import ./areas { Area }
import ./geometry { Metres, Point, Rectangle }
import ./grid { CellSize }
import ./plan { Lines, Plan }

pub type Position = Metres where -10_000_000 <= it <= 10_000_000
type Distance = Metres where 0 <= it <= 10_000_000
type PositiveDistance = Metres where 0.01 <= it <= 10_000_000

data PlanFile {
  name: Text = "Seismic survey",
  bounds: BoundsFile,
  sensors: LinesFile,
  sources: LinesFile,
  range: PositiveDistance,
  cell_width: PositiveDistance?,
  cell_height: PositiveDistance?,
  min_gap: PositiveDistance?,
  tolerance: Distance = 0,
  forbidden: List<AreaFile> = [],
}

data BoundsFile { west: Position, south: Position, east: Position, north: Position }
  where west < east, "must have west less than east",
    south < north, "must have south less than north"

data LinesFile {
  line_spacing: PositiveDistance,
  station_spacing: PositiveDistance,
  max_move: Distance,
  search_step: PositiveDistance?,
}

type AreaFile = circle(CircleFile) | corridor(CorridorFile) | polygon(PolygonFile)
type PointFile = [Position; 2]
type PathFile = List<PointFile> where it.size >= 2, "must have at least 2 points"
type CornersFile = List<PointFile> where it.size >= 3, "must have at least 3 points"

data CircleFile { name: Text, centre: PointFile, radius: PositiveDistance }
data CorridorFile { name: Text, path: PathFile, margin: PositiveDistance }
data PolygonFile { name: Text, corners: CornersFile, margin: Distance = 0 }

PlanFile is Json
AreaFile is Json { tag = :member("shape") }

// An unknown name is refused, since a misspelled one would silently change the survey.
pub fn read(contents: [u8]) -> Plan {
  file = json.decode_strict<PlanFile>(contents)
  closest_spacing = min(file.sensors.station_spacing, file.sources.station_spacing).units
  Plan {
    name: file.name,
    bounds: file.bounds.rectangle(),
    sensors: file.sensors.lines(),
    sources: file.sources.lines(),
    range: file.range.units,
    cell_width: cell_size(file.cell_width, file.sensors),
    cell_height: cell_size(file.cell_height, file.sources),
    min_gap: file.min_gap?.units else closest_spacing.ceil_div(4),
    tolerance: file.tolerance.units,
    forbidden: AreaIndex(file.forbidden.map(area => area.area())),
  }
}

// Midpoints lie half as far apart as stations do, which makes that the natural size for a cell.
fn cell_size(given: PositiveDistance?, along: LinesFile) -> CellSize {
  size = given else return CellSize.half_of(along.station_spacing.units)
  CellSize.centimetres(size.units)
}

fn BoundsFile.rectangle(self) -> Rectangle {
  Rectangle { west: @west.units, south: @south.units, east: @east.units, north: @north.units }
}

fn LinesFile.lines(self) -> Lines {
  Lines {
    line_spacing: @line_spacing.units,
    station_spacing: @station_spacing.units,
    max_move: @max_move.units,
    search_step: @search_step?.units else @default_search_step(),
  }
}

// Without the upper limit, allowing longer moves would make the search miss the nearby spots.
fn LinesFile.default_search_step(self) -> Int {
  (@max_move.units / 10).clamp(1, @station_spacing.units.ceil_div(2))
}

fn AreaFile.area(self) -> Area {
  match self {
    :circle(file) => areas.circle(file.name, point(file.centre), file.radius.units)
    :corridor(file) => areas.corridor(file.name, file.path.map(point), file.margin.units)
    :polygon(file) => areas.polygon(file.name, file.corners.map(point), file.margin.units)
  }
}

fn point(file: PointFile) -> Point { Point { x: file[0].units, y: file[1].units } }
