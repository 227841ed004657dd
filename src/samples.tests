// Plans and places for the tests of every module.
import ./area_index { AreaIndex }
import ./areas { Area }
import ./geometry { Coordinate, Point, Rectangle }
import ./grid { CellSize }
import ./layout { Number, Station, lay_out }
import ./plan { Lines, Plan }

pub fn at(x: Int, y: Int) -> Point { Point { x, y } }

// A field of 800 by 600, with 3 lines of 20 sensors and 4 lines of 15 sources.
pub fn open_field() -> Plan {
  Plan {
    name: "Open field",
    bounds: Rectangle { west: 0, south: 0, east: 800, north: 600 },
    sensors: Lines { line_spacing: 200, station_spacing: 40, max_move: 50, search_step: 5 },
    sources: Lines { line_spacing: 200, station_spacing: 40, max_move: 50, search_step: 5 },
    range: 300,
    cell_width: CellSize.centimetres(20),
    cell_height: CellSize.centimetres(20),
    min_gap: 10,
    tolerance: 0,
    forbidden: AreaIndex([]),
  }
}

pub fn field_with(take forbidden: List<Area>) -> Plan {
  Plan { ..open_field(), forbidden: AreaIndex(forbidden) }
}

// Where the station with this number, as it's written, is in the list.
pub fn position_of(stations: [Station], id: Str) -> Size {
  stations.find_where(station => station.number.text() == id) else panic("no such station")
}

// A list of stakes, from the stations' numbers as they're written.
pub fn stakes_of(plan: Plan, list: [(Str, Point)]) -> Map<Number, Point> {
  stations = lay_out(plan)
  var stakes = Map<Number, Point>()
  for (id, stake) in list { stakes[stations[position_of(stations, id)].number] = stake }
  stakes
}

// Generated plans are a few metres across, so that ties and exact hits are common.
pub type Small = Int where 0 <= it <= 60
pub type Tiny = Int where 1 <= it <= 6
pub type Step = Int where 6 <= it <= 30
pub type CellHalves = Int where 12 <= it <= 60
pub type Margin = Int where 0 <= it <= 15
pub type Move = Int where 0 <= it <= 15
pub type Tolerance = Int where 0 <= it <= 15
pub type Reach = Int where 0 <= it <= 15  // How far around a place an index is searched.

pub data SmallLines { line_spacing: Step, station_spacing: Step, max_move: Move, search_step: Tiny }

pub data SmallPlan {
  corner: Corner,
  extra_width: Small,
  extra_height: Small,
  sensors: SmallLines,
  sources: SmallLines,
  range: Small,
  cell_width: CellHalves,
  cell_height: CellHalves,
  min_gap: Tiny,
  tolerance: Tolerance,
  forbidden: SmallAreas,
}

pub type SmallOutline = List<(Small, Small)> where 1 <= it.size <= 6
pub type SmallAreas = List<SmallArea> where it.size <= 3

pub data SmallArea { outline: SmallOutline, is_closed: Bool, margin: Margin }

pub fn SmallArea.area(self, offset: Int) -> Area {
  outline = @outline.map(((x, y)) => at(offset + x, offset + y))
  if @is_closed {
    areas.polygon("Polygon", outline, @margin)
  } else {
    areas.corridor("Corridor", outline, @margin)
  }
}

// Where a generated plan lies: around the origin, or at either end of the coordinates' range.
pub table Corner | offset: Int {
  origin         | -20
  lowest         | -1_000_000_000
  highest        | 999_999_920
}

fn SmallLines.lines(self) -> Lines {
  Lines {
    line_spacing: @line_spacing,
    station_spacing: @station_spacing,
    max_move: @max_move,
    search_step: @search_step,
  }
}

pub fn SmallPlan.plan(self) -> Plan {
  low = @corner.offset
  Plan {
    name: "Generated",
    bounds: Rectangle {
      west: low,
      south: low,
      east: low + 20 + @extra_width,
      north: low + 20 + @extra_height,
    },
    sensors: @sensors.lines(),
    sources: @sources.lines(),
    range: @range,
    cell_width: CellSize { halves: @cell_width },
    cell_height: CellSize { halves: @cell_height },
    min_gap: @min_gap,
    tolerance: @tolerance,
    forbidden: AreaIndex(@forbidden.map(area => area.area(low))),
  }
}

// A generated stake is near its station's planned place, or exactly on it.
pub type Offset = Int where -9 <= it <= 9
pub type SmallStakes = List<(Small, (Offset, Offset)?)>

pub fn stakes_near(plan: Plan, small: SmallStakes) -> Map<Number, Point> {
  stations = lay_out(plan)
  var stakes = Map<Number, Point>()
  for (which, offset) in small {
    station = stations[which % stations.size]
    (east, north) = offset else (0, 0)

    // The list's reader refuses a place that's beyond the coordinates' range.
    if (Coordinate.of(station.planned.x + east), Coordinate.of(station.planned.y + north))
        is (some(x), some(y)) {
      stakes[station.number] = at(x, y)
    }
  }

  stakes
}
