// What the imaging group asks for.
import ./areas { Area }
import ./geometry { Length, Point, Rectangle, Spacing, is_within }
import ./grid { CellSize, Grid }

pub table Kind | heading: Str | letter: Str {
  sensor       | "Sensors"    | "R"  // R is for receiver, as on any seismic crew.
  source       | "Sources"    | "S"
}

// How the stations of one kind are laid out, and how they may move.
pub data Lines {
  line_spacing: Spacing,
  station_spacing: Spacing,
  max_move: Length,
  search_step: Spacing,  // How far apart the spots are that a blocked station tries.
}

pub data Plan {
  name: Text,
  bounds: Rectangle,
  sensors: Lines,
  sources: Lines,
  range: Length,  // A sensor hears every source that's no farther away than this.
  cell_width: CellSize,
  cell_height: CellSize,
  min_gap: Spacing,   // A source keeps this far from every sensor, and a moved station from all.
  tolerance: Length,  // A held stake this near its planned place is reported as kept.
  forbidden: List<Area>,
}

// Whether a station may stand here.
pub fn Plan.allows(self, point: Point) -> Bool {
  claim result == (@bounds.has(point) and every area in @forbidden { not area.covers(point) })

  @bounds.has(point) and not @forbidden.any(area => area.covers(point))
}

// Leaves out only areas that cover nothing within `reach` of the centre.
pub fn Plan.areas_near(self, centre: Point, reach: Length) -> List<Area> {
  claim every area in result { @forbidden.has(area) }
  claim every area in @forbidden {
    every point: Point {
      if is_within(centre, point, reach) and area.covers(point) { result.has(area) }
    }
  }

  @forbidden.filter(area => area.box.is_near(Rectangle.at(centre), area.margin + reach))
}

// The names of the areas that cover a point.
pub fn Plan.blockers(self, point: Point) -> List<Text> {
  @forbidden.filter_map(area => if area.covers(point) { area.name } else { none })
}

// The survey's claims go through this and `lines`, so without claims of their own, a slip in either
// would change the rules along with the code.
pub fn Plan.grid(self) -> Grid {
  claim result.bounds == @bounds
  claim result.cell_width == @cell_width and result.cell_height == @cell_height

  Grid { bounds: @bounds, cell_width: @cell_width, cell_height: @cell_height }
}

pub fn Plan.lines(self, kind: Kind) -> Lines {
  claim result == if kind == :sensor { @sensors } else { @sources }

  match kind {
    :sensor => @sensors
    :source => @sources
  }
}

pub fn Kind.other(self) -> Kind {
  match self {
    :sensor => :source
    :source => :sensor
  }
}
