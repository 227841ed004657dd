// What the imaging group asks for.
import ./area_index { AreaIndex }
import ./geometry { Length, Point, Rectangle, Spacing }
import ./grid { CellSize, Grid }

pub table Kind | heading: Str | letter: Str {
  sensor       | "Sensors"    | "R"  // R is for receiver, as on any seismic crew.
  source       | "Sources"    | "S"
}

// How the stations of one kind are laid out, and how they may move.
pub data Lines {
  line_spacing: Spacing,
  station_spacing: Spacing,
  max_move: Length,
  search_step: Spacing,  // How far apart the spots are that a blocked station tries.
}

pub data Plan {
  name: Text,
  bounds: Rectangle,
  sensors: Lines,
  sources: Lines,
  range: Length,  // A sensor hears every source that's no farther away than this.
  cell_width: CellSize,
  cell_height: CellSize,
  min_gap: Spacing,   // A source keeps this far from every sensor, and a moved station from all.
  tolerance: Length,  // A held stake this near its planned place is reported as kept.
  forbidden: AreaIndex,
}

// Whether a station may stand here. This looks at every area, so no claim rests on the index.
pub spec fn Plan.is_open_at(self, point: Point) -> Bool {
  @bounds.has(point) and every area in @forbidden.areas { not area.covers(point) }
}

pub fn Plan.allows(self, point: Point) -> Bool {
  claim result == @is_open_at(point)

  @bounds.has(point) and not @forbidden.near(point, 0).any(area => area.covers(point))
}

// The names of the areas that cover a point.
pub fn Plan.names_of_areas_at(self, point: Point) -> List<Text> {
  @forbidden.near(point, 0).filter_map(area => if area.covers(point) { area.name } else { none })
}

// The survey's claims go through this and `lines`, so without claims of their own, a slip in either
// would change the rules along with the code.
pub fn Plan.grid(self) -> Grid {
  claim result.bounds == @bounds
  claim result.cell_width == @cell_width and result.cell_height == @cell_height

  Grid { bounds: @bounds, cell_width: @cell_width, cell_height: @cell_height }
}

pub fn Plan.lines(self, kind: Kind) -> Lines {
  claim result == if kind == :sensor { @sensors } else { @sources }

  match kind {
    :sensor => @sensors
    :source => @sources
  }
}

pub fn Kind.other(self) -> Kind {
  match self {
    :sensor => :source
    :source => :sensor
  }
}
