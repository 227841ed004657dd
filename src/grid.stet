// Divides the survey into cells, which are numbered row by row from the south-west corner. The last
// column and the last row may reach past the bounds.
import ./geometry { Coordinate, Point, Rectangle, Spacing, max_centimetres }

// In half centimetres, which is what midpoints fall on. Cells that were rounded to whole ones would
// drift against the midpoints, and put stripes in even coverage.
pub data CellSize { halves: Halves }

pub type Halves = Int where 1 <= it <= 2 * max_centimetres

pub fn CellSize.centimetres(length: Spacing) -> CellSize { CellSize { halves: 2 * length } }
pub fn CellSize.half_of(length: Spacing) -> CellSize { CellSize { halves: length } }

// Such as "3.125 m".
pub fn CellSize.text(self) -> Text {
  "{MetresToTheMillimetre.units(5 * @halves).text().without_trailing_zeros().with_commas()} m"
}

type MetresToTheMillimetre = Decimal(3)

pub data Grid { bounds: Rectangle, cell_width: CellSize, cell_height: CellSize }

pub fn Grid.columns(self) -> Int { cells_between(@bounds.west, @bounds.east, @cell_width) }
pub fn Grid.rows(self) -> Int { cells_between(@bounds.south, @bounds.north, @cell_height) }
pub fn Grid.size(self) -> Int { @columns() * @rows() }

// The easting of a column's centre, and the northing of a row's, rounded down to the centimetre.
pub fn Grid.column_centre(self, column: Int) -> Int { centre(@bounds.west, @cell_width, column) }
pub fn Grid.row_centre(self, row: Int) -> Int { centre(@bounds.south, @cell_height, row) }

fn centre(low: Coordinate, size: CellSize, cell: Int) -> Int {
  low + (2 * cell + 1) * size.halves / 4
}

// Returns the cell that holds the point halfway between `a` and `b`.
pub fn Grid.midpoint_cell(self, a: Point, b: Point) -> Int {
  claim if @bounds.has(a) and @bounds.has(b) {
    0 <= result < @size()
      and holds_middle(@bounds.west, @bounds.east, @cell_width, result % @columns(), a.x, b.x)
      and holds_middle(@bounds.south, @bounds.north, @cell_height, result / @columns(), a.y, b.y)
  }

  column = middle_cell(@bounds.west, @bounds.east, @cell_width, a.x, b.x)
  row = middle_cell(@bounds.south, @bounds.north, @cell_height, a.y, b.y)
  row * @columns() + column
}

// Along one axis, a cell holds its lower edge and not its upper one, unless the survey ends there.
// Everything is doubled, since a middle can fall on half a centimetre.
pub spec fn holds_middle(low: Int, high: Int, size: CellSize, cell: Int, a: Int, b: Int) -> Bool {
  start = 2 * low + cell * size.halves
  start <= a + b < start + size.halves or a + b == start + size.halves == 2 * high
}

fn cells_between(low: Coordinate, high: Coordinate, size: CellSize) -> Int {
  claim result >= 1 and result * size.halves >= 2 * (high - low)
  claim result == 1 or (result - 1) * size.halves < 2 * (high - low)

  max((2 * (high - low) + size.halves - 1) / size.halves, 1)
}

fn middle_cell(
  low: Coordinate,
  high: Coordinate,
  size: CellSize,
  a: Coordinate,
  b: Coordinate,
) -> Int {
  claim if low <= a <= high and low <= b <= high {
    0 <= result < cells_between(low, high, size) and holds_middle(low, high, size, result, a, b)
  }

  if a + b == 2 * high { return cells_between(low, high, size) - 1 }
  (a + b - 2 * low) / size.halves
}
