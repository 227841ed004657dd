// Divides the survey into cells, which are numbered row by row from the south-west corner. The last
// column and the last row may reach past the bounds.
import ./geometry { Coordinate, Point, Rectangle, Spacing }

pub data Grid { bounds: Rectangle, cell_width: Spacing, cell_height: Spacing }

pub fn Grid.columns(self) -> Int { cells_between(@bounds.west, @bounds.east, @cell_width) }
pub fn Grid.rows(self) -> Int { cells_between(@bounds.south, @bounds.north, @cell_height) }
pub fn Grid.size(self) -> Int { @columns() * @rows() }

// The west edge of a column, and the south edge of a row.
pub fn Grid.column_edge(self, column: Int) -> Int { @bounds.west + column * @cell_width }
pub fn Grid.row_edge(self, row: Int) -> Int { @bounds.south + row * @cell_height }

// Returns the cell that holds the point halfway between `a` and `b`.
pub fn Grid.midpoint_cell(self, a: Point, b: Point) -> Int {
  claim if @bounds.has(a) and @bounds.has(b) {
    0 <= result < @size()
      and holds_middle(@bounds.west, @bounds.east, @cell_width, result % @columns(), a.x, b.x)
      and holds_middle(@bounds.south, @bounds.north, @cell_height, result / @columns(), a.y, b.y)
  }

  column = middle_cell(@bounds.west, @bounds.east, @cell_width, a.x, b.x)
  row = middle_cell(@bounds.south, @bounds.north, @cell_height, a.y, b.y)
  row * @columns() + column
}

// Along one axis, a cell holds its lower edge and not its upper one, unless the survey ends there.
// Everything is doubled, since a middle can fall on half a centimetre.
pub spec fn holds_middle(low: Int, high: Int, size: Int, cell: Int, a: Int, b: Int) -> Bool {
  start = low + cell * size
  2 * start <= a + b < 2 * (start + size) or a + b == 2 * (start + size) == 2 * high
}

fn cells_between(low: Coordinate, high: Coordinate, size: Spacing) -> Int {
  claim result >= 1 and result * size >= high - low

  max((high - low + size - 1) / size, 1)
}

fn middle_cell(
  low: Coordinate,
  high: Coordinate,
  size: Spacing,
  a: Coordinate,
  b: Coordinate,
) -> Int {
  claim if low <= a <= high and low <= b <= high {
    0 <= result < cells_between(low, high, size) and holds_middle(low, high, size, result, a, b)
  }

  if a + b == 2 * high { return cells_between(low, high, size) - 1 }
  (a + b - 2 * low) / (2 * size)
}
