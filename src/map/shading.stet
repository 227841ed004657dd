// Colours the cells by their counts.
import markup
import /src/grid { Grid }
import ./sheet { Sheet, mm }

// The colours run from light to dark, so they keep their order in grey and for colour-blind
// readers.
const ramp: List<Text> = [
  "#fff7c2", "#edf5b0", "#d3edb3", "#addfb7", "#84cfbb", "#5cc0c0", "#3faac4", "#3691c0", "#3a76b5",
  "#455ca6",
]

const empty_colour = "#ffffff"

// The cells whose counts are from `low` to `high` share a colour.
pub data Band { low: Int, high: Int, colour: Text }

pub fn Band.label(self) -> Text {
  if @low == @high { @low.with_commas() } else { "{@low.with_commas()}–{@high.with_commas()}" }
}

// Empty cells have a band of their own, and the other counts are split evenly.
pub fn bands(counts: [Int]) -> List<Band> {
  highest = counts.max() else panic("a grid has at least one cell")
  var found: List<Band> = [Band { low: 0, high: 0, colour: empty_colour }]
  if highest == 0 { return found }

  width = highest.ceil_div(ramp.size)
  total = highest.ceil_div(width)
  for i in 0..total {
    colour = ramp[if total == 1 { ramp.size / 2 } else { i * (ramp.size - 1) / (total - 1) }]
    found.push(Band { low: i * width + 1, high: min((i + 1) * width, highest), colour })
  }

  found
}

// Draws in units of cells, with one path for each band and one rectangle for each run along a row,
// which keeps the file small.
pub fn cells(sheet: Sheet, grid: Grid, counts: [Int]) -> Html {
  all_bands = bands(counts)
  var outlines = List.filled(all_bands.size, Text(""))
  for row in 0..grid.rows() {
    row_bands = counts[row * grid.columns()..(row + 1) * grid.columns()].map(
      count => all_bands.partition_point(band => band.high < count)
    )
    var column = 0
    for run in row_bands.chunks_by(band => band) {
      outlines[run[0]].add("M{column} {row}h{run.size}v1h-{run.size}z")
      column += run.size
    }
  }

  var paths = List<Html>()
  for i, band in all_bands {
    paths.push("<path fill='{band.colour}' d='{outlines[i]}'/>\n")
  }

  corner = "{mm(sheet.x(grid.bounds.west))} {mm(sheet.y(grid.bounds.south))}"
  size =
    "{sheet.length(grid.cell_width.halves) / 2.0} {-sheet.length(grid.cell_height.halves) / 2.0}"
  "<g id='cells' shape-rendering='crispEdges' transform='translate({corner}) scale({size})'>\n{paths}</g>\n"
}
