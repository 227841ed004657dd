// How large a plan may be. One that's beyond these limits most likely has a mistyped spacing, and
// would fill the machine's memory.
import ./layout { station_count }
import ./plan { Plan }

const max_stations = 10_000_000
const max_cells = 100_000_000

// The smallest cells on the largest survey are too many for an Int.
pub data TooLarge { things: Text, count: i128, limit: Int }

TooLarge is Shown {
  fn text(self) -> Text {
    "it has {@count.text().with_commas()} {@things}, and the limit is {@limit.with_commas()}"
  }
}

pub fn check(plan: Plan) {
  claim succeeds
    == (station_count(plan) <= 10_000_000
      and plan.grid().columns() * plan.grid().rows() <= 100_000_000)
  claim never panics

  stations = station_count(plan)
  if stations > max_stations {
    fail TooLarge { things: "stations", count: stations, limit: max_stations }
  }

  cells = i128(plan.grid().columns()) * plan.grid().rows()
  if cells > max_cells {
    fail TooLarge { things: "cells", count: cells, limit: max_cells }
  }
}
