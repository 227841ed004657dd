// What each station is reported as. This comes after the design, and changes nothing in it.
import ./placement { Placement }

pub type Outcome = kept | moved | dropped

// Returns an outcome for each placement, in the same order.
pub fn classify(placements: [Placement]) -> List<Outcome> {
  placements.map(placement => {
    spot = placement.spot else return :dropped
    if spot == placement.station.planned { :kept } else { :moved }
  })
}
