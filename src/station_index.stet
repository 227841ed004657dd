// Finds the stations that were planned near a place, without looking through them all.
import ./geometry { Point }
import ./layout { Station }

pub type StationIndex { pub readonly stations: List<Station>, northward: List<Entry> }

// An entry repeats its station's place, so that a search reads its memory in order.
data Entry { planned: Point, position: Size }

pub fn StationIndex.new(take stations: List<Station>) -> StationIndex {
  var northward =
    List.filled_by(stations.size, i => Entry { planned: stations[i].planned, position: i })
  northward.sort_by(entry => entry.planned.y)
  StationIndex { stations, northward }
}

// The positions in `stations` of those planned within `reach` of the centre on both axes. They come
// from south to north, and otherwise in their own order.
pub fn StationIndex.near(self, centre: Point, reach: Int) -> List<Size> {
  require reach >= 0

  start = @northward.partition_point(entry => entry.planned.y < centre.y - reach)
  end = @northward.partition_point(entry => entry.planned.y <= centre.y + reach)
  var found = List<Size>()
  for entry in @northward[start..end] {
    if (entry.planned.x - centre.x).abs() <= reach { found.push(entry.position) }
  }

  found
}
