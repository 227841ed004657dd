// Finds the stations that were planned near a place, without looking through them all.
import ./geometry { Point }
import ./layout { Station }

pub type StationIndex { pub readonly stations: List<Station>, northward: List<Entry> }
  claim every entry in @northward {
    entry.position < @stations.size and entry.planned == @stations[entry.position].planned
  }
  claim every position in 0..@stations.size { @northward.any(entry => entry.position == position) }
  claim every i, a in @northward {
    every j, b in @northward {
      if i < j { a.planned.y <= b.planned.y }
    }
  }

// An entry repeats its station's place, so that a search reads its memory in order.
data Entry { planned: Point, position: Size }

pub fn StationIndex.new(take stations: List<Station>) -> StationIndex {
  claim result.stations == old stations

  var northward =
    List.filled_by(stations.size, i => Entry { planned: stations[i].planned, position: i })
  northward.sort_by(entry => entry.planned.y)
  StationIndex { stations, northward }
}

// The positions in `stations` of those planned within `reach` of the centre on both axes. They come
// from south to north, and otherwise in their own order.
pub fn StationIndex.near(self, centre: Point, reach: Int) -> List<Size> {
  require reach >= 0
  claim every position in result { position < @stations.size }
  claim every position, station in @stations {
    if (station.planned.x - centre.x).abs() <= reach
        and (station.planned.y - centre.y).abs() <= reach {
      result.has(position)
    }
  }

  start = @northward.partition_point(entry => entry.planned.y < centre.y - reach)
  end = @northward.partition_point(entry => entry.planned.y <= centre.y + reach)
  band = @northward[start..end]
  prove if start > 0 { @northward[start - 1].planned.y < centre.y - reach }
  prove if end < @northward.size { @northward[end].planned.y > centre.y + reach }
  prove every i, entry in @northward {
    if (entry.planned.y - centre.y).abs() <= reach { start <= i < end and band[i - start] == entry }
  }

  var found = List<Size>()
  for done, entry in band {
    invariant every tried in band[..done] {
      if (tried.planned.x - centre.x).abs() <= reach { found.has(tried.position) }
    }

    if (entry.planned.x - centre.x).abs() <= reach { found.push(entry.position) }
  }

  prove every entry in @northward {
    if (entry.planned.x - centre.x).abs() <= reach and (entry.planned.y - centre.y).abs() <= reach {
      found.has(entry.position)
    }
  }

  found
}
