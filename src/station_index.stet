// Finds the stations that were planned near a place, without looking through them all.
import ./geometry { Point }
import ./layout { Station }
import ./point_index { PointIndex }

pub type StationIndex { pub readonly stations: List<Station>, planned: PointIndex }
  claim @planned.points.size == @stations.size
  claim every position, station in @stations { @planned.points[position] == station.planned }

pub fn StationIndex.new(take stations: List<Station>) -> StationIndex {
  claim result.stations == old stations

  planned: List<Point?> = stations.map(station => station.planned)
  StationIndex { stations, planned: PointIndex(planned) }
}

// The positions in `stations` of those planned within `reach` of the centre on both axes, in no set
// order.
pub fn StationIndex.near(self, centre: Point, reach: Int) -> List<Size> {
  require reach >= 0
  claim every position in result { position < @stations.size }
  claim every position, station in @stations {
    if (station.planned.x - centre.x).abs() <= reach
        and (station.planned.y - centre.y).abs() <= reach {
      result.has(position)
    }
  }

  @planned.near(centre, reach)
}
