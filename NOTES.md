# Notes

## Rules that must always hold
1. The cell counts add up exactly to the number of source and sensor pairs within range.
2. Each pair is counted in the cell that lies halfway between where its two stations really stand.
3. No station stands in a forbidden area, on its edge, or outside the survey.
4. No station moves farther than allowed, and one that isn't blocked doesn't move at all, unless it's
   to a held stake.
5. A moved station keeps its number, and no two stations share one.
6. A dropped station is listed, and has no coordinates that the crew could stake by mistake.
7. The map is true to its stated scale, and shows the design's own counts, areas, stations and pulled
   stakes.
8. A moved station keeps `min_gap` from every other, and one is dropped only if no spot on its lattice,
   and no end of a row or column, is legal.
9. A polygon gets the warning that it crosses itself just if it does.
10. No source stands less than `min_gap` from a sensor, whether either has moved or not.
11. A stake is pulled only if an area covers it, it's out of bounds, it's beyond `max_move`, or it clashes
    with one that's already held. Otherwise its station stands exactly on it.
12. Given the same plan and its own `stations.csv`, a design pulls nothing, and no station's place or
    status changes.
13. Rules 1 to 10 hold whatever the list of stakes says, so no two stations clash.
14. A held stake that's within `tolerance` of its planned place is reported as kept, and one that's beyond
    it as moved, alike in the summary, the table and the map. The exception is a stake that looks just
    like one of the design's own moves, which is moved. Its planned place is in an area or clashes with a
    standing station, and it's exactly on another spot of its lattice, or the end of a row or column.
15. The tolerance changes no station's coordinates, no pull and no cell's count. So in the other rules, a
    station has "moved" if it's off its planned place at all, whatever it's reported as.
16. Every name on the map is on or beside its own area. Its middle is within 5 mm, on the sheet, of the part
    of that area, with its margin, that's within the bounds.
17. A plan with more than 10,000,000 stations or 100,000,000 cells is refused before any is laid out.

## Other rules
- A survey is a north-aligned rectangle. Lines at another bearing aren't offered.
- Coverage is thin where it's below the same cell's count with no obstacles. So the taper at a survey's
  edges doesn't attract stations.
- Stations begin half a station spacing from the west or south edge. The first line is half a line
  spacing from its edge, rounded down to a whole number of the other kind's station spacings.
- A plan whose bounds hold no sensor or no source is refused.
- A plan's stations are checked against their limit first, and then its cells. Both come before its room for
  each kind, and before any list of stakes is read.
- A midpoint on the line between two cells counts in the one to the east or north. One on the
  survey's own east or north edge counts in the last cell.
- Ground that a polygon's outline circles twice in the same direction is still forbidden. Ground that it
  circles once each way is a hole, like an island in a lake, and isn't.
- Blocked stations are moved one at a time, sensors first, in the order of their numbers. An earlier
  one doesn't give way to a later one, even if it takes the only spot that the later one could reach.
- A station's `blocked_by`, and its "Dropped" line, name only areas if any covers its planned place.
  Otherwise they name the other held stations and the kept sensors that it would clash with there, sensors
  first, in the order of their numbers. So a station that's held off a free planned place names nothing,
  and one that's kept by the tolerance still names whatever blocks its planned place.
- A station with no held stake is moved if it's off its planned place, even by less than `tolerance`.
- The tolerance is compared with the exact distance, and not with `moved_by`, which is rounded down.
- A station that's kept by the tolerance is drawn on its stake, and not at its planned place.
- Held stations count in the coverage from the start. The counts with no obstacles ignore stakes.
- A stake gives way only to held stakes, and never to a station that has none, or whose own was pulled.
- In the list of stakes, spaces around a cell are ignored, and the cells that a short row lacks are blank.
  A row with no id and no coordinates is empty, whatever its other columns have. Those needn't be UTF-8.
- An id has to be written as in `stations.csv`. One that's unknown or repeated is refused even in a row
  that stakes nothing.
- A list is refused if it isn't CSV, or if a row has something beyond the header's last column, since a
  decimal comma would otherwise be read as two coordinates.
- A sensor that has to move keeps `min_gap` from the kept sources, and may be dropped for want of room.
  It pays no heed to where a blocked source was planned.
- A pair is worth the square of the share of its cell's coverage that's still missing, with that share
  rounded up to a 1,024th. A spot's gain is the worth of the pairs that it would form. The nearest spot
  with at least 95% of the best gain wins, and ties go to more gain, then south, then west.
- `moved_by` and a cell's centre are rounded down to the centimetre, and the default gap is rounded up.
  A default cell is exactly half a station spacing, even where that's 3.125 m.
- A run removes the three files of an earlier run before it saves its own. So a failed save may leave
  some missing, but never leaves a new one beside an old one. Runs that save in one folder take turns.
  If one of the three is a link that leads out of the folder, the run is refused.
- An area that lies wholly beyond the survey gets a warning, as its coordinates are probably mistyped.
  The run still succeeds. An unknown setting in the plan is refused.
- Each polygon that crosses itself gets one warning, in the plan's order, after those of areas beyond the
  survey. One polygon can get both.
- A plan's name runs off the map's right edge after about 100 characters.
- An area that's at least 6 mm wide or tall as a whole is named even if only a sliver of it is within the
  bounds.
- A circle's or a polygon's name goes above its northernmost ground. If that's off the map, or the area is
  a corridor, the name goes on the area itself, toward the middle of what shows.
- A kept station's symbol shrinks to half the spacing along its own line, so on a dense survey those run
  together into the line. A moved or dropped one is at least 0.7 mm wide, or an eighth of the way to
  the next line if that's less.
- A pulled stake's mark is hollow and larger than a moved station's symbol, so a station at the same place
  shows through it. A stake beyond the bounds isn't marked, but the legend counts it.
