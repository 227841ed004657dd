# Notes

## Rules that must always hold
1. The cell counts add up exactly to the number of source and sensor pairs within range.
2. Each pair is counted in the cell that lies halfway between where its two stations really stand.
3. No station stands in a forbidden area, on its edge, or outside the survey.
4. No station stands more than `max_move` from its planned place. One that isn't blocked stands exactly at
   that place, unless its stake is held elsewhere.
5. No two stations clash. That is, none stands less than `min_gap` from another, unless they're of one kind
   and both exactly at their planned places.
6. A station keeps its number wherever it stands, and no two stations share one.
7. A station is dropped only if no spot on its lattice, and no end of a row or column, is legal. It's then
   listed, and has no coordinates that the crew could stake by mistake.
8. A stake is pulled only if an area covers it, it's out of bounds, it's beyond `max_move`, or it clashes
   with one that's already held. Otherwise its station stands exactly on it.
9. Given the same plan and its own `stations.csv`, a design pulls nothing, and no station's place or
   status changes.
10. The tolerance decides only what a held station is called, and never a place, a pull or a cell's count.
    A held stake that's within it is reported as kept, and one that's beyond it as moved, alike in the
    summary, the table and the map. The exception is a stake that looks just like one of the design's own
    moves, as README.md describes, which is moved.
11. The map is true to its stated scale, and shows the design's own counts, areas, stations and pulled
    stakes.
12. Every name on the map is on or beside its own area. Its middle is within 5 mm, on the sheet, of the part
    of that area, with its margin, that's within the bounds.
13. A polygon gets the warning that it crosses itself just if it does.
14. A plan with more than 10,000,000 stations or 100,000,000 cells is refused before any is laid out.

## Other rules
### The plan and its layout
- An unknown setting in the plan is refused.
- A plan's stations are checked against their limit first, and then its cells. Both come before its room for
  each kind, and before any list of stakes is read.
- The warnings of areas beyond the survey come first, and then one for each polygon that crosses itself, in
  the plan's order. One polygon can get both.
- Stations begin half a station spacing from the west or south edge. The first line is half a line
  spacing from its edge, rounded down to a whole number of the other kind's station spacings.
- The default gap is rounded up to the centimetre. A default cell isn't rounded, even where it's 3.125 m.
- A midpoint on the line between two cells counts in the one to the east or north. One on the
  survey's own east or north edge counts in the last cell.

### Moves
- Sensors are moved before sources, in the order of their numbers. An earlier station doesn't give way to a
  later one, even if it takes the only spot that the later one could reach.
- A sensor that has to move keeps clear of the kept sources, and may be dropped for want of room. It pays no
  heed to where a blocked source was planned.
- Held stations count in the coverage from the start.
- A pair is worth the square of the share of its cell's coverage that's still missing, with that share
  rounded up to a 1,024th. A spot's score is the worth of the pairs that it would form. Between spots that
  are equally near, ties go to the higher score, then south, then west.

### The list of stakes
- Spaces around a cell are ignored, and the cells that a short row lacks are blank. A row with no id and no
  coordinates is empty, whatever its other columns have. Those needn't be UTF-8.
- An id has to be written as in `stations.csv`. One that's unknown or repeated is refused even in a row
  that stakes nothing.

### The saved files
- A station's `blocked_by`, and its "Dropped" line, name only areas if any covers its planned place.
  Otherwise they name the other held stations and the kept sensors that it would clash with there, sensors
  first, in the order of their numbers. So a station that's held off a free planned place names nothing.
- `moved_by` and a cell's centre are rounded down to the centimetre. The tolerance is compared with the
  exact distance, and not with `moved_by`.
- A run removes the three files of an earlier run before it saves its own. So a failed save may leave
  some missing, but never leaves a new one beside an old one. Runs that save in one folder take turns.
  If one of the three is a link that leads out of the folder, the run is refused.

### The map
- A plan's name runs off the map's right edge after about 100 characters.
- A circle's or a polygon's name goes above its northernmost ground. If that's off the map, or the area is
  a corridor, the name goes on the area itself, toward the middle of what shows.
- A kept station's symbol shrinks to half the spacing along its own line, so on a dense survey those run
  together into the line. A moved or dropped one is at least 0.7 mm wide, or an eighth of the way to
  the next line if that's less.
- A pulled stake's mark is hollow and larger than a moved station's symbol, so a station at the same place
  shows through it. The legend counts the pulled stakes beyond the bounds too.
