# seismap

Lays out the sensors and vibration points (sources) of a seismic survey, moves those that land on
obstacles, and maps how often each patch of ground gets sampled.

    stet build
    tmp/main examples/quebrada.json --out tmp/quebrada

That prints a summary, which names every dropped station, and saves three files:

| File | What it has |
|-|-|
| `stations.csv` | The staking list. Each station has its number, such as `R3-17` (sensor line 3, station 17) or `S2-41` (a source), whether it was `kept`, `moved` or `dropped`, where to stake it, where it was planned and what blocked it. A dropped station's `easting` and `northing` are blank. |
| `map.svg` | The coverage, obstacles and stations, true to its stated scale when printed on A3 at 100%. In a browser, point at a moved or dropped station to see its number. |
| `coverage.csv` | Each cell's centre and count of midpoints, and the count it would have with no obstacles. |

The map names each area that has ground within the bounds, margin included, unless the whole area is under
6 mm wide and tall on the sheet. A name's middle is within 5 mm of that ground. Where areas crowd, their
names may overprint each other, or a neighbouring area.

It exits with 1 for an invalid plan or list of stakes, 2 for a wrong command or a file that it can't
read, and 3 if it couldn't save or print, or would overwrite the plan or the list.

## The plan

All numbers are in metres, with up to two decimals, on a grid such as UTM, and are at most 10,000 km.
A point is `[easting, northing]`. The survey is a north-aligned rectangle, in which sensor lines run
east-west and source lines north-south. Lines at another bearing aren't offered.

```json
{
  "name": "Llano",
  "bounds": {"west": 0, "south": 0, "east": 1400, "north": 1200},
  "sensors": {"line_spacing": 200, "station_spacing": 50, "max_move": 60},
  "sources": {"line_spacing": 200, "station_spacing": 50, "max_move": 150},
  "range": 600,
  "forbidden": [
    {"shape": "circle", "name": "Pozo", "centre": [300, 900], "radius": 70},
    {"shape": "corridor", "name": "Ruta", "path": [[0, 200], [1400, 450]], "margin": 20},
    {"shape": "polygon", "name": "Salar", "corners": [[800, 600], [1200, 700], [950, 1000]], "margin": 10}
  ]
}
```

A sensor hears every source up to `range` away. A `margin` forbids that much more ground on every
side of a path or a polygon. The plan's `name`, `forbidden` and a polygon's `margin` may be left out,
and so may:

| Setting | Meaning | Default |
|-|-|-|
| `cell_width`, `cell_height` | The size of a cell | Half the sensors' station spacing, by half the sources' |
| `min_gap` | How close a source may be to a sensor, and a moved station to any other | A quarter of the smaller station spacing |
| `search_step`, in `sensors` or `sources` | How far apart the spots are that a blocked station tries | A tenth of `max_move`, but at most half the station spacing |
| `tolerance` | How far a held stake may be from its planned place, and still be reported as kept | 0 |

An area that lies wholly beyond the survey gets a warning, as its coordinates are probably mistyped. The
run still succeeds.

Ground that a polygon's outline circles twice in the same direction is still forbidden. Ground that it
circles once each way is a hole, like an island in a lake, and isn't.

List a polygon's corners in order around it. If two of its edges pass through each other, at a point
that's an end of neither, it's still taken as drawn, but you get a warning on standard error. Edges that
only touch or run along each other get none, so an island can be joined to its shore. So the warning
misses an outline that crosses itself exactly at a corner, or along a piece that two edges share. It
also misses corners in a wrong order that makes no edges cross. Check each area on the map.

A plan is invalid if it has more than 10,000,000 stations, sensors and sources together, or more than
100,000,000 cells, whether their size is given or the default. It's refused at once, with its count.
A plan whose bounds hold no sensor or no source is invalid too.

A plan within those limits can still run out of memory. One at the limit for stations took 4.3 GB, one at
the limit for cells 3.5 GB, and one at both 8 GB, with no obstacles or stakes. A very fine `search_step`
can fill the memory on a survey of any size. A run that's refused memory exits with 102, but the system may
well kill it first, with no message.

## How a station moves

A station is blocked if it's planned in a forbidden area. So is a source that's planned less than
`min_gap` from a kept sensor. A sensor never gives way to a source, and one that's blocked itself blocks
nothing. Stakes add to these rules, as the next section says.

A blocked station tries a square lattice of spots within `max_move`. Each legal one is scored by the
cells that it would sample, and a cell is worth more the further it has fallen below its count with no
obstacles. The station takes the nearest spot that scores at least 95% of the best.

If no spot on the lattice is legal, it tries the ends of the lattice's rows and columns, and chooses
among those in the same way. A row or column lies a whole number of `search_step`s from the planned
place, and its ends are its farthest whole centimetres within `max_move`. An end beyond the bounds is
passed over. If no end is legal either, the station is dropped. A narrow gap between spots can still be
missed, so a smaller `search_step` may save it.

Stations move one at a time, which gives a good design but not always the best possible one.

On four cores, the example takes a fraction of a second. A survey of 20 km by 20 km, with 160,000
stations, 1,000 obstacles and 380 million pairs, takes under a minute and 200 MB. Much of that goes on
scoring moves, so a plan takes longer if its lines put thousands of sources on sensors. Small areas that
block nothing cost little, and so does the far part of a long coast, so there's no need to clip one.

## Redoing a design once staking has begun

A fresh run can reshuffle stations far from a new obstacle. To keep the finished work, give the stakes
that are in the ground with `--staked`, and save in another folder. Say that the example is all staked,
and `later.json` is its plan with a circle named Tumba, of radius 60 at `[512875, 7432056]`:

    tmp/main later.json --staked tmp/quebrada/stations.csv --out tmp/later

Only the three stations in the circle move, and the summary gains these lines:

    Stakes: 1,313 held, 3 pulled
    Pull R6-18: Tumba
    Pull S5-21: Tumba
    Pull S5-22: Tumba

The list is a CSV table with the columns `id`, `easting` and `northing`, in any order. Others are
ignored, even `action`, so every row with coordinates counts as a stake. If the crew is only partway
through a `stations.csv`, delete the rows that it hasn't reached, or blank their coordinates. Where a
pulled stake hasn't been moved yet, give its old place. To place a station by hand, give it a row:

    id,easting,northing
    S2-3,512310.5,7431120

Give one list, so join those of several crews under one header. A second `--staked` is a wrong command,
as is a second `--out` or `-o`, and nothing is saved.

Coordinates are written as in the plan. The list is refused if one of the three columns is missing or
repeated, an id is unknown or repeated, or a coordinate is malformed or lacks its partner. It's also
refused if it isn't CSV, or if a row has something beyond the header's last column, since a decimal comma
would otherwise be read as two coordinates.

Two stations *clash* if they'd stand less than `min_gap` apart, unless they're of one kind and both at
their planned places. Stakes are judged first, sensors before sources, in the order of their numbers. A
stake is *pulled* for the first of these that applies:

| If | The summary says |
|-|-|
| Areas cover it | Their names |
| It's out of bounds | `outside the survey` |
| It's more than `max_move` from the planned place | `too far` |
| It clashes with stakes that are already held | Their numbers |

Otherwise it's *held*, and its station stands exactly there, even if the planned place is free. The other
stations are placed as usual around the held ones. One is also blocked if its planned place clashes with
a held station, so a sensor does give way to a held source.

The map marks each pulled stake within the bounds with an orange diamond, which shows its number when
you point at it. `stations.csv` gains a last column for the crew:

| `action` | Meaning |
|-|-|
| `leave` | The stake is held. |
| `restake` | It's pulled, and the row has its new place. |
| `remove` | It's pulled, and the station is dropped. |
| `stake` | The station has no stake yet. |
| blank | The station is dropped, and has no stake. |

A full list takes about as long as a fresh design, or less if it saves many moves. For the survey of
160,000 stations above, it takes about 12 s and 220 MB.

### Stakes that are a little off

Set `tolerance` when the list has surveyed coordinates, which are never exactly the planned ones. With the
example's stakes each a few centimetres off, about 1,300 stations are reported as moved. With
`"tolerance": 0.1`, only the 93 that really moved are. Choose a little more than the crew's error.

A station whose held stake is at most `tolerance` from its planned place, in a straight line, is `kept` in
the summary, in `stations.csv` and on the map. Its row still has the stake's coordinates, the true
`moved_by`, any `blocked_by` and the action `leave`. The map has the plain symbol on the stake, with no line.

The tolerance only changes what a station is called. It saves no stake from being pulled, and may be larger
than `max_move`. Wherever this page gives a rule for a "moved" station, that's one that's off its planned
place at all.

A blocked station that the design moves is `moved`, however short the move, and it stays so when its row is
given back as a stake. So a stake within the tolerance is still `moved` if it looks just like such a move:
its planned place is in an area or clashes with a standing station, and it's exactly on another spot of its
lattice, or the end of a row or column.

## What's proved, and what's tested

The proofs cover the design itself. Reading your files, and writing the tables, the map, the summary and
the warnings, are only tested.

Proved for every design that the program finishes, whatever the stakes:
- The cell counts add up exactly to the number of source and sensor pairs within range, and each pair
  is counted in the cell that holds its midpoint.
- The same goes for the counts with no obstacles, which have every station at its planned place. The
  search for spots is given those counts, but how it uses them is only tested.
- No station stands outside the bounds, or in a forbidden area. That takes in the area's edge and its
  margin. A polygon forbids the ground that its outline goes around, but not a hole that it circles once
  each way, so corners in a wrong order can still leave ground open.
- An area forbids no other ground. A station stays at its planned place unless an area covers that place,
  it would clash there with a held station or a kept sensor, or its own stake is held elsewhere.
- A stake is pulled if one of the four reasons applies, and for the first that does. Otherwise it's held,
  and its station stands exactly on it.
- A station whose held stake is beyond `tolerance` is moved. Within it, the station is kept, apart from the
  exception at the end of "Stakes that are a little off". A station with no held stake is kept if it's at
  its planned place, and never otherwise.
- The same stakes are held, and the same ones pulled, whatever the tolerance.
- If you give a design's own places back as stakes, exactly and with the same plan, nothing is pulled, and
  no station's place or status changes.
- No source stands less than `min_gap` from a sensor, whether either has moved or not.
- No station stands more than `max_move` from its planned place. One that's off that place at all, even
  within the tolerance, is at least `min_gap` from every other. So no two stations clash.
- A station is dropped only if every spot on its lattice within `max_move`, and every end of a row or
  column, is out of bounds, forbidden, or closer than `min_gap` to a standing station. There may still be
  room between those spots, or if the others had moved differently.
- The lines fill the bounds at their spacings, with each station planned where its number says. Once a plan
  is read and found within the limits, the design refuses it only if it has no room for a sensor or a source.
- Every station is in the design under its own number, even if it moved or was dropped. No two share a
  number, and no two numbers are written alike.

Proved for every area: it's found to cross itself if it's a polygon with two edges that pass through each
other, at a point that's an end of neither, and never otherwise.

Proved for every run: no plan with more than 10,000,000 stations or 100,000,000 cells is laid out, and the
check of those limits refuses no other. The count of stations that it goes by is the number that's laid out.

Only tested:
- Reading the plan, and its defaults.
- The messages and exit codes for a plan beyond the limits and for a repeated option, and that neither saves
  anything. `slow/largest.py`, which is run by hand, tries a plan at both limits.
- Reading the list of stakes, and that a refused list, or a run that would overwrite it, saves nothing.
- Which of its legal spots a station picks, and so that moves favour thin coverage and count the held
  stations in it. That's compared with a slow model on generated plans and stakes.
- That the tolerance changes no station's coordinates, no reason for a pull and no cell's count. That's
  compared with a tolerance of 0 on generated plans and stakes.
- The warnings and their order, and that an area is said to be outside the survey just if it misses it.
- That the default cells are covered evenly.
- Speed, by the scripts in `test/`, on surveys of 40,000 to 400,000 stations. A far-off coast or river, or
  tens of thousands of small areas that block nothing, at most double a run's time. A long strip takes at
  most twice as long one way as the other, with obstacles and stakes or without. A full list costs little
  more than a fresh design. Thousands of long slanting areas, or of long edges that crowd together, aren't
  timed, and can still slow a run.
- That the tables and the summary say what the design does, so that a dropped station is listed, with
  what blocked it and nowhere to stake it. That includes each status, the names in a "Pull" line, and
  each `action`. `test/audit.py` checks the saved files with its own arithmetic, for a survey of 12,800
  stations, and for the example and 150 generated plans both with stakes and without.
- That the map is to scale, shades each cell as its legend says for that cell's count, and shows every
  area, station and pulled stake in its place, with the status that the table gives. The same audit reads
  that back from the saved SVG.
  `test/print.py` prints the example from Chromium, if that's installed, and measures it. No test looks
  at its pixels.
- Which areas are named on the map, and that each name is within 5 mm of its area. The audit checks that
  too, and `test/names.py` does for 4,000 generated areas.
- That a kill, a power cut, a failing disk or a second run at the same time never leaves files from two
  designs side by side, on a simulated machine.

Checked as it runs: the range of each number in the plan, and any index or arithmetic that the compiler
couldn't show to be safe. A failure of the second kind stops the run with exit code 101. It isn't proved
that a run never stops that way, or that it finishes in the memory there is.
