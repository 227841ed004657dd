# seismap

seismap designs a seismic survey around the places that a crew can't enter, and maps how well the design
samples the ground.

In such a survey, a crew shakes the ground at lines of *sources*, and records the echoes from buried rock
at lines of *sensors*. Both are called *stations*. Each echo is treated as coming from the *midpoint*,
halfway between its source and its sensor. The more midpoints a patch of ground has, the clearer the
picture of the rock beneath it, so the program divides the survey into *cells* and counts the midpoints in
each. That count is the cell's *coverage*.

You give it a plan, with the spacing of the lines, the range that a sensor can hear and the forbidden
areas. It moves each blocked station to a legal spot nearby, favouring spots that fill thin coverage, and
drops a station that has nowhere to go. It then saves a map, and a list of coordinates for the crew that
marks the stations with stakes.

## Designing a survey

Build the program, and run it on the example plan:

    stet build
    tmp/main examples/quebrada.json --out tmp/quebrada

It prints a summary, which ends with a line for each dropped station. It begins like this:

    Quebrada del Cóndor
    Sensors: 608 kept, 41 moved, 23 dropped
    Sources: 615 kept, 52 moved, 5 dropped
    Pairs within 900 m: 117,585
    Pairs with no obstacles: 124,276
    Cells: 112 by 96, each 25 m by 25 m
    Cells that lost over half their pairs: 42
    Cells that lost all their pairs: 0
    Dropped R4-42: Caserío

A *pair* is a source and a sensor that's in range of it, so each pair has one midpoint. `R4-42` is station
42 on sensor line 4, and a source's number begins with `S`. The run also saves three files in
`tmp/quebrada`:

- `map.svg` shows the coverage, the obstacles and the stations. Open it in a browser, and point at a moved
  or dropped station to see its number. It's true to its stated scale when it's printed on A3 at 100%.
- `stations.csv` is the crew's list. It says whether each station was `kept`, `moved` or `dropped`, where to
  stake it, where it was planned and what blocked it. A dropped station's `easting` and `northing` are blank.
- `coverage.csv` has each cell's centre, its count of midpoints, and the count it would have with no
  obstacles.

## Writing a plan

A plan is a JSON file like this one, which is `examples/llano.json`:

```json
{
  "name": "Llano",
  "bounds": {"west": 0, "south": 0, "east": 1400, "north": 1200},
  "sensors": {"line_spacing": 200, "station_spacing": 50, "max_move": 60},
  "sources": {"line_spacing": 200, "station_spacing": 50, "max_move": 150},
  "range": 600,
  "forbidden": [
    {"shape": "circle", "name": "Pozo", "centre": [300, 900], "radius": 70},
    {"shape": "corridor", "name": "Ruta", "path": [[0, 200], [1400, 450]], "margin": 20},
    {"shape": "polygon", "name": "Salar", "corners": [[800, 600], [1200, 700], [950, 1000]], "margin": 10}
  ]
}
```

All numbers are in metres, with up to two decimals, on a grid such as UTM. A point is `[easting, northing]`.
The survey is a north-aligned rectangle, in which sensor lines run east-west and source lines north-south.
Lines at another bearing aren't offered.

A sensor hears every source up to `range` away, and `max_move` is the farthest that a station may be moved.
A `margin` forbids that much more ground on every side of a path or a polygon. List a polygon's corners in
order around it, and check each area on the map.

You may leave out the plan's `name`, `forbidden` and a polygon's `margin`. These settings are optional too:

| Setting | Meaning | Default |
|-|-|-|
| `cell_width`, `cell_height` | The size of a cell | Half the sensors' station spacing, by half the sources' |
| `min_gap` | How close a source may be to a sensor, and a moved station to any other | A quarter of the smaller station spacing |
| `search_step`, in `sensors` or `sources` | How far apart the spots are that a blocked station tries | A tenth of `max_move`, but at most half the station spacing |
| `tolerance` | How far a stake that's already in the ground may be from its planned place, and still be reported as kept | 0 |

## How a station moves

A station is blocked if it's planned in a forbidden area. So is a source that's planned less than
`min_gap` from a kept sensor. A sensor never gives way to a source, and one that's blocked itself blocks
nothing. Stakes add to these rules, as the next section says.

A blocked station tries a square lattice of spots within `max_move`. Each legal one is scored by the
cells that it would sample, and a cell is worth more the further it has fallen below its count with no
obstacles. The station takes the nearest spot that scores at least 95% of the best.

If no spot on the lattice is legal, it tries the ends of the lattice's rows and columns, and chooses
among those in the same way. A row or column lies a whole number of `search_step`s from the planned
place, and its ends are its farthest whole centimetres within `max_move`. An end beyond the bounds is
passed over. If no end is legal either, the station is dropped. A narrow gap between spots can still be
missed, so a smaller `search_step` may save it.

Stations move one at a time, which gives a good design but not always the best possible one.

## Redoing a design once staking has begun

A fresh run can reshuffle stations far from a new obstacle. To keep the finished work, give the stakes
that are in the ground with `--staked`, and save in another folder. Say that the example is all staked
when the crew finds a tomb. `examples/later.json` is the same plan with one more circle, named Tumba:

    tmp/main examples/later.json --staked tmp/quebrada/stations.csv --out tmp/later

Only the three stations in the circle move, and the summary gains these lines:

    Stakes: 1,313 held, 3 pulled
    Pull R6-18: Tumba
    Pull S5-21: Tumba
    Pull S5-22: Tumba

A stake that can stay is *held*, and one that has to go is *pulled*.

Once a survey is staked, leave its west and south edges alone. Stations are numbered from that corner, so
moving either edge changes the place that each number stands for, and can pull nearly every stake.

### The list of stakes

The list is a CSV table with the columns `id`, `easting` and `northing`, in any order. Others are
ignored, even `action`, so every row with coordinates counts as a stake. If the crew is only partway
through a `stations.csv`, delete the rows that it hasn't reached, or blank their coordinates. Where a
pulled stake hasn't been moved yet, give its old place. To place a station by hand, give it a row:

    id,easting,northing
    S2-3,512310.5,7431120

Give one list, so join those of several crews under one header. A second `--staked` is a wrong command,
as is a second `--out` or `-o`, and nothing is saved.

Coordinates are written as in the plan. The list is refused if it isn't CSV, if one of the three columns is
missing or repeated, if an id is unknown or repeated, or if a coordinate is malformed or lacks its partner.
It's also refused if a row has something beyond the header's last column, which catches some decimal commas.
Two mistakes can get past those checks:

- A lone `"` opens a quoted cell, so ditto marks swallow rows. The stakes in those rows are lost, with no
  warning.
- A decimal comma isn't caught if the list has spare columns. The digits after it are read as the next
  cell, so a good stake can be pulled.

### Which stakes are pulled

Two stations *clash* if they'd stand less than `min_gap` apart, unless they're of one kind and both at
their planned places. Stakes are judged first, sensors before sources, in the order of their numbers. A
stake is pulled for the first of these that applies:

| If | The summary says |
|-|-|
| Areas cover it | Their names |
| It's out of bounds | `outside the survey` |
| It's more than `max_move` from the planned place | `too far` |
| It clashes with stakes that are already held | Their numbers |

Otherwise it's held, and its station stands exactly there, even if the planned place is free. The other
stations are placed as usual around the held ones. One is also blocked if its planned place clashes with
a held station, so a sensor does give way to a held source.

The map marks each pulled stake within the bounds with an orange diamond, which shows its number when
you point at it. `stations.csv` gains a last column for the crew:

| `action` | Meaning |
|-|-|
| `leave` | The stake is held. |
| `restake` | It's pulled, and the row has its new place. |
| `remove` | It's pulled, and the station is dropped. |
| `stake` | The station has no stake yet. |
| blank | The station is dropped, and has no stake. |

### Stakes that are a little off

Set `tolerance` when the list has surveyed coordinates, which are never exactly the planned ones. With the
example's stakes each a few centimetres off, about 1,300 stations are reported as moved. With
`"tolerance": 0.1`, only the 93 that really moved are. Choose a little more than the crew's error.

A station whose held stake is at most `tolerance` from its planned place, in a straight line, is `kept` in
the summary, in `stations.csv` and on the map. Its row still has the stake's coordinates, the true
`moved_by`, any `blocked_by` and the action `leave`. The map has the plain symbol on the stake, with no line.

The tolerance only changes what a station is called. It saves no stake from being pulled, and may be larger
than `max_move`. Wherever this page gives a rule for a "moved" station, that's one that's off its planned
place at all.

If `min_gap` is more than a line's station spacing, surveyed stakes on that line clash with their
neighbours, whatever the tolerance. Give their planned coordinates instead.

A blocked station that the design moves is `moved`, however short the move, and it stays so when its row is
given back as a stake. So a stake within the tolerance is still `moved` if it looks just like such a move:
its planned place is in an area or clashes with a standing station, and it's exactly on another spot of its
lattice, or the end of a row or column.

## Details and limits

### Areas

An area that lies wholly beyond the survey gets a warning, as its coordinates are probably mistyped. The
run still succeeds.

Ground that a polygon's outline circles twice in the same direction is still forbidden. Ground that it
circles once each way is a hole, like an island in a lake, and isn't.

If two of a polygon's edges pass through each other, at a point that's an end of neither, it's still taken
as drawn, but you get a warning on standard error. Edges that only touch or run along each other get none,
so an island can be joined to its shore. The warning therefore misses an outline that crosses itself exactly
at a corner, or along a piece that two edges share. It also misses corners in a wrong order that makes no
edges cross.

The map names each area that has ground within the bounds, margin included, unless the whole area is under
6 mm wide and tall on the sheet. A name's middle is within 5 mm of that ground. Where areas crowd, their
names may overprint each other, or a neighbouring area.

### Size and memory

No number in a plan may be beyond 10,000 km. A plan is invalid if its bounds hold no sensor or no source. It's
also invalid if it has more than 10,000,000 stations, sensors and sources together, or more than 100,000,000
cells, whether their size is given or the default. A plan that large is refused at once, with its count.

A plan within those limits can still run out of memory. One at the limit for stations took 4.3 GB, one at
the limit for cells 3.5 GB, and one at both 8 GB, with no obstacles or stakes. A very fine `search_step`
can fill the memory on a survey of any size. A run that's refused memory exits with 102, but the system may
well kill it first, with no message.

### Speed

On four cores, the example takes a fraction of a second. A survey of 20 km by 20 km, with 160,000
stations, 1,000 obstacles and 380 million pairs, takes under a minute and 200 MB. Much of that goes on
scoring moves, so a plan takes longer if its lines put thousands of sources on sensors. Small areas that
block nothing cost little, and so does the far part of a long coast, so there's no need to clip one.

A long `max_move` on dense lines is slow, since each blocked station has many spots to score. A larger
`search_step` is the way out.

A full list of stakes takes about as long as a fresh design, or less if it saves many moves. For that survey
of 160,000 stations, it takes about 12 s and 220 MB.

### Exit codes

The program exits with 1 for an invalid plan or list of stakes, and with 2 for a wrong command or a file that
it can't read. It exits with 3 if it couldn't save or print, or would overwrite the plan or the list.

## What's proved, and what's tested

A rule that's proved has been checked by Stet's prover for every possible input. One that's only tested has
been tried on examples, and often on generated inputs too. The proofs cover the design itself. Reading
your files, and writing the tables, the map, the summary and the warnings, are only tested.

### Proved

These hold for every design that the program finishes, whatever the stakes:
- The cell counts add up exactly to the number of source and sensor pairs within range, and each pair
  is counted in the cell that holds its midpoint.
- The same goes for the counts with no obstacles, which have every station at its planned place. The
  search for spots is given those counts, but how it uses them is only tested.
- No station stands outside the bounds, or in a forbidden area. That takes in the area's edge and its
  margin. A polygon forbids the ground that its outline goes around, but not a hole that it circles once
  each way, so corners in a wrong order can still leave ground open.
- An area forbids no other ground. A station stays at its planned place unless an area covers that place,
  it would clash there with a held station or a kept sensor, or its own stake is held elsewhere.
- A stake is pulled if one of the four reasons applies, and for the first that does. Otherwise it's held,
  and its station stands exactly on it.
- A station whose held stake is beyond `tolerance` is moved. Within it, the station is kept, apart from the
  exception at the end of "Stakes that are a little off". A station with no held stake is kept if it's at
  its planned place, and never otherwise.
- The same stakes are held, and the same ones pulled, whatever the tolerance.
- If you give a design's own places back as stakes, exactly and with the same plan, nothing is pulled, and
  no station's place or status changes.
- No source stands less than `min_gap` from a sensor, whether either has moved or not.
- No station stands more than `max_move` from its planned place. One that's off that place at all, even
  within the tolerance, is at least `min_gap` from every other. So no two stations clash.
- A station is dropped only if every spot on its lattice within `max_move`, and every end of a row or
  column, is out of bounds, forbidden, or closer than `min_gap` to a standing station. There may still be
  room between those spots, or if the others had moved differently.
- The lines fill the bounds at their spacings, with each station planned where its number says. Once a plan
  is read and found within the limits, the design refuses it only if it has no room for a sensor or a source.
- Every station is in the design under its own number, even if it moved or was dropped. No two share a
  number, and no two numbers are written alike.

An area is found to cross itself if it's a polygon with two edges that pass through each other, at a
point that's an end of neither, and never otherwise.

No run lays out a plan with more than 10,000,000 stations or 100,000,000 cells, and the check of those limits
refuses no other. The count of stations that it goes by is the number that's laid out.

### Only tested

- The plan is read as this page says, with its defaults.
- A plan beyond the limits and a repeated option each get their message and exit code, and neither saves
  anything. `slow/largest.py`, which is run by hand, tries a plan at both limits.
- The list of stakes is read as this page says. A refused list, or a run that would overwrite it, saves
  nothing.
- A station picks the right one of its legal spots, so moves favour thin coverage and count the held
  stations in it. That's compared with a slow model on generated plans and stakes.
- The tolerance changes no station's coordinates, no reason for a pull and no cell's count. That's compared
  with a tolerance of 0 on generated plans and stakes.
- The warnings come in their order, and an area is said to be outside the survey just if it misses it.
- The default cells are covered evenly.
- The tables and the summary say what the design does, so a dropped station is listed, with what blocked it
  and nowhere to stake it. That includes each status, the names in a "Pull" line, and each `action`.
  `test/audit.py` checks the saved files with its own arithmetic, for a survey of 12,800 stations, and for
  the example and 150 generated plans both with stakes and without.
- The map is to scale, shades each cell as its legend says for that cell's count, and shows every area,
  station and pulled stake in its place, with the status that the table gives. The same audit reads that
  back from the saved SVG. `test/print.py` prints the example from Chromium, if that's installed, and
  measures it. No test looks at its pixels.
- The map names the right areas, and each name is within 5 mm of its area. The audit checks that too, and
  `test/names.py` does for 4,000 generated areas.
- A kill, a power cut, a failing disk or a second run at the same time never leaves files from two designs
  side by side. That's tried on a simulated machine.
- A far-off coast or river, or tens of thousands of small areas that block nothing, at most double a run's
  time. A long strip takes at most twice as long one way as the other, with obstacles and stakes or without.
  A full list costs little more than a fresh design. The `speed_` scripts in `test/` time those, on surveys
  of up to 400,000 stations. Thousands of long slanting areas, or of long edges that crowd together, aren't
  timed, and can still slow a run.

### Checked as it runs

The program checks the range of each number in the plan, and any index or arithmetic that the compiler
couldn't show to be safe. A failure of the second kind stops the run with exit code 101. It isn't proved
that a run never stops that way, or that it finishes in the memory there is.

## Working on the program

Start reading at `design` in `src/survey.stet`, which calls each step in turn and states the proved rules.
NOTES.md lists the rules that must always hold. A module's tests are beside it, those of the whole command
are in `src/command/`, and the scripts in `test/` run the built program. These two commands check it all:

    stet prove --thorough
    stet test --thorough --scripts
