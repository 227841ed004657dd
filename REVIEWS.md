# Reviews

## 2027-01-07, at fb0b7b0

Two bugs, one of speed and one of an exit code. No design broke a rule in NOTES.md.

### What was tried
- 4,422 small generated plans, with stakes and tolerances, checked by separate exact arithmetic: areas,
  reach, gaps, total pairs, pulls and their reasons, statuses in all three outputs, a tolerance of 0, and a
  redo. They had ties, negative coordinates and numbers at the 10,000 km limit. None failed or panicked.
- Lists and plans with a byte-order mark, other encodings and line ends, stray quotes, repeated content or
  settings, and odd names. Lists that were cut short, piped in, or reached through links into the output
  folder. Eight runs saving in one folder at once.
- Two maps, by eye in Chromium, with an island, huge areas and negative coordinates.
- Surveys of up to 160,000 stations, with long coasts, many areas, long moves and fine searches.

### Bugs
**1. Obstacles that change nothing make a run take minutes.** This writes four plans:

```python
import json, math
plan = {"bounds": {"west": 0, "south": 0, "east": 20000, "north": 20000}, "range": 1000,
        "sensors": {"line_spacing": 200, "station_spacing": 25, "max_move": 60},
        "sources": {"line_spacing": 200, "station_spacing": 25, "max_move": 150}}
def sea(south, north):
    shore = [[round(5000 + 800 * math.sin(y / 1500), 2), y] for y in range(south, north + 1, 10)]
    return [{"shape": "polygon", "name": "Mar", "corners": shore + [[-9000, north], [-9000, south]]}]
houses = [{"shape": "circle", "name": "Casa", "radius": 5,
           "centre": [i % 100 * 200 + 20 + i // 10000 * 12, i // 100 % 100 * 200 + 40]} for i in range(50000)]
for name, areas in {"clipped": sea(-1000, 21000), "whole": sea(-1000000, 1000000), "open": [], "houses": houses}.items():
    json.dump(plan | {"forbidden": areas}, open(name + ".json", "w"))
```

`whole.json` has a sea with 2,000 km of shore, as a map office might supply it, and `clipped.json` has just
the 22 km beside the survey. Their `stations.csv` and `coverage.csv` are the same, byte for byte.
- Right: about the same time for both. README.md said that long outlines and many areas "cost little beyond
  the moves that they cause", and the extra shore causes none.
- Seen: 11 s for `clipped.json`, and **201 s** for `whole.json`.
- Likewise, `open.json` took 4 s, and `houses.json` 42 s, though its 50,000 houses block no station.

**2. A plan with too many stations is killed without a word.** This is minor, as it takes a mistyped
spacing. The plan was 20 km by 20 km, with the sensors' `line_spacing` and `station_spacing` both 0.01.
Careful: it fills the machine's memory.
- Right: exit code 102, which README.md gives "if the plan needs more memory than there is". The same
  survey does get 102, at once, if its cells are 0.01 by 0.01 and its spacings are ordinary.
- Seen, once: it grew to 23 GB in 9 s on a machine with 24 GB, printed nothing and ended by SIGKILL.

### For the owner to decide
These follow the written rules, or could be meant, but could hurt. "The example" is `examples/quebrada.json`.

1. **Should surveyed stakes on one line clash when `min_gap` is more than their spacing?** Take the example
   with no areas, sensors 10 m apart with a `max_move` of 5, `"min_gap": 15` and `"tolerance": 0.1`. All
   3,360 sensors are kept. Give them back up to 3 cm off on each axis, and 1,680 are pulled
   (`Pull R1-2: R1-1`), of which 1,672 are dropped. Neighbours are only excused if both are exactly as
   planned, and the ticket says that the tolerance saves no stake. So such a plan can't use a surveyed list.
2. **Should a second `--staked` be refused?** With `--staked north.csv --staked south.csv`, the first list
   is ignored with no warning. A full list followed by one with only a header gave `Stakes: 0 held, 0 pulled`.
3. **Should a row that runs over several lines get a warning?** In this hand-typed list, the ditto marks
   are valid CSV for one long note. R1-3's stake is lost with no warning, and its action is `stake`.

       id,easting,northing,note
       R1-1,512026,7431100,nail
       R1-2,512076,7431100,"
       R1-3,512126,7431100,"

4. **Is the exception to the tolerance wanted?** This is the open question in NOTES.md, and it breaks the
   ticket's "Must hold". In the example with `"tolerance": 10`, the stake `R7-14,512675,7432294` is 6 m off
   and `moved`. At `7432293.99` it's farther off, and `kept`. Only the label is affected.
5. **Should the outlines that README.md says get no warning have one?** On bounds from 0 to 1400 by 1200, with
   the example's lines, the square `[200,200] [1000,200] [1000,1000] [200,1000]` blocks 128 stations.
   Closed, and then listed again backwards, it blocks none. Listed in a Z, with a corner at `[600,600]` on
   both diagonals, it blocks 64. Neither gets a warning, so the crew could be sent onto that ground.
6. **Should a decimal comma be caught when the list has spare columns?** Under the header
   `id,easting,northing,elev,note`, the row `R1-1,512026,50,7431100,25` is read with a northing of 50. A good
   stake is then pulled as `outside the survey`, where a list with three columns would be refused.
7. **Should a list take millimetres?** Surveyed coordinates often have them, and `512025.031` is refused.
8. **Should every map have a northing and an easting?** A strip from 512000 to 532000 east, and 7431100 to
   7431900 north, has no northing on its border.

## 2027-01-07, a second review, at 79ae9c0

Two more bugs, one on the map and one of speed. No station or count was wrong. The code hasn't changed
since the review above, so its bugs and questions still stand, and weren't tried again.

### What was tried
- 1,500 generated plans, over half with stakes, against a separate model written from the rules in
  README.md and NOTES.md. It checked which spot each of 8,953 moved stations picks, every `blocked_by`, every
  row of `coverage.csv` and the summary's lost cells. All matched.
- Eight maps, by eye in Chromium: wide margins around tiny, flat and doubled-back outlines, areas that run
  far off the sheet, scales from 1:250 to 1:100,000, and a file of 34 MB. Also the tooltips of two maps.
- Names with control characters, markup and formulas, and 33 ways to write a tolerance or a coordinate.
- Saving with a file size limit, a full or closed standard output, and a folder in a file's place.
- Redoing the example after adding or removing an area, and after moving each of its edges.
- The same survey turned both ways, and longer moves. README.md's large survey kept to its time and memory.

### Bugs
**1. The map can put a polygon's name far from it, and on another area.**

```json
{"bounds": {"west": 0, "south": 0, "east": 2800, "north": 2400}, "range": 600,
 "sensors": {"line_spacing": 200, "station_spacing": 50, "max_move": 60},
 "sources": {"line_spacing": 200, "station_spacing": 50, "max_move": 150},
 "forbidden": [
   {"shape": "polygon", "name": "Quebrada", "corners": [[100, 100], [200, 100], [2700, 2000], [2600, 2000]]},
   {"shape": "circle", "name": "Pozo", "centre": [1400, 1950], "radius": 25}]}
```

- Right: "Quebrada" is on or beside the ravine that runs across the survey. README.md tells the user to check
  each area on the map, and the crew reads the names in `blocked_by` and the "Pull" lines against it.
- Seen: "Quebrada" is at `[1400, 2030]`, which is **750 m** from the ravine, or 75 mm on the sheet. It's just
  above the well, which is too small for a name of its own. So the well reads as "Quebrada", and the ravine
  has no name. A cliff on a gentler slant did the same in the example.

**2. A long survey takes minutes if it runs east-west, and seconds if it runs north-south.**

```json
{"bounds": {"west": 0, "south": 0, "east": 200000, "north": 2000}, "range": 500,
 "cell_width": 25, "cell_height": 25,
 "sensors": {"line_spacing": 100, "station_spacing": 10, "max_move": 60},
 "sources": {"line_spacing": 100, "station_spacing": 10, "max_move": 150}}
```

- Right: about the same time as with `east` and `north` swapped. Both have 800,000 stations, 280,874,600
  pairs and no obstacles, and nothing moves.
- Seen: **301 s**, against 10 s when swapped. At 100 km long it's 56 s against 4 s. It takes a long strip,
  such as one from the coast to the Andes, to matter.

### For the owner to decide
These go on from the eight questions above.

9. **Should a survey be able to grow west or south once it's staked?** Give the example its own
   `stations.csv`, with `east` or `north` 200 m farther out, and all 1,316 stakes are held. With `west` at
   511800, every number stands for another place, and 1,297 stakes are pulled, with no warning. Of those,
   1,246 stand exactly where the crew is then told to stake another number: R1-1 is pulled from
   `[512025, 7431100]`, and R1-5 goes there. With `south` at 7430800, 1,313 are pulled. README.md doesn't say
   to leave those two edges alone.
10. **Should every large area be named on the map?** In bug 1's plan, a circle of radius 1500 at `[-300, 1200]`
    blocks over a third of the stations, and has no name. Nor has a pipeline right across the survey, from
    `[-50000, 300]` to `[60000, 500]` with a margin of 30. Yet a circle of radius 100 at `[2000, -120]`, which
    is wholly outside, has its name on open ground inside the border.
11. **Should the default `search_step` be allowed to cost minutes?** Take 2 km by 2 km, with lines 100 m apart,
    stations 5 m apart, a range of 1000, a circle of radius 150 in the middle, and a `max_move` of 10 for
    sensors. Only 120 stations move. That takes 12 s if the sources' `max_move` is 150, and 251 s if it's 500.
    With 500 and a `search_step` of 15, it takes 10 s, and drops the same number. README.md doesn't say that
    a larger step is the way out.
12. **Should an area's name have to be more than blank?** With `"name": ""`, the summary has lines such as
    `Dropped R4-42: `, and `blocked_by` is empty, as if nothing blocked the station.
