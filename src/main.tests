// These tests run the real main on a simulated machine.
import csv
import server/scenarios { CommandResult, check_concurrent, read_file, run_command, write_file }
import ./command/plans { Draft, circle, lines, llano, pozo, small_plan, small_plan_with, tumba }
import ./geometry { Metres, metres }

fn with_plan(plan: Draft, scene: fn()) {
  scenarios.run(main, autostart: false, files: [("plan.json", plan.json())], scene)
}

fn run_with_stakes(rows: Str) -> CommandResult {
  write_file("crew.csv", "id,easting,northing\n{rows}")
  run_command("plan.json --staked crew.csv --out out")
}

fn saved(path: Str) -> Text { read_file(path) else panic("it was saved") }

// Each of the three is none if it isn't there.
fn saved_files(folder: Str) -> List<Text?> {
  ["stations.csv", "map.svg", "coverage.csv"].map(name => read_file("{folder}/{name}"))
}

test "the staking list has every station, and no place for a dropped one" with scenarios {
  with_plan(small_plan(), () => {
    expect run_command("plan.json --out new/folder").exit_code == 0
    expect read_file("new/folder/stations.csv") == """
      id,kind,line,station,status,easting,northing,moved_by,planned_easting,planned_northing,blocked_by
      R1-1,sensor,1,1,kept,1025.00,5050.00,0.00,1025.00,5050.00,
      R1-2,sensor,1,2,kept,1075.00,5050.00,0.00,1075.00,5050.00,
      R1-3,sensor,1,3,dropped,,,,1125.00,5050.00,"Pozo, Ñ"
      R1-4,sensor,1,4,kept,1175.00,5050.00,0.00,1175.00,5050.00,
      S1-1,source,1,1,kept,1100.00,5025.00,0.00,1100.00,5025.00,
      S1-2,source,1,2,kept,1100.00,5075.00,0.00,1100.00,5075.00,

      """
  })
}

test "the summary has the totals, and names each dropped station" with scenarios {
  with_plan(small_plan(), () => {
    stdout = """
      Seismic survey
      Sensors: 3 kept, 0 moved, 1 dropped
      Sources: 2 kept, 0 moved, 0 dropped
      Pairs within 50 m: 2
      Pairs with no obstacles: 4
      Cells: 8 by 4, each 25 m by 25 m
      Cells that lost over half their pairs: 2
      Cells that lost all their pairs: 2
      Dropped R1-3: Pozo, Ñ

      """
    expect run_command("plan.json -o out") == CommandResult { stdout }
  })
}

test "an area with its coordinates swapped gets a warning" with scenarios {
  with_plan(small_plan_with(circle("Pozo, Ñ", 5050, 1125, 8)), () => {
    outcome = run_command("plan.json -o out")
    expect outcome.exit_code == 0
    expect outcome.stderr
      == "seismap: warning: \"Pozo, Ñ\" is outside the survey, so check its coordinates\n"
  })
}

// The road should have crossed the survey, but lost the thousands of one easting.
test "a mistyped road that passes the survey on a slant gets a warning" with scenarios {
  road = `{"shape": "corridor", "name": "Ruta", "path": [[100, 4900], [1150, 5300]], "margin": 8}`
  with_plan(small_plan_with(road), () => {
    expect run_command("plan.json -o out").stderr
      == "seismap: warning: \"Ruta\" is outside the survey, so check its coordinates\n"
  })
}

test "a polygon with its corners in a Z gets a warning, and is taken as drawn" with scenarios {
  mine =
    `{"shape": "polygon", "name": "Mina", "corners": [[60, 340], [340, 340], [60, 60], [340, 60]]}`
  with_plan(Draft { east: 400, north: 400, range: 300, forbidden: [mine] }, () => {
    stdout = """
      Seismic survey
      Sensors: 8 kept, 8 moved, 0 dropped
      Sources: 12 kept, 4 moved, 0 dropped
      Pairs within 300 m: 220
      Pairs with no obstacles: 224
      Cells: 16 by 16, each 25 m by 25 m
      Cells that lost over half their pairs: 8
      Cells that lost all their pairs: 8

      """
    stderr = "seismap: warning: \"Mina\" crosses itself, so check the order of its corners\n"
    expect run_command("plan.json --out out") == CommandResult { stdout, stderr }
  })
}

test "a name can't send control characters to the terminal" with scenarios {
  with_plan(small_plan_with(circle(`a\u001b\nb`, 1125, 5050, 8)), () => {
    expect run_command("plan.json -o out").stdout.ends_with("Dropped R1-3: a\u{fffd}\u{fffd}b\n")
  })
}

// All four spots refill the same two cells, so the tie goes to the south.
test "a moved station is listed under its own number" with scenarios {
  var plan = small_plan()
  plan.sensors.max_move = 10
  plan.sensors.search_step = 10
  plan.sources.max_move = 10
  plan.sources.search_step = 10
  with_plan(plan, () => {
    expect run_command("plan.json -o out").exit_code == 0
    list = saved("out/stations.csv")
    expect list.lines()[3]
      == `R1-3,sensor,1,3,moved,1125.00,5040.00,10.00,1125.00,5050.00,"Pozo, Ñ"`
  })
}

// R2-11 and S2-11 are both planned at (210, 210). Three more sources are 10 m from a sensor.
fn clashing_lines(sensor_move: Metres, source_move: Metres, settings: Str = "") -> Draft {
  (sensors, sources) = (lines(150, 20, sensor_move), lines(150, 20, source_move))
  Draft { east: 300, north: 300, sensors, sources, range: 200, settings }
}

test "a source that's planned on a sensor moves off it" with scenarios {
  with_plan(clashing_lines(30, 60), () => {
    stdout = """
      Seismic survey
      Sensors: 30 kept, 0 moved, 0 dropped
      Sources: 29 kept, 1 moved, 0 dropped
      Pairs within 200 m: 661
      Pairs with no obstacles: 662
      Cells: 30 by 30, each 10 m by 10 m
      Cells that lost over half their pairs: 0
      Cells that lost all their pairs: 0

      """
    expect run_command("plan.json --out out") == CommandResult { stdout }
    list = saved("out/stations.csv")
    expect list.lines()[56].starts_with("S2-11,source,2,11,moved,")
    expect list.lines()[56].ends_with(",210.00,210.00,R2-11")
    expect saved("out/map.svg").contains("<title>S2-11, moved ")
  })
}

test "a source that can't move off a sensor is dropped, and one at exactly the gap is kept"
    with scenarios {
  with_plan(clashing_lines(30, 0, each("", `"min_gap": 10`)), () => {
    stdout = """
      Seismic survey
      Sensors: 30 kept, 0 moved, 0 dropped
      Sources: 29 kept, 0 moved, 1 dropped
      Pairs within 200 m: 636
      Pairs with no obstacles: 662
      Cells: 30 by 30, each 10 m by 10 m
      Cells that lost over half their pairs: 10
      Cells that lost all their pairs: 10
      Dropped S2-11: R2-11

      """
    expect run_command("plan.json --out out") == CommandResult { stdout }
  })
}

test "a dropped source names each sensor that's too close" with scenarios {
  with_plan(clashing_lines(30, 0, `"min_gap": 10.01`), () => {
    stdout = """
      Seismic survey
      Sensors: 30 kept, 0 moved, 0 dropped
      Sources: 26 kept, 0 moved, 4 dropped
      Pairs within 200 m: 562
      Pairs with no obstacles: 662
      Cells: 30 by 30, each 10 m by 10 m
      Cells that lost over half their pairs: 57
      Cells that lost all their pairs: 57
      Dropped S1-11: R2-3; R2-4
      Dropped S2-3: R1-11
      Dropped S2-4: R1-11
      Dropped S2-11: R2-11

      """
    expect run_command("plan.json --out out") == CommandResult { stdout }
  })
}

// S2-7 is planned at (210, 130), between the sensor lines at 60 and 210.
test "the sensors are named by line and then by station, and not as text sorts" with scenarios {
  with_plan(clashing_lines(0, 0, `"min_gap": 90`), () => {
    expect run_command("plan.json --out out").stdout
      .lines()
      .has("Dropped S2-7: R1-9; R1-10; R1-11; R1-12; R1-13; R2-9; R2-10; R2-11; R2-12; R2-13")
  })
}

test "a blocked sensor blocks nothing, and a source in an area names only areas" with scenarios {
  var plan = clashing_lines(0, 0, `"min_gap": 10.01`)
  plan.forbidden = [circle("Pozo", 210, 210, 1), circle("Noria", 50, 210, 1)]
  with_plan(plan, () => {
    stdout = """
      Seismic survey
      Sensors: 28 kept, 0 moved, 2 dropped
      Sources: 26 kept, 0 moved, 4 dropped
      Pairs within 200 m: 517
      Pairs with no obstacles: 662
      Cells: 30 by 30, each 10 m by 10 m
      Cells that lost over half their pairs: 86
      Cells that lost all their pairs: 86
      Dropped R2-3: Noria
      Dropped R2-11: Pozo
      Dropped S1-11: R2-4
      Dropped S2-3: R1-11
      Dropped S2-4: R1-11
      Dropped S2-11: Pozo

      """
    expect run_command("plan.json --out out") == CommandResult { stdout }
  })
}

// The pipeline runs along the only line of sensors, whose lattice reaches 150 m to each side.
fn pipeline(margin: Int) -> Draft {
  path = `"shape": "corridor", "name": "Ducto", "path": [[0, 200], [100, 200]]`
  Draft {
    east: 100,
    north: 400,
    sensors: lines(400, 25, 160),
    sources: lines(100, 50, 200),
    range: 300,
    forbidden: ["\{{path}, \"margin\": {margin}}"],
  }
}

test "a line isn't dropped when the only free ground is at the edge of its reach" with scenarios {
  with_plan(pipeline(151), () => {
    stdout = """
      Seismic survey
      Sensors: 0 kept, 4 moved, 0 dropped
      Sources: 2 kept, 6 moved, 0 dropped
      Pairs within 300 m: 16
      Pairs with no obstacles: 32
      Cells: 8 by 16, each 12.5 m by 25 m
      Cells that lost over half their pairs: 32
      Cells that lost all their pairs: 32

      """
    expect run_command("plan.json --out out") == CommandResult { stdout }
  })
}

test "a line is dropped when the edge of its reach is forbidden too" with scenarios {
  with_plan(pipeline(160), () => {
    stdout = """
      Seismic survey
      Sensors: 0 kept, 0 moved, 4 dropped
      Sources: 2 kept, 6 moved, 0 dropped
      Pairs within 300 m: 0
      Pairs with no obstacles: 32
      Cells: 8 by 16, each 12.5 m by 25 m
      Cells that lost over half their pairs: 32
      Cells that lost all their pairs: 32
      Dropped R1-1: Ducto
      Dropped R1-2: Ducto
      Dropped R1-3: Ducto
      Dropped R1-4: Ducto

      """
    expect run_command("plan.json --out out") == CommandResult { stdout }
  })
}

test "allowing a very long move doesn't get a station dropped" with scenarios {
  var plan = small_plan()
  plan.sensors.max_move = 10_000_000
  plan.sources.max_move = 10_000_000
  with_plan(plan, () => {
    expect run_command("plan.json -o out").stdout.contains("Sensors: 3 kept, 1 moved, 0 dropped")
  })
}

// Each source reaches the two sensors beside it, and not the two that are 79 m away.
test "the coverage table has the count of every cell" with scenarios {
  with_plan(Draft { ..small_plan(), settings: `"cell_width": 50, "cell_height": 50` }, () => {
    expect run_command("plan.json -o out").exit_code == 0
    expect read_file("out/coverage.csv") == """
      column,row,easting,northing,count,unobstructed_count
      1,1,1025.00,5025.00,0,0
      2,1,1075.00,5025.00,1,1
      3,1,1125.00,5025.00,0,1
      4,1,1175.00,5025.00,0,0
      1,2,1025.00,5075.00,0,0
      2,2,1075.00,5075.00,1,1
      3,2,1125.00,5075.00,0,1
      4,2,1175.00,5075.00,0,0

      """
  })
}

test "a spreadsheet gets negative coordinates as numbers, and an area's name as text"
    with scenarios {
  plan = Draft { ..small_plan_with(circle("=1+1", 1125, 5050, 8)), west: -1000 }
  with_plan(plan, () => {
    expect run_command("plan.json -o out").exit_code == 0
    rows = csv.rows(saved("out/stations.csv"), ',')
    expect rows[1][5] == "-975.00"
    expect rows[43][10] == "'=1+1"
  })
}

test "a wrong plan exits with 1, and a missing one with 2" with scenarios {
  with_plan(small_plan(), () => {
    write_file("plan.json", "\{}")
    expect run_command("plan.json -o out")
      == CommandResult { exit_code: 1, stderr: "seismap: invalid plan: \"bounds\": is needed\n" }
    expect run_command("x -o out")
      == CommandResult { exit_code: 2, stderr: "seismap: \"x\": no such file or folder\n" }
  })
}

test "a survey that's too small for its spacings is refused" with scenarios {
  with_plan(Draft { ..small_plan(), east: 1099 }, () => {
    expect run_command("plan.json -o out") == CommandResult {
      exit_code: 1,
      stderr: "seismap: invalid plan: the bounds have no room for a source at these spacings\n",
    }
  })
}

test "a failed save exits with 3, and never leaves a new list beside an old map" with scenarios {
  with_plan(small_plan(), () => {
    write_file("out/stations.csv", "old")
    write_file("out/map.svg/in-the-way", "")
    outcome = run_command("plan.json -o out")
    expect outcome.exit_code == 3 and outcome.stdout == "" and outcome.stderr.contains("map.svg")
    expect read_file("out/stations.csv") is none
  })
}

// Each of its three files differs from the small plan's.
fn other_plan() -> Text { small_plan_with(circle("Pozo, Ñ", 1075, 5050, 8)).json() }

fn is_part_of(files: [Text?], design: [Text?]) -> Bool {
  every i, file in files { file is none or file == design[i] }
}

test "a kill, a power cut or a failing disk leaves only whole files of one design" with scenarios {
  with_plan(small_plan(), () => {
    write_file("other.json", other_plan())
    expect run_command("plan.json -o out").exit_code == 0
    expect run_command("other.json -o expected").exit_code == 0
    (earlier, later) = (saved_files("out"), saved_files("expected"))
    for i, file in earlier { expect file != later[i] }

    outcome = simulate(() => run_command("other.json -o out"))
    files = saved_files("out")
    expect is_part_of(files, earlier) or is_part_of(files, later)
    if outcome.exit_code == 0 { expect files == later }
  })
}

test "two runs that save in one folder at once leave one design's files" with scenarios {
  with_plan(small_plan(), () => {
    write_file("other.json", other_plan())
    check_concurrent("plan.json -o out", "other.json -o out")
  })
}

test "a second run replaces the files with the same ones" with scenarios {
  with_plan(small_plan(), () => {
    names = ["out/stations.csv", "out/map.svg", "out/coverage.csv"]
    expect run_command("plan.json -o out").exit_code == 0
    first = names.map(name => saved(name))
    expect run_command("plan.json -o out").exit_code == 0
    expect names.map(name => saved(name)) == first
  })
}

test "the plan is never overwritten" with scenarios {
  with_plan(small_plan(), () => {
    write_file("stations.csv", small_plan().json())
    expect run_command("stations.csv -o .") == CommandResult {
      exit_code: 3,
      stderr: "seismap: saving stations.csv would overwrite the plan\n",
    }

    expect read_file("stations.csv") == small_plan().json()
  })
}

test "given its own list, a design holds every stake and changes nothing" with scenarios {
  with_plan(llano([pozo]), () => {
    stdout = """
      Llano
      Sensors: 44 kept, 2 moved, 2 dropped
      Sources: 44 kept, 4 moved, 0 dropped
      Stakes: 94 held, 0 pulled
      Pairs within 400 m: 1,314
      Pairs with no obstacles: 1,392
      Cells: 32 by 24, each 25 m by 25 m
      Cells that lost over half their pairs: 6
      Cells that lost all their pairs: 2
      Dropped R2-6: Pozo
      Dropped R2-7: Pozo

      """
    expect run_command("plan.json --out first")
      == CommandResult { stdout: stdout.replace("Stakes: 94 held, 0 pulled\n", "") }
    expect run_command("plan.json --staked first/stations.csv --out again")
      == CommandResult { stdout }
    expect read_file("again/coverage.csv") == read_file("first/coverage.csv")
  })
}

test "a new obstacle pulls only the stakes that it covers" with scenarios {
  with_plan(llano([pozo]), () => {
    write_file("later.json", llano([pozo, tumba]).json())
    expect run_command("plan.json --out first").exit_code == 0
    stdout = """
      Llano
      Sensors: 42 kept, 4 moved, 2 dropped
      Sources: 42 kept, 6 moved, 0 dropped
      Stakes: 90 held, 4 pulled
      Pairs within 400 m: 1,319
      Pairs with no obstacles: 1,392
      Cells: 32 by 24, each 25 m by 25 m
      Cells that lost over half their pairs: 4
      Cells that lost all their pairs: 2
      Dropped R2-6: Pozo
      Dropped R2-7: Pozo
      Pull R2-10: Tumba
      Pull R2-11: Tumba
      Pull S3-6: Tumba
      Pull S3-7: Tumba

      """
    expect run_command("later.json --staked first/stations.csv --out second")
      == CommandResult { stdout }
  })
}

test "a crew's spreadsheet is judged in order, and each pull has its reason" with scenarios {
  ruta = `{"shape": "corridor", "name": "Ruta", "path": [[300, 180], [300, 240]], "margin": 10}`
  with_plan(llano([pozo, ruta]), () => {
    list = """
      \u{feff}northing,note,id,easting
      100,"beside R1-4, and R1-5",S1-2,180
      100,exactly min_gap from R1-4,R1-5,187.5
      100,,R1-4,175
      160,exactly max_move,R1-8,375
      160.01,,R1-10,475
      100,,R1-1,-0.01
      205,,S2-5,300
      ,not reached yet,R3-3,
      100,,R1-14,700
      100,12.49 from R1-14,R1-15,712.49
      100,R1-15 is pulled,S4-3,724
      ,,,

      """
    write_file("crew.csv", list.replace("\n", "\r\n"))
    stdout = """
      Llano
      Sensors: 40 kept, 6 moved, 2 dropped
      Sources: 42 kept, 6 moved, 0 dropped
      Stakes: 5 held, 5 pulled
      Pairs within 400 m: 1,317
      Pairs with no obstacles: 1,392
      Cells: 32 by 24, each 25 m by 25 m
      Cells that lost over half their pairs: 8
      Cells that lost all their pairs: 4
      Dropped R2-6: Pozo
      Dropped R2-7: Pozo
      Pull R1-1: outside the survey
      Pull R1-10: too far
      Pull R1-15: R1-14
      Pull S1-2: R1-4; R1-5
      Pull S2-5: Pozo; Ruta

      """
    expect run_command("plan.json --staked crew.csv --out out") == CommandResult { stdout }
  })
}

// It has one line of each kind, and its sensors can't move.
fn cerro() -> Draft {
  Draft { name: "Cerro", east: 200, north: 200, sensors: lines(200, 50, 0), range: 400 }
}

test "a sensor gives way to a held source" with scenarios {
  with_plan(cerro(), () => {
    stdout = """
      Cerro
      Sensors: 3 kept, 0 moved, 1 dropped
      Sources: 3 kept, 1 moved, 0 dropped
      Stakes: 1 held, 0 pulled
      Pairs within 400 m: 12
      Pairs with no obstacles: 16
      Cells: 8 by 8, each 25 m by 25 m
      Cells that lost over half their pairs: 4
      Cells that lost all their pairs: 4
      Dropped R1-2: S1-2

      """
    expect run_with_stakes("S1-2,80,95\n") == CommandResult { stdout }
  })
}

// No sensor may move, so those that the held sources stand beside are dropped.
test "with a list, the last column tells the crew what to do about each station" with scenarios {
  with_plan(cerro(), () => {
    list = "R1-1,25,100\nR1-3,125,101\nR1-4,0,0\nS1-2,80,95\nS1-3,120,105\nS1-4,100,201\n"
    expect run_with_stakes(list).exit_code == 0
    expect read_file("out/stations.csv") == """
      id,kind,line,station,status,easting,northing,moved_by,planned_easting,planned_northing,blocked_by,action
      R1-1,sensor,1,1,kept,25.00,100.00,0.00,25.00,100.00,,leave
      R1-2,sensor,1,2,dropped,,,,75.00,100.00,S1-2,
      R1-3,sensor,1,3,dropped,,,,125.00,100.00,S1-3,remove
      R1-4,sensor,1,4,kept,175.00,100.00,0.00,175.00,100.00,,restake
      S1-1,source,1,1,kept,100.00,25.00,0.00,100.00,25.00,,stake
      S1-2,source,1,2,moved,80.00,95.00,28.28,100.00,75.00,,leave
      S1-3,source,1,3,moved,120.00,105.00,28.28,100.00,125.00,,leave
      S1-4,source,1,4,kept,100.00,175.00,0.00,100.00,175.00,,restake

      """
  })
}

test "a list with no stakes still gets its line in the summary" with scenarios {
  with_plan(cerro(), () => {
    expect run_with_stakes("").stdout.lines()[3] == "Stakes: 0 held, 0 pulled"
  })
}

test "a wrong list exits with 1, and a missing one with 2, and the saved files stay"
    with scenarios {
  with_plan(cerro(), () => {
    expect run_command("plan.json --out out").exit_code == 0
    before = saved_files("out")
    expect run_with_stakes("R1-1,25,100\nR1-5,200,100\n") == CommandResult {
      exit_code: 1,
      stderr: "seismap: invalid stakes: the plan has no station \"R1-5\"\n",
    }

    expect run_with_stakes("R1-1,25,100\nS1-3,100,\n") == CommandResult {
      exit_code: 1,
      stderr: "seismap: invalid stakes: S1-3 has one coordinate, but no northing\n",
    }

    expect run_command("plan.json --staked x --out out")
      == CommandResult { exit_code: 2, stderr: "seismap: \"x\": no such file or folder\n" }
    expect saved_files("out") == before
  })
}

test "the list is never overwritten, under any of the three names" with scenarios {
  with_plan(llano([pozo]), () => {
    write_file("later.json", llano([pozo, tumba]).json())
    expect run_command("plan.json --out first").exit_code == 0
    name = each("stations.csv", "map.svg", "coverage.csv")
    write_file("first/{name}", saved("first/stations.csv"))
    before = saved_files("first")
    expect run_command("later.json --staked first/{name} --out {each("first", "./first/")}")
      == CommandResult {
        exit_code: 3,
        stderr: "seismap: saving {name} would overwrite the list of stakes\n",
      }

    expect saved_files("first") == before
  })
}

test "a negative or malformed tolerance makes the plan invalid" with scenarios {
  (value, problem) =
    each(("-0.5", "must be 0 to 10000000"), ("0.125", "must have at most 2 digits after the point"))
  with_plan(llano([], "\"tolerance\": {value}"), () => {
    expect run_command("plan.json --out out")
      == CommandResult { exit_code: 1, stderr: "seismap: invalid plan: \"tolerance\": {problem}\n" }
  })
}

// The summary of a design for the Llano whose cells keep their coverage.
fn llano_summary(sensors: Str, sources: Str, stakes: Str, pairs: Str = "1,392") -> Text {
  """
    Llano
    Sensors: {sensors}, 0 dropped
    Sources: {sources}, 0 dropped
    Stakes: {stakes}
    Pairs within 400 m: {pairs}
    Pairs with no obstacles: 1,392
    Cells: 32 by 24, each 25 m by 25 m
    Cells that lost over half their pairs: 0
    Cells that lost all their pairs: 0

    """
}

const surveyed = """
  R1-1,25.03,99.98
  R1-2,75.3,100.4
  R1-3,125.4,100.4
  S1-1,100,24.5
  S1-2,100.51,75
  S2-1,300,25
  """

test "a stake within the tolerance is kept, and its row has its true place" with scenarios {
  with_plan(llano([], `"tolerance": 0.5`), () => {
    stdout = llano_summary("47 kept, 1 moved", "47 kept, 1 moved", "6 held, 0 pulled")
    expect run_with_stakes(surveyed) == CommandResult { stdout }
    list = saved("out/stations.csv")
    expect list.lines()[1..4].join("\n") == """
      R1-1,sensor,1,1,kept,25.03,99.98,0.03,25.00,100.00,,leave
      R1-2,sensor,1,2,kept,75.30,100.40,0.50,75.00,100.00,,leave
      R1-3,sensor,1,3,moved,125.40,100.40,0.56,125.00,100.00,,leave
      """
  })
}

test "with no tolerance, a stake that's off its planned place at all is moved" with scenarios {
  with_plan(llano([], each("", `"tolerance": 0`)), () => {
    stdout = llano_summary("45 kept, 3 moved", "46 kept, 2 moved", "6 held, 0 pulled")
    expect run_with_stakes(surveyed) == CommandResult { stdout }
  })
}

// The places in a staking list, each a few centimetres off.
fn a_little_off(list: Str) -> Text {
  var stakes = ""
  for i, row in csv.rows(list, ',')[1..] {
    (some(x), some(y)) = (Metres.read(row[5]), Metres.read(row[6])) else continue
    (east, north) = ([3, -2, 1][i % 3], [-1, 2, 4, -3][i % 4])
    stakes.add("{row[0]},{metres(x.units + east)},{metres(y.units + north)}\n")
  }

  stakes
}

test "with every stake a little off, only the stations that really moved are moved" with scenarios {
  with_plan(llano([pozo], `"tolerance": 0.1`), () => {
    expect run_command("plan.json --out first").exit_code == 0
    stakes = a_little_off(saved("first/stations.csv"))
    expect stakes.starts_with("R1-1,25.03,99.99\n") and stakes.ends_with("S4-12,700.01,574.97\n")
    stdout = """
      Llano
      Sensors: 44 kept, 2 moved, 2 dropped
      Sources: 44 kept, 4 moved, 0 dropped
      Stakes: 94 held, 0 pulled
      Pairs within 400 m: 1,314
      Pairs with no obstacles: 1,392
      Cells: 32 by 24, each 25 m by 25 m
      Cells that lost over half their pairs: 6
      Cells that lost all their pairs: 2
      Dropped R2-6: Pozo
      Dropped R2-7: Pozo

      """
    expect run_with_stakes(stakes) == CommandResult { stdout }
  })
}

test "the tolerance doesn't save a stake that an area covers" with scenarios {
  with_plan(llano([circle("Poste", 127, 100, 1.5)], `"tolerance": 2`), () => {
    totals = llano_summary("48 kept, 0 moved", "48 kept, 0 moved", "1 held, 1 pulled")
    expect run_with_stakes("R1-3,126,100\nR1-4,176,100\n")
      == CommandResult { stdout: totals + "Pull R1-3: Poste\n" }
  })
}

test "a tolerance beyond max_move doesn't save a stake that's too far" with scenarios {
  var plan = llano([], `"tolerance": 5`)
  plan.sensors.max_move = 3
  with_plan(plan, () => {
    totals = llano_summary("48 kept, 0 moved", "47 kept, 1 moved", "3 held, 1 pulled")
    expect run_with_stakes("R1-1,29,100\nR1-2,78,100\nS1-1,104,28\nS1-2,104,78.01\n")
      == CommandResult { stdout: totals + "Pull R1-1: too far\n" }
  })
}

test "the tolerance doesn't save a stake that's out of bounds or clashes" with scenarios {
  with_plan(llano([], `"tolerance": 30`), () => {
    totals = llano_summary("48 kept, 0 moved", "48 kept, 0 moved", "2 held, 2 pulled", "1,390")
    expect run_with_stakes("R1-2,95,100\nS1-2,100,95\nR1-1,-1,100\nS2-1,300,0\n")
      == CommandResult { stdout: totals + "Pull R1-1: outside the survey\nPull S1-2: R1-2\n" }
  })
}

fn pampa(take forbidden: List<Text>) -> Draft {
  Draft { east: 2800, north: 2400, range: 600, forbidden }
}

// Where the middle of a name on the pampa's map is, in metres. The map is at 1:10,000, with its
// south-west corner at (31, 275), and a name's middle is 1.2 mm above its baseline.
fn place_of_name(name: Str) -> (F64, F64)? {
  svg = saved("out/map.svg")
  line = try svg.lines().first_where(each_line => each_line.ends_with(">{name}</text>"))
  parts = line.cut_last('<').0.cut_last('<').1?.split('\'').list() else panic("it has a tag")
  (some(x), some(y)) = (parts[1].to_float(), parts[3].to_float()) else panic("they're numbers")
  (10.0 * (x - 31.0), 10.0 * (275.0 - y + 1.2))
}

test "a diagonal ravine's name is beside it, and not over a well" with scenarios {
  ravine = `
    {"shape": "polygon", "name": "Quebrada", "corners": [[100, 100], [200, 100], [2700, 2000], [2600, 2000]]}
    `
  with_plan(pampa([ravine, circle("Pozo", 1400, 1950, 25)]), () => {
    stdout = """
      Seismic survey
      Sensors: 652 kept, 20 moved, 0 dropped
      Sources: 660 kept, 12 moved, 0 dropped
      Pairs within 600 m: 61,348
      Pairs with no obstacles: 61,304
      Cells: 112 by 96, each 25 m by 25 m
      Cells that lost over half their pairs: 0
      Cells that lost all their pairs: 0

      """
    expect run_command("plan.json --out out") == CommandResult { stdout }
    expect place_of_name("Pozo") is none

    // This is the ravine's nearest point at the name's own northing, or at its end.
    (x, y) = place_of_name("Quebrada") else panic("it's named")
    northing = y.clamp(100.0, 2000.0)
    west_side = 100.0 + (northing - 100.0) * 25.0 / 19.0
    expect (x - x.clamp(west_side, west_side + 100.0)).hypot(y - northing) <= 50.0
  })
}

test "areas that run far off the map are named, and one that's outside isn't" with scenarios {
  gas_line = `
    {"shape": "corridor", "name": "Gasoducto", "path": [[-50000, 300], [60000, 500]], "margin": 30}
    `
  with_plan(
    pampa([circle("Reserva", -300, 1200, 1500), gas_line, circle("Fuera", 2000, -120, 100)]),
    () => {
      outcome = run_command("plan.json --out out")
      expect outcome.exit_code == 0 and outcome.stdout.count("\nDropped ") == 429
      expect outcome.stdout.starts_with("""
        Seismic survey
        Sensors: 428 kept, 16 moved, 228 dropped
        Sources: 414 kept, 57 moved, 201 dropped
        Pairs within 600 m: 38,979
        Pairs with no obstacles: 61,304
        Cells: 112 by 96, each 25 m by 25 m
        Cells that lost over half their pairs: 3,619
        Cells that lost all their pairs: 3,515
        Dropped R1-1: Reserva
        """)
      expect outcome.stderr
        == "seismap: warning: \"Fuera\" is outside the survey, so check its coordinates\n"

      expect place_of_name("Fuera") is none
      expect place_of_name("Reserva") is some((x, y))
        and x >= 0.0
        and (x + 300.0).hypot(y - 1200.0) <= 1500.0
      expect place_of_name("Gasoducto") is some((x, y))
        and 0.0 <= x <= 2800.0
        and (y - 393.0).abs() <= 75.0
    },
  )
}

test "a second list of stakes is a wrong command, even if it's the same list" with scenarios {
  with_plan(llano(), () => {
    write_file("north.csv", "id,easting,northing\nR3-1,26,500\n")
    write_file("south.csv", "id,easting,northing\nR1-1,26,100\n")
    second = each("--staked south.csv", "--staked north.csv", "--staked=south.csv")
    outcome = run_command("plan.json --staked north.csv {second} --out out")
    expect outcome.exit_code == 2 and outcome.stdout == ""
    expect outcome.stderr == "seismap: --staked was given twice (see --help)\n"
    expect saved_files("out").all(file => file is none)
  })
}

test "a second output folder is a wrong command, however each is spelled" with scenarios {
  with_plan(llano(), () => {
    first = each("-o first", "--out first")
    second = each("-o second", "-osecond", "--out second", "--out=first")
    outcome = run_command("plan.json {first} {second}")
    expect outcome.exit_code == 2 and outcome.stdout == ""
    expect outcome.stderr == "seismap: --out was given twice (see --help)\n"
    expect (saved_files("first") + saved_files("second")).all(file => file is none)
  })
}

test "a polygon that crosses itself far from the survey gets its warning" with scenarios {
  sea = `
    {"shape": "polygon", "name": "Mar", "margin": 10, "corners": [
      [60.09, -90000], [100.82, -40000], [174.45, -5000], [64.6, -200], [86.71, -100], [120.0, 0],
      [153.29, 100], [175.4, 200], [178.88, 300], [162.56, 400], [131.94, 500], [97.31, 600],
      [70.3, 700], [60.0, 800], [65.55, 5000], [139.18, 40000], [-9000, 90000], [300, 90000],
      [-9000, 40000], [-9000, -90000]
    ]}
    `
  with_plan(llano([sea]), () => {
    stdout = """
      Llano
      Sensors: 38 kept, 3 moved, 7 dropped
      Sources: 36 kept, 12 moved, 0 dropped
      Pairs within 400 m: 1,286
      Pairs with no obstacles: 1,392
      Cells: 32 by 24, each 25 m by 25 m
      Cells that lost over half their pairs: 92
      Cells that lost all their pairs: 81
      Dropped R1-1: Mar
      Dropped R1-2: Mar
      Dropped R2-1: Mar
      Dropped R2-2: Mar
      Dropped R2-3: Mar
      Dropped R3-1: Mar
      Dropped R3-2: Mar

      """
    stderr = "seismap: warning: \"Mar\" crosses itself, so check the order of its corners\n"
    expect run_command("plan.json --out out") == CommandResult { stdout, stderr }
  })
}

fn wide_plan(east: Metres, north: Metres, settings: Str = "") -> Draft {
  Draft { east, north, range: 20, settings }
}

// Reading a list lays the stations out too, so the plan has to be refused before that.
fn expect_refused(plan: Draft, reason: Str) {
  with_plan(plan, () => {
    write_file("crew.csv", "id,easting,northing\n")
    expect run_command("plan.json --out out{each("", " --staked crew.csv")}")
      == CommandResult { exit_code: 1, stderr: "seismap: invalid plan: {reason}\n" }
    expect saved_files("out").all(file => file is none)
  })
}

test "a plan with too many stations is refused, whatever its cells" with scenarios {
  large_cells = wide_plan(100_005, 50_000, `"cell_width": 1000, "cell_height": 1000`)
  (plan, count) = each(
    (
      Draft { ..large_cells, sensors: lines(100, 10, 60), sources: lines(100, 10, 150) },
      "10,000,500",
    ),
    (Draft { ..wide_plan(20_000, 20_000), sensors: lines(0.01, 0.01, 60) }, "4,000,004,040,001"),
  )
  expect_refused(plan, "it has {count} stations, and the limit is 10,000,000")
}

test "a plan with too many cells is refused, whether their size is given or not" with scenarios {
  (sensors, sources) = (lines(10_000, 1, 60), lines(10_000, 1, 150))
  (plan, count) = each(
    (wide_plan(10_000.01, 10_000, `"cell_width": 1, "cell_height": 1`), "100,010,000"),
    (wide_plan(20_000, 20_000, `"cell_width": 0.5, "cell_height": 0.5`), "1,600,000,000"),
    (Draft { ..wide_plan(20_000, 20_000), sensors, sources }, "1,600,000,000"),
  )
  expect_refused(plan, "it has {count} cells, and the limit is 100,000,000")
}
