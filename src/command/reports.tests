// What the summary and the two tables say.
import csv
import server/scenarios { CommandResult, read_file, run_command }
import /src/main { saved, with_plan }
import ./plans { Draft, circle, lines, small_plan, small_plan_with }

test "the staking list has every station, and no place for a dropped one" with scenarios {
  with_plan(small_plan(), () => {
    expect run_command("plan.json --out new/folder").exit_code == 0
    expect read_file("new/folder/stations.csv") == """
      id,kind,line,station,status,easting,northing,moved_by,planned_easting,planned_northing,blocked_by
      R1-1,sensor,1,1,kept,1025.00,5050.00,0.00,1025.00,5050.00,
      R1-2,sensor,1,2,kept,1075.00,5050.00,0.00,1075.00,5050.00,
      R1-3,sensor,1,3,dropped,,,,1125.00,5050.00,"Pozo, Ñ"
      R1-4,sensor,1,4,kept,1175.00,5050.00,0.00,1175.00,5050.00,
      S1-1,source,1,1,kept,1100.00,5025.00,0.00,1100.00,5025.00,
      S1-2,source,1,2,kept,1100.00,5075.00,0.00,1100.00,5075.00,

      """
  })
}

// All four spots refill the same two cells, so the tie goes to the south.
test "a moved station is listed under its own number" with scenarios {
  var plan = small_plan()
  plan.sensors.max_move = 10
  plan.sensors.search_step = 10
  plan.sources.max_move = 10
  plan.sources.search_step = 10
  with_plan(plan, () => {
    expect run_command("plan.json -o out").exit_code == 0
    list = saved("out/stations.csv")
    expect list.lines()[3]
      == `R1-3,sensor,1,3,moved,1125.00,5040.00,10.00,1125.00,5050.00,"Pozo, Ñ"`
  })
}

// Each source reaches the two sensors beside it, and not the two that are 79 m away.
test "the coverage table has the count of every cell" with scenarios {
  with_plan(Draft { ..small_plan(), settings: `"cell_width": 50, "cell_height": 50` }, () => {
    expect run_command("plan.json -o out").exit_code == 0
    expect read_file("out/coverage.csv") == """
      column,row,easting,northing,count,unobstructed_count
      1,1,1025.00,5025.00,0,0
      2,1,1075.00,5025.00,1,1
      3,1,1125.00,5025.00,0,1
      4,1,1175.00,5025.00,0,0
      1,2,1025.00,5075.00,0,0
      2,2,1075.00,5075.00,1,1
      3,2,1125.00,5075.00,0,1
      4,2,1175.00,5075.00,0,0

      """
  })
}

test "a spreadsheet gets negative coordinates as numbers, and an area's name as text"
    with scenarios {
  plan = Draft { ..small_plan_with(circle("=1+1", 1125, 5050, 8)), west: -1000 }
  with_plan(plan, () => {
    expect run_command("plan.json -o out").exit_code == 0
    rows = csv.rows(saved("out/stations.csv"), ',')
    expect rows[1][5] == "-975.00"
    expect rows[43][10] == "'=1+1"
  })
}

test "the summary has the totals, and names each dropped station" with scenarios {
  with_plan(small_plan(), () => {
    stdout = """
      Seismic survey
      Sensors: 3 kept, 0 moved, 1 dropped
      Sources: 2 kept, 0 moved, 0 dropped
      Pairs within 50 m: 2
      Pairs with no obstacles: 4
      Cells: 8 by 4, each 25 m by 25 m
      Cells that lost over half their pairs: 2
      Cells that lost all their pairs: 2
      Dropped R1-3: Pozo, Ñ

      """
    expect run_command("plan.json -o out") == CommandResult { stdout }
  })
}

test "the summary gives a default cell's size to the millimetre" with scenarios {
  plan = Draft {
    name: "Fino",
    west: 512_000,
    south: 7_431_000,
    east: 512_200,
    north: 7_431_100,
    sensors: lines(50, 6.25, 8),
    sources: lines(50, 12.5, 20),
    range: 75,
    forbidden: [circle("Noria", 512_100, 7_431_050, 26)],
  }

  with_plan(plan, () => {
    stdout = """
      Fino
      Sensors: 60 kept, 4 moved, 0 dropped
      Sources: 28 kept, 4 moved, 0 dropped
      Pairs within 75 m: 1,108
      Pairs with no obstacles: 1,112
      Cells: 64 by 16, each 3.125 m by 6.25 m
      Cells that lost over half their pairs: 0
      Cells that lost all their pairs: 0

      """
    expect run_command("plan.json --out out") == CommandResult { stdout }
  })
}

test "a name can't send control characters to the terminal" with scenarios {
  with_plan(small_plan_with(circle(`a\u001b\nb`, 1125, 5050, 8)), () => {
    expect run_command("plan.json -o out").stdout.ends_with("Dropped R1-3: a\u{fffd}\u{fffd}b\n")
  })
}
