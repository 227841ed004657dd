// Where a blocked station finds room, and when it's dropped.
import server/scenarios { CommandResult, run_command }
import /src/main { with_plan }
import ./plans { Draft, lines, small_plan }

// The pipeline runs along the only line of sensors, whose lattice reaches 150 m to each side.
fn pipeline(margin: Int) -> Draft {
  path = `"shape": "corridor", "name": "Ducto", "path": [[0, 200], [100, 200]]`
  Draft {
    east: 100,
    north: 400,
    sensors: lines(400, 25, 160),
    sources: lines(100, 50, 200),
    range: 300,
    forbidden: ["\{{path}, \"margin\": {margin}}"],
  }
}

test "a line isn't dropped when the only free ground is at the edge of its reach" with scenarios {
  with_plan(pipeline(151), () => {
    stdout = """
      Seismic survey
      Sensors: 0 kept, 4 moved, 0 dropped
      Sources: 2 kept, 6 moved, 0 dropped
      Pairs within 300 m: 16
      Pairs with no obstacles: 32
      Cells: 8 by 16, each 12.5 m by 25 m
      Cells that lost over half their pairs: 32
      Cells that lost all their pairs: 32

      """
    expect run_command("plan.json --out out") == CommandResult { stdout }
  })
}

test "a line is dropped when the edge of its reach is forbidden too" with scenarios {
  with_plan(pipeline(160), () => {
    stdout = """
      Seismic survey
      Sensors: 0 kept, 0 moved, 4 dropped
      Sources: 2 kept, 6 moved, 0 dropped
      Pairs within 300 m: 0
      Pairs with no obstacles: 32
      Cells: 8 by 16, each 12.5 m by 25 m
      Cells that lost over half their pairs: 32
      Cells that lost all their pairs: 32
      Dropped R1-1: Ducto
      Dropped R1-2: Ducto
      Dropped R1-3: Ducto
      Dropped R1-4: Ducto

      """
    expect run_command("plan.json --out out") == CommandResult { stdout }
  })
}

test "allowing a very long move doesn't get a station dropped" with scenarios {
  var plan = small_plan()
  plan.sensors.max_move = 10_000_000
  plan.sources.max_move = 10_000_000
  with_plan(plan, () => {
    expect run_command("plan.json -o out").stdout.contains("Sensors: 3 kept, 1 moved, 0 dropped")
  })
}

// The outline goes around the shore, in along a slit, and around the island the other way.
test "an island in a lake is open ground, and its shore gets no warning" with scenarios {
  lake = `
    {"shape": "polygon", "name": "Laguna", "corners": [
      [-760, -560], [-40, -560], [-40, -40], [-760, -40], [-760, -560],
      [-560, -420], [-560, -180], [-240, -180], [-240, -420], [-560, -420]
    ]}
    `
  plan = Draft {
    name: "Isla",
    west: -800,
    south: -600,
    east: 0,
    north: 0,
    sensors: lines(200, 100, 30),
    sources: lines(200, 100, 80),
    range: 400,
    forbidden: [lake],
  }

  with_plan(plan, () => {
    stdout = """
      Isla
      Sensors: 4 kept, 6 moved, 14 dropped
      Sources: 4 kept, 20 moved, 0 dropped
      Pairs within 400 m: 138
      Pairs with no obstacles: 348
      Cells: 16 by 12, each 50 m by 50 m
      Cells that lost over half their pairs: 84
      Cells that lost all their pairs: 56
      Dropped R1-2: Laguna
      Dropped R1-3: Laguna
      Dropped R1-4: Laguna
      Dropped R1-5: Laguna
      Dropped R1-6: Laguna
      Dropped R1-7: Laguna
      Dropped R2-2: Laguna
      Dropped R2-7: Laguna
      Dropped R3-2: Laguna
      Dropped R3-3: Laguna
      Dropped R3-4: Laguna
      Dropped R3-5: Laguna
      Dropped R3-6: Laguna
      Dropped R3-7: Laguna

      """
    expect run_command("plan.json --out out") == CommandResult { stdout }
  })
}

// Within the sensors' reach, the only free ground is the 1.5 m between the canal and the farm.
test "a fine search step finds a narrow strip between two areas" with scenarios {
  var plan = Draft {
    name: "Canal",
    east: 400,
    north: 400,
    sensors: lines(200, 100, 60),
    sources: lines(200, 100, 150),
    range: 300,
    forbidden: [
      `{"shape": "corridor", "name": "Canal", "path": [[0, 100], [400, 100]], "margin": 34}`,
      `{"shape": "polygon", "name": "Chacra", "corners": [[0, 135.5], [400, 135.5], [400, 200], [0, 200]]}`,
      `{"shape": "polygon", "name": "Vega", "corners": [[0, 0], [400, 0], [400, 66], [0, 66]]}`,
    ],
  }

  plan.sensors.search_step = 5
  with_plan(plan, () => {
    stdout = """
      Canal
      Sensors: 4 kept, 4 moved, 0 dropped
      Sources: 4 kept, 2 moved, 2 dropped
      Pairs within 300 m: 46
      Pairs with no obstacles: 60
      Cells: 8 by 8, each 50 m by 50 m
      Cells that lost over half their pairs: 6
      Cells that lost all their pairs: 6
      Dropped S1-1: Vega
      Dropped S2-1: Vega

      """
    expect run_command("plan.json --out out") == CommandResult { stdout }
  })
}
