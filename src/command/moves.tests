// Where a blocked station finds room, and when it's dropped.
import server/scenarios { CommandResult, run_command }
import /src/main { with_plan }
import ./plans { Draft, lines, small_plan }

// The pipeline runs along the only line of sensors, whose lattice reaches 150 m to each side.
fn pipeline(margin: Int) -> Draft {
  path = `"shape": "corridor", "name": "Ducto", "path": [[0, 200], [100, 200]]`
  Draft {
    east: 100,
    north: 400,
    sensors: lines(400, 25, 160),
    sources: lines(100, 50, 200),
    range: 300,
    forbidden: ["\{{path}, \"margin\": {margin}}"],
  }
}

test "a line isn't dropped when the only free ground is at the edge of its reach" with scenarios {
  with_plan(pipeline(151), () => {
    stdout = """
      Seismic survey
      Sensors: 0 kept, 4 moved, 0 dropped
      Sources: 2 kept, 6 moved, 0 dropped
      Pairs within 300 m: 16
      Pairs with no obstacles: 32
      Cells: 8 by 16, each 12.5 m by 25 m
      Cells that lost over half their pairs: 32
      Cells that lost all their pairs: 32

      """
    expect run_command("plan.json --out out") == CommandResult { stdout }
  })
}

test "a line is dropped when the edge of its reach is forbidden too" with scenarios {
  with_plan(pipeline(160), () => {
    stdout = """
      Seismic survey
      Sensors: 0 kept, 0 moved, 4 dropped
      Sources: 2 kept, 6 moved, 0 dropped
      Pairs within 300 m: 0
      Pairs with no obstacles: 32
      Cells: 8 by 16, each 12.5 m by 25 m
      Cells that lost over half their pairs: 32
      Cells that lost all their pairs: 32
      Dropped R1-1: Ducto
      Dropped R1-2: Ducto
      Dropped R1-3: Ducto
      Dropped R1-4: Ducto

      """
    expect run_command("plan.json --out out") == CommandResult { stdout }
  })
}

test "allowing a very long move doesn't get a station dropped" with scenarios {
  var plan = small_plan()
  plan.sensors.max_move = 10_000_000
  plan.sources.max_move = 10_000_000
  with_plan(plan, () => {
    expect run_command("plan.json -o out").stdout.contains("Sensors: 3 kept, 1 moved, 0 dropped")
  })
}
