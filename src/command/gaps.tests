// How sources keep their distance from sensors.
import server/scenarios { CommandResult, run_command }
import /src/geometry { Metres }
import /src/main { saved, with_plan }
import ./plans { Draft, circle, lines }

// R2-11 and S2-11 are both planned at (210, 210). Three more sources are 10 m from a sensor.
fn clashing_lines(sensor_move: Metres, source_move: Metres, settings: Str = "") -> Draft {
  (sensors, sources) = (lines(150, 20, sensor_move), lines(150, 20, source_move))
  Draft { east: 300, north: 300, sensors, sources, range: 200, settings }
}

test "a source that's planned on a sensor moves off it" with scenarios {
  with_plan(clashing_lines(30, 60), () => {
    stdout = """
      Seismic survey
      Sensors: 30 kept, 0 moved, 0 dropped
      Sources: 29 kept, 1 moved, 0 dropped
      Pairs within 200 m: 661
      Pairs with no obstacles: 662
      Cells: 30 by 30, each 10 m by 10 m
      Cells that lost over half their pairs: 0
      Cells that lost all their pairs: 0

      """
    expect run_command("plan.json --out out") == CommandResult { stdout }
    list = saved("out/stations.csv")
    expect list.lines()[56].starts_with("S2-11,source,2,11,moved,")
    expect list.lines()[56].ends_with(",210.00,210.00,R2-11")
    expect saved("out/map.svg").contains("<title>S2-11, moved ")
  })
}

test "a source that can't move off a sensor is dropped, and one at exactly the gap is kept"
    with scenarios {
  with_plan(clashing_lines(30, 0, each("", `"min_gap": 10`)), () => {
    stdout = """
      Seismic survey
      Sensors: 30 kept, 0 moved, 0 dropped
      Sources: 29 kept, 0 moved, 1 dropped
      Pairs within 200 m: 636
      Pairs with no obstacles: 662
      Cells: 30 by 30, each 10 m by 10 m
      Cells that lost over half their pairs: 10
      Cells that lost all their pairs: 10
      Dropped S2-11: R2-11

      """
    expect run_command("plan.json --out out") == CommandResult { stdout }
  })
}

test "a dropped source names each sensor that's too close" with scenarios {
  with_plan(clashing_lines(30, 0, `"min_gap": 10.01`), () => {
    stdout = """
      Seismic survey
      Sensors: 30 kept, 0 moved, 0 dropped
      Sources: 26 kept, 0 moved, 4 dropped
      Pairs within 200 m: 562
      Pairs with no obstacles: 662
      Cells: 30 by 30, each 10 m by 10 m
      Cells that lost over half their pairs: 57
      Cells that lost all their pairs: 57
      Dropped S1-11: R2-3; R2-4
      Dropped S2-3: R1-11
      Dropped S2-4: R1-11
      Dropped S2-11: R2-11

      """
    expect run_command("plan.json --out out") == CommandResult { stdout }
  })
}

// S2-7 is planned at (210, 130), between the sensor lines at 60 and 210.
test "the sensors are named by line and then by station, and not as text sorts" with scenarios {
  with_plan(clashing_lines(0, 0, `"min_gap": 90`), () => {
    expect run_command("plan.json --out out").stdout
      .lines()
      .has("Dropped S2-7: R1-9; R1-10; R1-11; R1-12; R1-13; R2-9; R2-10; R2-11; R2-12; R2-13")
  })
}

test "a blocked sensor blocks nothing, and a source in an area names only areas" with scenarios {
  var plan = clashing_lines(0, 0, `"min_gap": 10.01`)
  plan.forbidden = [circle("Pozo", 210, 210, 1), circle("Noria", 50, 210, 1)]
  with_plan(plan, () => {
    stdout = """
      Seismic survey
      Sensors: 28 kept, 0 moved, 2 dropped
      Sources: 26 kept, 0 moved, 4 dropped
      Pairs within 200 m: 517
      Pairs with no obstacles: 662
      Cells: 30 by 30, each 10 m by 10 m
      Cells that lost over half their pairs: 86
      Cells that lost all their pairs: 86
      Dropped R2-3: Noria
      Dropped R2-11: Pozo
      Dropped S1-11: R2-4
      Dropped S2-3: R1-11
      Dropped S2-4: R1-11
      Dropped S2-11: Pozo

      """
    expect run_command("plan.json --out out") == CommandResult { stdout }
  })
}
