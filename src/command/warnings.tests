// The warnings about areas that were probably mistyped.
import server/scenarios { CommandResult, run_command }
import /src/main { with_plan }
import ./plans { Draft, circle, llano, small_plan_with }

test "an area with its coordinates swapped gets a warning" with scenarios {
  with_plan(small_plan_with(circle("Pozo, Ñ", 5050, 1125, 8)), () => {
    outcome = run_command("plan.json -o out")
    expect outcome.exit_code == 0
    expect outcome.stderr
      == "seismap: warning: \"Pozo, Ñ\" is outside the survey, so check its coordinates\n"
  })
}

// The road should have crossed the survey, but lost the thousands of one easting.
test "a mistyped road that passes the survey on a slant gets a warning" with scenarios {
  road = `{"shape": "corridor", "name": "Ruta", "path": [[100, 4900], [1150, 5300]], "margin": 8}`
  with_plan(small_plan_with(road), () => {
    expect run_command("plan.json -o out").stderr
      == "seismap: warning: \"Ruta\" is outside the survey, so check its coordinates\n"
  })
}

test "a polygon with its corners in a Z gets a warning, and is taken as drawn" with scenarios {
  mine =
    `{"shape": "polygon", "name": "Mina", "corners": [[60, 340], [340, 340], [60, 60], [340, 60]]}`
  with_plan(Draft { east: 400, north: 400, range: 300, forbidden: [mine] }, () => {
    stdout = """
      Seismic survey
      Sensors: 8 kept, 8 moved, 0 dropped
      Sources: 12 kept, 4 moved, 0 dropped
      Pairs within 300 m: 220
      Pairs with no obstacles: 224
      Cells: 16 by 16, each 25 m by 25 m
      Cells that lost over half their pairs: 8
      Cells that lost all their pairs: 8

      """
    stderr = "seismap: warning: \"Mina\" crosses itself, so check the order of its corners\n"
    expect run_command("plan.json --out out") == CommandResult { stdout, stderr }
  })
}

test "a polygon that crosses itself far from the survey gets its warning" with scenarios {
  sea = `
    {"shape": "polygon", "name": "Mar", "margin": 10, "corners": [
      [60.09, -90000], [100.82, -40000], [174.45, -5000], [64.6, -200], [86.71, -100], [120.0, 0],
      [153.29, 100], [175.4, 200], [178.88, 300], [162.56, 400], [131.94, 500], [97.31, 600],
      [70.3, 700], [60.0, 800], [65.55, 5000], [139.18, 40000], [-9000, 90000], [300, 90000],
      [-9000, 40000], [-9000, -90000]
    ]}
    `
  with_plan(llano([sea]), () => {
    stdout = """
      Llano
      Sensors: 38 kept, 3 moved, 7 dropped
      Sources: 36 kept, 12 moved, 0 dropped
      Pairs within 400 m: 1,286
      Pairs with no obstacles: 1,392
      Cells: 32 by 24, each 25 m by 25 m
      Cells that lost over half their pairs: 92
      Cells that lost all their pairs: 81
      Dropped R1-1: Mar
      Dropped R1-2: Mar
      Dropped R2-1: Mar
      Dropped R2-2: Mar
      Dropped R2-3: Mar
      Dropped R3-1: Mar
      Dropped R3-2: Mar

      """
    stderr = "seismap: warning: \"Mar\" crosses itself, so check the order of its corners\n"
    expect run_command("plan.json --out out") == CommandResult { stdout, stderr }
  })
}
