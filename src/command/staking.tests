// Redoing a design around a list of stakes.
import server/scenarios { CommandResult, read_file, run_command, write_file }
import /src/main { run_with_stakes, saved_files, with_plan }
import ./plans { Draft, lines, llano, pozo, tumba }

// It has one line of each kind, and its sensors can't move.
fn cerro() -> Draft {
  Draft { name: "Cerro", east: 200, north: 200, sensors: lines(200, 50, 0), range: 400 }
}

test "given its own list, a design holds every stake and changes nothing" with scenarios {
  with_plan(llano([pozo]), () => {
    stdout = """
      Llano
      Sensors: 44 kept, 2 moved, 2 dropped
      Sources: 44 kept, 4 moved, 0 dropped
      Stakes: 94 held, 0 pulled
      Pairs within 400 m: 1,314
      Pairs with no obstacles: 1,392
      Cells: 32 by 24, each 25 m by 25 m
      Cells that lost over half their pairs: 6
      Cells that lost all their pairs: 2
      Dropped R2-6: Pozo
      Dropped R2-7: Pozo

      """
    expect run_command("plan.json --out first")
      == CommandResult { stdout: stdout.replace("Stakes: 94 held, 0 pulled\n", "") }
    expect run_command("plan.json --staked first/stations.csv --out again")
      == CommandResult { stdout }
    expect read_file("again/coverage.csv") == read_file("first/coverage.csv")
  })
}

test "a new obstacle pulls only the stakes that it covers" with scenarios {
  with_plan(llano([pozo]), () => {
    write_file("later.json", llano([pozo, tumba]).json())
    expect run_command("plan.json --out first").exit_code == 0
    stdout = """
      Llano
      Sensors: 42 kept, 4 moved, 2 dropped
      Sources: 42 kept, 6 moved, 0 dropped
      Stakes: 90 held, 4 pulled
      Pairs within 400 m: 1,319
      Pairs with no obstacles: 1,392
      Cells: 32 by 24, each 25 m by 25 m
      Cells that lost over half their pairs: 4
      Cells that lost all their pairs: 2
      Dropped R2-6: Pozo
      Dropped R2-7: Pozo
      Pull R2-10: Tumba
      Pull R2-11: Tumba
      Pull S3-6: Tumba
      Pull S3-7: Tumba

      """
    expect run_command("later.json --staked first/stations.csv --out second")
      == CommandResult { stdout }
  })
}

test "a crew's spreadsheet is judged in order, and each pull has its reason" with scenarios {
  ruta = `{"shape": "corridor", "name": "Ruta", "path": [[300, 180], [300, 240]], "margin": 10}`
  with_plan(llano([pozo, ruta]), () => {
    list = """
      \u{feff}northing,note,id,easting
      100,"beside R1-4, and R1-5",S1-2,180
      100,exactly min_gap from R1-4,R1-5,187.5
      100,,R1-4,175
      160,exactly max_move,R1-8,375
      160.01,,R1-10,475
      100,,R1-1,-0.01
      205,,S2-5,300
      ,not reached yet,R3-3,
      100,,R1-14,700
      100,12.49 from R1-14,R1-15,712.49
      100,R1-15 is pulled,S4-3,724
      ,,,

      """
    write_file("crew.csv", list.replace("\n", "\r\n"))
    stdout = """
      Llano
      Sensors: 40 kept, 6 moved, 2 dropped
      Sources: 42 kept, 6 moved, 0 dropped
      Stakes: 5 held, 5 pulled
      Pairs within 400 m: 1,317
      Pairs with no obstacles: 1,392
      Cells: 32 by 24, each 25 m by 25 m
      Cells that lost over half their pairs: 8
      Cells that lost all their pairs: 4
      Dropped R2-6: Pozo
      Dropped R2-7: Pozo
      Pull R1-1: outside the survey
      Pull R1-10: too far
      Pull R1-15: R1-14
      Pull S1-2: R1-4; R1-5
      Pull S2-5: Pozo; Ruta

      """
    expect run_command("plan.json --staked crew.csv --out out") == CommandResult { stdout }
  })
}

test "a sensor gives way to a held source" with scenarios {
  with_plan(cerro(), () => {
    stdout = """
      Cerro
      Sensors: 3 kept, 0 moved, 1 dropped
      Sources: 3 kept, 1 moved, 0 dropped
      Stakes: 1 held, 0 pulled
      Pairs within 400 m: 12
      Pairs with no obstacles: 16
      Cells: 8 by 8, each 25 m by 25 m
      Cells that lost over half their pairs: 4
      Cells that lost all their pairs: 4
      Dropped R1-2: S1-2

      """
    expect run_with_stakes("S1-2,80,95\n") == CommandResult { stdout }
  })
}

// No sensor may move, so those that the held sources stand beside are dropped.
test "with a list, the last column tells the crew what to do about each station" with scenarios {
  with_plan(cerro(), () => {
    list = "R1-1,25,100\nR1-3,125,101\nR1-4,0,0\nS1-2,80,95\nS1-3,120,105\nS1-4,100,201\n"
    expect run_with_stakes(list).exit_code == 0
    expect read_file("out/stations.csv") == """
      id,kind,line,station,status,easting,northing,moved_by,planned_easting,planned_northing,blocked_by,action
      R1-1,sensor,1,1,kept,25.00,100.00,0.00,25.00,100.00,,leave
      R1-2,sensor,1,2,dropped,,,,75.00,100.00,S1-2,
      R1-3,sensor,1,3,dropped,,,,125.00,100.00,S1-3,remove
      R1-4,sensor,1,4,kept,175.00,100.00,0.00,175.00,100.00,,restake
      S1-1,source,1,1,kept,100.00,25.00,0.00,100.00,25.00,,stake
      S1-2,source,1,2,moved,80.00,95.00,28.28,100.00,75.00,,leave
      S1-3,source,1,3,moved,120.00,105.00,28.28,100.00,125.00,,leave
      S1-4,source,1,4,kept,100.00,175.00,0.00,100.00,175.00,,restake

      """
  })
}

test "a list with no stakes still gets its line in the summary" with scenarios {
  with_plan(cerro(), () => {
    expect run_with_stakes("").stdout.lines()[3] == "Stakes: 0 held, 0 pulled"
  })
}

test "a wrong list exits with 1, and a missing one with 2, and the saved files stay"
    with scenarios {
  with_plan(cerro(), () => {
    expect run_command("plan.json --out out").exit_code == 0
    before = saved_files("out")
    expect run_with_stakes("R1-1,25,100\nR1-5,200,100\n") == CommandResult {
      exit_code: 1,
      stderr: "seismap: invalid stakes: the plan has no station \"R1-5\"\n",
    }

    expect run_with_stakes("R1-1,25,100\nS1-3,100,\n") == CommandResult {
      exit_code: 1,
      stderr: "seismap: invalid stakes: S1-3 has one coordinate, but no northing\n",
    }

    expect run_command("plan.json --staked x --out out")
      == CommandResult { exit_code: 2, stderr: "seismap: \"x\": no such file or folder\n" }
    expect saved_files("out") == before
  })
}

test "a list with a decimal comma is refused" with scenarios {
  with_plan(llano(), () => {
    expect run_with_stakes("R1-1,25,100\nR1-2,75,50,100,25\n") == CommandResult {
      exit_code: 1,
      stderr: "seismap: invalid stakes: R1-2 has more cells than the header\n",
    }
  })
}
