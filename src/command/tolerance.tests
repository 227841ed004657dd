// What stations are called when their stakes are a little off.
import csv
import server/scenarios { CommandResult, run_command }
import /src/geometry { Metres, metres }
import /src/main { run_with_stakes, saved, with_plan }
import ./plans { Draft, circle, lines, llano, pozo }

// The summary of a design for the Llano whose cells keep their coverage.
fn llano_summary(sensors: Str, sources: Str, stakes: Str, pairs: Str = "1,392") -> Text {
  """
    Llano
    Sensors: {sensors}, 0 dropped
    Sources: {sources}, 0 dropped
    Stakes: {stakes}
    Pairs within 400 m: {pairs}
    Pairs with no obstacles: 1,392
    Cells: 32 by 24, each 25 m by 25 m
    Cells that lost over half their pairs: 0
    Cells that lost all their pairs: 0

    """
}

const surveyed = """
  R1-1,25.03,99.98
  R1-2,75.3,100.4
  R1-3,125.4,100.4
  S1-1,100,24.5
  S1-2,100.51,75
  S2-1,300,25
  """

// The places in a staking list, each a few centimetres off.
fn a_little_off(list: Str) -> Text {
  var stakes = ""
  for i, row in csv.rows(list, ',')[1..] {
    (some(x), some(y)) = (Metres.read(row[5]), Metres.read(row[6])) else continue
    (east, north) = ([3, -2, 1][i % 3], [-1, 2, 4, -3][i % 4])
    stakes.add("{row[0]},{metres(x.units + east)},{metres(y.units + north)}\n")
  }

  stakes
}

test "a stake within the tolerance is kept, and its row has its true place" with scenarios {
  with_plan(llano([], `"tolerance": 0.5`), () => {
    stdout = llano_summary("47 kept, 1 moved", "47 kept, 1 moved", "6 held, 0 pulled")
    expect run_with_stakes(surveyed) == CommandResult { stdout }
    list = saved("out/stations.csv")
    expect list.lines()[1..4].join("\n") == """
      R1-1,sensor,1,1,kept,25.03,99.98,0.03,25.00,100.00,,leave
      R1-2,sensor,1,2,kept,75.30,100.40,0.50,75.00,100.00,,leave
      R1-3,sensor,1,3,moved,125.40,100.40,0.56,125.00,100.00,,leave
      """
  })
}

test "with no tolerance, a stake that's off its planned place at all is moved" with scenarios {
  with_plan(llano([], each("", `"tolerance": 0`)), () => {
    stdout = llano_summary("45 kept, 3 moved", "46 kept, 2 moved", "6 held, 0 pulled")
    expect run_with_stakes(surveyed) == CommandResult { stdout }
  })
}

test "with every stake a little off, only the stations that really moved are moved" with scenarios {
  with_plan(llano([pozo], `"tolerance": 0.1`), () => {
    expect run_command("plan.json --out first").exit_code == 0
    stakes = a_little_off(saved("first/stations.csv"))
    expect stakes.starts_with("R1-1,25.03,99.99\n") and stakes.ends_with("S4-12,700.01,574.97\n")
    stdout = """
      Llano
      Sensors: 44 kept, 2 moved, 2 dropped
      Sources: 44 kept, 4 moved, 0 dropped
      Stakes: 94 held, 0 pulled
      Pairs within 400 m: 1,314
      Pairs with no obstacles: 1,392
      Cells: 32 by 24, each 25 m by 25 m
      Cells that lost over half their pairs: 6
      Cells that lost all their pairs: 2
      Dropped R2-6: Pozo
      Dropped R2-7: Pozo

      """
    expect run_with_stakes(stakes) == CommandResult { stdout }
  })
}

// The search's step is 6 m. R1-9's stake is a centimetre off its lattice, and R1-5 isn't blocked.
test "a stake within the tolerance is moved only if it looks just like a move" with scenarios {
  plan = llano([circle("Poste", 125, 100, 2), circle("Hito", 425, 100, 2)], `"tolerance": 10`)
  with_plan(plan, () => {
    stdout = llano_summary("47 kept, 1 moved", "48 kept, 0 moved", "3 held, 0 pulled", "1,390")
    expect run_with_stakes("R1-3,125,94\nR1-9,425,93.99\nR1-5,225,94\n") == CommandResult { stdout }
  })
}

test "the tolerance doesn't save a stake that an area covers" with scenarios {
  with_plan(llano([circle("Poste", 127, 100, 1.5)], `"tolerance": 2`), () => {
    totals = llano_summary("48 kept, 0 moved", "48 kept, 0 moved", "1 held, 1 pulled")
    expect run_with_stakes("R1-3,126,100\nR1-4,176,100\n")
      == CommandResult { stdout: totals + "Pull R1-3: Poste\n" }
  })
}

test "a tolerance beyond max_move doesn't save a stake that's too far" with scenarios {
  var plan = llano([], `"tolerance": 5`)
  plan.sensors.max_move = 3
  with_plan(plan, () => {
    totals = llano_summary("48 kept, 0 moved", "47 kept, 1 moved", "3 held, 1 pulled")
    expect run_with_stakes("R1-1,29,100\nR1-2,78,100\nS1-1,104,28\nS1-2,104,78.01\n")
      == CommandResult { stdout: totals + "Pull R1-1: too far\n" }
  })
}

test "the tolerance doesn't save a stake that's out of bounds or clashes" with scenarios {
  with_plan(llano([], `"tolerance": 30`), () => {
    totals = llano_summary("48 kept, 0 moved", "48 kept, 0 moved", "2 held, 2 pulled", "1,390")
    expect run_with_stakes("R1-2,95,100\nS1-2,100,95\nR1-1,-1,100\nS2-1,300,0\n")
      == CommandResult { stdout: totals + "Pull R1-1: outside the survey\nPull S1-2: R1-2\n" }
  })
}

test "on a line that's closer than the gap, only stakes that are exactly as planned don't clash"
    with scenarios {
  plan = Draft {
    name: "Denso",
    east: 100,
    north: 100,
    sensors: lines(100, 10, 5),
    sources: lines(100, 50, 40),
    range: 100,
    settings: `"min_gap": 15, "tolerance": 0.1`,
  }

  with_plan(plan, () => {
    stdout = """
      Denso
      Sensors: 8 kept, 0 moved, 2 dropped
      Sources: 2 kept, 0 moved, 0 dropped
      Stakes: 3 held, 1 pulled
      Pairs within 100 m: 16
      Pairs with no obstacles: 20
      Cells: 20 by 4, each 5 m by 25 m
      Cells that lost over half their pairs: 4
      Cells that lost all their pairs: 4
      Dropped R1-7: R1-8
      Dropped R1-9: R1-8
      Pull R1-9: R1-8

      """
    expect run_with_stakes("R1-1,5,50\nR1-2,15,50\nR1-8,75.02,50\nR1-9,85,49.97\n")
      == CommandResult { stdout }
  })
}
