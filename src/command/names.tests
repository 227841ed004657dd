// Which areas the map names, and where.
import server/scenarios { CommandResult, run_command }
import /src/main { saved, with_plan }
import ./plans { Draft, circle }

fn pampa(take forbidden: List<Text>) -> Draft {
  Draft { east: 2800, north: 2400, range: 600, forbidden }
}

// Where the middle of a name on the pampa's map is, in metres. The map is at 1:10,000, with its
// south-west corner at (31, 275), and a name's middle is 1.2 mm above its baseline.
fn place_of_name(name: Str) -> (F64, F64)? {
  svg = saved("out/map.svg")
  line = try svg.lines().first_where(each_line => each_line.ends_with(">{name}</text>"))
  parts = line.cut_last('<').0.cut_last('<').1?.split('\'').list() else panic("it has a tag")
  (some(x), some(y)) = (parts[1].to_float(), parts[3].to_float()) else panic("they're numbers")
  (10.0 * (x - 31.0), 10.0 * (275.0 - y + 1.2))
}

test "a diagonal ravine's name is beside it, and not over a well" with scenarios {
  ravine = `
    {"shape": "polygon", "name": "Quebrada", "corners": [[100, 100], [200, 100], [2700, 2000], [2600, 2000]]}
    `
  with_plan(pampa([ravine, circle("Pozo", 1400, 1950, 25)]), () => {
    stdout = """
      Seismic survey
      Sensors: 652 kept, 20 moved, 0 dropped
      Sources: 660 kept, 12 moved, 0 dropped
      Pairs within 600 m: 61,348
      Pairs with no obstacles: 61,304
      Cells: 112 by 96, each 25 m by 25 m
      Cells that lost over half their pairs: 0
      Cells that lost all their pairs: 0

      """
    expect run_command("plan.json --out out") == CommandResult { stdout }
    expect place_of_name("Pozo") is none

    // This is the ravine's nearest point at the name's own northing, or at its end.
    (x, y) = place_of_name("Quebrada") else panic("it's named")
    northing = y.clamp(100.0, 2000.0)
    west_side = 100.0 + (northing - 100.0) * 25.0 / 19.0
    expect (x - x.clamp(west_side, west_side + 100.0)).hypot(y - northing) <= 50.0
  })
}

test "areas that run far off the map are named, and one that's outside isn't" with scenarios {
  gas_line = `
    {"shape": "corridor", "name": "Gasoducto", "path": [[-50000, 300], [60000, 500]], "margin": 30}
    `
  with_plan(
    pampa([circle("Reserva", -300, 1200, 1500), gas_line, circle("Fuera", 2000, -120, 100)]),
    () => {
      outcome = run_command("plan.json --out out")
      expect outcome.exit_code == 0 and outcome.stdout.count("\nDropped ") == 429
      expect outcome.stdout.starts_with("""
        Seismic survey
        Sensors: 428 kept, 16 moved, 228 dropped
        Sources: 414 kept, 57 moved, 201 dropped
        Pairs within 600 m: 38,979
        Pairs with no obstacles: 61,304
        Cells: 112 by 96, each 25 m by 25 m
        Cells that lost over half their pairs: 3,619
        Cells that lost all their pairs: 3,515
        Dropped R1-1: Reserva
        """)
      expect outcome.stderr
        == "seismap: warning: \"Fuera\" is outside the survey, so check its coordinates\n"

      expect place_of_name("Fuera") is none
      expect place_of_name("Reserva") is some((x, y))
        and x >= 0.0
        and (x + 300.0).hypot(y - 1200.0) <= 1500.0
      expect place_of_name("Gasoducto") is some((x, y))
        and 0.0 <= x <= 2800.0
        and (y - 393.0).abs() <= 75.0
    },
  )
}
