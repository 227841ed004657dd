// Wrong commands, and plans that are invalid or too large.
import server/scenarios { CommandResult, run_command, write_file }
import /src/geometry { Metres }
import /src/main { saved_files, with_plan }
import ./plans { Draft, lines, llano, small_plan }

fn wide_plan(east: Metres, north: Metres, settings: Str = "") -> Draft {
  Draft { east, north, range: 20, settings }
}

// Reading a list lays the stations out too, so the plan has to be refused before that.
fn expect_refused(plan: Draft, reason: Str) {
  with_plan(plan, () => {
    write_file("crew.csv", "id,easting,northing\n")
    expect run_command("plan.json --out out{each("", " --staked crew.csv")}")
      == CommandResult { exit_code: 1, stderr: "seismap: invalid plan: {reason}\n" }
    expect saved_files("out").all(file => file is none)
  })
}

test "a second list of stakes is a wrong command, even if it's the same list" with scenarios {
  with_plan(llano(), () => {
    write_file("north.csv", "id,easting,northing\nR3-1,26,500\n")
    write_file("south.csv", "id,easting,northing\nR1-1,26,100\n")
    second = each("--staked south.csv", "--staked north.csv", "--staked=south.csv")
    outcome = run_command("plan.json --staked north.csv {second} --out out")
    expect outcome.exit_code == 2 and outcome.stdout == ""
    expect outcome.stderr == "seismap: --staked was given twice (see --help)\n"
    expect saved_files("out").all(file => file is none)
  })
}

test "a second output folder is a wrong command, however each is spelled" with scenarios {
  with_plan(llano(), () => {
    first = each("-o first", "--out first")
    second = each("-o second", "-osecond", "--out second", "--out=first")
    outcome = run_command("plan.json {first} {second}")
    expect outcome.exit_code == 2 and outcome.stdout == ""
    expect outcome.stderr == "seismap: --out was given twice (see --help)\n"
    expect (saved_files("first") + saved_files("second")).all(file => file is none)
  })
}

test "a wrong plan exits with 1, and a missing one with 2" with scenarios {
  with_plan(small_plan(), () => {
    write_file("plan.json", "\{}")
    expect run_command("plan.json -o out")
      == CommandResult { exit_code: 1, stderr: "seismap: invalid plan: \"bounds\": is needed\n" }
    expect run_command("x -o out")
      == CommandResult { exit_code: 2, stderr: "seismap: \"x\": no such file or folder\n" }
  })
}

test "a negative or malformed tolerance makes the plan invalid" with scenarios {
  (value, problem) =
    each(("-0.5", "must be 0 to 10000000"), ("0.125", "must have at most 2 digits after the point"))
  with_plan(llano([], "\"tolerance\": {value}"), () => {
    expect run_command("plan.json --out out")
      == CommandResult { exit_code: 1, stderr: "seismap: invalid plan: \"tolerance\": {problem}\n" }
  })
}

test "a survey that's too small for its spacings is refused" with scenarios {
  with_plan(each(Draft { ..small_plan(), east: 1099 }, Draft { ..llano(), east: 99.99 }), () => {
    expect run_command("plan.json -o out") == CommandResult {
      exit_code: 1,
      stderr: "seismap: invalid plan: the bounds have no room for a source at these spacings\n",
    }
  })
}

test "a plan with too many stations is refused, whatever its cells" with scenarios {
  large_cells = wide_plan(100_005, 50_000, `"cell_width": 1000, "cell_height": 1000`)
  (plan, count) = each(
    (
      Draft { ..large_cells, sensors: lines(100, 10, 60), sources: lines(100, 10, 150) },
      "10,000,500",
    ),
    (Draft { ..wide_plan(20_000, 20_000), sensors: lines(0.01, 0.01, 60) }, "4,000,004,040,001"),
  )
  expect_refused(plan, "it has {count} stations, and the limit is 10,000,000")
}

test "a plan with too many cells is refused, whether their size is given or not" with scenarios {
  (sensors, sources) = (lines(10_000, 1, 60), lines(10_000, 1, 150))
  (plan, count) = each(
    (wide_plan(10_000.01, 10_000, `"cell_width": 1, "cell_height": 1`), "100,010,000"),
    (wide_plan(20_000, 20_000, `"cell_width": 0.5, "cell_height": 0.5`), "1,600,000,000"),
    (Draft { ..wide_plan(20_000, 20_000), sensors, sources }, "1,600,000,000"),
  )
  expect_refused(plan, "it has {count} cells, and the limit is 100,000,000")
}
