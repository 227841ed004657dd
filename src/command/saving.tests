// Saving never mixes two designs, and never overwrites what it was given.
import server/scenarios { CommandResult, check_concurrent, read_file, run_command, write_file }
import /src/main { saved, saved_files, with_plan }
import ./plans { circle, llano, pozo, small_plan, small_plan_with, tumba }

// Each of its three files differs from the small plan's.
fn other_plan() -> Text { small_plan_with(circle("Pozo, Ñ", 1075, 5050, 8)).json() }

fn is_part_of(files: [Text?], design: [Text?]) -> Bool {
  every i, file in files { file is none or file == design[i] }
}

test "a failed save exits with 3, and never leaves a new list beside an old map" with scenarios {
  with_plan(small_plan(), () => {
    write_file("out/stations.csv", "old")
    write_file("out/map.svg/in-the-way", "")
    outcome = run_command("plan.json -o out")
    expect outcome.exit_code == 3 and outcome.stdout == "" and outcome.stderr.contains("map.svg")
    expect read_file("out/stations.csv") is none
  })
}

test "a kill, a power cut or a failing disk leaves only whole files of one design" with scenarios {
  with_plan(small_plan(), () => {
    write_file("other.json", other_plan())
    expect run_command("plan.json -o out").exit_code == 0
    expect run_command("other.json -o expected").exit_code == 0
    (earlier, later) = (saved_files("out"), saved_files("expected"))
    for i, file in earlier { expect file != later[i] }

    outcome = simulate(() => run_command("other.json -o out"))
    files = saved_files("out")
    expect is_part_of(files, earlier) or is_part_of(files, later)
    if outcome.exit_code == 0 { expect files == later }
  })
}

test "two runs that save in one folder at once leave one design's files" with scenarios {
  with_plan(small_plan(), () => {
    write_file("other.json", other_plan())
    check_concurrent("plan.json -o out", "other.json -o out")
  })
}

test "a second run replaces the files with the same ones" with scenarios {
  with_plan(small_plan(), () => {
    names = ["out/stations.csv", "out/map.svg", "out/coverage.csv"]
    expect run_command("plan.json -o out").exit_code == 0
    first = names.map(name => saved(name))
    expect run_command("plan.json -o out").exit_code == 0
    expect names.map(name => saved(name)) == first
  })
}

test "the plan is never overwritten" with scenarios {
  with_plan(small_plan(), () => {
    write_file("stations.csv", small_plan().json())
    expect run_command("stations.csv -o .") == CommandResult {
      exit_code: 3,
      stderr: "seismap: saving stations.csv would overwrite the plan\n",
    }

    expect read_file("stations.csv") == small_plan().json()
  })
}

test "a plan that's in the output folder under a table's name isn't overwritten" with scenarios {
  with_plan(llano(), () => {
    write_file("out/coverage.csv", llano().json())
    expect run_command("out/coverage.csv --out out") == CommandResult {
      exit_code: 3,
      stderr: "seismap: saving coverage.csv would overwrite the plan\n",
    }

    expect saved_files("out") == [none, none, llano().json()]
  })
}

test "the list is never overwritten, under any of the three names" with scenarios {
  with_plan(llano([pozo]), () => {
    write_file("later.json", llano([pozo, tumba]).json())
    expect run_command("plan.json --out first").exit_code == 0
    name = each("stations.csv", "map.svg", "coverage.csv")
    write_file("first/{name}", saved("first/stations.csv"))
    before = saved_files("first")
    expect run_command("later.json --staked first/{name} --out {each("first", "./first/")}")
      == CommandResult {
        exit_code: 3,
        stderr: "seismap: saving {name} would overwrite the list of stakes\n",
      }

    expect saved_files("first") == before
  })
}
