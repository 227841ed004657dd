// Runs the real main on a simulated machine. The tests that do so are in command/, with a file for
// each subject.
import server/scenarios { CommandResult, read_file, run_command, write_file }
import ./command/plans { Draft }

// The machine begins with the plan in plan.json.
pub fn with_plan(plan: Draft, scene: fn()) {
  scenarios.run(main, autostart: false, files: [("plan.json", plan.json())], scene)
}

pub fn run_with_stakes(rows: Str) -> CommandResult {
  write_file("crew.csv", "id,easting,northing\n{rows}")
  run_command("plan.json --staked crew.csv --out out")
}

pub fn saved(path: Str) -> Text { read_file(path) else panic("it was saved") }

// Each of the three is none if it isn't there.
pub fn saved_files(folder: Str) -> List<Text?> {
  ["stations.csv", "map.svg", "coverage.csv"].map(name => read_file("{folder}/{name}"))
}
