// These tests run the real main on a simulated machine.
import server/scenarios { CommandResult, run_command }

const small_plan = `
  {
    "bounds": {"west": 1000, "south": 5000, "east": 1200, "north": 5100},
    "sensors": {"line_spacing": 100, "station_spacing": 50},
    "sources": {"line_spacing": 200, "station_spacing": 50}
  }
  `

fn with_plan(plan: Str, scene: fn()) {
  scenarios.run(main, autostart: false, files: [("plan.json", plan)], scene)
}

test "a plan is read" with scenarios {
  with_plan(small_plan, () => {
    expect run_command("plan.json") == CommandResult { stdout: "200.00 m by 100.00 m\n" }
  })
}

test "a wrong plan exits with 1, and a missing one with 2" with scenarios {
  with_plan("\{}", () => {
    expect run_command("plan.json")
      == CommandResult { exit_code: 1, stderr: "seismap: invalid plan: \"bounds\": is needed\n" }
    expect run_command("x")
      == CommandResult { exit_code: 2, stderr: "seismap: \"x\": no such file or folder\n" }
  })
}
