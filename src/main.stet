// seismap PLAN --out FOLDER [--staked LIST]
//
// Reads the plan and any stakes, designs the survey and saves its files. This is the only module
// that uses ports.
import cli
import io
import system
import ./geometry { Point }
import ./layout { NoRoom, Number, lay_out, station_count }
import ./limits
import ./map/map
import ./plan { Plan }
import ./plan_file
import ./stakes_file
import ./summary
import ./survey { design }
import ./tables

// Every list of stations or cells is made from a plan that has been laid out, so none is ever made
// for one that's beyond the limits.
claim before lay_out(plan) {
  station_count(plan) <= 10_000_000 and plan.grid().columns() * plan.grid().rows() <= 100_000_000
}

// Lays out a seismic survey, and saves stations.csv, map.svg and coverage.csv.
data Options {
  plan: cli.File,     // the survey's plan, in JSON
  out: cli.File,      // the folder to save in, which is made if it's missing
  staked: cli.File?,  // the stakes that are already in the ground, in CSV
}

Options is cli.Cli {
  plan as "PLAN", out as "-o --out FOLDER", staked as "--staked LIST"
}

// The ways that a run can fail. Each one holds the message for the user.
type Failure = invalid_plan(Text) | invalid_stakes(Text) | read_failed(Text) | write_failed(Text)

fn run(options: Options) {
  contents = io.read(options.plan.path()) catch e { fail Failure.read_failed("{e}") }
  plan = plan_file.read(contents) catch e { fail Failure.invalid_plan("{e}") }
  limits.check(plan) catch e { fail Failure.invalid_plan("{e}") }
  survey = design(plan, read_stakes(options, plan)) catch NoRoom(e) {
    fail Failure.invalid_plan("the bounds have no room for a {e.kind.name} at these spacings")
  }

  for warning in summary.warnings(plan) {
    Log.line("seismap: warning: {system.unquoted_line(warning)}")
  }

  files: List<(Str, Text)> = [
    ("stations.csv", tables.staking_list(survey)),
    ("map.svg", map.draw(survey)),
    ("coverage.csv", tables.cell_counts(survey)),
  ]
  save_all(options, files) catch io.Error(e) { fail Failure.write_failed("{e}") }
  io.with_stdout(print => print(summary.text(survey))) catch e { fail Failure.write_failed("{e}") }
}

fn read_stakes(options: Options, plan: Plan) -> Map<Number, Point>? {
  file = try options.staked
  contents = io.read(file.path()) catch e { fail Failure.read_failed("{e}") }
  stations = lay_out(plan)
  stakes_file.read(contents, stations) catch e { fail Failure.invalid_stakes(e.message) }
}

fn save_all(options: Options, files: [(Str, Text)]) {
  folder = options.out.path()
  io.make_folders(folder)

  // Without this, two runs at once could each leave some of their files.
  _lock = io.lock("{folder}/")
  for (name, _) in files {
    if io.is_same_file(options.plan.path(), "{folder}/{name}") {
      fail Failure.write_failed("saving {name} would overwrite the plan")
    }

    if options.staked is some(list) and io.is_same_file(list.path(), "{folder}/{name}") {
      fail Failure.write_failed("saving {name} would overwrite the list of stakes")
    }
  }

  // The old files go first, so that a failure can't leave a list beside another design's map.
  for (name, _) in files { io.remove("{folder}/{name}") }
  for (name, contents) in files { io.save("{folder}/{name}", contents) }
}

// Prints the message on standard error, with any control characters escaped, and returns the code.
fn report_error(exit_code: u8, message: Str) -> u8 {
  io.report(exit_code, "seismap: {system.unquoted_line(message)}")
}

fn main() -> u8 {
  options = cli.read<Options>("seismap", reject_repeats: true) catch e { return cli.report(e) }
  run(options) catch failure {
    return match failure {
      :invalid_plan(message) => report_error(1, "invalid plan: {message}")
      :invalid_stakes(message) => report_error(1, "invalid stakes: {message}")
      :read_failed(message) => report_error(2, message)
      :write_failed(message) => report_error(3, message)
    }
  }

  0
}
