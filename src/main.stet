// seismap PLAN
import cli
import io
import system
import ./geometry { metres }
import ./plan_file

// Lays out a seismic survey.
data Options { plan: cli.File }

Options is cli.Cli { plan as "PLAN" }

// Prints the message on standard error, with any control characters escaped, and returns the code.
fn report_error(exit_code: u8, message: Str) -> u8 {
  io.report(exit_code, "seismap: {system.unquoted_line(message)}")
}

fn main() -> u8 {
  options = cli.read<Options>("seismap") catch e { return cli.report(e) }
  contents = io.read(options.plan.path()) catch e { return report_error(2, "{e}") }
  plan = plan_file.read(contents) catch e { return report_error(1, "invalid plan: {e}") }
  Console.print("{metres(plan.bounds.width())} m by {metres(plan.bounds.height())} m")
  0
}
