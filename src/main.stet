// fee-check SCHEDULE REQUEST [--without PART]...
//
// Drives the library. This is the only module that reads or prints anything.
must not panic

import cli
import io
import json
import system
import ./fee_check
import ./report
import ./request { Request }
import ./schedule { Schedule }

// Recomputes an agency's fee for a records request, and shows which parts drive the cost.
data Options {
  schedule: cli.File,   // the agency's fee schedule, in JSON
  request: cli.File,    // the request and the estimated work, in JSON
  without: List<Text>,  // withdraw this part first
}

Options is cli.Cli {
  schedule as "SCHEDULE", request as "REQUEST", without as "--without PART"
}

table Trouble | exit_code: u8 {
  bad_input   | 1
  unreadable  | 2
}

data Failure { trouble: Trouble, message: Text }

fn read_file(file: cli.File) -> List<u8> {
  io.read(file.path()) catch e {
    fail Failure { trouble: :unreadable, message: "{file}: {e.reason}" }
  }
}

fn bad_input(file: cli.File, reason: Str) -> Failure {
  Failure { trouble: :bad_input, message: "{file}: {reason}" }
}

// An error's own text is meant for a log, and hides the names that the user needs to see.
fn bad_json(file: cli.File, error: json.Error) -> Failure {
  reason = if error.path.is_empty() { "{error.reason}" } else { "{error.path}: {error.reason}" }
  bad_input(file, reason)
}

fn run(options: Options) -> Text {
  schedule = Schedule.from_json(read_file(options.schedule)) catch json.Error(e) {
    fail bad_json(options.schedule, e)
  }

  whole = Request.from_json(read_file(options.request)) catch json.Error(e) {
    fail bad_json(options.request, e)
  }

  report_on(schedule, whole, options.without) catch e { fail bad_input(options.request, "{e}") }
}

fn report_on(schedule: Schedule, take whole: Request, withdrawn: [Text]) -> Text {
  request = if withdrawn.is_empty() { whole } else { fee_check.narrow(schedule, whole, withdrawn) }
  report.text(request, fee_check.check(schedule, request), withdrawn)
}

fn main() -> u8 {
  options = cli.read<Options>("fee-check") catch e { return cli.report(e) }
  output = run(options) catch e {
    return io.report(e.trouble.exit_code, "fee-check: {system.unquoted_line(e.message)}")
  }

  io.write_stdout(output) catch e { return io.report(3, "fee-check: output was lost: {e}") }

  0
}
