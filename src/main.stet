// fee-check SCHEDULE REQUEST [--without PART]... [--budget DOLLARS [--keep PART]...]
//
// Drives the library. This is the only module that reads or prints anything.
must not panic

import cli
import io
import json
import system
import ./amounts { Amount, Usd }
import ./fee_check
import ./planner
import ./report
import ./request { Request }
import ./schedule { Schedule }

// Recomputes an agency's fee for a records request, and shows which parts drive the cost.
data Options {
  schedule: cli.File,   // the agency's fee schedule, in JSON
  request: cli.File,    // the request and the estimated work, in JSON
  without: List<Text>,  // withdraw this part first
  budget: Budget?,      // find the best request that costs at most this
  keep: List<Text>,     // don't let the plan drop this part
} where keep.is_empty() or budget is not none, "--keep needs --budget"

Options is cli.Cli {
  schedule as "SCHEDULE", request as "REQUEST", without as "--without PART"
  budget as "--budget DOLLARS", keep as "--keep PART"
}

data Budget { dollars: Amount }

Budget is Shown {
  fn text(self) -> Text { "{@dollars}" }
}

Budget is FromText {
  misfit = "must be dollars with up to two decimal places, such as 250 or 99.50"

  // A Decimal alone would allow a sign, an exponent and more places that are zeros.
  fn read(text: Str) -> Budget? {
    (whole, fraction) = text.cut('.')
    cents = fraction else "0"
    if not is_digits(whole) or not is_digits(cents) or cents.size > 2 { return none }
    Budget { dollars: try Amount.of(try Usd.read(text)) }
  }
}

fn is_digits(text: Str) -> Bool {
  not text.is_empty() and text.bytes.all(byte => byte.is_digit())
}

table Trouble | exit_code: u8 {
  bad_input   | 1
  unreadable  | 2
}

data Failure { trouble: Trouble, message: Text }

fn read_file(file: cli.File) -> List<u8> {
  io.read(file.path()) catch e {
    fail Failure { trouble: :unreadable, message: "{file}: {e.reason}" }
  }
}

fn bad_input(file: cli.File, reason: Str) -> Failure {
  Failure { trouble: :bad_input, message: "{file}: {reason}" }
}

// An error's own text is meant for a log, and hides the names that the user needs to see.
fn bad_json(file: cli.File, error: json.Error) -> Failure {
  reason = if error.path.is_empty() { "{error.reason}" } else { "{error.path}: {error.reason}" }
  bad_input(file, reason)
}

fn run(options: Options) -> Text {
  schedule = Schedule.from_json(read_file(options.schedule)) catch json.Error(e) {
    fail bad_json(options.schedule, e)
  }

  whole = Request.from_json(read_file(options.request)) catch json.Error(e) {
    fail bad_json(options.request, e)
  }

  report_on(schedule, whole, options) catch e { fail bad_input(options.request, "{e}") }
}

fn report_on(schedule: Schedule, take whole: Request, options: Options) -> Text {
  withdrawn = options.without
  request = if withdrawn.is_empty() { whole } else { fee_check.narrow(schedule, whole, withdrawn) }
  text = report.text(request, fee_check.check(schedule, request), withdrawn)
  budget = options.budget?.dollars else return text
  text + "\n" + report.plan_text(budget, planner.plan(schedule, request, budget, options.keep))
}

fn main() -> u8 {
  options = cli.read<Options>("fee-check") catch e { return cli.report(e) }
  output = run(options) catch e {
    return io.report(e.trouble.exit_code, "fee-check: {system.unquoted_line(e.message)}")
  }

  io.write_stdout(output) catch e { return io.report(3, "fee-check: output was lost: {e}") }

  0
}
