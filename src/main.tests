// The tests that run the whole command are in tests/command/, by subject.
import server/scenarios { CommandResult, run_command }

// Runs the command on a new machine that has just these files, each a name and its text.
pub fn run_with_files(files: [(Str, Str)], arguments: Str) -> CommandResult {
  var result = CommandResult {}
  on_disk = files.map(((name, text)) => (name, text.bytes))
  scenarios.run(main, autostart: false, files: on_disk, () => { result = run_command(arguments) })
  result
}

test "a budget is digits, with up to two decimal places" {
  (text, cents) = each(
    ("0", 0),
    ("250", 25_000),
    ("99.5", 9950),
    ("99.05", 9905),
    ("0000000000000000000000007", 700),
    ("92233720368547758.07", Int.max_value()),
  )

  expect Budget.read(text)?.dollars.units == cents
}
