// The tests in this folder run the real main on a simulated machine. This has the ways to run it,
// and the samples that several of them use.
import json
import server/scenarios { CommandResult }
import /src/main { run_with_files }
import /src/request { Request }
import ../helpers { example_request_json, example_schedule_json }

pub fn run_on(schedule: Str, request: Str, options: Str = "") -> CommandResult {
  run_with_files([("schedule", schedule), ("request", request)], "schedule request {options}")
}

pub fn run_example(options: Str = "") -> CommandResult {
  run_on(example_schedule_json, example_request_json, options)
}

// Runs the command on the example's schedule, and a request that's built in code.
pub fn run_on_request(request: Request, options: Str = "") -> CommandResult {
  run_on(example_schedule_json, json.encode(request), options)
}

pub const example_report = """
  Category: other

  Work     Rate               Price  Estimated  Free  Billed   Amount
  search   professional    $45.00/h     7h 30m    2h  5h 30m  $247.50
  search   clerical        $20.00/h     3h 10m     -  3h 15m   $65.00
  review   attorney        $80.00/h        13h     -  exempt    $0.00
  copying  color         $0.50/page         40    40       0    $0.00
  copying  paper         $0.10/page      1,350    60   1,290  $129.00

  Fee: $441.50
  Quote: $1,850.00 ($1,408.50 more than the fee)

  Without             Fee   Saves
  Mayor's email   $351.50  $90.00
  Contracts       $357.50  $84.00
  Deputy's email  $411.50  $30.00

  Shared search  Fee without    Saves  Goes only without all of
  Mail archive        $34.00  $407.50  Mayor's email; Deputy's email

  """

pub const plain_schedule = `
  {
    "hourly_rates": {"clerk": 20, "IT": 80},
    "page_rates": {"paper": 0.1},
    "categories": {"other": {"pays_for": ["search", "copying"]}}
  }
  `

pub fn bulk_schedule(bulk_pages: Str, waive_below: Int = 0) -> Text {
  schedule = `
    {
      "hourly_rates": {"clerical": 20},
      "page_rates": {"paper": 0.1, "color": 0.5},
      "bulk_pages": BULK,
      "waive_below": THRESHOLD,
      "categories": {
        "commercial": {"pays_for": ["search", "review", "copying"]},
        "news media": {"pays_for": ["copying"], "free_pages": 100},
        "no copies": {"pays_for": ["search"]}
      }
    }
    `

  schedule.replace("BULK", bulk_pages).replace("THRESHOLD", "{waive_below}")
}

pub const bulk_paper = `{"paper": {"from": 1000, "price": 0.08}}`
