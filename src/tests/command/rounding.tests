// How labor and money are rounded.
import server/scenarios { CommandResult }
import ./setup { run_on }

test "labor that's rounded to the nearest step takes half a step up" with scenarios {
  schedule = `
    {
      "hourly_rates": {"clerk": 30, "analyst": 60},
      "round_labor": {"to": "30m", "direction": "nearest"},
      "categories": {"commercial": {"pays_for": ["search", "review", "copying"]}}
    }
    `
  request = `
    {
      "category": "commercial",
      "quote": 105,
      "parts": [
        {"name": "Logs", "search": {"clerk": "1h 15m"}},
        {"name": "Audits", "review": {"analyst": "1h 14m"}}
      ]
    }
    `

  expect run_on(schedule, request) == CommandResult {
    stdout: """
      Category: commercial

      Work    Rate        Price  Estimated  Free  Billed  Amount
      search  clerk    $30.00/h     1h 15m     -  1h 30m  $45.00
      review  analyst  $60.00/h     1h 14m     -      1h  $60.00

      Fee: $105.00
      Quote: $105.00 (the same as the fee)

      Without     Fee   Saves
      Audits   $45.00  $60.00
      Logs     $60.00  $45.00

      """,
  }
}

test "each line takes half a cent up, and the threshold is tested on their sum" with scenarios {
  schedule = `
    {
      "page_rates": {"letter": 0.125, "legal": 0.125},
      "waive_below": 25.01,
      "categories": {"commercial": {"pays_for": ["search", "review", "copying"]}}
    }
    `
  request = `
    {
      "category": "commercial",
      "parts": [
        {"name": "Memos", "pages": {"letter": 101}},
        {"name": "Deeds", "pages": {"legal": 99}}
      ]
    }
    `

  expect run_on(schedule, request) == CommandResult {
    stdout: """
      Category: commercial

      Work     Rate          Price  Estimated  Free  Billed  Amount
      copying  legal   $0.125/page         99     -      99  $12.38
      copying  letter  $0.125/page        101     -     101  $12.63

      Fee: $25.01

      Without    Fee   Saves
      Memos    $0.00  $25.01
      Deeds    $0.00  $25.01

      """,
  }
}
