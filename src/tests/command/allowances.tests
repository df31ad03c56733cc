// Where the free time and pages go.
import server/scenarios { CommandResult }
import ./setup { run_on }

// Freeing the technician's time first would come to $40, and so to nothing.
test "free time isn't moved to save more, and a fee at the threshold is owed" with scenarios {
  free_first = each("highest_rate", "lowest_rate")
  schedule = `
    {
      "hourly_rates": {"technician": 40, "clerk": 40},
      "round_labor": {"to": "1h", "direction": "up"},
      "free_first": "ORDER",
      "waive_below": 80,
      "categories": {"other": {"pays_for": ["search"], "free_time": "2h"}}
    }
    `
  request = `
    {
      "category": "other",
      "parts": [{"name": "Logs", "search": {"technician": "10m", "clerk": "2h 30m"}}]
    }
    `

  expect run_on(schedule.replace("ORDER", free_first), request) == CommandResult {
    stdout: """
      Category: other

      Work    Rate           Price  Estimated  Free  Billed  Amount
      search  clerk       $40.00/h     2h 30m    2h      1h  $40.00
      search  technician  $40.00/h        10m     -      1h  $40.00

      Fee: $80.00

      Without    Fee   Saves
      Logs     $0.00  $80.00

      """,
  }
}

// Prices PDF pages and paper pages, when 100 pages are free and paper is 25 cents.
fn run_on_pages(
  free_first: Str,
  pdf_price: Str,
  pdf_pages: Int,
  paper_pages: Int,
) -> CommandResult {
  schedule = `
    {
      "page_rates": {"pdf": PRICE, "paper": 0.25},
      "free_first": "ORDER",
      "categories": {"news media": {"pays_for": ["copying"], "free_pages": 100}}
    }
    `
  request = `
    {
      "category": "news media",
      "parts": [
        {"name": "Emails", "pages": {"pdf": PDF}},
        {"name": "Case files", "pages": {"paper": PAPER}}
      ]
    }
    `

  run_on(
    schedule.replace("ORDER", free_first).replace("PRICE", pdf_price),
    request.replace("PDF", "{pdf_pages}").replace("PAPER", "{paper_pages}"),
  )
}

test "pages at $0 leave the free pages for those that cost money" with scenarios {
  expect run_on_pages("lowest_rate", "0", 100, 100) == CommandResult {
    stdout: """
      Category: news media

      Work     Rate        Price  Estimated  Free  Billed  Amount
      copying  pdf    $0.00/page        100     -     100   $0.00
      copying  paper  $0.25/page        100   100       0   $0.00

      Fee: $0.00

      Without       Fee  Saves
      Emails      $0.00  $0.00
      Case files  $0.00  $0.00

      """,
  }
}

test "pages at $0 don't take the free pages that are left over" with scenarios {
  expect run_on_pages("highest_rate", "0", 500, 30) == CommandResult {
    stdout: """
      Category: news media

      Work     Rate        Price  Estimated  Free  Billed  Amount
      copying  paper  $0.25/page         30    30       0   $0.00
      copying  pdf    $0.00/page        500     -     500   $0.00

      Fee: $0.00

      Without       Fee  Saves
      Emails      $0.00  $0.00
      Case files  $0.00  $0.00

      """,
  }
}

test "the smallest price above $0 uses the free pages" with scenarios {
  expect run_on_pages("lowest_rate", "0.0001", 100, 100) == CommandResult {
    stdout: """
      Category: news media

      Work     Rate          Price  Estimated  Free  Billed  Amount
      copying  pdf    $0.0001/page        100   100       0   $0.00
      copying  paper    $0.25/page        100     -     100  $25.00

      Fee: $25.00

      Without       Fee   Saves
      Emails      $0.00  $25.00
      Case files  $0.00  $25.00

      """,
  }
}

test "labor at $0 takes no free time, and is rounded or exempt like any other" with scenarios {
  schedule = `
    {
      "hourly_rates": {"intern": 0, "clerical": 20},
      "round_labor": {"to": "15m", "direction": "up"},
      "free_first": "lowest_rate",
      "categories": {"other": {"pays_for": ["search", "copying"], "free_time": "2h"}}
    }
    `
  request = `
    {
      "category": "other",
      "quote": 60,
      "parts": [
        {"name": "Logs", "search": {"intern": "2h 10m"}, "review": {"intern": "1h"}},
        {"name": "Contracts", "search": {"clerical": "3h"}}
      ]
    }
    `

  expect run_on(schedule, request) == CommandResult {
    stdout: """
      Category: other

      Work    Rate         Price  Estimated  Free  Billed  Amount
      search  intern     $0.00/h     2h 10m     -  2h 15m   $0.00
      search  clerical  $20.00/h         3h    2h      1h  $20.00
      review  intern     $0.00/h         1h     -  exempt   $0.00

      Fee: $20.00
      Quote: $60.00 ($40.00 more than the fee)

      Without       Fee   Saves
      Contracts   $0.00  $20.00
      Logs       $20.00   $0.00

      """,
  }
}

test "free time that covers only search leaves review to be billed, and rounded down"
    with scenarios {
  schedule = `
    {
      "hourly_rates": {"clerk": 20, "attorney": 90},
      "round_labor": {"to": "1h", "direction": "down"},
      "categories": {
        "other": {
          "pays_for": ["search", "review", "copying"],
          "free_time": "2h",
          "free_time_covers": ["search"]
        }
      }
    }
    `
  request = `
    {
      "category": "other",
      "quote": 150,
      "parts": [
        {"name": "Complaints", "search": {"clerk": "1h"}, "review": {"attorney": "2h 30m"}},
        {"name": "Findings", "review": {"attorney": "29m"}}
      ]
    }
    `

  expect run_on(schedule, request) == CommandResult {
    stdout: """
      Category: other

      Work    Rate         Price  Estimated  Free  Billed   Amount
      search  clerk     $20.00/h         1h    1h      0m    $0.00
      review  attorney  $90.00/h     2h 59m     -      2h  $180.00

      Fee: $180.00
      Quote: $150.00 ($30.00 less than the fee)

      Without         Fee    Saves
      Complaints    $0.00  $180.00
      Findings    $180.00    $0.00

      """,
  }
}
