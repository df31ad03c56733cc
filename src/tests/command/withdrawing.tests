// The report when `--without` withdraws parts.
import server/scenarios { CommandResult }
import /src/amounts { Time }
import /src/request { SharedSearch }
import ../helpers { example_request }
import ./setup { run_example, run_on, run_on_request }

test "--without withdraws parts, and with the last of them their shared search" with scenarios {
  result = run_example(`--without "Mayor's email" --without "Deputy's email"`)
  expect result.stdout == """
    Category: other
    Withdrawn: Mayor's email
    Withdrawn: Deputy's email

    Work     Rate           Price  Estimated  Free  Billed  Amount
    search   clerical    $20.00/h     3h 10m    2h  1h 15m  $25.00
    copying  color     $0.50/page         40    40       0   $0.00
    copying  paper     $0.10/page        150    60      90   $9.00

    Fee: $34.00

    Without      Fee   Saves
    Contracts  $0.00  $34.00

    """
}

test "a shared search is still charged when one of its parts is withdrawn" with scenarios {
  expect run_example(`--without "Mayor's email"`).stdout.ends_with("""
    Fee: $351.50

    Without             Fee    Saves
    Deputy's email   $34.00  $317.50
    Contracts       $267.50   $84.00

    Shared search  Fee without    Saves  Goes only without all of
    Mail archive        $34.00  $317.50  Deputy's email

    """)
}

test "only the totals of the parts that remain have to fit" with scenarios {
  var request = example_request()
  request.parts[0].pages["paper"] = Int.max_value()
  result = run_on_request(request, `--without "Mayor's email"`)
  expect result.exit_code == 0 and result.stdout.contains("Fee: $351.50\n")
}

test "two searches may name one part, and --without may name it twice" with scenarios {
  var request = example_request()
  request.shared_searches.push(SharedSearch {
    name: "Clerk's files",
    parts: ["Mayor's email", "Contracts"],
    search: Map.of_pairs([("clerical", Time { minutes: 50 })]),
  })

  result = run_on_request(request, `--without "Deputy's email" --without "Deputy's email"`)
  expect result == CommandResult {
    stdout: """
      Category: other
      Withdrawn: Deputy's email

      Work     Rate               Price  Estimated  Free  Billed   Amount
      search   professional    $45.00/h     7h 30m    2h  5h 30m  $247.50
      search   clerical        $20.00/h         4h     -      4h   $80.00
      review   attorney        $80.00/h         9h     -  exempt    $0.00
      copying  color         $0.50/page         40    40       0    $0.00
      copying  paper         $0.10/page      1,050    60     990   $99.00

      Fee: $426.50

      Without            Fee    Saves
      Mayor's email   $49.00  $377.50
      Contracts      $347.50   $79.00

      Shared search  Fee without    Saves  Goes only without all of
      Clerk's files        $0.00  $426.50  Mayor's email; Contracts
      Mail archive        $49.00  $377.50  Mayor's email

      """,
  }
}

test "withdrawing the only part leaves no bill, and an empty plan" with scenarios {
  schedule = `
    {
      "hourly_rates": {"clerk": 20},
      "page_rates": {"paper": 0.1},
      "categories": {"commercial": {"pays_for": ["search", "review", "copying"]}}
    }
    `
  request = `
    {
      "category": "commercial",
      "quote": 40,
      "parts": [{"name": "Email", "pages": {"paper": 100}}],
      "shared_searches": [{"name": "Server", "parts": ["Email"], "search": {"clerk": "1h"}}]
    }
    `

  expect run_on(schedule, request, "--without Email --budget 0") == CommandResult {
    stdout: """
      Category: commercial
      Withdrawn: Email

      Fee: $0.00

      Budget: $0.00
      Plan: $0.00 (parts kept: 0 of 0; worth kept: 0 of 0)

      """,
  }
}
