// The warning of a shared search that may be entered twice.
import server/scenarios { CommandResult }
import /src/amounts { Count, Time }
import /src/request { Part, Request }
import ../helpers { example_request }
import ./setup { run_on, run_on_request }

// The example, with the mail archive's 7.5h of search under the mayor's email as well, and this
// many minutes under the deputy's.
fn example_with_own_searches(deputy_minutes: Count) -> Request {
  var request = example_request()
  request.parts[0].search["professional"] = Time { minutes: 450 }
  request.parts[1].search["professional"] = Time { minutes: deputy_minutes }
  request
}

test "a search that's also under each of its parts is charged, and warned of" with scenarios {
  expect run_on_request(example_with_own_searches(deputy_minutes: 450)) == CommandResult {
    stdout: """
      Category: other

      Work     Rate               Price  Estimated  Free   Billed   Amount
      search   professional    $45.00/h    22h 30m    2h  20h 30m  $922.50
      search   clerical        $20.00/h     3h 10m     -   3h 15m   $65.00
      review   attorney        $80.00/h        13h     -   exempt    $0.00
      copying  color         $0.50/page         40    40        0    $0.00
      copying  paper         $0.10/page      1,350    60    1,290  $129.00

      Fee: $1,116.50
      Quote: $1,850.00 ($733.50 more than the fee)
      Check: Mail archive may also be entered under each of its parts

      Without               Fee    Saves
      Mayor's email     $689.00  $427.50
      Deputy's email    $749.00  $367.50
      Contracts       $1,032.50   $84.00

      Shared search  Fee without      Saves  Goes only without all of
      Mail archive        $34.00  $1,082.50  Mayor's email; Deputy's email

      """,
  }
}

test "there's no warning while a part with another time remains" with scenarios {
  var request = example_with_own_searches(deputy_minutes: 480)
  request.parts.push(Part { name: "contracts", pages: Map.of_pairs([("paper", 10)]) })
  expect run_on_request(request) == CommandResult {
    stdout: """
      Category: other

      Work     Rate               Price  Estimated  Free  Billed   Amount
      search   professional    $45.00/h        23h    2h     21h  $945.00
      search   clerical        $20.00/h     3h 10m     -  3h 15m   $65.00
      review   attorney        $80.00/h        13h     -  exempt    $0.00
      copying  color         $0.50/page         40    40       0    $0.00
      copying  paper         $0.10/page      1,360    60   1,300  $130.00

      Fee: $1,140.00
      Quote: $1,850.00 ($710.00 more than the fee)

      Without               Fee    Saves
      Mayor's email     $712.50  $427.50
      Deputy's email    $750.00  $390.00
      Contracts       $1,056.00   $84.00
      contracts       $1,139.00    $1.00

      Shared search  Fee without      Saves  Goes only without all of
      Mail archive        $35.00  $1,105.00  Mayor's email; Deputy's email

      """,
  }

  expect run_on_request(request, `--without "Deputy's email"`).stdout
    .contains("Fee: $750.00\nCheck: Mail archive may also be entered under each of its parts\n\n")
}

test "a warning goes by the parts that remain, whose odd names are listed in quotes"
    with scenarios {
  schedule = `
    {
      "hourly_rates": {"clerk": 20},
      "page_rates": {"paper": 0.1},
      "categories": {"commercial": {"pays_for": ["search", "review", "copying"]}}
    }
    `
  request = `
    {
      "category": "commercial",
      "parts": [
        {"name": "Memos; logs", "search": {"clerk": "1h"}},
        {"name": "\"Final\" drafts", "search": {"clerk": "60m"}},
        {"name": "Maps", "pages": {"paper": 50}}
      ],
      "shared_searches": [
        {
          "name": "File room",
          "parts": ["Memos; logs", "\"Final\" drafts", "Maps"],
          "search": {"clerk": "1h"}
        }
      ]
    }
    `

  expect run_on(schedule, request, "--without Maps") == CommandResult {
    stdout: """
      Category: commercial
      Withdrawn: Maps

      Work    Rate      Price  Estimated  Free  Billed  Amount
      search  clerk  $20.00/h         3h     -      3h  $60.00

      Fee: $60.00
      Check: File room may also be entered under each of its parts

      Without            Fee   Saves
      Memos; logs     $40.00  $20.00
      "Final" drafts  $40.00  $20.00

      Shared search  Fee without   Saves  Goes only without all of
      File room            $0.00  $60.00  "Memos; logs"; """Final"" drafts"

      """,
  }
}
