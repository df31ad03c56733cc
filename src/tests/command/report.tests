// The report on a whole request.
import server/scenarios { CommandResult }
import ./setup { example_report, plain_schedule, run_example, run_on }

test "the example is reported in full" with scenarios {
  expect run_example() == CommandResult { stdout: example_report }
}

test "a search's saving includes any other search that only its parts need" with scenarios {
  request = `
    {
      "category": "other",
      "parts": [
        {"name": "Email", "pages": {"paper": 100}},
        {"name": "Texts", "pages": {"paper": 200}},
        {"name": "Chats", "pages": {"paper": 300}},
        {"name": "Permits", "search": {"clerk": "3h"}}
      ],
      "shared_searches": [
        {"name": "Phones", "parts": ["Texts", "Chats"], "search": {"IT": "2h"}},
        {"name": "Servers", "parts": ["Email", "Texts", "Chats"], "search": {"IT": "40h"}},
        {"name": "Basement", "parts": ["Email", "Permits"], "search": {"clerk": "1h"}}
      ]
    }
    `

  expect run_on(plain_schedule, request) == CommandResult {
    stdout: """
      Category: other

      Work     Rate        Price  Estimated  Free  Billed     Amount
      search   IT       $80.00/h        42h     -     42h  $3,360.00
      search   clerk    $20.00/h         4h     -      4h     $80.00
      copying  paper  $0.10/page        600     -     600     $60.00

      Fee: $3,500.00

      Without        Fee   Saves
      Permits  $3,440.00  $60.00
      Chats    $3,470.00  $30.00
      Texts    $3,480.00  $20.00
      Email    $3,490.00  $10.00

      Shared search  Fee without      Saves  Goes only without all of
      Servers             $80.00  $3,420.00  Email; Texts; Chats
      Phones           $3,290.00    $210.00  Texts; Chats
      Basement         $3,410.00     $90.00  Email; Permits

      """,
  }
}
