// The plan that `--budget` adds.
import server/scenarios { CommandResult }
import ../helpers { example_request, example_schedule_json }
import ./setup { example_report, plain_schedule, run_example, run_on, run_on_request }

// The result of a run on the example whose report is followed by this plan.
fn example_with_plan(plan: Str) -> CommandResult {
  CommandResult { stdout: "{example_report}\n{plan}" }
}

test "--budget adds a plan after the report" with scenarios {
  expect run_example("--budget 100") == example_with_plan("""
    Budget: $100.00
    Plan: $34.00 (parts kept: 1 of 3; worth kept: 1 of 3)

    Drop            Worth  Fee if put back
    Mayor's email       1          $411.50
    Deputy's email      1          $351.50

    """)
}

test "a plan keeps the most worth, and may spend the whole budget" with scenarios {
  var request = example_request()
  request.parts[0].worth = 5
  expect run_on_request(request, "--budget 327.50") == example_with_plan("""
    Budget: $327.50
    Plan: $327.50 (parts kept: 1 of 3; worth kept: 5 of 7)

    Drop            Worth  Fee if put back
    Deputy's email      1          $357.50
    Contracts           1          $411.50

    """)
}

test "a worth changes no fee" with scenarios {
  var request = example_request()
  request.parts[0].worth = 100
  expect run_on_request(request) == CommandResult { stdout: example_report }
}

test "there's no plan if the parts to keep cost too much" with scenarios {
  expect run_example(`--budget 200 --keep "Deputy's email"`)
    == example_with_plan("Budget: $200.00\nNo plan: the parts to keep cost $267.50\n")
}

test "a plan leaves out what was withdrawn, and breaks ties by fee and then order" with scenarios {
  request = `
    {
      "category": "other",
      "parts": [
        {"name": "A", "pages": {"paper": 400}},
        {"name": "B", "pages": {"paper": 300}},
        {"name": "C", "pages": {"paper": 300}},
        {"name": "D", "pages": {"paper": 300}},
        {"name": "E", "pages": {"paper": 900}, "worth": 9}
      ]
    }
    `

  expect run_on(plain_schedule, request, "--without E --budget 75.50") == CommandResult {
    stdout: """
      Category: other
      Withdrawn: E

      Work     Rate        Price  Estimated  Free  Billed   Amount
      copying  paper  $0.10/page      1,300     -   1,300  $130.00

      Fee: $130.00

      Without      Fee   Saves
      A         $90.00  $40.00
      B        $100.00  $30.00
      C        $100.00  $30.00
      D        $100.00  $30.00

      Budget: $75.50
      Plan: $60.00 (parts kept: 2 of 4; worth kept: 2 of 4)

      Drop  Worth  Fee if put back
      A         1          $100.00
      D         1           $90.00

      """,
  }
}

test "a waived fee fits a budget of 0" with scenarios {
  request = `
    {
      "category": "news media",
      "parts": [
        {"name": "Memos", "pages": {"paper": 200}},
        {"name": "Letters", "pages": {"paper": 149}},
        {"name": "Minutes", "pages": {"paper": 150}, "worth": 2},
        {"name": "Logs", "search": {"professional": "30h"}}
      ]
    }
    `

  expect run_on(example_schedule_json, request, "--budget 0") == CommandResult {
    stdout: """
      Category: news media

      Work     Rate               Price  Estimated  Free  Billed  Amount
      search   professional    $45.00/h        30h     -  exempt   $0.00
      copying  paper         $0.10/page        499   100     399  $39.90

      Fee: $39.90

      Without     Fee   Saves
      Memos     $0.00  $39.90
      Minutes   $0.00  $39.90
      Letters  $25.00  $14.90
      Logs     $39.90   $0.00

      Budget: $0.00
      Plan: $0.00 (parts kept: 3 of 4; worth kept: 4 of 5)

      Drop   Worth  Fee if put back
      Memos      1           $39.90

      """,
  }
}
