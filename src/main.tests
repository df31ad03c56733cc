// These tests run the real main on a simulated machine.
import server/scenarios { CommandResult, run_command, write_file }
import ./amounts { Count, Time }
import ./request { Part, SharedSearch }
import ./tests/helpers { example_request, example_request_json, example_schedule_json }

// Runs the command on a new machine that has just these files, each a name and its text.
fn run_with_files(files: [(Str, Str)], arguments: Str) -> CommandResult {
  var result = CommandResult {}
  on_disk = files.map(((name, text)) => (name, text.bytes))
  scenarios.run(main, autostart: false, files: on_disk, () => { result = run_command(arguments) })
  result
}

fn run_on(schedule: Str, request: Str, options: Str = "") -> CommandResult {
  run_with_files([("schedule", schedule), ("request", request)], "schedule request {options}")
}

fn run_example(options: Str = "") -> CommandResult {
  run_on(example_schedule_json, example_request_json, options)
}

// Runs the command on the example's schedule, and a request that's built in code.
fn run_on_request(request: Request, options: Str = "") -> CommandResult {
  run_on(example_schedule_json, json.encode(request), options)
}

const example_report = """
  Category: other

  Work     Rate               Price  Estimated  Free  Billed   Amount
  search   professional    $45.00/h     7h 30m    2h  5h 30m  $247.50
  search   clerical        $20.00/h     3h 10m     -  3h 15m   $65.00
  review   attorney        $80.00/h        13h     -  exempt    $0.00
  copying  color         $0.50/page         40    40       0    $0.00
  copying  paper         $0.10/page      1,350    60   1,290  $129.00

  Fee: $441.50
  Quote: $1,850.00 ($1,408.50 more than the fee)

  Without             Fee   Saves
  Mayor's email   $351.50  $90.00
  Contracts       $357.50  $84.00
  Deputy's email  $411.50  $30.00

  Shared search  Fee without    Saves  Goes only without all of
  Mail archive        $34.00  $407.50  Mayor's email; Deputy's email

  """

test "the example is reported in full" with scenarios {
  expect run_example() == CommandResult { stdout: example_report }
}

test "--without withdraws parts, and with the last of them their shared search" with scenarios {
  result = run_example(`--without "Mayor's email" --without "Deputy's email"`)
  expect result.stdout == """
    Category: other
    Withdrawn: Mayor's email
    Withdrawn: Deputy's email

    Work     Rate           Price  Estimated  Free  Billed  Amount
    search   clerical    $20.00/h     3h 10m    2h  1h 15m  $25.00
    copying  color     $0.50/page         40    40       0   $0.00
    copying  paper     $0.10/page        150    60      90   $9.00

    Fee: $34.00

    Without      Fee   Saves
    Contracts  $0.00  $34.00

    """
}

fn refusal(exit_code: u8, message: Str) -> CommandResult {
  CommandResult { exit_code, stderr: "fee-check: {message}\n" }
}

test "a mistake in the request exits with 1, and says what it is" with scenarios {
  (right, wrong, message) = each(
    (`"category": "other"`, `"category": "student"`, `the schedule has no category "student"`),
    (`"attorney": "9h"`, `"attorney": 9`, `parts[0].review.attorney: must be a string`),
    (`"quote"`, `"quoted"`, `quoted: line 3: quoted isn't allowed here. Did you mean quote?`),
    (
      `"quote": 1850`,
      `"quote": 1,850`,
      `must be JSON, but has a syntax error at line 3, column 14`,
    ),
    (
      `"paper": 900`,
      `"paper": 9223372036854775807`,
      `the request's totals are too large to work out`,
    ),
  )

  request = example_request_json.replace(right, wrong)
  expect run_on(example_schedule_json, request) == refusal(1, "request: {message}")
}

test "a shared search is still charged when one of its parts is withdrawn" with scenarios {
  expect run_example(`--without "Mayor's email"`).stdout.ends_with("""
    Fee: $351.50

    Without             Fee    Saves
    Deputy's email   $34.00  $317.50
    Contracts       $267.50   $84.00

    Shared search  Fee without    Saves  Goes only without all of
    Mail archive        $34.00  $317.50  Deputy's email

    """)
}

test "only the totals of the parts that remain have to fit" with scenarios {
  var request = example_request()
  request.parts[0].pages["paper"] = Int.max_value()
  result = run_on_request(request, `--without "Mayor's email"`)
  expect result.exit_code == 0 and result.stdout.contains("Fee: $351.50\n")
}

test "withdrawing parts doesn't hide a mistake in them" with scenarios {
  without_emails = `--without "Mayor's email" --without "Deputy's email"`

  var repeated_part = example_request()
  repeated_part.parts[2].name = "Mayor's email"

  var unknown_kind = example_request()
  unknown_kind.parts[0].pages = Map.of_pairs([("vellum", 900)])

  var unknown_grade = example_request()
  unknown_grade.shared_searches[0].search = Map.of_pairs([("intern", Time { minutes: 450 })])

  var repeated_search = example_request()
  repeated_search.shared_searches.insert(0, SharedSearch {
    name: "Mail archive",
    parts: ["Contracts"],
    search: Map(),
  })

  (request, message) = each(
    (repeated_part, `two parts are named "Mayor's email"`),
    (
      unknown_kind,
      `the schedule has no page rate "vellum", which "Mayor's email" uses for copying`,
    ),
    (
      unknown_grade,
      `the schedule has no hourly rate "intern", which "Mail archive" uses for search`,
    ),
    (repeated_search, `two shared searches are named "Mail archive"`),
  )

  expect run_on_request(request, without_emails) == refusal(1, "request: {message}")
}

test "other refusals name the file at fault" with scenarios {
  bad = example_schedule_json.replace(`"to": "15m"`, `"to": "0m"`)
  files: [(Str, Str)] = [
    ("schedule", example_schedule_json),
    ("request", example_request_json),
    ("bad", bad),
  ]

  expect run_with_files(files, "bad request")
    == refusal(1, "bad: round_labor: can't round to less than a minute")
  expect run_with_files(files, "schedule request --without Memos")
    == refusal(1, `request: there's no part "Memos" to leave out`)
  expect run_with_files(files, "schedule none") == refusal(2, "none: no such file or folder")
  expect run_with_files(files, "schedule").exit_code == 2
}

// Freeing the technician's time first would come to $40, and so to nothing.
test "free time isn't moved to save more, and a fee at the threshold is owed" with scenarios {
  free_first = each("highest_rate", "lowest_rate")
  schedule = `
    {
      "hourly_rates": {"technician": 40, "clerk": 40},
      "round_labor": {"to": "1h", "direction": "up"},
      "free_first": "ORDER",
      "waive_below": 80,
      "categories": {"other": {"pays_for": ["search"], "free_time": "2h"}}
    }
    `
  request = `
    {
      "category": "other",
      "parts": [{"name": "Logs", "search": {"technician": "10m", "clerk": "2h 30m"}}]
    }
    `

  expect run_on(schedule.replace("ORDER", free_first), request) == CommandResult {
    stdout: """
      Category: other

      Work    Rate           Price  Estimated  Free  Billed  Amount
      search  clerk       $40.00/h     2h 30m    2h      1h  $40.00
      search  technician  $40.00/h        10m     -      1h  $40.00

      Fee: $80.00

      Without    Fee   Saves
      Logs     $0.00  $80.00

      """,
  }
}

// Prices PDF pages and paper pages, when 100 pages are free and paper is 25 cents.
fn run_on_pages(
  free_first: Str,
  pdf_price: Str,
  pdf_pages: Int,
  paper_pages: Int,
) -> CommandResult {
  schedule = `
    {
      "page_rates": {"pdf": PRICE, "paper": 0.25},
      "free_first": "ORDER",
      "categories": {"news media": {"pays_for": ["copying"], "free_pages": 100}}
    }
    `
  request = `
    {
      "category": "news media",
      "parts": [
        {"name": "Emails", "pages": {"pdf": PDF}},
        {"name": "Case files", "pages": {"paper": PAPER}}
      ]
    }
    `

  run_on(
    schedule.replace("ORDER", free_first).replace("PRICE", pdf_price),
    request.replace("PDF", "{pdf_pages}").replace("PAPER", "{paper_pages}"),
  )
}

test "pages at $0 leave the free pages for those that cost money" with scenarios {
  expect run_on_pages("lowest_rate", "0", 100, 100) == CommandResult {
    stdout: """
      Category: news media

      Work     Rate        Price  Estimated  Free  Billed  Amount
      copying  pdf    $0.00/page        100     -     100   $0.00
      copying  paper  $0.25/page        100   100       0   $0.00

      Fee: $0.00

      Without       Fee  Saves
      Emails      $0.00  $0.00
      Case files  $0.00  $0.00

      """,
  }
}

test "pages at $0 don't take the free pages that are left over" with scenarios {
  expect run_on_pages("highest_rate", "0", 500, 30) == CommandResult {
    stdout: """
      Category: news media

      Work     Rate        Price  Estimated  Free  Billed  Amount
      copying  paper  $0.25/page         30    30       0   $0.00
      copying  pdf    $0.00/page        500     -     500   $0.00

      Fee: $0.00

      Without       Fee  Saves
      Emails      $0.00  $0.00
      Case files  $0.00  $0.00

      """,
  }
}

test "the smallest price above $0 uses the free pages" with scenarios {
  expect run_on_pages("lowest_rate", "0.0001", 100, 100) == CommandResult {
    stdout: """
      Category: news media

      Work     Rate          Price  Estimated  Free  Billed  Amount
      copying  pdf    $0.0001/page        100   100       0   $0.00
      copying  paper    $0.25/page        100     -     100  $25.00

      Fee: $25.00

      Without       Fee   Saves
      Emails      $0.00  $25.00
      Case files  $0.00  $25.00

      """,
  }
}

test "labor at $0 takes no free time, and is rounded or exempt like any other" with scenarios {
  schedule = `
    {
      "hourly_rates": {"intern": 0, "clerical": 20},
      "round_labor": {"to": "15m", "direction": "up"},
      "free_first": "lowest_rate",
      "categories": {"other": {"pays_for": ["search", "copying"], "free_time": "2h"}}
    }
    `
  request = `
    {
      "category": "other",
      "quote": 60,
      "parts": [
        {"name": "Logs", "search": {"intern": "2h 10m"}, "review": {"intern": "1h"}},
        {"name": "Contracts", "search": {"clerical": "3h"}}
      ]
    }
    `

  expect run_on(schedule, request) == CommandResult {
    stdout: """
      Category: other

      Work    Rate         Price  Estimated  Free  Billed  Amount
      search  intern     $0.00/h     2h 10m     -  2h 15m   $0.00
      search  clerical  $20.00/h         3h    2h      1h  $20.00
      review  intern     $0.00/h         1h     -  exempt   $0.00

      Fee: $20.00
      Quote: $60.00 ($40.00 more than the fee)

      Without       Fee   Saves
      Contracts   $0.00  $20.00
      Logs       $20.00   $0.00

      """,
  }
}

test "a search that names a part twice is refused, even if that part is withdrawn" with scenarios {
  (mayor, deputy) = ("Mayor's email", "Deputy's email")
  choice: (List<Text>, Str, Str) = each(
    ([mayor, mayor], "", mayor),
    ([mayor, mayor], `--without "Mayor's email"`, mayor),
    ([deputy, mayor, deputy, deputy], `--without "Deputy's email"`, deputy),
  )

  (parts, options, repeated) = choice
  var request = example_request()
  request.shared_searches[0].parts = parts
  expect run_on_request(request, options)
    == refusal(1, "request: the search \"Mail archive\" names \"{repeated}\" twice")
}

test "two searches may name one part, and --without may name it twice" with scenarios {
  var request = example_request()
  request.shared_searches.push(SharedSearch {
    name: "Clerk's files",
    parts: ["Mayor's email", "Contracts"],
    search: Map.of_pairs([("clerical", Time { minutes: 50 })]),
  })

  result = run_on_request(request, `--without "Deputy's email" --without "Deputy's email"`)
  expect result == CommandResult {
    stdout: """
      Category: other
      Withdrawn: Deputy's email

      Work     Rate               Price  Estimated  Free  Billed   Amount
      search   professional    $45.00/h     7h 30m    2h  5h 30m  $247.50
      search   clerical        $20.00/h         4h     -      4h   $80.00
      review   attorney        $80.00/h         9h     -  exempt    $0.00
      copying  color         $0.50/page         40    40       0    $0.00
      copying  paper         $0.10/page      1,050    60     990   $99.00

      Fee: $426.50

      Without            Fee    Saves
      Mayor's email   $49.00  $377.50
      Contracts      $347.50   $79.00

      Shared search  Fee without    Saves  Goes only without all of
      Clerk's files        $0.00  $426.50  Mayor's email; Contracts
      Mail archive        $49.00  $377.50  Mayor's email

      """,
  }
}

const plain_schedule = `
  {
    "hourly_rates": {"clerk": 20, "IT": 80},
    "page_rates": {"paper": 0.1},
    "categories": {"other": {"pays_for": ["search", "copying"]}}
  }
  `

test "a search's saving includes any other search that only its parts need" with scenarios {
  request = `
    {
      "category": "other",
      "parts": [
        {"name": "Email", "pages": {"paper": 100}},
        {"name": "Texts", "pages": {"paper": 200}},
        {"name": "Chats", "pages": {"paper": 300}},
        {"name": "Permits", "search": {"clerk": "3h"}}
      ],
      "shared_searches": [
        {"name": "Phones", "parts": ["Texts", "Chats"], "search": {"IT": "2h"}},
        {"name": "Servers", "parts": ["Email", "Texts", "Chats"], "search": {"IT": "40h"}},
        {"name": "Basement", "parts": ["Email", "Permits"], "search": {"clerk": "1h"}}
      ]
    }
    `

  expect run_on(plain_schedule, request) == CommandResult {
    stdout: """
      Category: other

      Work     Rate        Price  Estimated  Free  Billed     Amount
      search   IT       $80.00/h        42h     -     42h  $3,360.00
      search   clerk    $20.00/h         4h     -      4h     $80.00
      copying  paper  $0.10/page        600     -     600     $60.00

      Fee: $3,500.00

      Without        Fee   Saves
      Permits  $3,440.00  $60.00
      Chats    $3,470.00  $30.00
      Texts    $3,480.00  $20.00
      Email    $3,490.00  $10.00

      Shared search  Fee without      Saves  Goes only without all of
      Servers             $80.00  $3,420.00  Email; Texts; Chats
      Phones           $3,290.00    $210.00  Texts; Chats
      Basement         $3,410.00     $90.00  Email; Permits

      """,
  }
}

test "a worth changes no fee, and a wrong one is refused even if it's withdrawn" with scenarios {
  var request = example_request()
  request.parts[0].worth = 100
  expect run_on_request(request) == CommandResult { stdout: example_report }

  worthless = `
    {
      "category": "other",
      "parts": [
        {"name": "Mayor's email", "pages": {"paper": 900}, "worth": 0},
        {"name": "Contracts", "pages": {"paper": 150}}
      ]
    }
    `

  expect run_on(example_schedule_json, worthless, `--without "Mayor's email"`)
    == refusal(1, "request: parts[0].worth: must be 1 to 100")
}

// The result of a run on the example whose report is followed by this plan.
fn example_with_plan(plan: Str) -> CommandResult {
  CommandResult { stdout: "{example_report}\n{plan}" }
}

test "--budget adds a plan after the report" with scenarios {
  expect run_example("--budget 100") == example_with_plan("""
    Budget: $100.00
    Plan: $34.00 (parts kept: 1 of 3; worth kept: 1 of 3)

    Drop            Worth  Fee if put back
    Mayor's email       1          $411.50
    Deputy's email      1          $351.50

    """)
}

test "a plan keeps the most worth, and may spend the whole budget" with scenarios {
  var request = example_request()
  request.parts[0].worth = 5
  expect run_on_request(request, "--budget 327.50") == example_with_plan("""
    Budget: $327.50
    Plan: $327.50 (parts kept: 1 of 3; worth kept: 5 of 7)

    Drop            Worth  Fee if put back
    Deputy's email      1          $357.50
    Contracts           1          $411.50

    """)
}

test "there's no plan if the parts to keep cost too much" with scenarios {
  expect run_example(`--budget 200 --keep "Deputy's email"`)
    == example_with_plan("Budget: $200.00\nNo plan: the parts to keep cost $267.50\n")
}

test "a plan leaves out what was withdrawn, and breaks ties by fee and then order" with scenarios {
  request = `
    {
      "category": "other",
      "parts": [
        {"name": "A", "pages": {"paper": 400}},
        {"name": "B", "pages": {"paper": 300}},
        {"name": "C", "pages": {"paper": 300}},
        {"name": "D", "pages": {"paper": 300}},
        {"name": "E", "pages": {"paper": 900}, "worth": 9}
      ]
    }
    `

  expect run_on(plain_schedule, request, "--without E --budget 75.50") == CommandResult {
    stdout: """
      Category: other
      Withdrawn: E

      Work     Rate        Price  Estimated  Free  Billed   Amount
      copying  paper  $0.10/page      1,300     -   1,300  $130.00

      Fee: $130.00

      Without      Fee   Saves
      A         $90.00  $40.00
      B        $100.00  $30.00
      C        $100.00  $30.00
      D        $100.00  $30.00

      Budget: $75.50
      Plan: $60.00 (parts kept: 2 of 4; worth kept: 2 of 4)

      Drop  Worth  Fee if put back
      A         1          $100.00
      D         1           $90.00

      """,
  }
}

test "a waived fee fits a budget of 0" with scenarios {
  request = `
    {
      "category": "news media",
      "parts": [
        {"name": "Memos", "pages": {"paper": 200}},
        {"name": "Letters", "pages": {"paper": 149}},
        {"name": "Minutes", "pages": {"paper": 150}, "worth": 2},
        {"name": "Logs", "search": {"professional": "30h"}}
      ]
    }
    `

  expect run_on(example_schedule_json, request, "--budget 0") == CommandResult {
    stdout: """
      Category: news media

      Work     Rate               Price  Estimated  Free  Billed  Amount
      search   professional    $45.00/h        30h     -  exempt   $0.00
      copying  paper         $0.10/page        499   100     399  $39.90

      Fee: $39.90

      Without     Fee   Saves
      Memos     $0.00  $39.90
      Minutes   $0.00  $39.90
      Letters  $25.00  $14.90
      Logs     $39.90   $0.00

      Budget: $0.00
      Plan: $0.00 (parts kept: 3 of 4; worth kept: 4 of 5)

      Drop   Worth  Fee if put back
      Memos      1           $39.90

      """,
  }
}

test "a part that's withdrawn or unknown can't be kept" with scenarios {
  expect run_example("--without Contracts --budget 100 --keep Contracts")
    == refusal(1, `request: there's no part "Contracts" to keep`)
  expect run_example("--budget 100 --keep Memos")
    == refusal(1, `request: there's no part "Memos" to keep`)
}

test "a plan for 21 parts is refused until one is kept or withdrawn" with scenarios {
  parts = List.filled_by(21, n => Part { name: "p{n + 1}", pages: Map.of_pairs([("paper", 10)]) })
  request = json.encode(Request { category: "other", parts })
  expect run_on(plain_schedule, request, "--budget 5")
    == refusal(1, "request: more than 20 parts could be dropped, so keep or withdraw some")
  expect run_on(plain_schedule, request, "--budget 20 --keep p21 --keep p21").stdout
    .contains("Plan: $20.00 (parts kept: 20 of 21; worth kept: 20 of 21)\n")
  expect run_on(plain_schedule, request, "--budget 20 --without p21").stdout
    .ends_with("Plan: $20.00 (parts kept: 20 of 20; worth kept: 20 of 20)\n")
}

test "a budget is digits, with up to two decimal places" {
  (text, cents) = each(
    ("0", 0),
    ("250", 25_000),
    ("99.5", 9950),
    ("99.05", 9905),
    ("0000000000000000000000007", 700),
    ("92233720368547758.07", Int.max_value()),
  )

  expect Budget.read(text)?.dollars.units == cents
}

test "any other budget is a wrong option" with scenarios {
  text = each(
    "",
    ".5",
    "5.",
    "1.500",
    "1.2.3",
    "-0",
    "-5",
    "+5",
    "1e3",
    "1.e1",
    "$5",
    "1,000",
    "1_000",
    " 5",
    "٥",
    "92233720368547758.08",
    "99999999999999999999",
  )

  result = run_example("'--budget={text}'")
  expect result.exit_code == 2 and result.stdout.is_empty()
  expect result.stderr.contains("must be dollars with up to two decimal places")
}

test "--keep without --budget is a wrong option" with scenarios {
  result = run_example("--keep Contracts")
  expect result.exit_code == 2 and result.stdout.is_empty()
  expect result.stderr.contains("--keep needs --budget")
}

fn bulk_schedule(bulk_pages: Str, waive_below: Int = 0) -> Text {
  schedule = `
    {
      "hourly_rates": {"clerical": 20},
      "page_rates": {"paper": 0.1, "color": 0.5},
      "bulk_pages": BULK,
      "waive_below": THRESHOLD,
      "categories": {
        "commercial": {"pays_for": ["search", "review", "copying"]},
        "news media": {"pays_for": ["copying"], "free_pages": 100},
        "no copies": {"pays_for": ["search"]}
      }
    }
    `

  schedule.replace("BULK", bulk_pages).replace("THRESHOLD", "{waive_below}")
}

const bulk_paper = `{"paper": {"from": 1000, "price": 0.08}}`

test "a kind is counted over the whole request, and again without each part" with scenarios {
  schedule = bulk_schedule(bulk_paper)
  request = `
    {
      "category": "commercial",
      "parts": [
        {"name": "Emails", "pages": {"paper": 700}},
        {"name": "Contracts", "pages": {"paper": 600, "color": 20}}
      ],
      "quote": 140
    }
    `

  expect run_on(schedule, request) == CommandResult {
    stdout: """
      Category: commercial

      Work     Rate               Price  Estimated  Free  Billed   Amount
      copying  color         $0.50/page         20     -      20   $10.00
      copying  paper (bulk)  $0.08/page      1,300     -   1,300  $104.00

      Fee: $114.00
      Quote: $140.00 ($26.00 more than the fee)

      Without       Fee   Saves
      Emails     $70.00  $44.00
      Contracts  $70.00  $44.00

      """,
  }
}

test "pages are counted toward a bulk price after the free ones" with scenarios {
  schedule = bulk_schedule(`{"color": {"from": 10, "price": 0.46}}`)
  request = `
    {
      "category": "news media",
      "parts": [
        {"name": "Maps", "pages": {"color": 109}},
        {"name": "Photo", "pages": {"color": 1, "paper": 30}}
      ]
    }
    `

  expect run_on(schedule, request) == CommandResult {
    stdout: """
      Category: news media

      Work     Rate               Price  Estimated  Free  Billed  Amount
      copying  color (bulk)  $0.46/page        110   100      10   $4.60
      copying  paper         $0.10/page         30     -      30   $3.00

      Fee: $7.60

      Without    Fee  Saves
      Maps     $0.00  $7.60
      Photo    $4.50  $3.10

      """,
  }
}

test "free pages and a line's place go by the ordinary prices" with scenarios {
  schedule = bulk_schedule(
    `{"color": {"from": 200, "price": 0.0525}, "paper": {"from": 1000, "price": 0.08}}`,
    waive_below: 60,
  )
  request = `
    {
      "category": "news media",
      "parts": [
        {"name": "Photos", "pages": {"color": 2102}},
        {"name": "Memos", "pages": {"paper": 500}}
      ]
    }
    `

  expect run_on(schedule, request) == CommandResult {
    stdout: """
      Category: news media

      Work     Rate                 Price  Estimated  Free  Billed   Amount
      copying  color (bulk)  $0.0525/page      2,102   100   2,002  $105.11
      copying  paper           $0.10/page        500     -     500   $50.00

      Fee: $155.11

      Without      Fee    Saves
      Photos     $0.00  $155.11
      Memos    $105.11   $50.00

      """,
  }
}

test "the threshold is tested on the sum at bulk prices" with scenarios {
  schedule = bulk_schedule(bulk_paper, waive_below: 125)
  request = `
    {
      "category": "commercial",
      "parts": [
        {"name": "Emails", "pages": {"paper": 1500}}
      ]
    }
    `

  expect run_on(schedule, request) == CommandResult {
    stdout: """
      Category: commercial

      Work     Rate               Price  Estimated  Free  Billed   Amount
      copying  paper (bulk)  $0.08/page      1,500     -   1,500  $120.00

      Fee: $0.00 ($120.00 is below the threshold, and is waived)

      Without    Fee  Saves
      Emails   $0.00  $0.00

      """,
  }
}

test "exempt copying isn't shown at a bulk price" with scenarios {
  schedule = bulk_schedule(bulk_paper)
  request = `
    {
      "category": "no copies",
      "parts": [
        {"name": "Emails", "pages": {"paper": 5000}, "search": {"clerical": "1h"}}
      ]
    }
    `

  expect run_on(schedule, request) == CommandResult {
    stdout: """
      Category: no copies

      Work     Rate           Price  Estimated  Free  Billed  Amount
      search   clerical    $20.00/h         1h     -      1h  $20.00
      copying  paper     $0.10/page      5,000     -  exempt   $0.00

      Fee: $20.00

      Without    Fee   Saves
      Emails   $0.00  $20.00

      """,
  }
}

test "a shared search and a plan are priced by the pages that are left" with scenarios {
  schedule = bulk_schedule(bulk_paper)
  request = `
    {
      "category": "commercial",
      "parts": [
        {"name": "Mayor", "pages": {"paper": 1300}, "worth": 3},
        {"name": "Deputy", "pages": {"paper": 400}},
        {"name": "Contracts", "pages": {"paper": 300}, "worth": 2},
        {"name": "Logs", "pages": {"paper": 2000}}
      ],
      "shared_searches": [
        {"name": "Mail archive", "parts": ["Mayor", "Deputy"], "search": {"clerical": "1h"}}
      ]
    }
    `

  expect run_on(schedule, request, "--without Logs --budget 150") == CommandResult {
    stdout: """
      Category: commercial
      Withdrawn: Logs

      Work     Rate               Price  Estimated  Free  Billed   Amount
      search   clerical        $20.00/h         1h     -      1h   $20.00
      copying  paper (bulk)  $0.08/page      2,000     -   2,000  $160.00

      Fee: $180.00

      Without        Fee   Saves
      Mayor       $90.00  $90.00
      Deputy     $148.00  $32.00
      Contracts  $156.00  $24.00

      Shared search  Fee without    Saves  Goes only without all of
      Mail archive        $30.00  $150.00  Mayor; Deputy

      Budget: $150.00
      Plan: $148.00 (parts kept: 2 of 3; worth kept: 5 of 6)

      Drop    Worth  Fee if put back
      Deputy      1          $180.00

      """,
  }
}

// At the ordinary price, the 900 pages would cost $10 more than all 1,000.
test "dropping a part doesn't raise the fee by losing a bulk price" with scenarios {
  request = `
    {
      "category": "commercial",
      "parts": [
        {"name": "Emails", "pages": {"paper": 900}},
        {"name": "Memos", "pages": {"paper": 100}}
      ]
    }
    `

  expect run_on(bulk_schedule(bulk_paper), request).stdout.ends_with("""
    Fee: $80.00

    Without               Fee   Saves
    Emails             $10.00  $70.00
    Memos    $80.00 or $90.00   $0.00

    Two fees: the lower bills a short order of copies as a bulk order, and the higher doesn't.

    """)

  expect run_on(bulk_schedule(bulk_paper), request, "--without Memos").stdout.contains("""
    Work     Rate               Price  Estimated  Free  Billed  Amount
    copying  paper (bulk)  $0.08/page        900     -   1,000  $80.00

    Fee: $80.00 or $90.00

    """)
}

test "a wrong bulk price exits with 1, even if the request has no such pages" with scenarios {
  (bulk, message) = each(
    (`{"vellum": {"from": 100, "price": 0.05}}`, "vellum: isn't in page_rates"),
    (
      `{"color": {"from": 100, "price": 0.5}}`,
      "color: must have a price below the one in page_rates",
    ),
    (`{"color": {"from": 0, "price": 0.4}}`, "color.from: must be at least 1"),
    (`{"color": {"from": 100, "price": 0}}`, "color.price: must be more than 0"),
    (`{"color": {"from": 100}}`, "color.price: is needed"),
  )

  request = `{"category": "commercial", "parts": [{"name": "Emails", "pages": {"paper": 50}}]}`
  expect run_on(bulk_schedule(bulk), request) == refusal(1, "schedule: bulk_pages.{message}")
}

test "a part that's entered again with a stray space is refused" with scenarios {
  options = each("", "--without Contracts", `--without "Contracts "`, "--budget 100")
  var request = example_request()
  request.parts.push(Part { ..request.parts[2], name: "Contracts " })
  expect run_on_request(request, options) == refusal(1, `request: two parts are named "Contracts "`)
}

test "a shared search that's entered again with a stray space is refused" with scenarios {
  name = each("Mail archive ", "Mail \u{a0}archive")
  var request = example_request()
  request.shared_searches.push(SharedSearch { ..request.shared_searches[0], name })
  expect run_on_request(request) == refusal(1, "request: two shared searches are named \"{name}\"")
}

test "case tells names apart, and what refers to a part has to match its spacing" with scenarios {
  var request = example_request()
  request.parts.push(Part { name: "contracts ", pages: Map.of_pairs([("paper", 10)]) })
  expect run_on_request(request).stdout.contains("Fee: $442.50\n")
  expect run_on_request(request, `--without "contracts "`).stdout.contains("Fee: $441.50\n")
  expect run_on_request(request, "--without contracts")
    == refusal(1, `request: there's no part "contracts" to leave out`)
  expect run_on_request(request, "--budget 100 --keep contracts")
    == refusal(1, `request: there's no part "contracts" to keep`)
}

test "a short order shows both fees, and the quote is compared with each" with scenarios {
  schedule = bulk_schedule(bulk_paper)
  request = `
    {
      "category": "news media",
      "quote": 90,
      "parts": [{"name": "Email", "pages": {"paper": 1000}}]
    }
    `

  expect run_on(schedule, request) == CommandResult {
    stdout: """
      Category: news media

      Work     Rate               Price  Estimated  Free  Billed  Amount
      copying  paper (bulk)  $0.08/page      1,000   100   1,000  $80.00

      Fee: $80.00 or $90.00
      Quote: $90.00 ($10.00 more than the lower fee; the same as the higher)

      Without    Fee   Saves
      Email    $0.00  $80.00

      Two fees: the lower bills a short order of copies as a bulk order, and the higher doesn't.

      """,
  }
}

test "a fee that's only waived in bulk shows what could be owed" with scenarios {
  schedule = bulk_schedule(bulk_paper, waive_below: 85)
  request = `
    {"category": "commercial", "parts": [{"name": "Email", "pages": {"paper": 900}}]}
    `

  expect run_on(schedule, request, "--budget 0") == CommandResult {
    stdout: """
      Category: commercial

      Work     Rate               Price  Estimated  Free  Billed  Amount
      copying  paper (bulk)  $0.08/page        900     -   1,000  $80.00

      Fee: $0.00 or $90.00 ($80.00 is below the threshold, and is waived)

      Without    Fee  Saves
      Email    $0.00  $0.00

      Two fees: the lower bills a short order of copies as a bulk order, and the higher doesn't.

      Budget: $0.00
      Plan: $0.00 or $90.00 (parts kept: 1 of 1; worth kept: 1 of 1)

      Two fees: the lower bills a short order of copies as a bulk order, and the higher doesn't.

      """,
  }
}

test "each fee for a short order has its higher fee, though the whole has none" with scenarios {
  schedule = bulk_schedule(bulk_paper)
  request = `
    {
      "category": "commercial",
      "quote": 150,
      "parts": [
        {"name": "Email", "pages": {"paper": 850}, "worth": 5},
        {"name": "Memos", "pages": {"paper": 100}},
        {"name": "Contracts", "pages": {"paper": 600}}
      ],
      "shared_searches": [
        {"name": "File room", "parts": ["Memos", "Contracts"], "search": {"clerical": "1h"}}
      ]
    }
    `

  expect run_on(schedule, request, "--budget 80") == CommandResult {
    stdout: """
      Category: commercial

      Work     Rate               Price  Estimated  Free  Billed   Amount
      search   clerical        $20.00/h         1h     -      1h   $20.00
      copying  paper (bulk)  $0.08/page      1,550     -   1,550  $124.00

      Fee: $144.00
      Quote: $150.00 ($6.00 more than the fee)

      Without                   Fee   Saves
      Email                  $90.00  $54.00
      Contracts  $100.00 or $115.00  $44.00
      Memos                 $136.00   $8.00

      Shared search       Fee without   Saves  Goes only without all of
      File room      $80.00 or $85.00  $64.00  Memos; Contracts

      Two fees: the lower bills a short order of copies as a bulk order, and the higher doesn't.

      Budget: $80.00
      Plan: $80.00 or $85.00 (parts kept: 1 of 3; worth kept: 5 of 7)

      Drop       Worth     Fee if put back
      Memos          1  $100.00 or $115.00
      Contracts      1             $136.00

      Two fees: the lower bills a short order of copies as a bulk order, and the higher doesn't.

      """,
  }
}

test "the higher fee keeps the bulk price of a kind that has reached it" with scenarios {
  schedule =
    bulk_schedule(`{"paper": {"from": 1000, "price": 0.08}, "color": {"from": 100, "price": 0.3}}`)
  request = `
    {
      "category": "commercial",
      "parts": [
        {"name": "Email", "pages": {"paper": 999, "color": 100}},
        {"name": "Memos", "pages": {"paper": 1}}
      ]
    }
    `

  expect run_on(schedule, request, "--budget 100 --keep Email") == CommandResult {
    stdout: """
      Category: commercial

      Work     Rate               Price  Estimated  Free  Billed  Amount
      copying  color (bulk)  $0.30/page        100     -     100  $30.00
      copying  paper (bulk)  $0.08/page      1,000     -   1,000  $80.00

      Fee: $110.00

      Without                 Fee    Saves
      Email                 $0.10  $109.90
      Memos    $110.00 or $129.90    $0.00

      Two fees: the lower bills a short order of copies as a bulk order, and the higher doesn't.

      Budget: $100.00
      No plan: the parts to keep cost $110.00 or $129.90

      Two fees: the lower bills a short order of copies as a bulk order, and the higher doesn't.

      """,
  }
}

// The example, with the mail archive's 7.5h of search under the mayor's email as well, and this
// many minutes under the deputy's.
fn example_with_own_searches(deputy_minutes: Count) -> Request {
  var request = example_request()
  request.parts[0].search["professional"] = Time { minutes: 450 }
  request.parts[1].search["professional"] = Time { minutes: deputy_minutes }
  request
}

test "a search that's also under each of its parts is charged, and warned of" with scenarios {
  expect run_on_request(example_with_own_searches(deputy_minutes: 450)) == CommandResult {
    stdout: """
      Category: other

      Work     Rate               Price  Estimated  Free   Billed   Amount
      search   professional    $45.00/h    22h 30m    2h  20h 30m  $922.50
      search   clerical        $20.00/h     3h 10m     -   3h 15m   $65.00
      review   attorney        $80.00/h        13h     -   exempt    $0.00
      copying  color         $0.50/page         40    40        0    $0.00
      copying  paper         $0.10/page      1,350    60    1,290  $129.00

      Fee: $1,116.50
      Quote: $1,850.00 ($733.50 more than the fee)
      Check: Mail archive may also be entered under each of its parts

      Without               Fee    Saves
      Mayor's email     $689.00  $427.50
      Deputy's email    $749.00  $367.50
      Contracts       $1,032.50   $84.00

      Shared search  Fee without      Saves  Goes only without all of
      Mail archive        $34.00  $1,082.50  Mayor's email; Deputy's email

      """,
  }
}

test "there's no warning while a part with another time remains" with scenarios {
  var request = example_with_own_searches(deputy_minutes: 480)
  request.parts.push(Part { name: "contracts", pages: Map.of_pairs([("paper", 10)]) })
  expect run_on_request(request) == CommandResult {
    stdout: """
      Category: other

      Work     Rate               Price  Estimated  Free  Billed   Amount
      search   professional    $45.00/h        23h    2h     21h  $945.00
      search   clerical        $20.00/h     3h 10m     -  3h 15m   $65.00
      review   attorney        $80.00/h        13h     -  exempt    $0.00
      copying  color         $0.50/page         40    40       0    $0.00
      copying  paper         $0.10/page      1,360    60   1,300  $130.00

      Fee: $1,140.00
      Quote: $1,850.00 ($710.00 more than the fee)

      Without               Fee    Saves
      Mayor's email     $712.50  $427.50
      Deputy's email    $750.00  $390.00
      Contracts       $1,056.00   $84.00
      contracts       $1,139.00    $1.00

      Shared search  Fee without      Saves  Goes only without all of
      Mail archive        $35.00  $1,105.00  Mayor's email; Deputy's email

      """,
  }

  expect run_on_request(request, `--without "Deputy's email"`).stdout
    .contains("Fee: $750.00\nCheck: Mail archive may also be entered under each of its parts\n\n")
}
