// What the command refuses: mistakes in the files, then wrong names of parts, then wrong options.
import json
import server/scenarios { CommandResult }
import /src/amounts { Time }
import /src/main { run_with_files }
import /src/request { Part, Request, SharedSearch }
import ../helpers { example_request, example_request_json, example_schedule_json }
import ./setup { bulk_schedule, plain_schedule, run_example, run_on, run_on_request }

fn refusal(exit_code: u8, message: Str) -> CommandResult {
  CommandResult { exit_code, stderr: "fee-check: {message}\n" }
}

test "a mistake in the request exits with 1, and says what it is" with scenarios {
  (right, wrong, message) = each(
    (`"category": "other"`, `"category": "student"`, `the schedule has no category "student"`),
    (`"attorney": "9h"`, `"attorney": 9`, `parts[0].review.attorney: must be a string`),
    (`"quote"`, `"quoted"`, `quoted: line 3: quoted isn't allowed here. Did you mean quote?`),
    (
      `"quote": 1850`,
      `"quote": 1,850`,
      `must be JSON, but has a syntax error at line 3, column 14`,
    ),
    (
      `"paper": 900`,
      `"paper": 9223372036854775807`,
      `the request's totals are too large to work out`,
    ),
  )

  request = example_request_json.replace(right, wrong)
  expect run_on(example_schedule_json, request) == refusal(1, "request: {message}")
}

test "other refusals name the file at fault" with scenarios {
  bad = example_schedule_json.replace(`"to": "15m"`, `"to": "0m"`)
  files: [(Str, Str)] = [
    ("schedule", example_schedule_json),
    ("request", example_request_json),
    ("bad", bad),
  ]

  expect run_with_files(files, "bad request")
    == refusal(1, "bad: round_labor: can't round to less than a minute")
  expect run_with_files(files, "schedule request --without Memos")
    == refusal(1, `request: there's no part "Memos" to leave out`)
  expect run_with_files(files, "schedule none") == refusal(2, "none: no such file or folder")
  expect run_with_files(files, "schedule").exit_code == 2
}

test "a wrong bulk price exits with 1, even if the request has no such pages" with scenarios {
  (bulk, message) = each(
    (`{"vellum": {"from": 100, "price": 0.05}}`, "vellum: isn't in page_rates"),
    (
      `{"color": {"from": 100, "price": 0.5}}`,
      "color: must have a price below the one in page_rates",
    ),
    (`{"color": {"from": 0, "price": 0.4}}`, "color.from: must be at least 1"),
    (`{"color": {"from": 100, "price": 0}}`, "color.price: must be more than 0"),
    (`{"color": {"from": 100}}`, "color.price: is needed"),
  )

  request = `{"category": "commercial", "parts": [{"name": "Emails", "pages": {"paper": 50}}]}`
  expect run_on(bulk_schedule(bulk), request) == refusal(1, "schedule: bulk_pages.{message}")
}

test "withdrawing parts doesn't hide a mistake in them" with scenarios {
  without_emails = `--without "Mayor's email" --without "Deputy's email"`

  var repeated_part = example_request()
  repeated_part.parts[2].name = "Mayor's email"

  var unknown_kind = example_request()
  unknown_kind.parts[0].pages = Map.of_pairs([("vellum", 900)])

  var unknown_grade = example_request()
  unknown_grade.shared_searches[0].search = Map.of_pairs([("intern", Time { minutes: 450 })])

  var repeated_search = example_request()
  repeated_search.shared_searches.insert(0, SharedSearch {
    name: "Mail archive",
    parts: ["Contracts"],
    search: Map(),
  })

  (request, message) = each(
    (repeated_part, `two parts are named "Mayor's email"`),
    (
      unknown_kind,
      `the schedule has no page rate "vellum", which "Mayor's email" uses for copying`,
    ),
    (
      unknown_grade,
      `the schedule has no hourly rate "intern", which "Mail archive" uses for search`,
    ),
    (repeated_search, `two shared searches are named "Mail archive"`),
  )

  expect run_on_request(request, without_emails) == refusal(1, "request: {message}")
}

test "a wrong worth is refused, even if its part is withdrawn" with scenarios {
  request = `
    {
      "category": "other",
      "parts": [
        {"name": "Mayor's email", "pages": {"paper": 900}, "worth": 0},
        {"name": "Contracts", "pages": {"paper": 150}}
      ]
    }
    `

  expect run_on(example_schedule_json, request, `--without "Mayor's email"`)
    == refusal(1, "request: parts[0].worth: must be 1 to 100")
}

test "a search that names a part twice is refused, even if that part is withdrawn" with scenarios {
  (mayor, deputy) = ("Mayor's email", "Deputy's email")
  choice: (List<Text>, Str, Str) = each(
    ([mayor, mayor], "", mayor),
    ([mayor, mayor], `--without "Mayor's email"`, mayor),
    ([deputy, mayor, deputy, deputy], `--without "Deputy's email"`, deputy),
  )

  (parts, options, repeated) = choice
  var request = example_request()
  request.shared_searches[0].parts = parts
  expect run_on_request(request, options)
    == refusal(1, "request: the search \"Mail archive\" names \"{repeated}\" twice")
}

test "a part that's entered again with a stray space is refused" with scenarios {
  options = each("", "--without Contracts", `--without "Contracts "`, "--budget 100")
  var request = example_request()
  request.parts.push(Part { ..request.parts[2], name: "Contracts " })
  expect run_on_request(request, options) == refusal(1, `request: two parts are named "Contracts "`)
}

test "a shared search that's entered again with a stray space is refused" with scenarios {
  name = each("Mail archive ", "Mail \u{a0}archive")
  var request = example_request()
  request.shared_searches.push(SharedSearch { ..request.shared_searches[0], name })
  expect run_on_request(request) == refusal(1, "request: two shared searches are named \"{name}\"")
}

test "case tells names apart, and what refers to a part has to match its spacing" with scenarios {
  var request = example_request()
  request.parts.push(Part { name: "contracts ", pages: Map.of_pairs([("paper", 10)]) })
  expect run_on_request(request).stdout.contains("Fee: $442.50\n")
  expect run_on_request(request, `--without "contracts "`).stdout.contains("Fee: $441.50\n")
  expect run_on_request(request, "--without contracts")
    == refusal(1, `request: there's no part "contracts" to leave out`)
  expect run_on_request(request, "--budget 100 --keep contracts")
    == refusal(1, `request: there's no part "contracts" to keep`)
}

test "a part that's withdrawn or unknown can't be kept" with scenarios {
  expect run_example("--without Contracts --budget 100 --keep Contracts")
    == refusal(1, `request: there's no part "Contracts" to keep`)
  expect run_example("--budget 100 --keep Memos")
    == refusal(1, `request: there's no part "Memos" to keep`)
}

test "a plan for 21 parts is refused until one is kept or withdrawn" with scenarios {
  parts = List.filled_by(21, n => Part { name: "p{n + 1}", pages: Map.of_pairs([("paper", 10)]) })
  request = json.encode(Request { category: "other", parts })
  expect run_on(plain_schedule, request, "--budget 5")
    == refusal(1, "request: more than 20 parts could be dropped, so keep or withdraw some")
  expect run_on(plain_schedule, request, "--budget 20 --keep p21 --keep p21").stdout
    .contains("Plan: $20.00 (parts kept: 20 of 21; worth kept: 20 of 21)\n")
  expect run_on(plain_schedule, request, "--budget 20 --without p21").stdout
    .ends_with("Plan: $20.00 (parts kept: 20 of 20; worth kept: 20 of 20)\n")
}

test "a budget that isn't plain dollars and cents is a wrong option" with scenarios {
  text = each(
    "",
    ".5",
    "5.",
    "1.500",
    "1.2.3",
    "-0",
    "-5",
    "+5",
    "1e3",
    "1.e1",
    "$5",
    "1,000",
    "1_000",
    " 5",
    "٥",
    "92233720368547758.08",
    "99999999999999999999",
  )

  result = run_example("'--budget={text}'")
  expect result.exit_code == 2 and result.stdout.is_empty()
  expect result.stderr.contains("must be dollars with up to two decimal places")
}

test "--keep without --budget is a wrong option" with scenarios {
  result = run_example("--keep Contracts")
  expect result.exit_code == 2 and result.stdout.is_empty()
  expect result.stderr.contains("--keep needs --budget")
}
