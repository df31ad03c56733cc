import ./tests/helpers { failure_of }

const sample = `
  {
    "category": "media",
    "parts": [
      {"name": "Emails", "review": {"clerk": "1.5h"}, "pages": {"paper": 40}},
      {"name": "Texts", "search": {"clerk": "20m"}}
    ],
    "shared_searches": [
      {"name": "Server", "parts": ["Texts", "Emails"], "search": {"clerk": "3h"}},
      {"name": "Phone", "parts": ["Texts"], "search": {}}
    ]
  }
  `

fn tasks_of(source: Str) -> List<Task> {
  charges = [(Work.copying, "paper"), (Work.search, "clerk"), (Work.review, "clerk")].map(
    ((work, rate)) => Charge { work, rate, price: 1, liability: :in_full }
  )
  Request.from_json(source).tasks(charges)
}

test "each piece of work is listed once, with the parts that need it" {
  expect tasks_of(sample) == [
    Task { charge: 2, units: 90, parts: [0] },
    Task { charge: 0, units: 40, parts: [0] },
    Task { charge: 1, units: 20, parts: [1] },
    Task { charge: 1, units: 180, parts: [1, 0] },
  ]
}

fn mistake_after(right: Str, wrong: Str) -> Text {
  mistake = failure_of(() => tasks_of(sample.replace(right, wrong)))
  "{mistake}"
}

test "a request that contradicts itself or the schedule is refused" {
  expect mistake_after(`"paper"`, `"clerk"`)
    == `the schedule has no page rate "clerk", which "Emails" uses for copying`
  expect mistake_after(`"clerk": "3h"`, `"paper": "3h"`)
    == `the schedule has no hourly rate "paper", which "Server" uses for search`
  expect mistake_after(`"clerk": "1.5h"`, `"judge": "1.5h"`)
    == `the schedule has no hourly rate "judge", which "Emails" uses for review`
  expect mistake_after(`["Texts"]`, `["Calls"]`)
    == `the search "Phone" names "Calls", which isn't a part`
  expect mistake_after(`["Texts"]`, `[]`) == `the search "Phone" names no parts`
  expect mistake_after(`"name": "Texts"`, `"name": "Emails"`) == `two parts are named "Emails"`
  expect mistake_after(`"Phone"`, `"Server"`) == `two shared searches are named "Server"`
}

test "a misspelled field or a negative count is refused" {
  expect tasks_of(sample.replace("review", "reveiw")) fails json.Error { .. }
  expect tasks_of(sample.replace("40", "-40")) fails json.Error { path: "parts[0].pages.paper", .. }
}

test "an entry that would lose or distort work is refused, with where it is" {
  (right, wrong, path) = each(
    (`"paper": 40`, `"paper": 40, "paper": 2`, "parts[0].pages.paper"),
    (`40`, `40.5`, "parts[0].pages.paper"),
    (`"1.5h"`, `"1.33h"`, "parts[0].review.clerk"),
    (`"20m"`, `"-20m"`, "parts[1].search.clerk"),
    (`"media",`, `"media", "quote": -1,`, "quote"),
    (`"media",`, `"media", "quote": 1.005,`, "quote"),
    (`"search": {}`, `"search": {}, "review": {}`, "shared_searches[1].review"),
    (`, "search": {}`, "", "shared_searches[1].search"),
  )

  expect failure_of(() => Request.from_json(sample.replace(right, wrong))).path == path
}

fn with_worth(worth: Str) -> Text {
  sample.replace(`"name": "Texts"`, `"name": "Texts", "worth": ` + worth)
}

test "a part's worth is 1 unless it's given" {
  worth = each(1, 37, 100)
  expect Request.from_json(with_worth("{worth}")).parts.map(part => part.worth) == [1, worth]
}

test "a worth has to be a whole number from 1 to 100" {
  worth = each("0", "101", "-1", "1.5", `"5"`, "null", "true", "9223372036854775808")
  expect Request.from_json(with_worth(worth)) fails json.Error { path: "parts[1].worth", .. }
}

test "a name has to match in case and spacing" {
  expect mistake_after(`"paper"`, `"Paper"`)
    == `the schedule has no page rate "Paper", which "Emails" uses for copying`
  expect mistake_after(`["Texts"]`, `["Texts "]`)
    == `the search "Phone" names "Texts ", which isn't a part`
}

test "a shared search stays until the last of its parts is withdrawn" {
  request = Request.from_json(sample)
  narrowed = request.without(["Texts"])
  expect narrowed.parts == [request.parts[0]]
  expect narrowed.shared_searches
    == [SharedSearch { ..request.shared_searches[0], parts: ["Emails"] }]
  expect request.without(["Texts", "Emails"]) == Request { category: "media", parts: [] }
}

test "the quote only stays if nothing is withdrawn" {
  request = Request { ..Request.from_json(sample), quote: 99 }
  expect request.without([]) == request
  expect request.without(["Emails"]).quote is none
}

test "withdrawing hides neither a wrong name nor a search without parts" {
  expect Request.from_json(sample).without(["Calls"]) fails NoSuchPart { name: "Calls" }
  orphaned = Request.from_json(sample.replace(`["Texts"]`, `[]`))
  expect orphaned.without(["Texts"]).shared_searches.has(orphaned.shared_searches[1])
}
