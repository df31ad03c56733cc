import ./tests/helpers { failure_of }

pub const sample = `
  {
    "category": "media",
    "parts": [
      {"name": "Emails", "review": {"clerk": "1.5h"}, "pages": {"paper": 40}},
      {"name": "Texts", "search": {"clerk": "20m"}}
    ],
    "shared_searches": [
      {"name": "Server", "parts": ["Texts", "Emails"], "search": {"clerk": "3h"}},
      {"name": "Phone", "parts": ["Texts"], "search": {}}
    ]
  }
  `

test "a misspelled field or a negative count is refused" {
  expect Request.from_json(sample.replace("review", "reveiw")) fails json.Error { .. }
  expect Request.from_json(sample.replace("40", "-40")) fails json.Error {
    path: "parts[0].pages.paper",
    ..,
  }
}

test "an entry that would lose or distort work is refused, with where it is" {
  (right, wrong, path) = each(
    (`"paper": 40`, `"paper": 40, "paper": 2`, "parts[0].pages.paper"),
    (`40`, `40.5`, "parts[0].pages.paper"),
    (`"1.5h"`, `"1.33h"`, "parts[0].review.clerk"),
    (`"20m"`, `"-20m"`, "parts[1].search.clerk"),
    (`"media",`, `"media", "quote": -1,`, "quote"),
    (`"media",`, `"media", "quote": 1.005,`, "quote"),
    (`"search": {}`, `"search": {}, "review": {}`, "shared_searches[1].review"),
    (`, "search": {}`, "", "shared_searches[1].search"),
  )

  expect failure_of(() => Request.from_json(sample.replace(right, wrong))).path == path
}

fn with_worth(worth: Str) -> Text {
  sample.replace(`"name": "Texts"`, `"name": "Texts", "worth": ` + worth)
}

test "a part's worth is 1 unless it's given" {
  worth = each(1, 37, 100)
  expect Request.from_json(with_worth("{worth}")).parts.map(part => part.worth) == [1, worth]
}

test "a worth has to be a whole number from 1 to 100" {
  worth = each("0", "101", "-1", "1.5", `"5"`, "null", "true", "9223372036854775808")
  expect Request.from_json(with_worth(worth)) fails json.Error { path: "parts[1].worth", .. }
}

test "a shared search stays until the last of its parts is withdrawn" {
  request = Request.from_json(sample)
  narrowed = request.without(["Texts"])
  expect narrowed.parts == [request.parts[0]]
  expect narrowed.shared_searches
    == [SharedSearch { ..request.shared_searches[0], parts: ["Emails"] }]
  expect request.without(["Texts", "Emails"]) == Request { category: "media", parts: [] }
}

test "the quote only stays if nothing is withdrawn" {
  request = Request { ..Request.from_json(sample), quote: 99 }
  expect request.without([]) == request
  expect request.without(["Emails"]).quote is none
}

test "withdrawing doesn't hide a search without parts" {
  orphaned = Request.from_json(sample.replace(`["Texts"]`, `[]`))
  expect orphaned.without(["Texts"]).shared_searches.has(orphaned.shared_searches[1])
}
