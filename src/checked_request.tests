import ./request { sample }
import ./tests/helpers { failure_of }

// Its charges go by price, so they're for copying, search and review, in that order.
fn sample_schedule() -> Schedule {
  Schedule.from_json(`
    {
      "hourly_rates": {"clerk": 1},
      "page_rates": {"paper": 2},
      "categories": {"media": {"pays_for": ["search", "review", "copying"]}}
    }
    `)
}

test "each piece of work is listed once, with the parts that need it" {
  request = Request.from_json(sample)
  expect CheckedRequest.of(sample_schedule(), request).tasks() == [
    Task { charge: 2, units: 90, parts: [0] },
    Task { charge: 0, units: 40, parts: [0] },
    Task { charge: 1, units: 20, parts: [1] },
    Task { charge: 1, units: 180, parts: [1, 0] },
  ]
}

fn mistake_after(right: Str, wrong: Str) -> Text {
  request = Request.from_json(sample.replace(right, wrong))
  mistake = failure_of(() => CheckedRequest.of(sample_schedule(), request))
  "{mistake}"
}

test "a request that contradicts itself or the schedule is refused" {
  expect mistake_after(`"paper"`, `"clerk"`)
    == `the schedule has no page rate "clerk", which "Emails" uses for copying`
  expect mistake_after(`"clerk": "3h"`, `"paper": "3h"`)
    == `the schedule has no hourly rate "paper", which "Server" uses for search`
  expect mistake_after(`"clerk": "1.5h"`, `"judge": "1.5h"`)
    == `the schedule has no hourly rate "judge", which "Emails" uses for review`
  expect mistake_after(`["Texts"]`, `["Calls"]`)
    == `the search "Phone" names "Calls", which isn't a part`
  expect mistake_after(`["Texts"]`, `[]`) == `the search "Phone" names no parts`
  expect mistake_after(`"name": "Texts"`, `"name": "Emails"`) == `two parts are named "Emails"`
  expect mistake_after(`"Phone"`, `"Server"`) == `two shared searches are named "Server"`
}

test "a name has to match in case and spacing" {
  expect mistake_after(`"paper"`, `"Paper"`)
    == `the schedule has no page rate "Paper", which "Emails" uses for copying`
  expect mistake_after(`["Texts"]`, `["Texts "]`)
    == `the search "Phone" names "Texts ", which isn't a part`
}

test "only a part of the request can be withdrawn" {
  request = Request.from_json(sample)
  checked = CheckedRequest.of(sample_schedule(), request)
  expect checked.without(["Calls"]) fails NoSuchPart { name: "Calls" }
}
