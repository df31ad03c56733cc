import ./amounts { Time }
import ./tests/helpers { example_request, example_schedule }

fn check_example(category: Str, quote: Amount? = none) -> Findings {
  request = Request { ..example_request(), category, quote }
  check(example_schedule(), request)
}

// These figures were worked out by hand.
test "the example's fee in each category" {
  // 5.5h at $45, 3.25h at $20, and 1,290 pages at 10 cents.
  expect check_example("other").bill.fee == 441.50
  expect check_example("news media").bill.fee == 129

  // 7.5h at $45, 3.25h at $20, 13h at $80, 1,350 pages at 10 cents and 40 at 50.
  expect check_example("commercial").bill.fee == 1597.50
  expect check_example("student") fails Mistake.unknown_category("student")
}

test "the parts are ranked by what omitting them saves" {
  expect check_example("other").omissions == [
    Omission { part: "Mayor's email", fee: 351.50, higher_fee: :exactly(351.50), saving: 90 },
    Omission { part: "Contracts", fee: 357.50, higher_fee: :exactly(357.50), saving: 84 },
    Omission { part: "Deputy's email", fee: 411.50, higher_fee: :exactly(411.50), saving: 30 },
  ]
}

test "the quote is compared to the cent" {
  expect check_example("other").verdict is none
  expect check_example("other", 441.50).verdict == :matches
  expect check_example("other", 441.51).verdict == :too_high(0.01)
  expect check_example("other", 0).verdict == :too_low(441.50)
}

test "no amount of work at $0 changes the fee, until it's too large to round" {
  var schedule = Schedule { ..example_schedule(), free_first: :lowest_rate }
  schedule.hourly_rates["intern"] = 0
  schedule.page_rates["pdf"] = 0
  var request = example_request()
  fee = check(schedule, request).bill.fee

  most = Int.max_value()
  request.parts[0].pages["pdf"] = most
  request.parts[0].search["intern"] = Time { minutes: most - most % 15 }
  expect check(schedule, request).bill.fee == fee

  request.parts[0].search["intern"] = Time { minutes: most }
  expect check(schedule, request) fails TooLarge {}
}
