// Uses the library as another program would, so it can see only what records_fee.stet exports.
import json
import records_fee {
  BulkPrice, CantPlan, Category, DroppedPart, Mistake, NoSuchPart, Omission, Part, Price, Request,
  RoundLabor, Schedule, SearchOmission, Share, SharedSearch, Time, TooLarge,
}

fn schedule() -> Schedule {
  category = Category { pays_for: [:search, :copying], free_time: Time { minutes: 60 } }
  Schedule {
    hourly_rates: Map.of_pairs([("clerk", 20)]),
    page_rates: Map.of_pairs([("paper", 0.10)]),
    round_labor: RoundLabor { to: Time { minutes: 15 }, direction: :up },
    free_first: :lowest_rate,
    categories: Map.of_pairs([("public", category)]),
  }
}

fn request(pages: records_fee.Count = 50) -> Request {
  search = Map.of_pairs([(Text("clerk"), Time { minutes: 110 })])
  Request {
    category: "public",
    quote: 100,
    parts: [Part { name: "Memos", pages: Map.of_pairs([("paper", pages)]) }, Part { name: "Logs" }],
    shared_searches: [SharedSearch { name: "Archive", parts: ["Logs"], search }],
  }
}

// The search's 50 minutes that aren't free round up to an hour at $20, and 50 pages are $5.
test "a caller can build a request in code, and read its findings" {
  findings = records_fee.check(schedule(), request())
  expect findings.bill.fee == 25 and not findings.bill.is_waived()
  expect findings.bill.lines.any(line => line.charge.work is :search and line.free == 60)
  expect findings.verdict == :too_high(75)
  expect findings.omissions == [
    Omission { part: "Logs", fee: 5, higher_fee: :exactly(5), saving: 20 },
    Omission { part: "Memos", fee: 20, higher_fee: :exactly(20), saving: 5 },
  ]

  expect findings.search_omissions == [
    SearchOmission {
      search: "Archive",
      parts: ["Logs"],
      fee: 5,
      higher_fee: :exactly(5),
      saving: 20,
    },
  ]
}

test "a caller can narrow a request, and print its report" {
  narrowed = records_fee.narrow(schedule(), request(), ["Logs"])
  text = records_fee.report_text(narrowed, records_fee.check(schedule(), narrowed), ["Logs"])
  expect text.contains("Withdrawn: Logs\n") and text.contains("Fee: $5.00\n")
}

test "a caller can plan for a budget" {
  :plan(plan) = records_fee.plan(schedule(), request(), 20, ["Logs"]) else panic("the logs fit")
  expect plan.fee == 20 and plan.worth == Share { kept: 1, total: 2 }
  expect plan.dropped == [
    DroppedPart {
      part: "Memos",
      worth: 1,
      fee_if_put_back: 25,
      higher_fee_if_put_back: :exactly(25),
    },
  ]

  advice = records_fee.plan(schedule(), request(), 19, ["Logs"])
  expect advice == :no_plan(20, :exactly(20))
  expect records_fee.plan_text(19, advice)
    == "Budget: $19.00\nNo plan: the parts to keep cost $20.00\n"
}

test "a caller can tell each refusal from the others" {
  stranger = Request { ..request(), category: "student" }
  expect records_fee.check(schedule(), stranger) fails Mistake.unknown_category("student")
  expect records_fee.narrow(schedule(), stranger, ["Logs"]) fails Mistake.unknown_category(
    "student"
  )

  var slip = request()
  slip.shared_searches[0].parts.push("Logs")
  expect records_fee.check(schedule(), slip) fails Mistake.part_named_twice("Archive", "Logs")
  expect records_fee.narrow(schedule(), request(), ["Calls"]) fails NoSuchPart { name: "Calls" }
  expect records_fee.check(schedule(), request(Int.max_value())) fails TooLarge {}
  expect records_fee.plan(schedule(), request(), 0, ["Calls"]) fails CantPlan.no_part_to_keep(
    "Calls"
  )
  expect Request.from_json("[]") fails json.Error { .. }
}

fn with_bulk(kind: Str, price: Price) -> Schedule {
  var terms = schedule()
  terms.bulk_pages[kind] = BulkPrice { from: 100, price }
  terms
}

test "a caller can tell which price a line was charged at" {
  (pages, price, is_bulk) = each((50, Price(0.10), false), (100, Price(0.08), true))
  lines = records_fee.check(with_bulk("paper", 0.08), request(pages)).bill.lines
  line = lines.first_where(line => line.charge.work is :copying) else panic("paper has a line")
  expect line.price == price and line.is_bulk() == is_bulk and line.charge.price == 0.10
}

test "a wrong bulk price is refused in a schedule that's built in code" {
  kind = each("paper", "vellum")
  terms = with_bulk(kind, 0.10)
  expect records_fee.check(terms, request(0)) fails Mistake.wrong_bulk_price(kind)
  expect records_fee.narrow(terms, request(), ["Memos"]) fails Mistake.wrong_bulk_price(kind)
  expect records_fee.plan(terms, request(), 100) fails Mistake.wrong_bulk_price(kind)
}

// The 90 pages are $8 as a bulk order, and $9 otherwise. The logs' search is $20.
test "a caller can get each higher fee" {
  (terms, asked) = (with_bulk("paper", 0.08), request(90))
  findings = records_fee.check(terms, asked)
  expect findings.bill.fee == 28 and findings.bill.higher_fee == records_fee.HigherFee.exactly(29)
  expect findings.verdict == :too_high(72) and findings.higher_verdict == :too_high(71)
  expect findings.omissions.map(row => row.higher_fee) == [:exactly(9), :exactly(20)]
  expect findings.search_omissions[0].higher_fee == :exactly(9)

  :plan(plan) = records_fee.plan(terms, asked, 8) else panic("the memos fit")
  expect plan.fee == 8 and plan.higher_fee == :exactly(9)
  expect plan.dropped[0].higher_fee_if_put_back == :exactly(29)
  expect records_fee.plan(terms, asked, 7, ["Memos"]) == :no_plan(8, :exactly(9))
}

test "a caller can get the searches that may be entered twice" {
  var asked = request()
  expect records_fee.check(schedule(), asked).possible_double_entries.is_empty()

  asked.parts[1].search = asked.shared_searches[0].search
  expect records_fee.check(schedule(), asked).possible_double_entries == ["Archive"]
}
