import ./fee_check
import ./planner { Plan }
import ./request { Part, SharedSearch }
import ./schedule { Category, Schedule }
import ./tariff { BulkPrice }
import ./tests/helpers { example_schedule }

fn report_on(request: Request) -> Text {
  text(request, fee_check.check(example_schedule(), request))
}

fn copies(name: Str, pages: Count, quote: Amount? = none) -> Request {
  part = Part { name, pages: Map.of_pairs([("paper", pages)]) }
  Request { category: "news media", quote, parts: [part] }
}

test "a waived fee shows what it would have been" {
  expect report_on(copies("Memos", 349, 24.90)) == """
    Category: news media

    Work     Rate        Price  Estimated  Free  Billed  Amount
    copying  paper  $0.10/page        349   100     249  $24.90

    Fee: $0.00 ($24.90 is below the threshold, and is waived)
    Quote: $24.90 ($24.90 more than the fee)

    Without    Fee  Saves
    Memos    $0.00  $0.00

    """
}

test "a quote that is right or too low is called so" {
  expect report_on(copies("Memos", 350, 25)).contains("Quote: $25.00 (the same as the fee)\n")
  expect report_on(copies("Memos", 350, 20)).contains("Quote: $20.00 ($5.00 less than the fee)\n")
}

test "an empty request has only a fee" {
  expect report_on(Request { category: "other", parts: [] }) == "Category: other\n\nFee: $0.00\n"
}

test "a name can't forge a line of the report" {
  expect not report_on(copies("Memos\nFee: $9", 1)).contains("\nFee: $9")
}

test "nor can any other name" {
  forged = "x\nFee: $9"
  schedule = Schedule {
    hourly_rates: Map.of_pairs([(Text(forged), 60)]),
    categories: Map.of_pairs([(Text(forged), Category { pays_for: [:search] })]),
  }

  search = Map.of_pairs([(Text(forged), Time { minutes: 5 })])
  request = Request {
    category: forged,
    parts: [Part { name: forged }],
    shared_searches: [SharedSearch { name: forged, parts: [forged], search }],
  }

  lines = text(request, fee_check.check(schedule, request), [forged]).lines()
  expect lines.filter(line => line.starts_with("Fee:")) == ["Fee: $5.00"]
}

test "a price shows a fraction of a cent only if it has one" {
  (price, shown) = each((750, "$0.075/page"), (1, "$0.0001/page"), (10_000_000, "$1,000.00/page"))
  charge = Charge { work: :copying, rate: "", price: Price.units(price), liability: :in_full }
  expect unit_price(charge, charge.price) == shown
}

// The report's list for a search that serves these parts.
fn list_for_search(names: List<Text>) -> Text {
  request = Request {
    category: "other",
    parts: names.map(name => Part { name }),
    shared_searches: [SharedSearch { name: "Shared server", parts: names, search: Map() }],
  }

  row = report_on(request).lines().last() else panic("a report has lines")
  row.trim_prefix("Shared server        $0.00  $0.00  ")
}

test "a name with a semicolon can't pass for two of a search's parts" {
  expect list_for_search(["Memos", "Logs"]) == "Memos; Logs"
  expect list_for_search(["Memos; Logs"]) == `"Memos; Logs"`
}

test "a part that is withdrawn twice is listed once" {
  expect heading("other", ["Memos", "Memos"]) == "Category: other\nWithdrawn: Memos\n"
}

// Reads a list as a person would. A name that opens with a quote runs to the quote that closes it,
// and two quotes inside it stand for one.
fn names_in(list: Str) -> List<Text> {
  var names = List<Text>(), name = ""
  for piece in list.split_text("; ") {
    name.add(piece)
    is_quoted = name.starts_with(`"`)
    if is_quoted and name.count(`"`) % 2 == 1 {
      name.add("; ")
      continue
    }

    names.push(if is_quoted { name[1..name.size - 1].replace(`""`, `"`) } else { name })
    name = ""
  }

  names
}

// Names are made of the characters that a list gives a meaning to.
table Piece | spelling: Str {
  word      | "Memos"
  separator | "; "
  semicolon | ";"
  quote     | `"`
}

type Name = List<Piece> where 1 <= it.size <= 4

test "a search's list reads back as its parts" (first: Name, others: List<Name>) {
  names = ([first] + others).map(name => name.map(piece => piece.spelling).join(""))
  var distinct = List<Text>()
  for name in names {
    if distinct.all(other => other.trim() != name.trim()) { distinct.push(name) }
  }

  expect names_in(list_for_search(distinct)) == distinct
}

test "a plan that drops nothing has no table, and its counts have commas" {
  plan = Plan {
    fee: 1234.50,
    higher_fee: :exactly(1234.50),
    parts: Share { kept: 1000, total: 1000 },
    worth: Share { kept: 25_000, total: 25_000 },
    dropped: [],
  }

  expect plan_text(2000, :plan(plan)) == """
    Budget: $2,000.00
    Plan: $1,234.50 (parts kept: 1,000 of 1,000; worth kept: 25,000 of 25,000)

    """
}

test "a dropped part's name can't forge a line of the plan" {
  row = DroppedPart {
    part: "x\nPlan: $9",
    worth: 1,
    fee_if_put_back: 1,
    higher_fee_if_put_back: :exactly(1),
  }

  expect not drop_table([row]).contains("\nPlan:")
}

fn bulk_report_on(request: Request, bulk: BulkPrice) -> Text {
  var schedule = example_schedule()
  schedule.bulk_pages["paper"] = bulk
  text(request, fee_check.check(schedule, request))
}

test "a quote is compared with both fees, wherever it falls" {
  (quote, comparison) = each(
    (70, "$10.00 less than the lower fee; $20.00 less than the higher"),
    (80, "the same as the lower fee; $10.00 less than the higher"),
    (84, "$4.00 more than the lower fee; $6.00 less than the higher"),
    (95, "$15.00 more than the lower fee; $5.00 more than the higher"),
  )

  request = copies("Memos", 1000, Amount.units(quote * 100))
  expect bulk_report_on(request, BulkPrice { from: 1000, price: 0.08 })
    .contains("Fee: $80.00 or $90.00\nQuote: ${quote}.00 ({comparison})\n")
}

test "a higher fee that's too large reads \"or more\", and isn't compared with the quote" {
  pages = 1_000_000_000_000_000_000
  report = bulk_report_on(copies("Memos", pages, 0), BulkPrice { from: pages, price: 0.0001 })
  fee = "$100,000,000,000,000.00"
  expect report.contains("Fee: {fee} or more\nQuote: $0.00 ({fee} less than the fee)\n")
  expect report.ends_with("\n\n{two_fees_note}")
}

// News media pay for no search, and the second saves more for anyone who does.
test "double entries are warned of in the request's order, and can't forge a line" {
  (category, fee) = each(("news media", "$0.00"), ("commercial", "$80.00"))
  search = Map.of_pairs([(Text("clerical"), Time { minutes: 60 })])
  request = Request {
    category,
    parts: [Part { name: "Memos", search }, Part { name: "Logs", search }],
    shared_searches: [
      SharedSearch { name: "x\nFee: $9", parts: ["Memos"], search },
      SharedSearch { name: "Basement", parts: ["Memos", "Logs"], search },
    ],
  }

  expect report_on(request).contains("""
    Fee: {fee}
    Check: x\u{fffd}Fee: $9 may also be entered under each of its parts
    Check: Basement may also be entered under each of its parts

    Without
    """)
}
