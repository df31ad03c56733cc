// Compares the whole library with a slow model, which lists every minute and page one by one, and
// strikes out the free ones. The model calls none of the library's code.
import ./amounts { Count, Price, Time, Usd }
import ./fee_check
import ./planner { Advice, DroppedPart, Plan, Share }
import ./report
import ./request { Mistake, Part, Request, SharedSearch }
import ./schedule { Category, FreeFirst, RoundLabor, Schedule }
import ./tariff { BulkPrice, Direction, HigherFee, Work }

// There are few names, so that work often overlaps.
type Grade = a | b | c
type Topic = emails | texts | memos | logs | maps
type Units = Int where 0 <= it <= 60

// Two grades often have the same price, and some prices come to fractions of a cent.
table Level | price: Price {
  unpaid    | 0
  slight    | 0.125
  low       | 7
  high      | 45.55
}

const max_from = 90

// A bulk price, as a share of the ordinary one. A kind of copy that costs nothing can't have one.
data Offer { from: Int where 1 <= it <= max_from, percent: Int where 1 <= it <= 99 }

data Terms {
  hourly: [Level; 3],
  per_page: [Level; 3],
  offers: [Offer?; 3],
  step: Int where 1 <= it <= 30,
  direction: Direction,
  free_first: FreeFirst,
  threshold_cents: Int where 0 <= it <= 3000,
  pays_for: [Bool; 3],
  free_time_covers: [Bool; 2],
  free_minutes: Units,
  free_pages: Units,
}

type Job = own(Topic, Work, Grade, Units) | common(Topic, List<Topic>, Grade, Units)

// One minute or one page.
data Unit { work: Work, grade: Grade }

fn Terms.price(self, unit: Unit) -> Int {
  levels = if unit.work is :copying { @per_page } else { @hourly }
  levels[Int(unit.grade)].price.units
}

fn Terms.bulk(self, grade: Grade) -> BulkPrice? {
  offer = try @offers[Int(grade)]
  ordinary = @price(Unit { work: :copying, grade })
  if ordinary == 0 { return none }
  BulkPrice { from: offer.from, price: Price.units(ordinary * offer.percent / 100) }
}

fn units_to_do(jobs: [Job], remaining: [Topic]) -> List<Unit> {
  var units = List<Unit>()
  for job in jobs {
    match job {
      :own(topic, work, grade, count) => if remaining.has(topic) {
        units.grow_by(count, Unit { work, grade })
      }
      :common(first, others, grade, count) => {
        if remaining.any(topic => topic == first or others.has(topic)) {
          units.grow_by(count, Unit { work: :search, grade })
        }
      }
    }
  }

  units
}

fn strike_out(edit units: List<Unit>, terms: Terms, allowance: Int, covered: [Work]) {
  sign = if terms.free_first is :highest_rate { -1 } else { 1 }
  units.sort_by(unit => (sign * terms.price(unit), Int(unit.work), Int(unit.grade)))
  for _ in 0..allowance {
    next = units.find_where(unit => covered.has(unit.work) and terms.price(unit) > 0)
    if next is some(at) { _ = units.remove(at) }
  }
}

fn model_rounding(terms: Terms, minutes: Int) -> Int {
  var below = minutes, above = minutes
  while below % terms.step != 0 { below -= 1 }
  while above % terms.step != 0 { above += 1 }
  match terms.direction {
    :up => above
    :down => below
    :nearest => if minutes - below < above - minutes { below } else { above }
  }
}

fn model_order_cents(terms: Terms, grade: Grade, pages: Int) -> Int {
  price = if terms.bulk(grade) is some(bulk) and pages >= bulk.from {
    bulk.price.units
  } else {
    terms.price(Unit { work: :copying, grade })
  }

  (pages * price + 50) / 100
}

// Dropping a part never raises a fee, so pages cost no more than any larger order of them would.
fn model_copying_cents(terms: Terms, grade: Grade, pages: Int) -> Int {
  var least = model_order_cents(terms, grade, pages)
  for more in pages..=max_from { least = min(least, model_order_cents(terms, grade, more)) }
  least
}

fn chosen(flags: [Bool]) -> List<Work> { Work.all.filter(work => flags.get(Int(work)) == true) }

// The higher fee has every kind of copy that's short of `from` at its ordinary price.
fn model_fee(terms: Terms, jobs: [Job], remaining: [Topic], is_higher: Bool = false) -> Usd {
  var units = units_to_do(jobs, remaining).filter(unit => terms.pays_for[Int(unit.work)])
  strike_out(edit units, terms, terms.free_minutes, chosen(terms.free_time_covers))
  strike_out(edit units, terms, terms.free_pages, [:copying])

  var cents = 0
  for work in Work.all {
    for grade in Grade.all {
      count = units.count(unit => unit == Unit { work, grade })
      cents += if work is :copying and is_higher {
        model_order_cents(terms, grade, count)
      } else if work is :copying {
        model_copying_cents(terms, grade, count)
      } else {
        (model_rounding(terms, count) * terms.price(Unit { work, grade }) + 3000) / 6000
      }
    }
  }

  Usd.units(if cents < terms.threshold_cents { 0 } else { cents })
}

fn model_higher_fee(terms: Terms, jobs: [Job], remaining: [Topic]) -> HigherFee {
  :exactly(model_fee(terms, jobs, remaining, is_higher: true))
}

// The rates are entered against the order of their names, which mustn't matter.
fn rates_of(levels: [Level]) -> Map<Text, Price> {
  Map.of(Grade.all.reversed(), grade => (Text(grade.name), levels[Int(grade)].price))
}

fn schedule_of(terms: Terms) -> Schedule {
  category = Category {
    pays_for: chosen(terms.pays_for),
    free_time: Time { minutes: terms.free_minutes },
    free_time_covers: chosen(terms.free_time_covers),
    free_pages: terms.free_pages,
  }

  Schedule {
    hourly_rates: rates_of(terms.hourly),
    page_rates: rates_of(terms.per_page),
    bulk_pages: Map.of_pairs(
      Grade.all.filter_map(grade => terms.bulk(grade).map(bulk => (Text(grade.name), bulk)))
    ),
    round_labor: RoundLabor { to: Time { minutes: terms.step }, direction: terms.direction },
    free_first: terms.free_first,
    waive_below: Usd.units(terms.threshold_cents),
    categories: Map.of_pairs([("ours", category), ("theirs", Category { pays_for: [] })]),
  }
}

fn request_of(jobs: [Job]) -> Request {
  var request = Request { category: "ours", parts: Topic.all.map(t => Part { name: t.name }) }
  for at, job in jobs {
    match job {
      :own(topic, work, grade, count) => {
        edit part = request.parts[Int(topic)]
        match work {
          :search => part.search.get_or_insert(grade.name, Time { minutes: 0 }).minutes += count
          :review => part.review.get_or_insert(grade.name, Time { minutes: 0 }).minutes += count
          :copying => part.pages.get_or_insert(grade.name, 0) += count
        }
      }
      :common(first, others, grade, count) => request.shared_searches.push(SharedSearch {
        name: "search {at}",
        parts: Set.of([first] + others).map(topic => Text(topic.name)),
        search: Map.of_pairs([(Text(grade.name), Time { minutes: count })]),
      })
    }
  }

  request
}

test "the fee and each omission match the model" (terms: Terms, jobs: List<Job>) {
  findings = fee_check.check(schedule_of(terms), request_of(jobs))
  expect findings.bill.fee == model_fee(terms, jobs, Topic.all)

  expected = Topic.all.map(omitted => {
    rest = Topic.all.filter(topic => topic != omitted)
    (fee, higher_fee) = (model_fee(terms, jobs, rest), model_higher_fee(terms, jobs, rest))
    fee_check.Omission { part: omitted.name, fee, higher_fee, saving: findings.bill.fee - fee }
  })

  expect findings.omissions == expected.sorted_by(omission => -omission.saving.units)
}

test "each shared search's fee matches the model" (terms: Terms, jobs: List<Job>) {
  request = request_of(jobs)
  whole = model_fee(terms, jobs, Topic.all)
  expected = request.shared_searches.map(shared => {
    rest = Topic.all.filter(topic => not shared.parts.has(topic.name))
    (fee, higher_fee) = (model_fee(terms, jobs, rest), model_higher_fee(terms, jobs, rest))
    fee_check.SearchOmission {
      search: shared.name,
      parts: shared.parts,
      fee,
      higher_fee,
      saving: whole - fee,
    }
  })

  expect fee_check.check(schedule_of(terms), request).search_omissions
    == expected.sorted_by(omission => -omission.saving.units)
}

test "a narrowed request matches the model" (terms: Terms, jobs: List<Job>, gone: List<Topic>) {
  narrowed =
    fee_check.narrow(schedule_of(terms), request_of(jobs), gone.map(topic => Text(topic.name)))
  expect fee_check.check(schedule_of(terms), narrowed).bill.fee
    == model_fee(terms, jobs, Topic.all.filter(topic => not gone.has(topic)))
}

// Generated jobs are mostly labor, and seldom come near a bulk order. These are all copies.
test "copies at bulk prices match the model" (
  terms: Terms,
  offers: [Offer; 3],
  copies: List<(Topic, Grade, Units)>,
) {
  ordinary = Terms { ..terms, offers: [none; 3], pays_for: [true; 3] }
  in_bulk = Terms { ..ordinary, offers: [offers[0], offers[1], offers[2]] }
  jobs = copies.map(((topic, grade, count)) => Job.own(topic, :copying, grade, count))
  findings = fee_check.check(schedule_of(in_bulk), request_of(jobs))
  expect findings.bill.fee == model_fee(in_bulk, jobs, Topic.all)
  expect findings.bill.fee <= fee_check.check(schedule_of(ordinary), request_of(jobs)).bill.fee
  for omission in findings.omissions {
    rest = Topic.all.filter(topic => topic.name != omission.part)
    expect omission.fee == model_fee(in_bulk, jobs, rest) <= findings.bill.fee
  }
}

test "a search is refused just when it names a part twice" (
  terms: Terms,
  first: Topic,
  others: List<Topic>,
  gone: List<Topic>,
) {
  names = ([first] + others).map(topic => Text(topic.name))
  var request = request_of([:common(first, [], :a, 1)])
  request.shared_searches.push(SharedSearch { name: "ours", parts: names, search: Map() })
  repeated = names.filter(name => names.count(other => other == name) > 1)

  schedule = schedule_of(terms)
  withdrawn = gone.map(topic => Text(topic.name))
  is_narrowed = each(false, true)
  _ = fee_check.check(
    schedule,
    if is_narrowed { fee_check.narrow(schedule, request, withdrawn) } else { request },
  ) catch e {
    expect repeated.any(name => "{e}" == "the search \"ours\" names \"{name}\" twice")
    return
  }

  expect repeated.is_empty()
}

// Names are short and mostly white space, so that they often differ in nothing else.
table Glyph      | spelling: Str | is_space: Bool {
  small          | "a"           | false
  capital        | "A"           | false
  space          | " "           | true
  tab            | "\t"          | true
  line_break     | "\n"          | true
  no_break_space | "\u{a0}"      | true
  narrow_space   | "\u{202f}"    | true
}

type Name = List<Glyph> where it.size <= 5

// The name with no white space at its ends, and one space for each run of it inside.
fn model_tidied(name: Name) -> Text {
  var tidied = "", is_after_space = false
  for glyph in name {
    if not glyph.is_space {
      if is_after_space and not tidied.is_empty() { tidied.add(" ") }
      tidied.add(glyph.spelling)
    }

    is_after_space = glyph.is_space
  }

  tidied
}

test "two parts or searches are refused just when their names differ at most in spacing" (
  terms: Terms,
  names: [Name; 3],
) {
  spelled = names.map(name => name.map(glyph => glyph.spelling).join(""))
  tidied = names.map(name => model_tidied(name))
  var repeated = List<Text>()
  for at, name in tidied {
    if tidied.count(other => other == name) > 1 { repeated.push(spelled[at]) }
  }

  // A search may have the name of a part.
  are_parts = each(true, false)
  var request = Request { category: "ours", parts: spelled.map(name => Part { name }) }
  if not are_parts {
    request.parts.truncate(1)
    request.shared_searches =
      spelled.map(name => SharedSearch { name, parts: [spelled[0]], search: Map() })
  }

  _ = fee_check.check(schedule_of(terms), request) catch Mistake(mistake) {
    expect repeated.any(
      name => mistake == if are_parts { :repeated_part(name) } else { :repeated_search(name) }
    )
    return
  }

  expect repeated.is_empty()
}

fn dollars_in(word: Str) -> Usd {
  Usd.read(word.trim_prefix("$").replace(",", "")) else panic("the report has dollars there")
}

test "the printed report has all the work, and the model's figures" (
  terms: Terms,
  jobs: List<Job>,
) {
  request = request_of(jobs)
  text = report.text(request, fee_check.check(schedule_of(terms), request))
  rows = text.lines().filter(line => not line.is_empty()).map(line => line.words().list())
  fee = model_fee(terms, jobs, Topic.all)

  var billed = Set<Unit>(), subtotal: Usd = 0, fees = List<Usd>(), omitted = Set<Topic>()
  for row in rows {
    if row[0] == "Fee:" { fees.push(dollars_in(row[1])) }
    if Work.from_name(row[0]) is some(work) and Grade.from_name(row[1]) is some(grade) {
      billed.add(Unit { work, grade })
      subtotal += dollars_in(row[row.size - 1])
    }

    if Topic.from_name(row[0]) is some(part) {
      omitted.add(part)
      rest = Topic.all.filter(topic => topic != part)
      expect row[1..row.size - 1].join(" ") == model_fees_text(terms, jobs, rest)
      expect dollars_in(row[row.size - 1]) == fee - model_fee(terms, jobs, rest)
    }
  }

  expect billed == Set.of(units_to_do(jobs, Topic.all))
  expect subtotal == model_fee(Terms { ..terms, threshold_cents: 0 }, jobs, Topic.all)
  expect fees == [fee] and omitted == Set.of(Topic.all)
}

// Every set of topics. Of any two, the one that has the first topic on which they differ is first.
fn all_selections() -> List<List<Topic>> {
  var selections: List<List<Topic>> = [[]]
  for topic in Topic.all.reversed() {
    selections = selections.map(rest => [topic] + rest) + selections
  }

  selections
}

// Worths are few, so that plans often tie.
type Wish = Int where 1 <= it <= 3

fn model_advice(terms: Terms, jobs: [Job], wishes: [Wish], budget: Usd, keep: [Topic]) -> Advice {
  allowed = all_selections()
    .filter(kept => keep.all(topic => kept.has(topic)) and model_fee(terms, jobs, kept) <= budget)

  ranked = allowed.sorted_by(
    kept => (-kept.sum(topic => wishes[Int(topic)]), model_fee(terms, jobs, kept))
  )

  kept = ranked.first()
    else return :no_plan(model_fee(terms, jobs, keep), model_higher_fee(terms, jobs, keep))

  :plan(Plan {
    fee: model_fee(terms, jobs, kept),
    higher_fee: model_higher_fee(terms, jobs, kept),
    parts: Share { kept: kept.size, total: Topic.all.size },
    worth: Share { kept: kept.sum(topic => wishes[Int(topic)]), total: wishes.sum() },
    dropped: Topic.all.filter(topic => not kept.has(topic)).map(topic => DroppedPart {
      part: topic.name,
      worth: wishes[Int(topic)],
      fee_if_put_back: model_fee(terms, jobs, kept + [topic]),
      higher_fee_if_put_back: model_higher_fee(terms, jobs, kept + [topic]),
    }),
  })
}

test "the plan is the best of all the model's selections" (
  terms: Terms,
  jobs: List<Job>,
  wishes: [Wish; 5],
  affordable: List<Topic>,
  is_a_cent_short: Bool,
  keep: Topic?,
) {
  var request = request_of(jobs)
  for at, wish in wishes { request.parts[at].worth = wish }

  // The budget is at or just under some selection's fee, where the plan changes.
  fee = model_fee(terms, jobs, affordable)
  budget = if is_a_cent_short and fee > 0 { fee - 0.01 } else { fee }
  kept = Topic.all.filter(topic => topic == keep)
  expect planner.plan(schedule_of(terms), request, budget, kept.map(topic => Text(topic.name)))
    == model_advice(terms, jobs, wishes, budget, kept)
}

// How the fee for these topics should be printed.
fn model_fees_text(terms: Terms, jobs: [Job], remaining: [Topic]) -> Text {
  var fees = [false, true].map(is_higher => model_fee(terms, jobs, remaining, is_higher))
  fees.dedup()
  fees.map(fee => "${fee.text().with_commas()}").join(" or ")
}

// Each label opens a line of the text, and is followed by just its fees. The text ends by
// explaining two fees just if it shows such a pair.
fn expect_fees(text: Str, labeled: [(Text, Text)]) {
  lines = text.lines().map(line => line.words().list().join(" ") + " ")
  for (label, fees) in labeled {
    line = lines.first_where(line => line.starts_with("{label} ")) else panic("there's no {label}")
    expect line.starts_with("{label} {fees} ") and line.count(" or ") == fees.count(" or ")
  }

  expect (lines.last() is some(last) and last.starts_with("Two fees: "))
    == labeled.any(((_, fees)) => fees.contains(" or "))
}

test "every fee that's printed comes with the higher fee, just if that differs" (
  drawn: Terms,
  offers: [Offer; 3],
  copies: List<(Topic, Grade, Units)>,
  sharers: [Topic; 2],
  affordable: [Topic; 2],
  keep: Topic?,
) {
  terms = Terms { ..drawn, offers: [offers[0], offers[1], offers[2]], pays_for: [true; 3] }
  jobs = [Job.common(sharers[0], [sharers[1]], :a, 10)]
    + copies.map(((topic, grade, count)) => Job.own(topic, :copying, grade, count))
  (schedule, request) = (schedule_of(terms), request_of(jobs))

  var in_report: List<(Text, Text)> = [
    ("Fee:", model_fees_text(terms, jobs, Topic.all)),
    ("search 0", model_fees_text(terms, jobs, Topic.all.filter(topic => not sharers.has(topic)))),
  ]

  for gone in Topic.all {
    rest = Topic.all.filter(topic => topic != gone)
    in_report.push((gone.name, model_fees_text(terms, jobs, rest)))
  }

  expect_fees(report.text(request, fee_check.check(schedule, request)), in_report)

  budget = model_fee(terms, jobs, affordable)
  to_keep = Topic.all.filter(topic => topic == keep)
  advice = planner.plan(schedule, request, budget, to_keep.map(topic => Text(topic.name)))
  in_plan: List<(Text, Text)> = if advice is :plan(plan) {
    kept = Topic.all.filter(topic => plan.dropped.all(row => row.part != topic.name))
    dropped = Topic.all.filter(topic => not kept.has(topic))

    // A dropped part's row has its worth before its fee.
    [(Text("Plan:"), model_fees_text(terms, jobs, kept))]
      + dropped.map(topic => ("{topic.name} 1", model_fees_text(terms, jobs, kept + [topic])))
  } else {
    [("No plan: the parts to keep cost", model_fees_text(terms, jobs, to_keep))]
  }

  expect_fees(report.plan_text(budget, advice), in_plan)
}
