// Compares the whole library with the slow model, on generated schedules and requests. What it
// returns is first, and then what it prints.
import ../amounts { Price, Time, Usd }
import ../fee_check
import ../model { Fees, Grade, Job, Level, Name, Offer, Terms, Topic, Unit, Units, Wish }
import ../mistake { Mistake }
import ../planner
import ../report
import ../request { Part, Request, SharedSearch }
import ../savings { Omission, SearchOmission }
import ../schedule { Category, RoundLabor, Schedule }
import ../tariff { Work }

// The rates are entered against the order of their names, which mustn't matter.
fn rates_of(levels: [Level]) -> Map<Text, Price> {
  Map.of(Grade.all.reversed(), grade => (Text(grade.name), levels[Int(grade)].price))
}

fn schedule_of(terms: Terms) -> Schedule {
  category = Category {
    pays_for: model.chosen(terms.pays_for),
    free_time: Time { minutes: terms.free_minutes },
    free_time_covers: model.chosen(terms.free_time_covers),
    free_pages: terms.free_pages,
  }

  Schedule {
    hourly_rates: rates_of(terms.hourly),
    page_rates: rates_of(terms.per_page),
    bulk_pages: Map.of_pairs(
      Grade.all.filter_map(grade => terms.bulk(grade).map(bulk => (Text(grade.name), bulk)))
    ),
    round_labor: RoundLabor { to: Time { minutes: terms.step }, direction: terms.direction },
    free_first: terms.free_first,
    waive_below: Usd.units(terms.threshold_cents),
    categories: Map.of_pairs([("ours", category), ("theirs", Category { pays_for: [] })]),
  }
}

fn request_of(jobs: [Job]) -> Request {
  var request = Request { category: "ours", parts: Topic.all.map(t => Part { name: t.name }) }
  for at, job in jobs {
    match job {
      :own(topic, work, grade, count) => {
        edit part = request.parts[Int(topic)]
        match work {
          :search => part.search.get_or_insert(grade.name, Time { minutes: 0 }).minutes += count
          :review => part.review.get_or_insert(grade.name, Time { minutes: 0 }).minutes += count
          :copying => part.pages.get_or_insert(grade.name, 0) += count
        }
      }
      :common(first, others, grade, count) => request.shared_searches.push(SharedSearch {
        name: "search {at}",
        parts: Set.of([first] + others).map(topic => Text(topic.name)),
        search: Map.of_pairs([(Text(grade.name), Time { minutes: count })]),
      })
    }
  }

  request
}

test "the fee and each omission match the model" (terms: Terms, jobs: List<Job>) {
  findings = fee_check.check(schedule_of(terms), request_of(jobs))
  expect findings.bill.fee == model.fees(terms, jobs, Topic.all).lower

  expected = Topic.all.map(omitted => {
    rest = Topic.all.filter(topic => topic != omitted)
    Fees { lower: fee, higher } = model.fees(terms, jobs, rest)
    Omission {
      part: omitted.name,
      fee,
      higher_fee: :exactly(higher),
      saving: findings.bill.fee - fee,
    }
  })

  expect findings.omissions == expected.sorted_by(omission => -omission.saving.units)
}

test "each shared search's fee matches the model" (terms: Terms, jobs: List<Job>) {
  request = request_of(jobs)
  whole = model.fees(terms, jobs, Topic.all).lower
  expected = request.shared_searches.map(shared => {
    rest = Topic.all.filter(topic => not shared.parts.has(topic.name))
    Fees { lower: fee, higher } = model.fees(terms, jobs, rest)
    SearchOmission {
      search: shared.name,
      parts: shared.parts,
      fee,
      higher_fee: :exactly(higher),
      saving: whole - fee,
    }
  })

  expect fee_check.check(schedule_of(terms), request).search_omissions
    == expected.sorted_by(omission => -omission.saving.units)
}

test "a narrowed request matches the model" (terms: Terms, jobs: List<Job>, gone: List<Topic>) {
  narrowed =
    fee_check.narrow(schedule_of(terms), request_of(jobs), gone.map(topic => Text(topic.name)))
  expect fee_check.check(schedule_of(terms), narrowed).bill.fee
    == model.fees(terms, jobs, Topic.all.filter(topic => not gone.has(topic))).lower
}

// Generated jobs are mostly labor, and seldom come near a bulk order. These are all copies.
test "copies at bulk prices match the model" (
  terms: Terms,
  offers: [Offer; 3],
  copies: List<(Topic, Grade, Units)>,
) {
  ordinary = Terms { ..terms, offers: [none; 3], pays_for: [true; 3] }
  in_bulk = Terms { ..ordinary, offers: [offers[0], offers[1], offers[2]] }
  jobs = copies.map(((topic, grade, count)) => Job.own(topic, :copying, grade, count))
  findings = fee_check.check(schedule_of(in_bulk), request_of(jobs))
  expect findings.bill.fee == model.fees(in_bulk, jobs, Topic.all).lower
  expect findings.bill.fee <= fee_check.check(schedule_of(ordinary), request_of(jobs)).bill.fee
  for omission in findings.omissions {
    rest = Topic.all.filter(topic => topic.name != omission.part)
    expect omission.fee == model.fees(in_bulk, jobs, rest).lower <= findings.bill.fee
  }
}

test "the plan is the best of all the model's selections" (
  terms: Terms,
  jobs: List<Job>,
  wishes: [Wish; 5],
  affordable: List<Topic>,
  is_a_cent_short: Bool,
  keep: Topic?,
) {
  var request = request_of(jobs)
  for at, wish in wishes { request.parts[at].worth = wish }

  // The budget is at or just under some selection's fee, where the plan changes.
  fee = model.fees(terms, jobs, affordable).lower
  budget = if is_a_cent_short and fee > 0 { fee - 0.01 } else { fee }
  kept = Topic.all.filter(topic => topic == keep)
  expect planner.plan(schedule_of(terms), request, budget, kept.map(topic => Text(topic.name)))
    == model.advice(terms, jobs, wishes, budget, kept)
}

test "a search is refused just when it names a part twice" (
  terms: Terms,
  first: Topic,
  others: List<Topic>,
  gone: List<Topic>,
) {
  names = ([first] + others).map(topic => Text(topic.name))
  var request = request_of([:common(first, [], :a, 1)])
  request.shared_searches.push(SharedSearch { name: "ours", parts: names, search: Map() })
  repeated = names.filter(name => names.count(other => other == name) > 1)

  schedule = schedule_of(terms)
  withdrawn = gone.map(topic => Text(topic.name))
  is_narrowed = each(false, true)
  _ = fee_check.check(
    schedule,
    if is_narrowed { fee_check.narrow(schedule, request, withdrawn) } else { request },
  ) catch e {
    expect repeated.any(name => "{e}" == "the search \"ours\" names \"{name}\" twice")
    return
  }

  expect repeated.is_empty()
}

test "two parts or searches are refused just when their names differ at most in spacing" (
  terms: Terms,
  names: [Name; 3],
) {
  spelled = names.map(name => name.map(glyph => glyph.spelling).join(""))
  tidied = names.map(name => model.tidied(name))
  var repeated = List<Text>()
  for at, name in tidied {
    if tidied.count(other => other == name) > 1 { repeated.push(spelled[at]) }
  }

  // A search may have the name of a part.
  are_parts = each(true, false)
  var request = Request { category: "ours", parts: spelled.map(name => Part { name }) }
  if not are_parts {
    request.parts.truncate(1)
    request.shared_searches =
      spelled.map(name => SharedSearch { name, parts: [spelled[0]], search: Map() })
  }

  _ = fee_check.check(schedule_of(terms), request) catch Mistake(mistake) {
    expect repeated.any(
      name => mistake == if are_parts { :repeated_part(name) } else { :repeated_search(name) }
    )
    return
  }

  expect repeated.is_empty()
}

// A printed line. Its label is the words before its first sum of money. Each word from there on is
// a cell, except that a pair of fees is one.
data Row { label: Text, cells: List<Text> }

fn rows_of(text: Str) -> List<Row> {
  text.lines().map(line => {
    var label = List<Str>(), cells = List<Text>()
    for word in line.words() {
      if cells.is_empty() and not word.starts_with("$") {
        label.push(word)
      } else if edit cells.last() is some(cell) and (word == "or" or cell.ends_with(" or")) {
        cell.add(" {word}")
      } else {
        cells.push(word)
      }
    }

    Row { label: label.join(" "), cells }
  })
}

// The cells of the only row with this label.
fn cells_of(rows: [Row], label: Str) -> List<Text> {
  [row] = rows.filter(row => row.label == label) else panic("there isn't just one {label}")
  row.cells
}

fn dollars_in(cell: Str) -> Usd {
  Usd.read(cell.trim_prefix("$").replace(",", "")) else panic("the report has dollars there")
}

// Each label is followed by its fees, and by no other pair. The text ends by explaining two fees
// just if it shows such a pair.
fn expect_fees(text: Str, labeled: [(Text, Fees)]) {
  rows = rows_of(text)
  for (label, fees) in labeled {
    cells = cells_of(rows, label)
    expect cells[0] == fees.printed() and not cells[1..].any(cell => cell.contains(" or"))
  }

  expect (rows.last() is some(last) and last.label.starts_with("Two fees: "))
    == labeled.any(((_, fees)) => fees.higher != fees.lower)
}

test "the printed report has all the work, and the model's figures" (
  terms: Terms,
  jobs: List<Job>,
) {
  request = request_of(jobs)
  rows = rows_of(report.text(request, fee_check.check(schedule_of(terms), request)))
  whole = model.fees(terms, jobs, Topic.all)
  expect cells_of(rows, "Fee:")[0] == whole.printed()

  for omitted in Topic.all {
    without = model.fees(terms, jobs, Topic.all.filter(topic => topic != omitted))
    [fees, saving] = cells_of(rows, omitted.name) else panic("a part has its fees and a saving")
    expect fees == without.printed() and dollars_in(saving) == whole.lower - without.lower
  }

  var billed = Set<Unit>(), subtotal: Usd = 0
  for row in rows {
    [first, second, ..] = row.label.words().list() else continue
    if Work.from_name(first) is some(work) and Grade.from_name(second) is some(grade) {
      billed.add(Unit { work, grade })
      subtotal += dollars_in(row.cells[row.cells.size - 1])
    }
  }

  expect billed == Set.of(model.units_to_do(jobs, Topic.all))
  expect subtotal == model.fees(Terms { ..terms, threshold_cents: 0 }, jobs, Topic.all).lower
}

test "every fee that's printed comes with the higher fee, just if that differs" (
  drawn: Terms,
  offers: [Offer; 3],
  copies: List<(Topic, Grade, Units)>,
  sharers: [Topic; 2],
  affordable: [Topic; 2],
  keep: Topic?,
) {
  terms = Terms { ..drawn, offers: [offers[0], offers[1], offers[2]], pays_for: [true; 3] }
  jobs = [Job.common(sharers[0], [sharers[1]], :a, 10)]
    + copies.map(((topic, grade, count)) => Job.own(topic, :copying, grade, count))
  (schedule, request) = (schedule_of(terms), request_of(jobs))

  var in_report: List<(Text, Fees)> = [
    ("Fee:", model.fees(terms, jobs, Topic.all)),
    ("search 0", model.fees(terms, jobs, Topic.all.filter(topic => not sharers.has(topic)))),
  ]

  for gone in Topic.all {
    rest = Topic.all.filter(topic => topic != gone)
    in_report.push((gone.name, model.fees(terms, jobs, rest)))
  }

  expect_fees(report.text(request, fee_check.check(schedule, request)), in_report)

  budget = model.fees(terms, jobs, affordable).lower
  to_keep = Topic.all.filter(topic => topic == keep)
  advice = planner.plan(schedule, request, budget, to_keep.map(topic => Text(topic.name)))
  in_plan: List<(Text, Fees)> = if advice is :plan(plan) {
    kept = Topic.all.filter(topic => plan.dropped.all(row => row.part != topic.name))
    dropped = Topic.all.filter(topic => not kept.has(topic))

    // A dropped part's row has its worth before its fee.
    [(Text("Plan:"), model.fees(terms, jobs, kept))]
      + dropped.map(topic => ("{topic.name} 1", model.fees(terms, jobs, kept + [topic])))
  } else {
    [("No plan: the parts to keep cost", model.fees(terms, jobs, to_keep))]
  }

  expect_fees(report.plan_text(budget, advice), in_plan)
}
