// The lemmas for the promises: about a bill's lines, then bulk prices, and then withdrawing parts.
// Nothing here runs.
part of promises

proof fn allowances_follow_prices(
  category: Category,
  tariff: Tariff,
  totals: [Int],
  lines: [Line],
) {
  require lines.size == totals.size == tariff.charges.size
  require every at, line in lines { rules.is_right_line(tariff, totals, at, line) }
  require every charge in tariff.charges { entered.is_right_liability(category, charge) }

  claim free_units(lines, [:search, :review]) == rules.given_free(lines, :after_free_time)
  claim free_units(lines, [:copying]) == rules.given_free(lines, :after_free_pages)
  claim priced_units(category, lines, category.free_time_covers)
    == rules.demand(tariff, totals, :after_free_time, totals.size)
  claim priced_units(category, lines, [:copying])
    == rules.demand(tariff, totals, :after_free_pages, totals.size)

  prove every at, line in lines {
    line.charge == tariff.charges[at]
      and line.estimated == totals[at]
      and entered.is_right_liability(category, line.charge)
      and (line.charge.liability is :after_free_time | :after_free_pages or line.free == 0)
  }
}

proof fn right_line_has_the_right_price(
  schedule: Schedule,
  category: Category,
  tariff: Tariff,
  totals: [Int],
  at: Int,
  line: Line,
) {
  require 0 <= at < tariff.charges.size == totals.size
  require rules.is_right_line(tariff, totals, at, line)
  require entered.is_right_charge(schedule, category, tariff.charges[at])

  claim is_at_the_right_price(schedule, category, tariff, line)
}

proof fn fewer_bulk_prices_cost_no_less(ours: Tariff, theirs: Tariff, request: Request) {
  require theirs == Tariff { ..ours, charges: theirs.charges }
  require ours.charges.size == theirs.charges.size
  require every at, charge in ours.charges { laws.has_no_more_bulk(charge, theirs.charges[at]) }
  require is_sound(theirs.charges, request.parts, request.shared_searches)
  require rules.fits(theirs, workload(theirs, request, []))

  claim is_sound(ours.charges, request.parts, request.shared_searches)
  claim rules.fits(ours, workload(ours, request, []))
  claim entered.fee_without(ours, request, []) <= entered.fee_without(theirs, request, [])

  prove workload(ours, request, []) == workload(theirs, request, [])

  laws.bulk_never_costs_more(ours, theirs, workload(ours, request, []))
}

// Both tariffs have the same charges in the same order, so the free pages go to the same ones.
proof fn bulk_moves_no_charge(
  schedule: Schedule,
  plainer: Schedule,
  category: Category,
  ours: Tariff,
  theirs: Tariff,
) {
  require differs_by_fewer_bulk_prices(schedule, plainer)
  require is_tariff_for(schedule, category, ours), is_tariff_for(plainer, category, theirs)

  claim ours.charges.size == theirs.charges.size
    and every at, charge in ours.charges { laws.has_no_more_bulk(charge, theirs.charges[at]) }

  neighbors_give_the_order(schedule, ours.charges, ours.charges.size)
  prove has_all_rates(ours.charges, theirs.charges)

  // The same goes for the other tariff.
  neighbors_give_the_order(schedule, theirs.charges, theirs.charges.size)
  there_is_one_order(
    schedule,
    ours.charges,
    theirs.charges,
    max(ours.charges.size, theirs.charges.size),
  )
}

spec fn is_same_rate(one: Charge, other: Charge) -> Bool {
  one.work == other.work and one.rate == other.rate and one.price == other.price
}

spec fn has_all_rates(ours: [Charge], theirs: [Charge]) -> Bool {
  every other in theirs {
    any one in ours { is_same_rate(one, other) }
  }
}

spec fn is_in_free_order(schedule: Schedule, charges: [Charge], count: Int) -> Bool {
  require count <= charges.size

  every later in 0..count {
    every earlier in 0..later { is_free_before(schedule, charges[earlier], charges[later]) }
  }
}

proof fn neighbors_give_the_order(schedule: Schedule, charges: [Charge], count: Int) {
  require 0 <= count <= charges.size
  require every at in 1..charges.size { is_free_before(schedule, charges[at - 1], charges[at]) }

  claim is_in_free_order(schedule, charges, count)
  decreases count

  if count > 0 { neighbors_give_the_order(schedule, charges, count - 1) }
}

// Two lists of the same rates, each in the order of the allowances, agree in their first `count`.
proof fn there_is_one_order(schedule: Schedule, ours: [Charge], theirs: [Charge], count: Int) {
  require is_in_free_order(schedule, ours, ours.size),
    is_in_free_order(schedule, theirs, theirs.size)
  require has_all_rates(ours, theirs), has_all_rates(theirs, ours)
  require 0 <= count <= max(ours.size, theirs.size)

  claim count <= min(ours.size, theirs.size)
    and every at in 0..count { is_same_rate(ours[at], theirs[at]) }
  decreases count

  if count > 0 { there_is_one_order(schedule, ours, theirs, count - 1) }
}

proof fn withdrawing_gives_the_fees(schedule: Schedule, request: Request, names: [Text]) {
  require schedule.tariff_for(request.category) returns tariff
    and is_sound(tariff.charges, request.parts, request.shared_searches)
    and rules.fits(tariff, workload(tariff, request, []))
  require every name in names { entered.has_part(request.parts, name) }

  claim schedule.tariff_for(request.category) returns tariff
    and check(schedule, narrow(schedule, request, names)) returns findings
    and entered.are_fees_without(
      tariff, request, names, findings.bill.fee, findings.bill.higher_fee,
    )

  if schedule.tariff_for(request.category) returns tariff
      and narrow(schedule, request, names) returns narrowed {
    narrowing_is_omitting(tariff, request, names, narrowed)
  }
}

proof fn narrowing_is_omitting(tariff: Tariff, request: Request, names: [Text], narrowed: Request) {
  require is_narrowed(request, names, narrowed)
  require is_sound(tariff.charges, request.parts, request.shared_searches)
  require rules.fits(tariff, workload(tariff, request, []))

  claim is_sound(tariff.charges, narrowed.parts, narrowed.shared_searches)
  claim workload(tariff, narrowed, []) == workload(tariff, request, names)
  claim rules.fits(tariff, workload(tariff, narrowed, []))
  claim entered.fee_without(tariff, narrowed, []) <= entered.fee_without(tariff, request, [])

  narrowing_adds_no_mistake(tariff.charges, request, names, narrowed)
  spec less = workload(tariff, narrowed, [])
  spec more = workload(tariff, request, [])
  prove every at, charge in tariff.charges {
    less[at] == workload(tariff, request, names)[at] and 0 <= less[at] <= more[at]
  } by {
    narrowing_leaves_the_rest(request, names, narrowed, charge.work, charge.rate)
    omitting_adds_no_work(request, names, charge.work, charge.rate)
  }

  laws.less_work_fits(tariff, less, more)
  laws.less_work_never_costs_more(tariff, less, more)
}

proof fn narrowing_adds_no_mistake(
  charges: [Charge],
  request: Request,
  names: [Text],
  narrowed: Request,
) {
  require is_narrowed(request, names, narrowed)
  require is_sound(charges, request.parts, request.shared_searches)

  claim is_sound(charges, narrowed.parts, narrowed.shared_searches)
}

proof fn narrowing_leaves_the_rest(
  request: Request,
  names: [Text],
  narrowed: Request,
  work: Work,
  rate: Text,
) {
  require is_narrowed(request, names, narrowed)

  claim total_units(narrowed.parts, narrowed.shared_searches, [], work, rate)
    == total_units(request.parts, request.shared_searches, names, work, rate)

  // The searches that were kept add what they did before, and those that went added nothing.
  spec kept =
    request.shared_searches.filter(shared => shared.parts.is_empty() or remains(shared, names))
  prove narrowed.shared_searches.map(shared => shared_units(shared, [], work, rate))
    == kept.map(shared => shared_units(shared, names, work, rate))
  prove total_units([], kept, names, work, rate)
    == total_units([], request.shared_searches, names, work, rate)
}

proof fn omitting_adds_no_work(request: Request, names: [Text], work: Work, rate: Text) {
  claim 0
    <= total_units(request.parts, request.shared_searches, names, work, rate)
    <= total_units(request.parts, request.shared_searches, [], work, rate)
}

proof fn putting_back_adds_worth(request: Request, names: [Text], restored: Text) {
  require names.has(restored), entered.has_part(request.parts, restored)

  spec others = names.filter(name => name != restored)

  claim worth_without(request, others) > worth_without(request, names)
}
