// The lemmas for the promises about bulk prices. Nothing here runs.
part of promises

proof fn fewer_bulk_prices_cost_no_less(ours: Tariff, theirs: Tariff, request: Request) {
  require theirs == Tariff { ..ours, charges: theirs.charges }
  require ours.charges.size == theirs.charges.size
  require every at, charge in ours.charges { laws.has_no_more_bulk(charge, theirs.charges[at]) }
  require is_sound(theirs.charges, request.parts, request.shared_searches)
  require rules.fits(theirs, workload(theirs, request, []))

  claim is_sound(ours.charges, request.parts, request.shared_searches)
  claim rules.fits(ours, workload(ours, request, []))
  claim entered.fee_without(ours, request, []) <= entered.fee_without(theirs, request, [])

  prove workload(ours, request, []) == workload(theirs, request, [])

  laws.bulk_never_costs_more(ours, theirs, workload(ours, request, []))
}

// Both tariffs have the same charges in the same order, so the free pages go to the same ones.
proof fn bulk_moves_no_charge(
  schedule: Schedule,
  plainer: Schedule,
  category: Category,
  ours: Tariff,
  theirs: Tariff,
) {
  require differs_by_fewer_bulk_prices(schedule, plainer)
  require is_tariff_for(schedule, category, ours), is_tariff_for(plainer, category, theirs)

  claim ours.charges.size == theirs.charges.size
    and every at, charge in ours.charges { laws.has_no_more_bulk(charge, theirs.charges[at]) }

  neighbors_give_the_order(schedule, ours.charges, ours.charges.size)
  prove has_all_rates(ours.charges, theirs.charges)

  // The same goes for the other tariff.
  neighbors_give_the_order(schedule, theirs.charges, theirs.charges.size)
  there_is_one_order(
    schedule,
    ours.charges,
    theirs.charges,
    max(ours.charges.size, theirs.charges.size),
  )
}

spec fn is_same_rate(one: Charge, other: Charge) -> Bool {
  one.work == other.work and one.rate == other.rate and one.price == other.price
}

spec fn has_all_rates(ours: [Charge], theirs: [Charge]) -> Bool {
  every other in theirs {
    any one in ours { is_same_rate(one, other) }
  }
}

spec fn is_in_free_order(schedule: Schedule, charges: [Charge], count: Int) -> Bool {
  require count <= charges.size

  every later in 0..count {
    every earlier in 0..later { is_free_before(schedule, charges[earlier], charges[later]) }
  }
}

proof fn neighbors_give_the_order(schedule: Schedule, charges: [Charge], count: Int) {
  require 0 <= count <= charges.size
  require every at in 1..charges.size { is_free_before(schedule, charges[at - 1], charges[at]) }

  claim is_in_free_order(schedule, charges, count)
  decreases count

  if count > 0 { neighbors_give_the_order(schedule, charges, count - 1) }
}

// Two lists of the same rates, each in the order of the allowances, agree in their first `count`.
proof fn there_is_one_order(schedule: Schedule, ours: [Charge], theirs: [Charge], count: Int) {
  require is_in_free_order(schedule, ours, ours.size),
    is_in_free_order(schedule, theirs, theirs.size)
  require has_all_rates(ours, theirs), has_all_rates(theirs, ours)
  require 0 <= count <= max(ours.size, theirs.size)

  claim count <= min(ours.size, theirs.size)
    and every at in 0..count { is_same_rate(ours[at], theirs[at]) }
  decreases count

  if count > 0 { there_is_one_order(schedule, ours, theirs, count - 1) }
}

proof fn right_line_has_the_right_price(
  schedule: Schedule,
  category: Category,
  tariff: Tariff,
  totals: [Int],
  at: Int,
  line: Line,
) {
  require 0 <= at < tariff.charges.size == totals.size
  require rules.is_right_line(tariff, totals, at, line)
  require entered.is_right_charge(schedule, category, tariff.charges[at])

  claim is_at_the_right_price(schedule, category, tariff, line)
}
