// What a requester can count on, proved of `check`, `narrow` and `plan` themselves, for any
// schedule and request. Nothing here runs.
import unicode
import ./amounts { Amount }
import ./entered {
  has_sound_bulk_prices, is_free_before, is_narrowed, is_tariff_for, is_sound, price_of, remains,
  shared_units, total_units, workload,
}
import ./fee_check { check, narrow }
import ./laws
import ./mistake { Mistake }
import ./planner { DroppedPart, plan }
import ./request { Request, SharedSearch }
import ./rules { cost, rounded }
import ./savings { Omission, SearchOmission }
import ./schedule { Category, Schedule }
import ./tariff { Bill, Charge, HigherFee, Line, Tariff, Work }
import ./wishes { dropped_names, names_not_kept, worth_without }

part proofs/promises

// Work that the category doesn't pay for is never billed, and uses no allowance.
pub proof fn exempt_work_is_never_billed(schedule: Schedule, request: Request) {
  claim if check(schedule, request) returns findings
      and schedule.categories.get(request.category) is some(category) {
    every line in findings.bill.lines {
      category.pays_for.has(line.charge.work) or (line.amount == 0 and line.free == 0)
    }
  }

  if check(schedule, request) returns findings
      and schedule.tariff_for(request.category) returns tariff {
    prove every at, line in findings.bill.lines {
      rules.is_right_line(tariff, workload(tariff, request, []), at, line)
        and line.charge == tariff.charges[at]
        and (line.charge.liability is not :exempt or line.free == 0)
    }
  }
}

// A fee depends only on the totals of the work that the category pays for. So no amount of exempt
// work changes it, and nor does splitting the same work among more parts.
pub proof fn only_owed_totals_count(
  schedule: Schedule,
  category: Category,
  one: Request,
  other: Request,
) {
  require one.category == other.category, schedule.categories.get(one.category) == category
  require every work in category.pays_for {
    every rate: Text {
      total_units(one.parts, one.shared_searches, [], work, rate)
        == total_units(other.parts, other.shared_searches, [], work, rate)
    }
  }

  claim if check(schedule, one) returns first and check(schedule, other) returns second {
    first.bill.fee == second.bill.fee
  }

  if schedule.tariff_for(one.category) returns tariff {
    laws.less_work_never_costs_more(tariff, workload(tariff, one, []), workload(tariff, other, []))
    laws.less_work_never_costs_more(tariff, workload(tariff, other, []), workload(tariff, one, []))
  }
}

// Adding or removing work that's priced at $0 never changes a fee.
pub proof fn zero_rate_work_never_changes_a_fee(schedule: Schedule, one: Request, other: Request) {
  require one.category == other.category
  require every work: Work {
    every rate: Text {
      price_of(schedule, work, rate) == 0
        or total_units(one.parts, one.shared_searches, [], work, rate)
          == total_units(other.parts, other.shared_searches, [], work, rate)
    }
  }

  claim if check(schedule, one) returns first and check(schedule, other) returns second {
    first.bill.fee == second.bill.fee
  }

  if schedule.tariff_for(one.category) returns tariff {
    laws.zero_rate_work_is_ignored(tariff, workload(tariff, one, []), workload(tariff, other, []))
  }
}

// Work that's priced at $0 takes no allowance and costs nothing. If the category pays for it, all
// of it is billed.
pub proof fn zero_rate_work_takes_no_allowance(schedule: Schedule, request: Request) {
  claim if check(schedule, request) returns findings
      and schedule.categories.get(request.category) is some(category)
      and schedule.tariff_for(request.category) returns tariff {
    every line in findings.bill.lines {
      if line.charge.price == 0 {
        work = line.charge.work
        all = if work is :copying {
          line.estimated
        } else {
          rounded(tariff.rounding, line.estimated)
        }

        line.free == 0
          and line.amount == 0
          and line.billed == if category.pays_for.has(work) { all } else { 0 }
      }
    }
  }

  if check(schedule, request) returns findings
      and schedule.tariff_for(request.category) returns tariff {
    prove every at, line in findings.bill.lines {
      rules.is_right_line(tariff, workload(tariff, request, []), at, line)
        and line.charge == tariff.charges[at]
        and (line.charge.price > 0 or (line.free == 0 and line.amount == 0))
    }
  }
}

// The free time and pages on a bill are the category's allowance, or all that its work with a price
// can use if that's less.
pub proof fn priced_work_gets_the_allowances(schedule: Schedule, request: Request) {
  claim if check(schedule, request) returns findings
      and schedule.categories.get(request.category) is some(category) {
    lines = findings.bill.lines
    free_units(lines, [:search, :review])
        == min(category.free_time.minutes, priced_units(category, lines, category.free_time_covers))
      and free_units(lines, [:copying])
        == min(category.free_pages, priced_units(category, lines, [:copying]))
  }

  if check(schedule, request) returns findings
      and schedule.categories.get(request.category) is some(category)
      and schedule.tariff_for(request.category) returns tariff {
    allowances_follow_prices(category, tariff, workload(tariff, request, []), findings.bill.lines)
  }
}

spec fn free_units(lines: [Line], kinds: [Work]) -> Int {
  lines.sum(line => if kinds.has(line.charge.work) { line.free } else { 0 })
}

// How much work of these kinds would cost the requester money, if nothing were free.
spec fn priced_units(category: Category, lines: [Line], kinds: [Work]) -> Int {
  lines.sum(line => {
    work = line.charge.work
    costs_money = category.pays_for.has(work) and line.charge.price > 0
    if kinds.has(work) and costs_money { line.estimated } else { 0 }
  })
}

// A search costs the same however many parts it's said to serve.
pub proof fn a_search_is_charged_once(
  schedule: Schedule,
  request: Request,
  at: Size,
  names: List<Text>,
  other: Request,
) {
  require at < request.shared_searches.size
  require other.category == request.category, identical(other.parts, request.parts)
  require identical(other.shared_searches, request.shared_searches.with_item_at(at, SharedSearch {
    ..request.shared_searches[at],
    parts: names,
  }))

  claim if check(schedule, request) returns first and check(schedule, other) returns second {
    first.bill.fee == second.bill.fee
  }

  if check(schedule, request) returns _
      and check(schedule, other) returns _
      and schedule.categories.get(request.category) is some(category) {
    prove remains(request.shared_searches[at], []) and remains(other.shared_searches[at], [])
    only_owed_totals_count(schedule, category, request, other)
  }
}

// A request is never priced if one of its shared searches names a part twice, and withdrawing that
// part doesn't get it past the check.
pub proof fn a_part_named_twice_is_refused(
  schedule: Schedule,
  request: Request,
  shared: SharedSearch,
  first: Size,
  second: Size,
  withdrawn: [Text],
) {
  require request.shared_searches.has(shared)
  require first < second < shared.parts.size, shared.parts[first] == shared.parts[second]

  claim check(schedule, request) fails Mistake
  claim narrow(schedule, request, withdrawn) fails Mistake
}

// A request is never priced if two of its parts, or two of its shared searches, have names with the
// same words, however those are spaced. Withdrawing one doesn't get it past the check.
pub proof fn a_respaced_name_is_refused(
  schedule: Schedule,
  request: Request,
  first: Size,
  second: Size,
  names: [Text],
  budget: Amount,
) {
  spec parts = request.parts
  spec searches = request.shared_searches

  require first < second
  require (second < parts.size
      and unicode.words(parts[first].name) == unicode.words(parts[second].name))
    or (second < searches.size
      and unicode.words(searches[first].name) == unicode.words(searches[second].name))

  claim check(schedule, request) fails Mistake
  claim narrow(schedule, request, names) fails Mistake
  claim plan(schedule, request, budget, names) fails Mistake
}

// Nobody is asked for a fee that's below the threshold, and a bill is called waived just when it
// would have come to one.
pub proof fn a_small_fee_is_waived(schedule: Schedule, request: Request) {
  claim if check(schedule, request) returns findings {
    bill = findings.bill
    bill.is_waived() == (0 < bill.subtotal < schedule.waive_below)
      and bill.fee == (if bill.is_waived() { 0 } else { bill.subtotal })
      and every omission in findings.omissions {
        omission.fee == 0 or omission.fee >= schedule.waive_below
      }
  }
}

// Copies that have a bulk price are charged by their own kind's pages, after the free ones. Any
// other line, and so every line under a schedule with no bulk prices, is at its ordinary price for
// just the work that's owed.
pub proof fn each_line_is_at_the_right_price(schedule: Schedule, request: Request) {
  claim if check(schedule, request) returns findings
      and schedule.categories.get(request.category) is some(category)
      and schedule.tariff_for(request.category) returns tariff {
    every line in findings.bill.lines { is_at_the_right_price(schedule, category, tariff, line) }
  }

  if check(schedule, request) returns findings
      and schedule.categories.get(request.category) is some(category)
      and schedule.tariff_for(request.category) returns tariff {
    prove every at, line in findings.bill.lines {
      is_at_the_right_price(schedule, category, tariff, line)
    } by {
      right_line_has_the_right_price(
        schedule,
        category,
        tariff,
        workload(tariff, request, []),
        at,
        line,
      )
    }
  }
}

spec fn is_at_the_right_price(
  schedule: Schedule,
  category: Category,
  tariff: Tariff,
  line: Line,
) -> Bool {
  (work, rate) = (line.charge.work, line.charge.rate)
  ordinary = price_of(schedule, work, rate) else return false
  left = if category.pays_for.has(work) { line.estimated - line.free } else { 0 }
  owed = if work is :copying { left } else { rounded(tariff.rounding, left) }
  is_ordinary = not line.is_bulk() and line.price == ordinary and line.billed == owed
  if line.amount.units != cost(work, line.price, line.billed) { return false }
  if work is not :copying { return is_ordinary }

  bulk = schedule.bulk_pages.get(rate) else return is_ordinary
  is_bulk = line.is_bulk() and line.price == bulk.price
  if owed >= bulk.from { return is_bulk and line.billed == owed }
  if cost(work, ordinary, owed) <= cost(work, bulk.price, bulk.from) { return is_ordinary }
  is_bulk and line.billed == bulk.from
}

// A schedule with a wrong bulk price prices nothing, whether or not the request has such pages.
pub proof fn a_wrong_bulk_price_is_refused(schedule: Schedule, request: Request, kind: Text) {
  require schedule.bulk_pages.get(kind) is some(bulk)
    and (schedule.page_rates.get(kind) is not some(ordinary) or bulk.price >= ordinary)

  claim check(schedule, request) fails Mistake
}

// `plainer` is the same schedule without some or all of its bulk prices. Whatever that can price,
// the schedule prices too, and for no more.
pub proof fn a_bulk_price_never_raises_a_fee(
  schedule: Schedule,
  plainer: Schedule,
  request: Request,
) {
  require has_sound_bulk_prices(schedule), differs_by_fewer_bulk_prices(schedule, plainer)
  require check(plainer, request) returns _

  claim check(schedule, request) returns findings
    and findings.bill.fee <= check(plainer, request).bill.fee

  if schedule.categories.get(request.category) is some(category)
      and schedule.tariff_for(request.category) returns ours
      and plainer.tariff_for(request.category) returns theirs {
    bulk_moves_no_charge(schedule, plainer, category, ours, theirs)
    fewer_bulk_prices_cost_no_less(ours, theirs, request)
  }
}

spec fn differs_by_fewer_bulk_prices(schedule: Schedule, plainer: Schedule) -> Bool {
  identical(plainer, Schedule { ..schedule, bulk_pages: plainer.bulk_pages })
    and every kind, bulk in plainer.bulk_pages { schedule.bulk_pages.get(kind) == bulk }
}

// The fee that's called higher is never the lower one, and nobody is shown two fees unless their
// bill has more pages of some kind than they have to pay for.
pub proof fn two_fees_mean_a_short_order(schedule: Schedule, request: Request) {
  claim if check(schedule, request) returns findings {
    bill = findings.bill
    bill.higher_fee == :exactly(bill.fee)
      or ((bill.higher_fee is not :exactly(higher) or higher > bill.fee)
        and any line in bill.lines { line.is_bulk() and line.billed > line.estimated - line.free })
  }

  if check(schedule, request) returns findings
      and schedule.tariff_for(request.category) returns tariff {
    prove every at, line in findings.bill.lines {
      rules.is_right_line(tariff, workload(tariff, request, []), at, line)
    }

    laws.only_a_short_order_has_two_fees(tariff, workload(tariff, request, []))
  }
}

// `check` and `plan` claim `are_fees_without` of each pair of fees that leaves parts out. So those
// are the fees of the request with the same parts withdrawn.
pub proof fn fees_are_as_if_withdrawn(
  schedule: Schedule,
  request: Request,
  names: [Text],
  lower: Amount,
  higher: HigherFee,
) {
  require check(schedule, request) returns _
  require every name in names { entered.has_part(request.parts, name) }
  require schedule.tariff_for(request.category) returns tariff
    and entered.are_fees_without(tariff, request, names, lower, higher)

  claim has_fees(check(schedule, narrow(schedule, request, names)).bill, lower, higher)

  withdrawing_gives_the_fees(schedule, request, names)
}

spec fn has_fees(bill: Bill, lower: Amount, higher: HigherFee) -> Bool {
  bill.fee == lower and bill.higher_fee == higher
}

// The fees shown without a part are those of the request with that part withdrawn.
pub proof fn omission_is_as_if_never_asked(
  schedule: Schedule,
  request: Request,
  omission: Omission,
) {
  require check(schedule, request) returns findings and findings.omissions.has(omission)

  claim has_fees(
    check(schedule, narrow(schedule, request, [omission.part])).bill,
    omission.fee,
    omission.higher_fee,
  )

  if schedule.tariff_for(request.category) returns tariff {
    prove entered.are_fees_without(
      tariff,
      request,
      [omission.part],
      omission.fee,
      omission.higher_fee,
    )
  }

  fees_are_as_if_withdrawn(schedule, request, [omission.part], omission.fee, omission.higher_fee)
}

// Whichever parts are withdrawn, what's left is accepted too, and costs no more.
pub proof fn narrowing_never_costs_more(schedule: Schedule, request: Request, names: [Text]) {
  require check(schedule, request) returns _
  require every name in names { entered.has_part(request.parts, name) }

  claim check(schedule, narrow(schedule, request, names)).bill.fee
    <= check(schedule, request).bill.fee

  if schedule.tariff_for(request.category) returns tariff
      and narrow(schedule, request, names) returns narrowed {
    narrowing_is_omitting(tariff, request, names, narrowed)
  }
}

// The fees shown without a shared search are those of the request with its parts withdrawn.
pub proof fn search_omission_is_as_if_withdrawn(
  schedule: Schedule,
  request: Request,
  omission: SearchOmission,
) {
  require check(schedule, request) returns findings and findings.search_omissions.has(omission)

  claim has_fees(
    check(schedule, narrow(schedule, request, omission.parts)).bill,
    omission.fee,
    omission.higher_fee,
  )

  withdrawing_gives_the_fees(schedule, request, omission.parts)
}

// A plan's fees are those of the request with its dropped parts withdrawn. The lower is within the
// budget, and what's left has every part that was to be kept.
pub proof fn a_plan_keeps_to_its_limits(
  schedule: Schedule,
  request: Request,
  budget: Amount,
  keep: [Text],
  names: [Text],
) {
  require plan(schedule, request, budget, keep) returns :plan(chosen)
    and dropped_names(chosen) == names

  claim if plan(schedule, request, budget, keep) returns :plan(chosen) {
    has_fees(check(schedule, narrow(schedule, request, names)).bill, chosen.fee, chosen.higher_fee)
      and chosen.fee <= budget
  }

  claim every name in keep {
    entered.has_part(narrow(schedule, request, names).parts, name)
  }

  withdrawing_gives_the_fees(schedule, request, names)
}

// The fees with a part put back are those with just the other dropped parts withdrawn. The lower is
// over the budget, so no part is dropped for nothing.
pub proof fn no_dropped_part_would_fit(
  schedule: Schedule,
  request: Request,
  budget: Amount,
  keep: [Text],
  row: DroppedPart,
  others: List<Text>,
) {
  require plan(schedule, request, budget, keep) returns :plan(chosen)
    and chosen.dropped.has(row)
    and others == dropped_names(chosen).filter(name => name != row.part)

  claim has_fees(
    check(schedule, narrow(schedule, request, others)).bill,
    row.fee_if_put_back,
    row.higher_fee_if_put_back,
  )
  claim row.fee_if_put_back > budget

  withdrawing_gives_the_fees(schedule, request, others)
  if plan(schedule, request, budget, keep) returns :plan(chosen)
      and schedule.tariff_for(request.category) returns tariff {
    putting_back_adds_worth(request, dropped_names(chosen), row.part)
    prove not wishes.is_allowed(tariff, request, budget, keep, others)
  }
}

// If withdrawing some other parts would stay within the limits, then there's a plan, and it keeps
// at least as much worth as they'd leave. If it keeps just as much, it costs no more.
pub proof fn no_withdrawal_beats_the_plan(
  schedule: Schedule,
  request: Request,
  budget: Amount,
  keep: [Text],
  names: List<Text>,
) {
  require every name in keep { not names.has(name) }

  claim if plan(schedule, request, budget, keep) returns advice
      and narrow(schedule, request, names) returns rival
      and check(schedule, rival) returns findings
      and findings.bill.fee <= budget {
    worth = rival.parts.sum(part => part.worth)
    advice is :plan(chosen)
      and chosen.worth.kept >= worth
      and (chosen.worth.kept > worth or chosen.fee <= findings.bill.fee)
  }

  if plan(schedule, request, budget, keep) returns _
      and narrow(schedule, request, names) returns rival
      and schedule.tariff_for(request.category) returns tariff {
    withdrawing_gives_the_fees(schedule, request, names)
    prove rival.parts.sum(part => part.worth) == worth_without(request, names)
    prove wishes.is_allowed(tariff, request, budget, keep, names)
      == (entered.fee_without(tariff, request, names) <= budget.units)
  }
}

// When there's no plan, the fees shown are those with all but the parts to keep withdrawn.
pub proof fn no_plan_gives_the_fee_to_keep(
  schedule: Schedule,
  request: Request,
  budget: Amount,
  keep: [Text],
  names: [Text],
) {
  require names == names_not_kept(request, keep)

  claim if plan(schedule, request, budget, keep) returns :no_plan(fee, higher) {
    has_fees(check(schedule, narrow(schedule, request, names)).bill, fee, higher) and fee > budget
  }

  if plan(schedule, request, budget, keep) returns _ {
    withdrawing_gives_the_fees(schedule, request, names)
  }
}
