// The harms that a fee must never do, proved of the rules that the code follows. Nothing here runs.
import ./amounts { Count, Usd }
import ./estimate { Task }
import ./rules {
  billed_units, cost, demand, fee, fee_without, fits, higher_amount, higher_fee, line_amount,
  order_cost, order_size, owed_units, rounded, subtotal, workload_of,
}
import ./tariff { Charge, Rounding, Tariff }

part proofs/laws

// Work at $0 that draws on no allowance doesn't affect the fee, however much of it there is.
pub proof fn zero_rate_work_is_ignored(tariff: Tariff, ours: [Int], theirs: [Int]) {
  require ours.size == theirs.size == tariff.charges.size
  require every at, units in ours { units >= 0 and theirs[at] >= 0 }
  require every at, charge in tariff.charges {
    ours[at] == theirs[at] or (charge.price == 0 and charge.liability is :exempt | :in_full)
  }

  claim fee(tariff, ours) == fee(tariff, theirs)

  prove every at in 0..ours.size {
    line_amount(tariff, ours, at) == line_amount(tariff, theirs, at)
  } by {
    spec charge = tariff.charges[at]
    prove charge.price == 0 or ours[at] == theirs[at]

    // Each charge finds as much of its allowance left in both workloads.
    prove charge.liability is :exempt | :in_full
      or demand(tariff, ours, charge.liability, at) == demand(tariff, theirs, charge.liability, at)
  }
}

// Narrowing a request never raises its fee, whatever the rounding, the allowances, the bulk prices
// and the threshold.
pub proof fn omitting_never_costs_more(
  tariff: Tariff,
  tasks: [Task],
  some_parts: [Int],
  more_parts: [Int],
) {
  require every part in some_parts { more_parts.has(part) }

  claim fee_without(tariff, tasks, more_parts) <= fee_without(tariff, tasks, some_parts)

  less_work_never_costs_more(
    tariff,
    workload_of(tariff, tasks, more_parts),
    workload_of(tariff, tasks, some_parts),
  )
}

// The same charge, but perhaps without its bulk price.
pub spec fn has_no_more_bulk(charge: Charge, plainer: Charge) -> Bool {
  plainer == charge or plainer == Charge { ..charge, bulk: none }
}

// Taking bulk prices out of a tariff never lowers a fee, nor lets a larger request be priced.
pub proof fn bulk_never_costs_more(tariff: Tariff, plainer: Tariff, workload: [Int]) {
  require tariff.charges.size == plainer.charges.size == workload.size
  require plainer == Tariff { ..tariff, charges: plainer.charges }
  require every at, charge in tariff.charges { has_no_more_bulk(charge, plainer.charges[at]) }
  require every units in workload { units >= 0 }

  claim fee(tariff, workload) <= fee(plainer, workload)
  claim if fits(plainer, workload) { fits(tariff, workload) }

  prove every at in 0..workload.size {
    0 <= owed_units(tariff, workload, at) == owed_units(plainer, workload, at)
  } by {
    spec liability = tariff.charges[at].liability
    prove demand(tariff, workload, liability, at) == demand(plainer, workload, liability, at)
  }

  prove every at in 0..workload.size {
    0 <= line_amount(tariff, workload, at) <= line_amount(plainer, workload, at)
  } by {
    bulk_order_costs_no_more(
      tariff.charges[at],
      plainer.charges[at],
      owed_units(tariff, workload, at),
    )
  }

  prove subtotal(tariff, workload) <= subtotal(plainer, workload)
}

// The higher fee is never below the fee. They're the same unless an order was made up to `from`.
pub proof fn only_a_short_order_has_two_fees(tariff: Tariff, workload: [Int]) {
  require tariff.charges.size == workload.size
  require every units in workload { units >= 0 }

  claim fee(tariff, workload) <= higher_fee(tariff, workload)
  claim fee(tariff, workload) == higher_fee(tariff, workload) or any at in 0..workload.size {
    billed_units(tariff, workload, at) > owed_units(tariff, workload, at)
  }

  prove every at in 0..workload.size {
    0 <= line_amount(tariff, workload, at) <= higher_amount(tariff, workload, at)
  }

  prove every at in 0..workload.size {
    line_amount(tariff, workload, at) == higher_amount(tariff, workload, at)
      or billed_units(tariff, workload, at) > owed_units(tariff, workload, at)
  }
}

// A request that can be priced whole can be priced without any of its parts.
pub proof fn omitting_never_overflows(tariff: Tariff, tasks: [Task], omitted: [Int]) {
  require fits(tariff, workload_of(tariff, tasks, []))

  claim fits(tariff, workload_of(tariff, tasks, omitted))

  less_work_fits(tariff, workload_of(tariff, tasks, omitted), workload_of(tariff, tasks, []))
}

// Rounding never invents labor where there's none, nor moves it by a whole step.
pub proof fn rounding_is_slight(rounding: Rounding, minutes: Count) {
  claim rounded(rounding, 0) == 0
  claim (rounded(rounding, minutes) - minutes).abs() < rounding.step_minutes
}

// An hour or a page that's priced at a dollar costs a dollar. The rules count in the units of a
// Price and of a Usd, so this ties those to money.
pub proof fn a_dollar_costs_a_dollar(charge: Charge) {
  require charge.price == 1

  claim Usd.units(cost(charge.work, charge.price, if charge.work is :copying { 1 } else { 60 }))
    == 1
}

spec fn is_exempt(tariff: Tariff, at: Int) -> Bool {
  tariff.charges.get(at) is some(charge) and charge.liability is :exempt
}

pub spec fn owes_no_more(tariff: Tariff, less: [Int], more: [Int]) -> Bool {
  less.size == more.size == tariff.charges.size
    and every at in 0..less.size { is_exempt(tariff, at) or 0 <= less[at] <= more[at] }
}

pub proof fn less_work_never_costs_more(tariff: Tariff, less: [Int], more: [Int]) {
  require owes_no_more(tariff, less, more)

  claim subtotal(tariff, less) <= subtotal(tariff, more)
  claim fee(tariff, less) <= fee(tariff, more)

  prove every at in 0..less.size {
    0 <= line_amount(tariff, less, at) <= line_amount(tariff, more, at)
  } by {
    no_line_costs_more(tariff, less, more, at)
  }
}

pub proof fn less_work_fits(tariff: Tariff, less: [Int], more: [Int]) {
  require less.size == more.size == tariff.charges.size, fits(tariff, more)
  require every at, units in less { 0 <= units <= more[at] }

  claim fits(tariff, less)

  less_work_never_costs_more(tariff, less, more)

  // Rounding can push a line past the limit, but no line of the smaller bill is rounded higher.
  prove every at in 0..less.size {
    billed_units(tariff, less, at) <= billed_units(tariff, more, at)
  } by {
    // Each line has no more work than before, and finds no less of its allowance left.
    no_line_costs_more(tariff, less, more, at)
  }
}
