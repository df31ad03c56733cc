// What a fee is, stated for the prover and in exact arithmetic. The code claims to agree with this,
// so nothing here may call the code. Money is in cents.
import ./amounts { Amount, Price }
import ./estimate { Task }
import ./tariff { Bill, Charge, HigherFee, Liability, Line, Rounding, Tariff, Work }

// How much of the first `count` charges' work has this liability.
pub spec fn demand(tariff: Tariff, workload: [Int], liability: Liability, count: Int) -> Int {
  require count <= tariff.charges.size == workload.size

  range_list(0, count)
    .sum(at => if tariff.charges[at].liability == liability { workload[at] } else { 0 })
}

// A charge gets whatever the charges before it have left of its allowance.
pub spec fn free_units(tariff: Tariff, workload: [Int], at: Int) -> Int {
  require 0 <= at < tariff.charges.size == workload.size

  liability = tariff.charges[at].liability
  allowance = match liability {
    :exempt | :in_full => 0
    :after_free_time => tariff.free_minutes
    :after_free_pages => tariff.free_pages
  }

  min(workload[at], max(0, allowance - demand(tariff, workload, liability, at)))
}

pub spec fn rounded(rounding: Rounding, minutes: Int) -> Int {
  step = rounding.step_minutes
  lift = match rounding.direction {
    :up => step - 1
    :nearest => step / 2
    :down => 0
  }

  (minutes + lift) / step * step
}

// What's left to pay for after the allowance and any rounding of labor.
pub spec fn owed_units(tariff: Tariff, workload: [Int], at: Int) -> Int {
  require 0 <= at < tariff.charges.size == workload.size

  charge = tariff.charges[at]
  if charge.liability is :exempt { return 0 }
  owed = workload[at] - free_units(tariff, workload, at)
  if charge.work is :copying { owed } else { rounded(tariff.rounding, owed) }
}

// A price's units are hundredths of a cent, for a page or for 60 minutes.
pub spec fn cost(work: Work, price: Price, billed: Int) -> Int {
  exact = billed * price.units
  if work is :copying { (exact + 50) / 100 } else { (exact + 3000) / 6000 }
}

// An order is in bulk if it's large enough, or would cost more than the smallest one that is.
pub spec fn is_in_bulk(charge: Charge, owed: Int) -> Bool {
  bulk = charge.bulk else return false
  owed >= bulk.from or cost(:copying, charge.price, owed) > cost(:copying, bulk.price, bulk.from)
}

pub spec fn order_size(charge: Charge, owed: Int) -> Int {
  if charge.bulk is some(bulk) and is_in_bulk(charge, owed) { max(owed, bulk.from) } else { owed }
}

pub spec fn order_price(charge: Charge, owed: Int) -> Price {
  if charge.bulk is some(bulk) and is_in_bulk(charge, owed) { bulk.price } else { charge.price }
}

pub spec fn order_cost(charge: Charge, owed: Int) -> Int {
  cost(charge.work, order_price(charge, owed), order_size(charge, owed))
}

pub spec fn billed_units(tariff: Tariff, workload: [Int], at: Int) -> Int {
  require 0 <= at < tariff.charges.size == workload.size

  order_size(tariff.charges[at], owed_units(tariff, workload, at))
}

pub spec fn line_amount(tariff: Tariff, workload: [Int], at: Int) -> Int {
  require 0 <= at < tariff.charges.size == workload.size

  order_cost(tariff.charges[at], owed_units(tariff, workload, at))
}

pub spec fn subtotal(tariff: Tariff, workload: [Int]) -> Int {
  require tariff.charges.size == workload.size

  range_list(0, workload.size).sum(at => line_amount(tariff, workload, at))
}

pub spec fn fee(tariff: Tariff, workload: [Int]) -> Int {
  require tariff.charges.size == workload.size

  total = subtotal(tariff, workload)
  if total < tariff.waive_below.units { 0 } else { total }
}

// For the higher fee, only an order that reaches `from` is at the bulk price.
pub spec fn higher_amount(tariff: Tariff, workload: [Int], at: Int) -> Int {
  require 0 <= at < tariff.charges.size == workload.size

  (charge, owed) = (tariff.charges[at], owed_units(tariff, workload, at))
  price = if charge.bulk is some(bulk) and owed >= bulk.from { bulk.price } else { charge.price }
  cost(charge.work, price, owed)
}

pub spec fn higher_fee(tariff: Tariff, workload: [Int]) -> Int {
  require tariff.charges.size == workload.size

  total = range_list(0, workload.size).sum(at => higher_amount(tariff, workload, at))
  if total < tariff.waive_below.units { 0 } else { total }
}

// A higher fee is given exactly, unless it doesn't fit in 64 bits.
pub spec fn stands_for(higher: HigherFee, cents: Int) -> Bool {
  match higher {
    :exactly(amount) => amount.units == cents
    :too_large => cents > Int.max_value()
  }
}

// A fee that's shown comes with its higher fee, so claim the two together, by this.
pub spec fn are_right_fees(
  tariff: Tariff,
  workload: [Int],
  lower: Amount,
  higher: HigherFee,
) -> Bool {
  require tariff.charges.size == workload.size

  lower.units == fee(tariff, workload) and stands_for(higher, higher_fee(tariff, workload))
}

pub spec fn is_right_line(tariff: Tariff, workload: [Int], at: Int, line: Line) -> Bool {
  require 0 <= at < tariff.charges.size == workload.size

  line.charge == tariff.charges[at]
    and line.estimated == workload[at]
    and line.free == free_units(tariff, workload, at)
    and line.billed == billed_units(tariff, workload, at)
    and line.price == order_price(tariff.charges[at], owed_units(tariff, workload, at))
    and line.amount.units == line_amount(tariff, workload, at)
}

pub spec fn given_free(lines: [Line], liability: Liability) -> Int {
  lines.sum(line => if line.charge.liability == liability { line.free } else { 0 })
}

pub spec fn is_right_bill(tariff: Tariff, workload: [Int], bill: Bill) -> Bool {
  require tariff.charges.size == workload.size

  bill.subtotal.units == subtotal(tariff, workload)
    and are_right_fees(tariff, workload, bill.fee, bill.higher_fee)
    and bill.lines.size == tariff.charges.size
    and every at, line in bill.lines { is_right_line(tariff, workload, at, line) }
}

// The requester gets all of each allowance that they can use, and no more.
pub spec fn gives_allowances(tariff: Tariff, workload: [Int], bill: Bill) -> Bool {
  require tariff.charges.size == workload.size

  given_free(bill.lines, :after_free_time)
      == min(tariff.free_minutes, demand(tariff, workload, :after_free_time, workload.size))
    and given_free(bill.lines, :after_free_pages)
      == min(tariff.free_pages, demand(tariff, workload, :after_free_pages, workload.size))
}

// Whether every figure on the bill fits in 64 bits.
pub spec fn fits(tariff: Tariff, workload: [Int]) -> Bool {
  require tariff.charges.size == workload.size

  subtotal(tariff, workload) <= Int.max_value() and every at, units in workload {
    units <= Int.max_value() and billed_units(tariff, workload, at) <= Int.max_value()
  }
}

// A task is needed for as long as any of its parts remains.
pub spec fn is_needed(task: Task, omitted: [Int]) -> Bool {
  any part in task.parts { not omitted.has(part) }
}

// Each task that's needed counts once, however many parts need it.
pub spec fn needed_units(tasks: [Task], omitted: [Int], charge: Int) -> Int {
  tasks.sum(task => if task.charge == charge and is_needed(task, omitted) { task.units } else { 0 })
}

pub spec fn workload_of(tariff: Tariff, tasks: [Task], omitted: [Int]) -> [Int] {
  range_list(0, tariff.charges.size).map(charge => needed_units(tasks, omitted, charge))
}

// The fee for a request when these parts are omitted.
pub spec fn fee_without(tariff: Tariff, tasks: [Task], omitted: [Int]) -> Int {
  fee(tariff, workload_of(tariff, tasks, omitted))
}
