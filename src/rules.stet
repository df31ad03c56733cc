// What a fee is, stated for the prover and in exact arithmetic. The code claims to agree with this,
// so nothing here may call the code. Money is in cents.
import ./estimate { Task }
import ./tariff { Bill, Charge, Liability, Line, Rounding, Tariff }

// How much of the first `count` charges' work has this liability.
pub spec fn demand(tariff: Tariff, workload: [Int], liability: Liability, count: Int) -> Int {
  require count <= tariff.charges.size == workload.size

  range_list(0, count)
    .sum(at => if tariff.charges[at].liability == liability { workload[at] } else { 0 })
}

// A charge gets whatever the charges before it have left of its allowance.
pub spec fn free_units(tariff: Tariff, workload: [Int], at: Int) -> Int {
  require 0 <= at < tariff.charges.size == workload.size

  liability = tariff.charges[at].liability
  allowance = match liability {
    :exempt | :in_full => 0
    :after_free_time => tariff.free_minutes
    :after_free_pages => tariff.free_pages
  }

  min(workload[at], max(0, allowance - demand(tariff, workload, liability, at)))
}

pub spec fn rounded(rounding: Rounding, minutes: Int) -> Int {
  step = rounding.step_minutes
  lift = match rounding.direction {
    :up => step - 1
    :nearest => step / 2
    :down => 0
  }

  (minutes + lift) / step * step
}

pub spec fn billed_units(tariff: Tariff, workload: [Int], at: Int) -> Int {
  require 0 <= at < tariff.charges.size == workload.size

  charge = tariff.charges[at]
  if charge.liability is :exempt { return 0 }
  owed = workload[at] - free_units(tariff, workload, at)
  if charge.work is :copying { owed } else { rounded(tariff.rounding, owed) }
}

// A price's units are hundredths of a cent, for a page or for 60 minutes.
pub spec fn cost(charge: Charge, billed: Int) -> Int {
  exact = billed * charge.price.units
  if charge.work is :copying { (exact + 50) / 100 } else { (exact + 3000) / 6000 }
}

pub spec fn line_amount(tariff: Tariff, workload: [Int], at: Int) -> Int {
  require 0 <= at < tariff.charges.size == workload.size

  cost(tariff.charges[at], billed_units(tariff, workload, at))
}

pub spec fn subtotal(tariff: Tariff, workload: [Int]) -> Int {
  require tariff.charges.size == workload.size

  range_list(0, workload.size).sum(at => line_amount(tariff, workload, at))
}

pub spec fn fee(tariff: Tariff, workload: [Int]) -> Int {
  require tariff.charges.size == workload.size

  total = subtotal(tariff, workload)
  if total < tariff.waive_below.units { 0 } else { total }
}

pub spec fn is_right_line(tariff: Tariff, workload: [Int], at: Int, line: Line) -> Bool {
  require 0 <= at < tariff.charges.size == workload.size

  line.charge == tariff.charges[at]
    and line.estimated == workload[at]
    and line.free == free_units(tariff, workload, at)
    and line.billed == billed_units(tariff, workload, at)
    and line.amount.units == line_amount(tariff, workload, at)
}

pub spec fn given_free(lines: [Line], liability: Liability) -> Int {
  lines.sum(line => if line.charge.liability == liability { line.free } else { 0 })
}

pub spec fn is_right_bill(tariff: Tariff, workload: [Int], bill: Bill) -> Bool {
  require tariff.charges.size == workload.size

  bill.subtotal.units == subtotal(tariff, workload)
    and bill.fee.units == fee(tariff, workload)
    and bill.lines.size == tariff.charges.size
    and every at, line in bill.lines { is_right_line(tariff, workload, at, line) }
}

// The requester gets all of each allowance that they can use, and no more.
pub spec fn gives_allowances(tariff: Tariff, workload: [Int], bill: Bill) -> Bool {
  require tariff.charges.size == workload.size

  given_free(bill.lines, :after_free_time)
      == min(tariff.free_minutes, demand(tariff, workload, :after_free_time, workload.size))
    and given_free(bill.lines, :after_free_pages)
      == min(tariff.free_pages, demand(tariff, workload, :after_free_pages, workload.size))
}

// Whether every figure on the bill fits in 64 bits.
pub spec fn fits(tariff: Tariff, workload: [Int]) -> Bool {
  require tariff.charges.size == workload.size

  subtotal(tariff, workload) <= Int.max_value() and every at, units in workload {
    units <= Int.max_value() and billed_units(tariff, workload, at) <= Int.max_value()
  }
}

// A task is needed for as long as any of its parts remains.
pub spec fn is_needed(task: Task, omitted: [Int]) -> Bool {
  any part in task.parts { not omitted.has(part) }
}

// Each task that's needed counts once, however many parts need it.
pub spec fn needed_units(tasks: [Task], omitted: [Int], charge: Int) -> Int {
  tasks.sum(task => if task.charge == charge and is_needed(task, omitted) { task.units } else { 0 })
}

pub spec fn workload_of(tariff: Tariff, tasks: [Task], omitted: [Int]) -> [Int] {
  range_list(0, tariff.charges.size).map(charge => needed_units(tasks, omitted, charge))
}

// The fee for a request when these parts are omitted.
pub spec fn fee_without(tariff: Tariff, tasks: [Task], omitted: [Int]) -> Int {
  fee(tariff, workload_of(tariff, tasks, omitted))
}
