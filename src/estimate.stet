// Prices a request whole, and then with any of its parts omitted.
import ./amounts { Count }
import ./laws
import ./rules
import ./tally { Tally }
import ./tariff { Bill, Tariff }

// A piece of work, which is done once for all the parts that need it. `charge` is a position in the
// tariff's charges, and `parts` are positions in the request's parts.
pub data Task { charge: Size, units: Count, parts: List<Size> }

pub fn Task.fits(self, charge_count: Size, part_count: Size) -> Bool {
  @charge < charge_count and not @parts.is_empty() and @parts.all(part => part < part_count)
}

// `bill` is for all of the tasks.
pub type Estimate {
  pub readonly bill: Bill,
  pub readonly tariff: Tariff,
  pub readonly tally: Tally,
}
  claim @tally.charge_count() == @tariff.charges.size
  claim rules.fits(@tariff, rules.workload_of(@tariff, @tally.tasks, []))
  claim @bill.fee.units == rules.fee_without(@tariff, @tally.tasks, [])

pub fn price(tariff: Tariff, tasks: [Task], part_count: Size) -> Estimate {
  require every task in tasks { task.fits(tariff.charges.size, part_count) }

  spec whole = rules.workload_of(tariff, tasks, [])

  claim never panics
  claim succeeds == rules.fits(tariff, whole)
  claim if succeeds { rules.is_right_bill(tariff, whole, result.bill) }
  claim if succeeds { rules.gives_allowances(tariff, whole, result.bill) }
  claim if succeeds { result.tariff == tariff and result.tally.tasks == tasks }

  tally = Tally.of(tasks, tariff.charges.size)
  workload = tally.without([])
  prove workload == whole
  Estimate { bill: tariff.bill(workload), tariff, tally }
}

pub fn Estimate.bill_without(self, omitted: [Size]) -> Bill {
  spec left = rules.workload_of(@tariff, @tally.tasks, omitted)

  claim never panics
  claim succeeds and rules.are_right_fees(@tariff, left, result.fee, result.higher_fee)

  workload = @tally.without(omitted)
  proof laws.omitting_never_overflows(@tariff, @tally.tasks, omitted)
  @tariff.bill(workload)
}
