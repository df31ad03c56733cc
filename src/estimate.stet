// Prices a request whole, and then with each of its parts omitted.
import ./amounts { Amount, Count, TooLarge }
import ./laws
import ./rules
import ./tariff { Bill, Tariff }

// A piece of work, which is done once for all the parts that need it. `charge` is a position in the
// tariff's charges, and `parts` are positions in the request's parts.
pub data Task { charge: Size, units: Count, parts: List<Size> }

pub data Estimate { bill: Bill, fees_without: List<Amount> }

pub fn price(tariff: Tariff, tasks: [Task], part_count: Size) -> Estimate {
  require every task in tasks { task.fits(tariff.charges.size, part_count) }

  spec whole = rules.workload_of(tariff, tasks, [])

  claim never panics
  claim succeeds == rules.fits(tariff, whole)
  claim if succeeds { rules.is_right_bill(tariff, whole, result.bill) }
  claim if succeeds { rules.gives_allowances(tariff, whole, result.bill) }
  claim if succeeds {
    result.fees_without.size == part_count and every part, fee in result.fees_without {
      fee.units == rules.fee_without(tariff, tasks, [part])
    }
  }

  tally = Tally.of(tasks, tariff.charges.size, part_count)
  prove tally.whole == rules.workload_of(tariff, tasks, [])
  bill = tariff.bill(tally.whole)
  var fees_without = List<Amount>()
  for part in 0..part_count {
    invariant fees_without.size == part

    workload = tally.without(part)
    prove workload == rules.workload_of(tariff, tasks, [part])
    proof laws.omitting_never_overflows(tariff, tasks, [part])
    fees_without.push(tariff.bill(workload).fee)
  }

  Estimate { bill, fees_without }
}

pub fn Task.fits(self, charge_count: Size, part_count: Size) -> Bool {
  @charge < charge_count and not @parts.is_empty() and @parts.all(part => part < part_count)
}

// The part whose omission would do away with this task, or none if another part would still need
// it.
fn Task.sole_part(self) -> Size? {
  first = try @parts.first()
  if @parts.all(part => part == first) { first } else { none }
}

// The total for each charge, and how much of it each part alone needs. With those, omitting a part
// is a subtraction, and doesn't take another pass over the tasks.
type Tally { whole: List<Count>, own: List<List<Count>> }

spec fn is_tally_of(
  whole: [Count],
  own: [List<Count>],
  tasks: [Task],
  charge_count: Int,
  part_count: Int,
) -> Bool {
  whole.size == charge_count
    and own.size == part_count
    and (every charge, units in whole { units == rules.needed_units(tasks, [], charge) })
    and every part, row in own {
      row.size == charge_count and every charge, units in row {
        whole[charge] - units == rules.needed_units(tasks, [part], charge)
      }
    }
}

fn Tally.of(tasks: [Task], charge_count: Size, part_count: Size) -> Tally {
  require every task in tasks { task.fits(charge_count, part_count) }

  claim succeeds
    == every charge in 0..charge_count { rules.needed_units(tasks, [], charge) <= Int.max_value() }

  claim if succeeds {
    is_tally_of(result.whole, result.own, tasks, charge_count, part_count)
  }

  var whole = List<Count>.filled(charge_count, 0)
  var own = List.filled(part_count, whole)
  for at, task in tasks {
    invariant is_tally_of(whole, own, tasks[..at], charge_count, part_count)

    whole[task.charge] = whole[task.charge].checked_add(task.units) else fail TooLarge {}
    if task.sole_part() is some(part) { own[part][task.charge] += task.units }
  }

  Tally { whole, own }
}

fn Tally.without(self, part: Size) -> List<Count> {
  List<Count>.filled_by(@whole.size, charge => @whole[charge] - @own[part][charge])
}
