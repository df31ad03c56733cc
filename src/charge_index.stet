// Finds the charge that a request means by a kind of work and the name of a rate.
import ./amounts { Count, Time }
import ./entered
import ./estimate { Task }
import ./rules
import ./tariff { Charge, Work }

// Where each kind of work at each rate is in a tariff's charges.
pub type ChargeIndex {
  positions: Map<(Work, Text), Size>,
  pub readonly charges: ProofOnly<List<Charge>>,
}
  claim entered.has_no_repeats(@charges)
  claim every key, at in @positions {
    at < @charges.size and (@charges[at].work, @charges[at].rate) == key
  }
  claim every charge in @charges { @positions.has((charge.work, charge.rate)) }

pub fn ChargeIndex.of(charges: [Charge]) -> ChargeIndex {
  proved require entered.has_no_repeats(charges)

  claim result.charges == charges

  var positions = Map<(Work, Text), Size>()
  for at, charge in charges { positions[(charge.work, charge.rate)] = at }
  ChargeIndex { positions, charges: proof_only(charges) }
}

pub fn ChargeIndex.has(self, work: Work, rate: Str) -> Bool {
  claim result == entered.has_charge(@charges, work, rate)

  @positions.has((work, rate))
}

fn ChargeIndex.find(self, work: Work, rate: Str) -> Size {
  @positions.get((work, rate)) else panic("the request's rates have been checked")
}

// Adds a task for each rate, which all of `parts` need.
pub fn ChargeIndex.add_labor(
  self,
  edit tasks: List<Task>,
  work: Work,
  times: Map<Text, Time>,
  parts: [Size],
) {
  proved require every rate, _ in times { entered.has_charge(@charges, work, rate) }

  claim never panics
  claim every task in tasks {
    (old tasks).has(task) or (task.charge < @charges.size and task.parts == parts)
  }

  claim every at, charge in @charges {
    minutes = if charge.work == work { times.get(charge.rate)?.minutes else 0 } else { 0 }
    grows_by(old tasks, tasks, at, minutes, parts)
  }

  for rate, time in times {
    tasks.push(Task { charge: @find(work, rate), units: time.minutes, parts })
  }
}

pub fn ChargeIndex.add_copying(
  self,
  edit tasks: List<Task>,
  pages: Map<Text, Count>,
  parts: [Size],
) {
  proved require every rate, _ in pages { entered.has_charge(@charges, :copying, rate) }

  claim never panics
  claim every task in tasks {
    (old tasks).has(task) or (task.charge < @charges.size and task.parts == parts)
  }

  claim every at, charge in @charges {
    copies = if charge.work is :copying { pages.get(charge.rate) else 0 } else { 0 }
    grows_by(old tasks, tasks, at, copies, parts)
  }

  for rate, units in pages {
    tasks.push(Task { charge: @find(:copying, rate), units, parts })
  }
}

// A charge has `units` more work than before, for as long as any of `parts` remains.
spec fn grows_by(before: [Task], after: [Task], charge: Int, units: Int, parts: [Size]) -> Bool {
  every omitted: List<Int> {
    added = if any part in parts { not omitted.has(part) } { units } else { 0 }
    rules.needed_units(after, omitted, charge)
      == rules.needed_units(before, omitted, charge) + added
  }
}
