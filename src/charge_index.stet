// Finds the charge that a request means by a kind of work and the name of a rate.
import ./amounts { Count, Time }
import ./entered
import ./estimate { Task }
import ./rules
import ./tariff { Charge, Work }

// Where each kind of work at each rate is in a tariff's charges. There's a map for each kind of
// work, since looking up a pair would copy the rate's name.
pub type ChargeIndex {
  positions: [Map<Text, Size>; 3],
  pub readonly charges: ProofOnly<List<Charge>>,
}
  claim entered.has_no_repeats(@charges) and are_positions_of(@charges, @positions)

spec fn are_positions_of(charges: [Charge], positions: [Map<Text, Size>; 3]) -> Bool {
  (every work: Work {
    every rate, at in positions[Int(work)] {
      at < charges.size and charges[at].work == work and charges[at].rate == rate
    }
  }) and every charge in charges { positions[Int(charge.work)].has(charge.rate) }
}

pub fn ChargeIndex.of(charges: [Charge]) -> ChargeIndex {
  proved require entered.has_no_repeats(charges)

  claim result.charges == charges

  var positions: [Map<Text, Size>; 3] = [Map(), Map(), Map()]
  for at, charge in charges {
    invariant are_positions_of(charges[..at], positions)

    positions[Int(charge.work)][charge.rate] = at
  }

  ChargeIndex { positions, charges: proof_only(charges) }
}

pub fn ChargeIndex.has(self, work: Work, rate: Str) -> Bool {
  claim result == entered.has_charge(@charges, work, rate)

  @positions[Int(work)].has(rate)
}

fn ChargeIndex.find(self, work: Work, rate: Str) -> Size {
  proved require entered.has_charge(@charges, work, rate)

  claim never panics
  claim result < @charges.size
  claim every at, charge in @charges {
    (at == result) == (charge.work == work and charge.rate == rate)
  }

  @positions[Int(work)].get(rate) else panic("the request's rates have been checked")
}

// Adds a task for each rate, which all of `parts` need.
pub fn ChargeIndex.add_labor(
  self,
  edit tasks: List<Task>,
  work: Work,
  times: Map<Text, Time>,
  parts: [Size],
) {
  proved require every rate, _ in times { entered.has_charge(@charges, work, rate) }

  claim never panics
  claim every task in tasks {
    (old tasks).has(task) or (task.charge < @charges.size and task.parts == parts)
  }

  claim every at, charge in @charges {
    minutes = if charge.work == work { times.get(charge.rate)?.minutes else 0 } else { 0 }
    grows_by(old tasks, tasks, at, minutes, parts)
  }

  for rate, time in times {
    invariant every at, charge in @charges {
      is_done = charge.work == work and not _rest.has(charge.rate)
      minutes = if is_done { times.get(charge.rate)?.minutes else 0 } else { 0 }
      grows_by(old tasks, tasks, at, minutes, parts)
    }

    tasks.push(Task { charge: @find(work, rate), units: time.minutes, parts })
  }
}

pub fn ChargeIndex.add_copying(
  self,
  edit tasks: List<Task>,
  pages: Map<Text, Count>,
  parts: [Size],
) {
  proved require every rate, _ in pages { entered.has_charge(@charges, :copying, rate) }

  claim never panics
  claim every task in tasks {
    (old tasks).has(task) or (task.charge < @charges.size and task.parts == parts)
  }

  claim every at, charge in @charges {
    copies = if charge.work is :copying { pages.get(charge.rate) else 0 } else { 0 }
    grows_by(old tasks, tasks, at, copies, parts)
  }

  for rate, units in pages {
    invariant every at, charge in @charges {
      is_done = charge.work is :copying and not _rest.has(charge.rate)
      copies = if is_done { pages.get(charge.rate) else 0 } else { 0 }
      grows_by(old tasks, tasks, at, copies, parts)
    }

    tasks.push(Task { charge: @find(:copying, rate), units, parts })
  }
}

// A charge has `units` more work than before, for as long as any of `parts` remains.
spec fn grows_by(before: [Task], after: [Task], charge: Int, units: Int, parts: [Size]) -> Bool {
  every omitted: List<Int> {
    added = if any part in parts { not omitted.has(part) } { units } else { 0 }
    rules.needed_units(after, omitted, charge)
      == rules.needed_units(before, omitted, charge) + added
  }
}
