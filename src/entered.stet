// What a schedule and a request mean, stated for the prover in the terms that they're entered in.
// The code claims to agree with this, so nothing here may call the code.
import ./amounts { Price }
import ./schedule { Category, Schedule }
import ./tariff { Charge, Liability, Tariff, Work }

// Returns none if the schedule has no such rate for this kind of work.
pub spec fn price_of(schedule: Schedule, work: Work, rate: Text) -> Price? {
  if work is :copying { schedule.page_rates.get(rate) } else { schedule.hourly_rates.get(rate) }
}

pub spec fn is_right_liability(category: Category, work: Work, liability: Liability) -> Bool {
  is_owed = category.pays_for.has(work)
  match liability {
    :exempt => not is_owed
    :after_free_pages => is_owed and work is :copying
    :after_free_time => is_owed and work is not :copying and category.free_time_covers.has(work)
    :in_full => is_owed and work is not :copying and not category.free_time_covers.has(work)
  }
}

pub spec fn is_right_charge(schedule: Schedule, category: Category, charge: Charge) -> Bool {
  price_of(schedule, charge.work, charge.rate) == charge.price
    and is_right_liability(category, charge.work, charge.liability)
}

pub spec fn has_charge(charges: [Charge], work: Work, rate: Text) -> Bool {
  any charge in charges { charge.work == work and charge.rate == rate }
}

pub spec fn has_no_repeats(charges: [Charge]) -> Bool {
  charges.all_distinct(charge => (charge.work, charge.rate))
}

// An allowance goes by price, then to search before review, and then by the rate's name.
pub spec fn is_free_before(schedule: Schedule, first: Charge, second: Charge) -> Bool {
  if first.price != second.price {
    return (first.price > second.price) == (schedule.free_first is :highest_rate)
  }

  if first.work != second.work { return first.work is :search or second.work is :copying }
  first.rate < second.rate
}

// The tariff has the schedule's terms for this category, and one charge for each kind of work at
// each of its rates, in the order that the allowances are spent.
pub spec fn is_tariff_for(schedule: Schedule, category: Category, tariff: Tariff) -> Bool {
  charges = tariff.charges
  tariff.free_minutes == category.free_time.minutes
    and tariff.free_pages == category.free_pages
    and tariff.waive_below == schedule.waive_below
    and tariff.rounding.step_minutes == schedule.round_labor.to.minutes
    and tariff.rounding.direction == schedule.round_labor.direction
    and (every charge in charges { is_right_charge(schedule, category, charge) })
    and (every work: Work {
      every rate: Text {
        price_of(schedule, work, rate) is none or has_charge(charges, work, rate)
      }
    })
    and has_no_repeats(charges)
    and every at in 1..charges.size { is_free_before(schedule, charges[at - 1], charges[at]) }
}
