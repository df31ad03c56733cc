// What a schedule and a request mean, stated for the prover in the terms that they're entered in.
// The code claims to agree with this, so nothing here may call the code.
import unicode
import ./amounts { Amount, Price }
import ./estimate { Task }
import ./request { Part, Request, SharedSearch }
import ./rules
import ./schedule { Category, Schedule }
import ./tariff { BulkPrice, Charge, HigherFee, Tariff, Work }

// Returns none if the schedule has no such rate for this kind of work.
pub spec fn price_of(schedule: Schedule, work: Work, rate: Text) -> Price? {
  if work is :copying { schedule.page_rates.get(rate) } else { schedule.hourly_rates.get(rate) }
}

// Only copies have bulk prices, even if a grade of staff has the same name as a kind of copy.
pub spec fn bulk_price_of(schedule: Schedule, work: Work, rate: Text) -> BulkPrice? {
  if work is :copying { schedule.bulk_pages.get(rate) } else { none }
}

// Each bulk price is for a kind in `page_rates`, and is below its price there.
pub spec fn has_sound_bulk_prices(schedule: Schedule) -> Bool {
  every kind, bulk in schedule.bulk_pages {
    schedule.page_rates.get(kind) is some(ordinary) and bulk.price < ordinary
  }
}

// An allowance is only for work that it covers and that has a price.
pub spec fn is_right_liability(category: Category, charge: Charge) -> Bool {
  work = charge.work
  is_owed = category.pays_for.has(work)
  may_be_free = charge.price > 0 and (work is :copying or category.free_time_covers.has(work))
  match charge.liability {
    :exempt => not is_owed
    :after_free_pages => is_owed and may_be_free and work is :copying
    :after_free_time => is_owed and may_be_free and work is not :copying
    :in_full => is_owed and not may_be_free
  }
}

pub spec fn is_right_charge(schedule: Schedule, category: Category, charge: Charge) -> Bool {
  price_of(schedule, charge.work, charge.rate) == charge.price
    and bulk_price_of(schedule, charge.work, charge.rate) == charge.bulk
    and is_right_liability(category, charge)
}

pub spec fn has_charge(charges: [Charge], work: Work, rate: Text) -> Bool {
  any charge in charges { charge.work == work and charge.rate == rate }
}

pub spec fn has_no_repeats(charges: [Charge]) -> Bool {
  charges.all_distinct(charge => (charge.work, charge.rate))
}

// An allowance goes by price, then to search before review, and then by the rate's name.
pub spec fn is_free_before(schedule: Schedule, first: Charge, second: Charge) -> Bool {
  if first.price != second.price {
    return (first.price > second.price) == (schedule.free_first is :highest_rate)
  }

  if first.work != second.work { return first.work is :search or second.work is :copying }
  first.rate < second.rate
}

// The tariff has the schedule's terms for this category, and one charge for each kind of work at
// each of its rates, in the order that the allowances are spent.
pub spec fn is_tariff_for(schedule: Schedule, category: Category, tariff: Tariff) -> Bool {
  charges = tariff.charges
  tariff.free_minutes == category.free_time.minutes
    and tariff.free_pages == category.free_pages
    and tariff.waive_below == schedule.waive_below
    and tariff.rounding.step_minutes == schedule.round_labor.to.minutes
    and tariff.rounding.direction == schedule.round_labor.direction
    and (every charge in charges { is_right_charge(schedule, category, charge) })
    and (every work: Work {
      every rate: Text {
        price_of(schedule, work, rate) is none or has_charge(charges, work, rate)
      }
    })
    and has_no_repeats(charges)
    and every at in 1..charges.size { is_free_before(schedule, charges[at - 1], charges[at]) }
}

// A part's own minutes or pages of one kind of work at one rate.
pub spec fn own_units(part: Part, work: Work, rate: Text) -> Int {
  match work {
    :search => part.search.get(rate)?.minutes else 0
    :review => part.review.get(rate)?.minutes else 0
    :copying => part.pages.get(rate) else 0
  }
}

pub spec fn remains(shared: SharedSearch, omitted: [Text]) -> Bool {
  any name in shared.parts { not omitted.has(name) }
}

// A shared search counts once, for as long as any of its parts remains.
pub spec fn shared_units(shared: SharedSearch, omitted: [Text], work: Work, rate: Text) -> Int {
  if work is not :search or not remains(shared, omitted) { return 0 }
  shared.search.get(rate)?.minutes else 0
}

// All of one kind of work at one rate, when the named parts are omitted.
pub spec fn total_units(
  parts: [Part],
  searches: [SharedSearch],
  omitted: [Text],
  work: Work,
  rate: Text,
) -> Int {
  parts.sum(part => if omitted.has(part.name) { 0 } else { own_units(part, work, rate) })
    + searches.sum(shared => shared_units(shared, omitted, work, rate))
}

pub spec fn is_priced_part(charges: [Charge], part: Part) -> Bool {
  (every rate, _ in part.search { has_charge(charges, :search, rate) })
    and (every rate, _ in part.review { has_charge(charges, :review, rate) })
    and every rate, _ in part.pages { has_charge(charges, :copying, rate) }
}

pub spec fn has_part(parts: [Part], name: Text) -> Bool {
  any part in parts { part.name == name }
}

pub spec fn is_sound_search(charges: [Charge], parts: [Part], shared: SharedSearch) -> Bool {
  not shared.parts.is_empty()
    and shared.parts.all_distinct(name => name)
    and (every name in shared.parts { has_part(parts, name) })
    and every rate, _ in shared.search { has_charge(charges, :search, rate) }
}

// A request with these parts and searches has none of the mistakes that are refused. Two of them
// have the same name if its words are the same, however those are spaced.
pub spec fn is_sound(charges: [Charge], parts: [Part], searches: [SharedSearch]) -> Bool {
  parts.all_distinct(part => unicode.words(part.name))
    and searches.all_distinct(shared => unicode.words(shared.name))
    and (every part in parts { is_priced_part(charges, part) })
    and every shared in searches { is_sound_search(charges, parts, shared) }
}

// The search has some time, and wherever it does, each of its parts has just as much of its own.
pub spec fn is_under_each_part(parts: [Part], shared: SharedSearch) -> Bool {
  (any _, time in shared.search { time.minutes > 0 }) and every rate, time in shared.search {
    time.minutes == 0 or every part in parts {
      not shared.parts.has(part.name) or own_units(part, :search, rate) == time.minutes
    }
  }
}

pub spec fn possible_double_entries(request: Request) -> [Text] {
  request.shared_searches
    .filter(shared => is_under_each_part(request.parts, shared))
    .map(shared => shared.name)
}

pub spec fn are_same_parts(request: Request, positions: [Int], names: [Text]) -> Bool {
  every at, part in request.parts { positions.has(at) == names.has(part.name) }
}

// Whichever of the request's parts are omitted, the tasks put just the work of `parts` and
// `searches` under each charge. So none is lost, repeated, or given to the wrong charge or parts.
pub spec fn lists_the_work(
  tasks: [Task],
  charges: [Charge],
  request: Request,
  parts: [Part],
  searches: [SharedSearch],
) -> Bool {
  every positions: List<Int> {
    every names: List<Text> {
      if are_same_parts(request, positions, names) {
        every at, charge in charges {
          rules.needed_units(tasks, positions, at)
            == total_units(parts, searches, names, charge.work, charge.rate)
        }
      }
    }
  }
}

// The request's total for each of the tariff's charges, when the named parts are omitted.
pub spec fn workload(tariff: Tariff, request: Request, omitted: [Text]) -> [Int] {
  tariff.charges.map(
    charge => total_units(request.parts, request.shared_searches, omitted, charge.work, charge.rate)
  )
}

// The lower fee alone, for comparing. A fee that's shown is claimed by `are_fees_without`.
pub spec fn fee_without(tariff: Tariff, request: Request, omitted: [Text]) -> Int {
  rules.fee(tariff, workload(tariff, request, omitted))
}

// These are the request's two fees when the named parts are omitted.
pub spec fn are_fees_without(
  tariff: Tariff,
  request: Request,
  omitted: [Text],
  lower: Amount,
  higher: HigherFee,
) -> Bool {
  rules.are_right_fees(tariff, workload(tariff, request, omitted), lower, higher)
}

// `narrowed` is the request as it would have been entered without the named parts. It has no quote
// unless it's the whole request.
pub spec fn is_narrowed(request: Request, names: [Text], narrowed: Request) -> Bool {
  kept = request.shared_searches.filter(shared => shared.parts.is_empty() or remains(shared, names))
  narrowed.category == request.category
    and narrowed.quote == (if names.is_empty() { request.quote } else { none })
    and identical(narrowed.parts, request.parts.filter(part => not names.has(part.name)))
    and narrowed.shared_searches.size == kept.size
    and every at, shared in narrowed.shared_searches {
      shared.name == kept[at].name
        and identical(shared.search, kept[at].search)
        and shared.parts == kept[at].parts.filter(name => not names.has(name))
    }
}
