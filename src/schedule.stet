// An agency's fee schedule, as a data desk enters it.
import json { Json }
import ./amounts { Amount, Count, Price, Time }
import ./tariff { Charge, Direction, Liability, Rounding, Tariff, Work }

pub data Schedule {
  hourly_rates: Map<Text, Price> = Map(),  // by grade of staff, for searching and review alike
  page_rates: Map<Text, Price> = Map(),    // by kind of copy
  round_labor: RoundLabor = RoundLabor { to: Time { minutes: 1 }, direction: :up },
  free_first: FreeFirst = :highest_rate,
  waive_below: Amount = 0,
  categories: Map<Text, Category>,
}

pub data RoundLabor { to: Time, direction: Direction }
  where to.minutes >= 1, "can't round to less than a minute"

// Which minutes and pages are the free ones, when a request has several rates.
pub type FreeFirst = highest_rate | lowest_rate

// What one kind of requester pays for, and what each of their requests gets free.
pub data Category {
  pays_for: List<Work>,
  free_time: Time = Time { minutes: 0 },
  free_time_covers: List<Work> = [:search, :review],
  free_pages: Count = 0,
} where not free_time_covers.has(:copying), "free time can't cover copying"

pub Schedule is Json

// An unknown field is refused, since a misspelled allowance would otherwise raise the fee
// unnoticed.
pub fn Schedule.from_json(source: [u8]) -> Schedule { json.decode_strict<Schedule>(source) }

// Returns none if the schedule has no such category.
pub fn Schedule.tariff_for(self, category_name: Str) -> Tariff? {
  claim (result is not none) == @categories.has(category_name)
  claim if result is some(tariff) and @categories.get(category_name) is some(chosen) {
    tariff.free_minutes == chosen.free_time.minutes
      and tariff.free_pages == chosen.free_pages
      and tariff.waive_below == @waive_below
      and every charge in tariff.charges {
        (charge.liability is :exempt) == not chosen.pays_for.has(charge.work)
      }
  }

  category = try @categories.get(category_name)
  var charges = List<Charge>()
  for work in Work.all {
    rates = if work.is_labor { @hourly_rates } else { @page_rates }
    for rate, price in rates {
      charges.push(Charge { work, rate, price, liability: category.liability_for(work) })
    }
  }

  // Ties go by name, so that the order in which rates were entered can't change a fee.
  charges.sort_by(charge => (@free_first.rank(charge.price), Int(charge.work), charge.rate[..]))
  Tariff {
    charges,
    free_minutes: category.free_time.minutes,
    free_pages: category.free_pages,
    rounding: Rounding { step_minutes: @round_labor.to.minutes, direction: @round_labor.direction },
    waive_below: @waive_below,
  }
}

fn Category.liability_for(self, work: Work) -> Liability {
  if not @pays_for.has(work) { return :exempt }
  if not work.is_labor { return :after_free_pages }
  if @free_time_covers.has(work) { :after_free_time } else { :in_full }
}

// An allowance is spent on the lowest rank first.
fn FreeFirst.rank(self, price: Price) -> Int {
  match self {
    :highest_rate => -price.units
    :lowest_rate => price.units
  }
}
