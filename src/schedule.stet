// An agency's fee schedule, as a data desk enters it.
import json { Json }
import ./amounts { Amount, Count, Price, Time }
import ./entered
import ./mistake { Mistake }
import ./tariff { BulkPrice, Charge, Direction, Liability, Rounding, Tariff, Work }

pub data Schedule {
  hourly_rates: Map<Text, Price> = Map(),    // by grade of staff, for searching and review alike
  page_rates: Map<Text, Price> = Map(),      // by kind of copy
  bulk_pages: Map<Text, BulkPrice> = Map(),  // by kind of copy
  round_labor: RoundLabor = RoundLabor { to: Time { minutes: 1 }, direction: :up },
  free_first: FreeFirst = :highest_rate,
  waive_below: Amount = 0,
  categories: Map<Text, Category>,
}

pub data RoundLabor { to: Time, direction: Direction }
  where to.minutes >= 1, "can't round to less than a minute"

// Which minutes and pages are the free ones, when a request has several rates.
pub type FreeFirst = highest_rate | lowest_rate

// What one kind of requester pays for, and what each of their requests gets free.
pub data Category {
  pays_for: List<Work>,
  free_time: Time = Time { minutes: 0 },
  free_time_covers: List<Work> = [:search, :review],
  free_pages: Count = 0,
} where not free_time_covers.has(:copying), "free time can't cover copying"

pub Schedule is Json

// An unknown field is refused, since a misspelled allowance would otherwise raise the fee
// unnoticed.
pub fn Schedule.from_json(source: [u8]) -> Schedule fails json.Error {
  schedule = json.decode_strict<Schedule>(source)
  if schedule.wrong_bulk_kind() is some(kind) {
    fail json.Error {
      path: "bulk_pages.{kind}",
      reason: if schedule.page_rates.has(kind) {
        "must have a price below the one in page_rates"
      } else {
        "isn't in page_rates"
      },
    }
  }

  schedule
}

// The first kind of copy whose bulk price isn't below an ordinary price for that kind.
internal fn Schedule.wrong_bulk_kind(self) -> Text? {
  claim (result is none) == entered.has_sound_bulk_prices(self)

  for kind, bulk in @bulk_pages {
    ordinary = @page_rates.get(kind) else return kind
    if bulk.price >= ordinary { return kind }
  }

  none
}

// Fails with a Mistake if the schedule has a wrong bulk price, or no such category.
internal fn Schedule.tariff_for(self, category_name: Str) -> Tariff {
  claim never panics
  claim succeeds == (@categories.has(category_name) and entered.has_sound_bulk_prices(self))
  claim if succeeds and @categories.get(category_name) is some(chosen) {
    entered.is_tariff_for(self, chosen, result)
  }

  if @wrong_bulk_kind() is some(kind) { fail Mistake.wrong_bulk_price(kind) }
  category = @categories.get(category_name) else fail Mistake.unknown_category(category_name)
  var charges = @charges_for(category, :search)
    + @charges_for(category, :review)
    + @charges_for(category, :copying)

  // Ties go by name, so that the order in which rates were entered can't change a fee.
  charges.sort_by(charge => (@free_first.rank(charge.price), Int(charge.work), charge.rate[..]))
  Tariff {
    charges,
    free_minutes: category.free_time.minutes,
    free_pages: category.free_pages,
    rounding: Rounding { step_minutes: @round_labor.to.minutes, direction: @round_labor.direction },
    waive_below: @waive_below,
  }
}

fn Schedule.charges_for(self, category: Category, work: Work) -> List<Charge> {
  proved require entered.has_sound_bulk_prices(self)

  claim every charge in result {
    charge.work == work and entered.is_right_charge(self, category, charge)
  }

  claim every rate: Text {
    entered.price_of(self, work, rate) is none or entered.has_charge(result, work, rate)
  }

  claim entered.has_no_repeats(result)

  rates = if work.is_labor { @hourly_rates } else { @page_rates }
  rates.map((rate, price) => Charge {
    work,
    rate,
    price,
    liability: category.liability_for(work, price),
    bulk: if work.is_labor { none } else { @bulk_pages.get(rate) },
  })
}

fn Category.liability_for(self, work: Work, price: Price) -> Liability {
  if not @pays_for.has(work) { return :exempt }
  if price == 0 { return :in_full }  // An allowance is kept for work that costs money.
  if not work.is_labor { return :after_free_pages }
  if @free_time_covers.has(work) { :after_free_time } else { :in_full }
}

// An allowance is spent on the lowest rank first.
fn FreeFirst.rank(self, price: Price) -> Int {
  match self {
    :highest_rate => -price.units
    :lowest_rate => price.units
  }
}
