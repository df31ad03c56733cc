// Turns a request's total minutes and pages into a bill. It only ever sees totals, so it can't give
// an allowance twice or round a part by itself.
import ./amounts { Amount, Count, Price, TooLarge, Usd }
import ./rules

// Labor is counted in minutes and priced by the hour. Copying is counted and priced by the page.
pub table Work | is_labor: Bool {
  search       | true
  review       | true
  copying      | false
}

// How much of a charge the requester owes: none, all, or what's left after an allowance.
pub type Liability = exempt | in_full | after_free_time | after_free_pages

// The price of every page of one kind, in an order of `from` pages or more.
pub data BulkPrice { from: Int where it >= 1, price: Price where it > 0 }

// One thing that an agency bills for, such as searching at the rate named "clerical". `price` is
// the ordinary one.
pub data Charge {
  work: Work,
  rate: Text,
  price: Price,
  liability: Liability,
  bulk: BulkPrice? = none,
} where bulk is not some(offer) or (work is :copying and offer.price < price)

// With `nearest`, half a step rounds up.
pub type Direction = up | nearest | down
pub type Step = Int where it >= 1
pub data Rounding { step_minutes: Step = 1, direction: Direction = :up }

// A fee schedule as it applies to one category of requester. The allowances are spent on the
// charges in the order that they're listed.
pub data Tariff {
  charges: List<Charge>,
  free_minutes: Count = 0,
  free_pages: Count = 0,
  rounding: Rounding = Rounding {},
  waive_below: Amount = 0,
}

// How one charge was worked out. The counts are minutes for labor, and pages for copying.
pub data Line {
  charge: Charge,
  estimated: Count,
  free: Count,    // covered by an allowance
  billed: Count,  // what's left to pay for, after rounding labor, or pages up to a bulk order
  price: Price,   // what it was charged at: the charge's ordinary price, or its bulk price
  amount: Amount,
}

pub fn Line.is_bulk(self) -> Bool { @price < @charge.price }

// What a fee comes to if the agency charges the ordinary price for every kind of copy that's short
// of `from`. It's often the same as that fee. `too_large` doesn't fit in 64 bits.
pub type HigherFee = exactly(Amount) | too_large

// `fee` is what the requester owes: the subtotal, or nothing if that's below the threshold.
pub data Bill { lines: List<Line>, subtotal: Amount, fee: Amount, higher_fee: HigherFee }

pub fn Bill.is_waived(self) -> Bool { @fee < @subtotal }

// Prices a workload, which has the request's total for each of the charges. The bill has a line for
// each of them too.
pub fn Tariff.bill(self, workload: [Count]) -> Bill {
  require workload.size == @charges.size

  claim never panics
  claim succeeds == rules.fits(self, workload)
  claim if succeeds { rules.is_right_bill(self, workload, result) }
  claim if succeeds { rules.gives_allowances(self, workload, result) }

  var lines = List<Line>(), subtotal: Amount = 0
  var minutes_left: Count = @free_minutes, pages_left: Count = @free_pages
  for at, charge in @charges {
    invariant lines.size == at
      and every done, line in lines { rules.is_right_line(self, workload, done, line) }
    invariant subtotal.units
      == range_list(0, at).sum(done => rules.line_amount(self, workload, done))
    invariant minutes_left
      == max(0, @free_minutes - rules.demand(self, workload, :after_free_time, at))
    invariant pages_left
      == max(0, @free_pages - rules.demand(self, workload, :after_free_pages, at))
    invariant rules.given_free(lines, :after_free_time) == @free_minutes - minutes_left
    invariant rules.given_free(lines, :after_free_pages) == @free_pages - pages_left

    estimated = workload[at]
    free = match charge.liability {
      :exempt | :in_full => 0
      :after_free_time => spend(edit minutes_left, estimated)
      :after_free_pages => spend(edit pages_left, estimated)
    }

    owed = if charge.liability is :exempt { 0 } else { estimated - free }
    (billed, price) = charge.order(if charge.work.is_labor { @rounding.round(owed) } else { owed })
    amount = Usd.units(Int.of(cents(charge.work, price, billed)) else fail TooLarge {})
    subtotal = subtotal.checked_add(amount) else fail TooLarge {}
    lines.push(Line { charge, estimated, free, billed, price, amount })
  }

  higher_fee = @higher_fee(lines, proof_only(workload))
  Bill { lines, subtotal, fee: @after_waiver(subtotal), higher_fee }
}

fn Tariff.after_waiver(self, subtotal: Amount) -> Amount {
  if subtotal < @waive_below { 0 } else { subtotal }
}

// Totals a bill's lines again, with each order that was made up to `from` at its ordinary price.
fn Tariff.higher_fee(self, lines: [Line], workload: ProofOnly<List<Count>>) -> HigherFee {
  proved require lines.size == workload.size == @charges.size
  proved require every at, line in lines { rules.is_right_line(self, workload, at, line) }

  claim rules.stands_for(result, rules.higher_fee(self, workload))

  var subtotal: Amount = 0
  for at, line in lines {
    invariant subtotal.units
      == range_list(0, at).sum(done => rules.higher_amount(self, workload, done))

    owed = line.estimated - line.free
    is_made_up = line.is_bulk() and line.billed > owed
    amount = if is_made_up { cents(:copying, line.charge.price, owed) } else { line.amount.units }
    prove amount == rules.higher_amount(self, workload, at)
    subtotal = Usd.units(Int.of(amount + subtotal.units) else return :too_large)
  }

  :exactly(@after_waiver(subtotal))
}

// Takes as much of `wanted` out of an allowance as it has left, and returns how much that was.
fn spend(edit allowance: Count, wanted: Count) -> Count {
  spent = min(allowance, wanted)
  allowance -= spent
  spent
}

fn Rounding.round(self, minutes: Count) -> Count {
  claim if succeeds { result == rules.rounded(self, minutes) }
  claim fails == (rules.rounded(self, minutes) > Int.max_value())

  over = minutes % @step_minutes
  short = @step_minutes - over
  goes_up = match @direction {
    :up => over > 0
    :nearest => over >= short
    :down => false
  }

  if not goes_up { return minutes - over }
  minutes.checked_add(short) else fail TooLarge {}
}

// Returns how many units to bill, and at which price. An order that's short of `from` is made up to
// it if that's cheaper, or else dropping a part could raise the fee.
fn Charge.order(self, owed: Count) -> (Count, Price) {
  claim result.0 == rules.order_size(self, owed) and result.1 == rules.order_price(self, owed)

  bulk = @bulk else return (owed, @price)
  if owed >= bulk.from { return (owed, bulk.price) }
  is_bulk_cheaper = cents(@work, bulk.price, bulk.from) < cents(@work, @price, owed)
  if is_bulk_cheaper { (bulk.from, bulk.price) } else { (owed, @price) }
}

// Rounds to the nearest cent, and half a cent up.
fn cents(work: Work, price: Price, billed: Count) -> i128 {
  claim result == rules.cost(work, price, billed)

  price_units_per_cent = 100
  priced_per = if work.is_labor { 60 } else { 1 }
  divisor = priced_per * price_units_per_cent
  (i128(billed) * price.units + divisor / 2) / divisor
}
