import ./amounts { Amount, TooLarge }
import ./tariff { Charge }

// A dollar a minute, so that a fee reads as the minutes that were billed.
fn by_the_minute(free_minutes: Count = 0, waive_below: Amount = 0) -> Tariff {
  charge = Charge { work: :search, rate: "staff", price: 60, liability: :after_free_time }
  Tariff { charges: [charge], free_minutes, waive_below }
}

fn search(units: Count, take parts: List<Size>) -> Task { Task { charge: 0, units, parts } }

fn Estimate.fee_without(self, omitted: [Size]) -> Amount { @bill_without(omitted).fee }

// The fee without each of the first `count` parts in turn.
fn Estimate.fees_without(self, count: Size) -> List<Amount> {
  List.filled_by(count, part => @fee_without([part]))
}

test "a shared search is charged once, and outlasts any one of its parts" {
  estimate = price(by_the_minute(), [search(100, [0, 1]), search(7, [0]), search(20, [2])], 3)
  expect estimate.bill.fee == 127
  expect estimate.fees_without(3) == [120, 127, 107]
}

test "a shared search goes when all of its parts are omitted together" {
  estimate = price(by_the_minute(), [search(100, [0, 1]), search(7, [0]), search(20, [2, 1])], 3)
  expect estimate.fee_without([1, 0]) == 20
  expect estimate.fee_without([0, 2]) == 120
  expect estimate.fee_without([0, 1, 2]) == 0
}

test "a task that lists one part twice goes with that part" {
  estimate = price(by_the_minute(), [search(100, [1, 1])], 2)
  expect estimate.bill.fee == 100
  expect estimate.fees_without(2) == [100, 0]
}

test "the allowance is given once, to whichever parts remain" {
  estimate = price(by_the_minute(free_minutes: 120), [search(150, [0]), search(100, [1])], 2)
  expect estimate.bill.fee == 130
  expect estimate.fees_without(2) == [0, 30]
}

test "omitting a part can bring the fee below the threshold" {
  estimate = price(by_the_minute(waive_below: 25), [search(24, [0]), search(25, [1])], 2)
  expect estimate.fees_without(2) == [25, 0]
}

test "a request with no parts costs nothing" {
  estimate = price(by_the_minute(), [], 0)
  expect estimate.bill.fee == 0 and estimate.fee_without([]) == 0
}

test "a total that doesn't fit is refused" {
  tasks = [search(Int.max_value(), [0]), search(1, [0])]
  expect price(by_the_minute(), tasks, 1) fails TooLarge {}
}
