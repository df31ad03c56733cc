fn search(price: Price, liability: Liability = :in_full) -> Charge {
  Charge { work: :search, rate: "staff", price, liability }
}

fn copying(price: Price, liability: Liability = :in_full) -> Charge {
  Charge { work: :copying, rate: "paper", price, liability }
}

test "labor is priced by the hour, and copies by the page" {
  bill = Tariff { charges: [search(30), copying(0.15)] }.bill([90, 200])
  expect bill.lines.map(line => line.amount) == [45, 30]
  expect bill.fee == 75
}

test "each line is rounded to the nearest cent, and half a cent up" {
  expect Tariff { charges: [search(20)] }.bill([1]).fee == 0.33
  expect Tariff { charges: [search(20)] }.bill([2]).fee == 0.67
  expect Tariff { charges: [copying(0.125), copying(0.125)] }.bill([1, 1]).fee == 0.26
}

test "exempt work costs nothing, and leaves the allowance alone" {
  tariff = Tariff {
    charges: [search(90, :exempt), search(30, :after_free_time)],
    free_minutes: 60,
    rounding: Rounding { step_minutes: 15 },
  }

  expect tariff.bill([Int.max_value(), 120]).fee == 30
}

test "an allowance is spent once, on its own charges in order" {
  tariff = Tariff {
    charges: [
      search(90),
      search(60, :after_free_time),
      search(30, :after_free_time),
      copying(0.5, :after_free_pages),
      copying(0.1, :after_free_pages),
    ],
    free_minutes: 120,
    free_pages: 100,
  }

  bill = tariff.bill([10, 45, 135, 130, 20])
  expect bill.lines.map(line => line.free) == [0, 45, 75, 100, 0]
  expect bill.lines.map(line => line.amount) == [15, 0, 30, 15, 2]
}

test "labor is rounded in the schedule's direction" {
  (direction, expected) = each(
    (Direction.up, [0, 10, 10, 10, 10, 20]),
    (Direction.nearest, [0, 0, 0, 10, 10, 10]),
    (Direction.down, [0, 0, 0, 0, 10, 10]),
  )

  rounding = Rounding { step_minutes: 10, direction }
  for at, minutes in [0, 1, 4, 5, 10, 11] { expect rounding.round(minutes) == expected[at] }
}

test "rounding comes after the allowance, and leaves pages alone" {
  tariff = Tariff {
    charges: [search(60, :after_free_time), copying(1)],
    free_minutes: 20,
    rounding: Rounding { step_minutes: 15 },
  }

  expect tariff.bill([21, 7]).lines.map(line => line.billed) == [15, 7]
  expect tariff.bill([20, 0]).fee == 0
}

test "a fee below the threshold is waived, and one that reaches it is owed in full" {
  tariff = Tariff { charges: [copying(0.01)], waive_below: 25 }
  expect tariff.bill([2499]) is Bill { subtotal: 24.99, fee: 0, .. }
  expect tariff.bill([2499]).is_waived()
  expect tariff.bill([2500]).fee == 25
  expect not tariff.bill([2500]).is_waived()
  expect not tariff.bill([0]).is_waived()
}

test "a figure that doesn't fit is refused" {
  most = Int.max_value()
  expect Tariff { charges: [copying(0.01)] }.bill([most]).fee.units == most
  expect Tariff { charges: [copying(0.02)] }.bill([most]) fails TooLarge {}
  expect Tariff { charges: [copying(0.01), copying(0.01)] }.bill([most, 1]) fails TooLarge {}
  expect Rounding { step_minutes: 10 }.round(most) fails TooLarge {}
}

fn in_bulk(price: Price, bulk: BulkPrice, liability: Liability = :in_full) -> Tariff {
  Tariff { charges: [Charge { ..copying(price, liability), bulk }] }
}

const from_1000 = BulkPrice { from: 1000, price: 0.08 }

test "a big order is all at the bulk price, and a small one at the ordinary price" {
  tariff = in_bulk(0.10, from_1000)
  expect tariff.bill([1300]).lines[0] is Line { billed: 1300, price: 0.08, amount: 104, .. }
  expect tariff.bill([1000]).lines[0] is Line { billed: 1000, price: 0.08, amount: 80, .. }
  expect tariff.bill([700]).lines[0] is Line { billed: 700, price: 0.10, amount: 70, .. }
  expect tariff.bill([1000]).lines[0].is_bulk() and not tariff.bill([700]).lines[0].is_bulk()
}

test "an order that would cost more than the smallest bulk order is billed as that" {
  tariff = in_bulk(0.10, from_1000)
  expect tariff.bill([each(801, 999)]).lines[0]
    is Line { billed: 1000, price: 0.08, amount: 80, .. }
  expect tariff.bill([800]).lines[0] is Line { billed: 800, price: 0.10, amount: 80, .. }
}

// Nine pages come to 9.45 cents, and ten in bulk to 9, which are the same on a bill.
test "a small order keeps the ordinary price if bulk would save less than a cent" {
  tariff = in_bulk(0.0105, BulkPrice { from: 10, price: 0.009 })
  expect tariff.bill([9]).lines[0] is Line { billed: 9, price: 0.0105, amount: 0.09, .. }
}

test "free and exempt pages don't count toward a bulk price" {
  bulk = BulkPrice { from: 10, price: 0.46 }
  tariff = Tariff { ..in_bulk(0.50, bulk, :after_free_pages), free_pages: 100 }
  expect [109, 110].map(pages => tariff.bill([pages]).fee) == [4.50, 4.60]
  expect in_bulk(0.50, bulk, :exempt).bill([5000]).lines[0]
    is Line { billed: 0, price: 0.50, amount: 0, .. }
}

test "only the price that's charged has to give a figure that fits" {
  most = Int.max_value()
  expect in_bulk(5, BulkPrice { from: most, price: 4 }).bill([10]).fee == 50
  expect in_bulk(5, BulkPrice { from: most, price: 0.01 }).bill([most - 1]).fee.units == most
  expect in_bulk(5, BulkPrice { from: most, price: 0.02 }).bill([most - 1]) fails TooLarge {}
}

test "the higher fee has a short order at the ordinary price, after the free pages" {
  tariff = Tariff { ..in_bulk(0.10, from_1000, :after_free_pages), free_pages: 100 }
  expect [900, 901, 1099, 1100].map(pages => tariff.bill([pages]).higher_fee)
    == [:exactly(80), :exactly(80.10), :exactly(99.90), :exactly(80)]
  expect in_bulk(0.10, from_1000, :exempt).bill([900]).higher_fee == :exactly(0)
}

test "the threshold is tested on the higher fee's own sum" {
  tariff = Tariff { ..in_bulk(0.10, from_1000), waive_below: 90 }
  expect tariff.bill([899]) is Bill { fee: 0, higher_fee: :exactly(0), .. }
  expect tariff.bill([900]) is Bill { fee: 0, higher_fee: :exactly(90), .. }
}

test "a higher fee that doesn't fit refuses nothing" {
  most = Int.max_value()
  var tariff = in_bulk(0.01, BulkPrice { from: most, price: 0.0001 })
  tariff.charges.push(copying(0.01))
  expect tariff.bill([most - 1, 1]).higher_fee == :exactly(Usd.units(most))
  expect tariff.bill([most - 1, 2]).higher_fee == :too_large

  tariff.charges[0].price = Price.units(most)
  expect tariff.bill([most - 1, 0]).higher_fee == :too_large
}
