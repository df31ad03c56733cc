import ./amounts { Count }
import ./estimate { Task }
import ./tariff { Charge, Tariff }

// Each part has a cost in dollars and a worth, and any of them may be dropped.
fn best_for(parts: [(Count, Worth)], budget: Amount, shared: [Task] = []) -> Choice {
  charge = Charge { work: :search, rate: "staff", price: 60, liability: :in_full }
  own = List.filled_by(parts.size, at => Task { charge: 0, units: parts[at].0, parts: [at] })
  priced = estimate.price(Tariff { charges: [charge] }, own + shared, parts.size)
  best(priced, List.filled_by(parts.size, at => Candidate { part: at, worth: parts[at].1 }), budget)
}

test "the most worth is kept, even if that's fewer parts" {
  expect best_for([(10, 1), (10, 1), (20, 3)], 20)
    == Choice { drops: [true, true, false], lost: 2, fee: 20 }
}

test "of two choices that keep the same worth, the cheaper wins" {
  expect best_for([(20, 1), (10, 1)], 20) == Choice { drops: [true, false], lost: 1, fee: 10 }
}

test "of two that cost the same too, the one that keeps the earlier part wins" {
  expect best_for([(10, 1), (10, 1), (20, 2)], 20).drops == [false, false, true]
  expect best_for([(20, 2), (10, 1), (10, 1)], 20).drops == [false, true, true]
}

test "two parts are dropped together to be rid of their search" {
  shared = Task { charge: 0, units: 100, parts: [0, 1] }
  expect best_for([(1, 1), (1, 1), (50, 1)], 60, [shared]).drops == [true, true, false]
}

test "a choice may drop none of the parts, or all" {
  expect best_for([(10, 1), (10, 1)], 20).drops == [false, false]
  expect best_for([(10, 1), (10, 1)], 9.99).drops == [true, true]
  expect best_for([], 0) == Choice { drops: [], lost: 0, fee: 0 }
}
