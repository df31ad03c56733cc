import ./amounts { TooLarge }
import ./mistake { Mistake }
import ./request { Part }
import ./tests/helpers { example_request, example_schedule }

fn plan_for(request: Request, budget: Amount, keep: [Text] = []) -> Advice {
  plan(example_schedule(), request, budget, keep)
}

// Dropping the contracts, the part that saves the second most, would be no help.
test "the example's plan drops both emails, and their search with them" {
  expect plan_for(example_request(), 100) == :plan(Plan {
    fee: 34,
    higher_fee: :exactly(34),
    parts: Share { kept: 1, total: 3 },
    worth: Share { kept: 1, total: 3 },
    dropped: [
      DroppedPart {
        part: "Mayor's email",
        worth: 1,
        fee_if_put_back: 411.50,
        higher_fee_if_put_back: :exactly(411.50),
      },
      DroppedPart {
        part: "Deputy's email",
        worth: 1,
        fee_if_put_back: 351.50,
        higher_fee_if_put_back: :exactly(351.50),
      },
    ],
  })
}

test "there's no plan just when the parts to keep cost more than the budget" {
  keep: List<Text> = ["Deputy's email", "Deputy's email"]
  expect plan_for(example_request(), 267.49, keep) == :no_plan(267.50, :exactly(267.50))
  expect plan_for(example_request(), 267.50, keep) is :plan(Plan { fee: 267.50, .. })
}

test "only a part of the request can be kept" {
  expect plan_for(example_request(), 100, [
    "Contracts", "contracts",
  ]) fails CantPlan.no_part_to_keep("contracts")
}

test "no more than 20 parts may be droppable, whatever the budget" {
  budget: Amount = each(0, 1_000_000)
  request = Request { category: "other", parts: List.filled_by(21, n => Part { name: "p{n}" }) }
  expect plan_for(request, budget) fails CantPlan.too_many_parts
  expect plan_for(request, budget, ["p7", "p7"]) is :plan(Plan { dropped: [], .. })
}

test "a request that can't be checked can't be planned, even by dropping the part at fault" {
  var request = example_request()
  request.parts[0].pages["paper"] = Int.max_value()
  expect plan_for(request, 100) fails TooLarge {}

  request.parts[1].name = "Contracts"
  expect plan_for(request, 100) fails Mistake.repeated_part("Contracts")
}
