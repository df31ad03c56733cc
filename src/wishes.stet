// What the best plan for a budget is, stated for the prover in the terms that a request is entered
// in. The code claims to agree with this, so nothing here may call the code.
import ./amounts { Amount }
import ./entered { are_fees_without, fee_without, has_part }
import ./planner { Advice, DroppedPart, Plan }
import ./request { Request }
import ./tariff { Tariff }

pub spec fn can_plan(request: Request, keep: [Text]) -> Bool {
  (every name in keep { has_part(request.parts, name) })
    and request.parts.count(part => not keep.has(part.name)) <= 20
}

// Dropping the named parts stays within the requester's limits.
pub spec fn is_allowed(
  tariff: Tariff,
  request: Request,
  budget: Amount,
  keep: [Text],
  names: [Text],
) -> Bool {
  (every name in keep { not names.has(name) })
    and fee_without(tariff, request, names) <= budget.units
}

pub spec fn worth_without(request: Request, names: [Text]) -> Int {
  request.parts.sum(part => if names.has(part.name) { 0 } else { part.worth })
}

// If they differ, dropping `ours` keeps the first part on which they do.
pub spec fn keeps_first(request: Request, ours: [Text], theirs: [Text]) -> Bool {
  every at, part in request.parts {
    if (every earlier in request.parts[..at] {
      ours.has(earlier.name) == theirs.has(earlier.name)
    }) {
      not ours.has(part.name) or theirs.has(part.name)
    }
  }
}

// Dropping `ours` keeps more worth, or else costs less, or else wins the tie.
pub spec fn is_preferred(tariff: Tariff, request: Request, ours: [Text], theirs: [Text]) -> Bool {
  (our_worth, their_worth) = (worth_without(request, ours), worth_without(request, theirs))
  (our_fee, their_fee) = (fee_without(tariff, request, ours), fee_without(tariff, request, theirs))
  if our_worth != their_worth { return our_worth > their_worth }
  if our_fee != their_fee { return our_fee < their_fee }
  keeps_first(request, ours, theirs)
}

pub spec fn dropped_names(plan: Plan) -> [Text] { plan.dropped.map(row => row.part) }

pub spec fn names_not_kept(request: Request, keep: [Text]) -> [Text] {
  request.parts.map(part => part.name).filter(name => not keep.has(name))
}

pub spec fn is_right_row(
  tariff: Tariff,
  request: Request,
  names: [Text],
  row: DroppedPart,
) -> Bool {
  others = names.filter(name => name != row.part)
  (any part in request.parts { part.name == row.part and part.worth == row.worth })
    and are_fees_without(tariff, request, others, row.fee_if_put_back, row.higher_fee_if_put_back)
}

// The names are in the request's order, and none is repeated.
pub spec fn is_in_order(request: Request, names: [Text]) -> Bool {
  every later, name in names {
    every at, part in request.parts {
      part.name != name
        or every earlier in names[..later] { has_part(request.parts[..at], earlier) }
    }
  }
}

// Every figure in the plan is right for the parts that it drops.
pub spec fn is_true_to(tariff: Tariff, request: Request, plan: Plan) -> Bool {
  names = dropped_names(plan)
  are_fees_without(tariff, request, names, plan.fee, plan.higher_fee)
    and plan.parts.total == request.parts.size
    and plan.parts.kept == request.parts.size - names.size
    and plan.worth.total == worth_without(request, [])
    and plan.worth.kept == worth_without(request, names)
    and is_in_order(request, names)
    and every row in plan.dropped { is_right_row(tariff, request, names, row) }
}

pub spec fn is_right_advice(
  tariff: Tariff,
  request: Request,
  budget: Amount,
  keep: [Text],
  advice: Advice,
) -> Bool {
  match advice {
    :plan(plan) => is_true_to(tariff, request, plan)
      and is_allowed(tariff, request, budget, keep, dropped_names(plan))
      and every rival: List<Text> {
        if is_allowed(tariff, request, budget, keep, rival) {
          is_preferred(tariff, request, dropped_names(plan), rival)
        }
      }
    :no_plan(fee, higher) => fee > budget
      and are_fees_without(tariff, request, names_not_kept(request, keep), fee, higher)
      and every rival: List<Text> { not is_allowed(tariff, request, budget, keep, rival) }
  }
}
