// Finds the best request that fits a budget.
import ./amounts { Amount, TooLarge }
import ./checked_request { CheckedRequest }
import ./choice { Candidate, Choice }
import ./entered
import ./mistake { Mistake }
import ./priced_request { PricedRequest }
import ./request { Request, Worth }
import ./rules
import ./schedule { Schedule }
import ./tariff { HigherFee }
import ./wishes

part proofs/planner

// There's no plan if the parts to keep cost more than the budget by themselves.
pub type Advice = plan(Plan) | no_plan(fee_to_keep: Amount, higher_fee_to_keep: HigherFee)

pub data Plan {
  fee: Amount,
  higher_fee: HigherFee,  // which may be over the budget
  parts: Share,
  worth: Share,
  dropped: List<DroppedPart>,  // in the request's order
}

// How much a plan keeps, out of all that the request has.
pub data Share { kept: Int, total: Int }

pub data DroppedPart {
  part: Text,
  worth: Worth,
  fee_if_put_back: Amount,
  higher_fee_if_put_back: HigherFee,
}

// Each part that could be dropped doubles the choices.
const max_candidates = 20

pub type CantPlan = no_part_to_keep(name: Text) | too_many_parts

pub CantPlan is Shown {
  fn text(self) -> Text {
    match self {
      :no_part_to_keep(name) => "there's no part \"{name}\" to keep"
      :too_many_parts =>
        "more than {max_candidates} parts could be dropped, so keep or withdraw some"
    }
  }
}

// Chooses the parts to drop, apart from those in `keep`, so that the fee is at most the budget.
// Fails as `fee_check.check` does, or else with CantPlan.
pub fn plan(schedule: Schedule, request: Request, budget: Amount, keep: [Text] = []) -> Advice {
  claim never panics
  claim if schedule.tariff_for(request.category) returns tariff
      and entered.is_sound(tariff.charges, request.parts, request.shared_searches) {
    if not rules.fits(tariff, entered.workload(tariff, request, [])) {
      fails TooLarge
    } else if wishes.can_plan(request, keep) {
      succeeds and wishes.is_right_advice(tariff, request, budget, keep, result)
    } else {
      fails CantPlan
    }
  } else {
    fails Mistake
  }

  advise(PricedRequest.of(schedule, request), budget, keep)
}

fn advise(priced: PricedRequest, budget: Amount, keep: [Text]) -> Advice {
  spec request = priced.checked.request

  claim if wishes.can_plan(request, keep) {
    succeeds and wishes.is_right_advice(priced.checked.tariff, request, budget, keep, result)
  } else {
    fails CantPlan
  }

  candidates = candidates_in(priced.checked, keep)
  best = choice.best(priced.estimate, candidates, budget)
  omitted = choice.omitted_by(candidates, best.drops)
  if best.fee > budget {
    proof nothing_fits(priced, budget, keep, candidates, best)
    to_keep = priced.bill_without(omitted)
    return :no_plan(to_keep.fee, to_keep.higher_fee)
  }

  spec names = names_at(request, omitted)
  proof names_are_the_same_choice(priced, keep, candidates, best.drops, omitted)
  proof same_choice_same_figures(priced, keep, candidates, best.drops, names)
  proof nothing_is_better(priced, budget, keep, candidates, best, names)
  :plan(describe(priced, best, omitted))
}

// The parts that could be dropped, in the request's order.
fn candidates_in(checked: CheckedRequest, keep: [Text]) -> List<Candidate> {
  spec request = checked.request

  claim succeeds == wishes.can_plan(request, keep)
  claim if succeeds { are_candidates(request, request.parts.size, keep, result) }

  for name in keep {
    if not checked.has_part(name) { fail CantPlan.no_part_to_keep(name) }
  }

  kept = Set.of(keep)
  var candidates = List<Candidate>()
  for at, part in checked.request.parts {
    // Each part so far is a candidate unless it's kept.
    invariant are_candidates(request, at, keep, candidates)
    invariant candidates.size == request.parts[..at].count(done => not keep.has(done.name))

    if not kept.has(part.name) { candidates.push(Candidate { part: at, worth: part.worth }) }
  }

  if candidates.size > max_candidates { fail CantPlan.too_many_parts }
  candidates
}

// `omitted` has the positions of the parts that `best` drops.
fn describe(priced: PricedRequest, best: Choice, omitted: [Size]) -> Plan {
  spec request = priced.checked.request
  spec names = names_at(request, omitted)

  proved require every at in omitted { at < request.parts.size }
  proved require wishes.is_in_order(request, names)
  proved require best.lost
    == wishes.worth_without(request, []) - wishes.worth_without(request, names)

  claim succeeds
    and wishes.is_true_to(priced.checked.tariff, request, result)
    and wishes.dropped_names(result) == names

  prove request.parts.all_distinct(part => part.name)
  prove entered.are_same_parts(request, omitted, names)
  parts = priced.checked.request.parts
  var dropped = List<DroppedPart>()
  for done, at in omitted {
    invariant dropped.size == done and every n, row in dropped {
      row.part == names[n] and wishes.is_right_row(priced.checked.tariff, request, names, row)
    }

    part = parts[at]
    others = omitted.filter(other => other != at)
    prove entered.are_same_parts(request, others, names.filter(name => name != part.name))
    put_back = priced.bill_without(others)
    dropped.push(DroppedPart {
      part: part.name,
      worth: part.worth,
      fee_if_put_back: put_back.fee,
      higher_fee_if_put_back: put_back.higher_fee,
    })
  }

  prove dropped.map(row => row.part) == names
  planned = priced.bill_without(omitted)
  total_worth = parts.sum(part => part.worth)
  Plan {
    fee: planned.fee,
    higher_fee: planned.higher_fee,
    parts: Share { kept: parts.size - dropped.size, total: parts.size },
    worth: Share { kept: total_worth - best.lost, total: total_worth },
    dropped,
  }
}
