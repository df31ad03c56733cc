// Finds the best request that fits a budget.
import ./amounts { Amount, TooLarge }
import ./checked_request { CheckedRequest }
import ./choice { Candidate, Choice }
import ./entered
import ./estimate { Estimate }
import ./fee_check
import ./mistake { Mistake }
import ./request { Request, Worth }
import ./rules
import ./schedule { Schedule }
import ./tariff { HigherFee }
import ./wishes

part proofs/planner

// There's no plan if the parts to keep cost more than the budget by themselves.
pub type Advice = plan(Plan) | no_plan(fee_to_keep: Amount, higher_fee_to_keep: HigherFee)

pub data Plan {
  fee: Amount,
  higher_fee: HigherFee,  // which may be over the budget
  parts: Share,
  worth: Share,
  dropped: List<DroppedPart>,  // in the request's order
}

// How much a plan keeps, out of all that the request has.
pub data Share { kept: Int, total: Int }

pub data DroppedPart {
  part: Text,
  worth: Worth,
  fee_if_put_back: Amount,
  higher_fee_if_put_back: HigherFee,
}

// Each part that could be dropped doubles the choices.
const max_candidates = 20

pub type CantPlan = no_part_to_keep(name: Text) | too_many_parts

pub CantPlan is Shown {
  fn text(self) -> Text {
    match self {
      :no_part_to_keep(name) => "there's no part \"{name}\" to keep"
      :too_many_parts =>
        "more than {max_candidates} parts could be dropped, so keep or withdraw some"
    }
  }
}

// Chooses the parts to drop, apart from those in `keep`, so that the fee is at most the budget.
// Fails as `fee_check.check` does, or else with CantPlan.
pub fn plan(schedule: Schedule, request: Request, budget: Amount, keep: [Text] = []) -> Advice {
  claim never panics
  claim if schedule.tariff_for(request.category) returns tariff
      and entered.is_sound(tariff.charges, request.parts, request.shared_searches) {
    if not rules.fits(tariff, entered.workload(tariff, request, [])) {
      fails TooLarge
    } else if wishes.can_plan(request, keep) {
      succeeds and wishes.is_right_advice(tariff, request, budget, keep, result)
    } else {
      fails CantPlan
    }
  } else {
    fails Mistake
  }

  checked = CheckedRequest.of(schedule, request)
  tariff = checked.tariff
  tasks = checked.tasks()
  prove rules.workload_of(tariff, tasks, []) == entered.workload(tariff, request, [])
  priced = estimate.price(tariff, tasks, request.parts.size)
  advise(checked, priced, budget, keep)
}

fn advise(checked: CheckedRequest, priced: Estimate, budget: Amount, keep: [Text]) -> Advice {
  spec request = checked.request

  proved require fee_check.is_estimate_for(request, priced)

  claim if wishes.can_plan(request, keep) {
    succeeds and wishes.is_right_advice(priced.tariff, request, budget, keep, result)
  } else {
    fails CantPlan
  }

  candidates = candidates_in(checked, keep)
  best = choice.best(priced, candidates, budget)
  omitted = choice.omitted_by(candidates, best.drops)
  if best.fee > budget {
    proof nothing_fits(request, priced, budget, keep, candidates, best)
    proof fee_check.names_leave_the_same_work(
      request,
      priced,
      omitted,
      wishes.names_not_kept(request, keep),
    )
    return :no_plan(best.fee, priced.bill_without(omitted).higher_fee)
  }

  spec names = names_at(request, omitted)
  proof names_are_the_same_choice(request, priced, keep, candidates, best.drops, omitted)
  proof same_choice_same_figures(request, priced, keep, candidates, best.drops, names)
  proof nothing_is_better(request, priced, budget, keep, candidates, best, names)
  :plan(describe(checked.request, priced, best, omitted))
}

// The parts that could be dropped, in the request's order.
fn candidates_in(checked: CheckedRequest, keep: [Text]) -> List<Candidate> {
  spec request = checked.request

  claim succeeds == wishes.can_plan(request, keep)
  claim if succeeds { are_candidates(request, request.parts.size, keep, result) }

  for name in keep {
    if not checked.has_part(name) { fail CantPlan.no_part_to_keep(name) }
  }

  kept = Set.of(keep)
  var candidates = List<Candidate>()
  for at, part in checked.request.parts {
    // Each part so far is a candidate unless it's kept.
    invariant are_candidates(request, at, keep, candidates)
    invariant candidates.size == request.parts[..at].count(done => not keep.has(done.name))

    if not kept.has(part.name) { candidates.push(Candidate { part: at, worth: part.worth }) }
  }

  if candidates.size > max_candidates { fail CantPlan.too_many_parts }
  candidates
}

// `omitted` has the positions of the parts that `best` drops.
fn describe(request: Request, priced: Estimate, best: Choice, omitted: [Size]) -> Plan {
  spec names = names_at(request, omitted)

  proved require fee_check.is_estimate_for(request, priced)
  proved require every at in omitted { at < request.parts.size }
  proved require wishes.is_in_order(request, names)
  proved require best.fee.units == entered.fee_without(priced.tariff, request, names)
  proved require best.lost
    == wishes.worth_without(request, []) - wishes.worth_without(request, names)

  claim succeeds
    and wishes.is_true_to(priced.tariff, request, result)
    and wishes.dropped_names(result) == names

  prove entered.are_same_parts(request, omitted, names)
  var dropped = List<DroppedPart>()
  for done, at in omitted {
    invariant dropped.size == done and every n, row in dropped {
      row.part == names[n] and wishes.is_right_row(priced.tariff, request, names, row)
    }

    part = request.parts[at]
    others = omitted.filter(other => other != at)
    prove entered.are_same_parts(request, others, names.filter(name => name != part.name))
    proof fee_check.names_leave_the_same_work(
      request,
      priced,
      others,
      names.filter(name => name != part.name),
    )
    put_back = priced.bill_without(others)
    dropped.push(DroppedPart {
      part: part.name,
      worth: part.worth,
      fee_if_put_back: put_back.fee,
      higher_fee_if_put_back: put_back.higher_fee,
    })
  }

  prove dropped.map(row => row.part) == names
  proof fee_check.names_leave_the_same_work(request, priced, omitted, names)

  total_worth = request.parts.sum(part => part.worth)
  Plan {
    fee: best.fee,
    higher_fee: priced.bill_without(omitted).higher_fee,
    parts: Share { kept: request.parts.size - dropped.size, total: request.parts.size },
    worth: Share { kept: total_worth - best.lost, total: total_worth },
    dropped,
  }
}
