// Finds the best request that fits a budget.
import ./amounts { Amount }
import ./choice { Candidate, Choice }
import ./estimate { Estimate }
import ./fee_check
import ./request { Request, Worth }
import ./schedule { Schedule }

// There's no plan if the parts to keep cost more than the budget by themselves.
pub type Advice = plan(Plan) | no_plan(fee_to_keep: Amount)

pub data Plan {
  fee: Amount,
  parts: Share,
  worth: Share,
  dropped: List<DroppedPart>,  // in the request's order
}

// How much a plan keeps, out of all that the request has.
pub data Share { kept: Int, total: Int }

pub data DroppedPart { part: Text, worth: Worth, fee_if_put_back: Amount }

// Each part that could be dropped doubles the choices.
const max_candidates = 20

pub type CantPlan = no_part_to_keep(name: Text) | too_many_parts

pub CantPlan is Shown {
  fn text(self) -> Text {
    match self {
      :no_part_to_keep(name) => "there's no part \"{name}\" to keep"
      :too_many_parts =>
        "more than {max_candidates} parts could be dropped, so keep or withdraw some"
    }
  }
}

// Chooses the parts to drop, apart from those in `keep`, so that the fee is at most the budget.
// Fails as `fee_check.check` does, or else with CantPlan.
pub fn plan(schedule: Schedule, request: Request, budget: Amount, keep: [Text] = []) -> Advice {
  claim never panics

  tariff = fee_check.tariff_of(schedule, request)
  priced = estimate.price(tariff, request.tasks(tariff.charges), request.parts.size)
  candidates = candidates_in(request, keep)
  best = choice.best(priced, candidates, budget)
  if best.fee > budget { return :no_plan(best.fee) }
  :plan(describe(request, priced, candidates, best))
}

// The parts that could be dropped, in the request's order.
fn candidates_in(request: Request, keep: [Text]) -> List<Candidate> {
  positions = request.part_positions()
  for name in keep {
    if not positions.has(name) { fail CantPlan.no_part_to_keep(name) }
  }

  kept = Set.of(keep)
  var candidates = List<Candidate>()
  for at, part in request.parts {
    if not kept.has(part.name) { candidates.push(Candidate { part: at, worth: part.worth }) }
  }

  if candidates.size > max_candidates { fail CantPlan.too_many_parts }
  candidates
}

fn describe(request: Request, priced: Estimate, candidates: [Candidate], best: Choice) -> Plan {
  omitted = choice.omitted_by(candidates, best.drops)
  dropped = omitted.map(at => DroppedPart {
    part: request.parts[at].name,
    worth: request.parts[at].worth,
    fee_if_put_back: priced.fee_without(omitted.filter(other => other != at)),
  })

  total_worth = request.parts.sum(part => part.worth)
  Plan {
    fee: best.fee,
    parts: Share { kept: request.parts.size - dropped.size, total: request.parts.size },
    worth: Share { kept: total_worth - best.lost, total: total_worth },
    dropped,
  }
}
