// Takes a schedule and a request to an estimate of its work. `check` and `plan` both start here.
import ./amounts { TooLarge }
import ./checked_request { CheckedRequest }
import ./entered
import ./estimate { Estimate }
import ./laws
import ./mistake { Mistake }
import ./request { Request }
import ./rules
import ./schedule { Schedule }
import ./tariff { Bill }

// A request with no mistakes, and an estimate of just its work.
pub type PricedRequest { pub readonly checked: CheckedRequest, pub readonly estimate: Estimate }
  claim @estimate.tariff == @checked.tariff and is_estimate_for(@checked.request, @estimate)

spec fn is_estimate_for(request: Request, whole: Estimate) -> Bool {
  (parts, searches) = (request.parts, request.shared_searches)
  entered.lists_the_work(whole.tally.tasks, whole.tariff.charges, request, parts, searches)
}

// Fails with a Mistake, or with TooLarge.
pub fn PricedRequest.of(schedule: Schedule, request: Request) -> PricedRequest {
  from request

  claim never panics
  claim if schedule.tariff_for(request.category) returns tariff
      and entered.is_sound(tariff.charges, request.parts, request.shared_searches) {
    workload = entered.workload(tariff, request, [])
    if rules.fits(tariff, workload) {
      succeeds
        and result.checked.tariff == tariff
        and identical(result.checked.request, request)
        and rules.is_right_bill(tariff, workload, result.estimate.bill)
        and rules.gives_allowances(tariff, workload, result.estimate.bill)
    } else {
      fails TooLarge
    }
  } else {
    fails Mistake
  }

  checked = CheckedRequest.of(schedule, request)
  tasks = checked.tasks()
  prove rules.workload_of(checked.tariff, tasks, [])
    == entered.workload(checked.tariff, request, [])
  whole = estimate.price(checked.tariff, tasks, request.parts.size)
  PricedRequest { checked, estimate: whole }
}

// The bill without the parts at these positions.
pub fn PricedRequest.bill_without(self, omitted: [Size]) -> Bill {
  spec request = @checked.request

  proved require every at in omitted { at < request.parts.size }

  claim never panics
  claim succeeds and result.fee <= @estimate.bill.fee
  claim succeeds and every names: List<Text> {
    if entered.are_same_parts(request, omitted, names) {
      entered.are_fees_without(@checked.tariff, request, names, result.fee, result.higher_fee)
    }
  }

  proof laws.omitting_never_costs_more(@estimate.tariff, @estimate.tally.tasks, [], omitted)
  @estimate.bill_without(omitted)
}
