// The library's core. `check` recomputes an agency's fee for a records request, compares it
// with the agency's quote, and prices the request without each part and each shared search.
import ./amounts { Amount, TooLarge }
import ./answers
import ./checked_request { CheckedRequest, NoSuchPart }
import ./double_entry
import ./entered
import ./estimate { Estimate, Task }
import ./laws
import ./mistake { Mistake }
import ./request { Request, SharedSearch }
import ./rules
import ./schedule { Schedule }
import ./tariff { Bill, HigherFee, Tariff }

pub data Findings {
  bill: Bill,
  verdict: Verdict?,                       // none if there's no quote
  higher_verdict: Verdict?,                // the same for the higher fee, unless that's too large
  omissions: List<Omission>,               // one for each part, with the largest saving first
  search_omissions: List<SearchOmission>,  // the same, for each shared search

  // The shared searches that may also be entered under each of their parts, in the request's order.
  possible_double_entries: List<Text>,
}

// How the agency's quote compares with the recomputed fee.
pub type Verdict = matches | too_high(by: Amount) | too_low(by: Amount)

// What the request costs without one part. The savings needn't add up to the fee, since searches,
// allowances and the threshold are shared.
pub data Omission { part: Text, fee: Amount, higher_fee: HigherFee, saving: Amount }

// What the request costs without all of a shared search's parts. Their own work goes too, and so
// does any other search that only they need.
pub data SearchOmission {
  search: Text,
  parts: List<Text>,
  fee: Amount,
  higher_fee: HigherFee,
  saving: Amount,
}

// Fails with a Mistake, or with TooLarge.
pub fn check(schedule: Schedule, request: Request) -> Findings {
  claim never panics
  claim if schedule.tariff_for(request.category) returns tariff
      and entered.is_sound(tariff.charges, request.parts, request.shared_searches) {
    if rules.fits(tariff, entered.workload(tariff, request, [])) {
      succeeds and answers.are_right_findings(tariff, request, result)
    } else {
      fails TooLarge
    }
  } else {
    fails Mistake
  }

  findings_for(CheckedRequest.of(schedule, request))
}

// The request that's left when the named parts are withdrawn. Fails with NoSuchPart, or with a
// Mistake anywhere in the whole request, since `check` won't see those in what was withdrawn.
pub fn narrow(schedule: Schedule, request: Request, names: [Text]) -> Request {
  claim never panics
  claim if schedule.tariff_for(request.category) returns tariff
      and entered.is_sound(tariff.charges, request.parts, request.shared_searches) {
    if every name in names { entered.has_part(request.parts, name) } {
      succeeds and entered.is_narrowed(request, names, result)
    } else {
      fails NoSuchPart
    }
  } else {
    fails Mistake
  }

  CheckedRequest.of(schedule, request).without(names)
}

fn findings_for(checked: CheckedRequest) -> Findings {
  claim succeeds
    == rules.fits(checked.tariff, entered.workload(checked.tariff, checked.request, []))
  claim if succeeds {
    answers.are_right_findings(checked.tariff, checked.request, result)
  }

  request = checked.request
  tariff = checked.tariff
  tasks = checked.tasks()
  prove rules.workload_of(tariff, tasks, []) == entered.workload(tariff, request, [])
  priced = estimate.price(tariff, tasks, request.parts.size)
  fee = priced.bill.fee

  var omissions = List<Omission>()
  for at, part in request.parts {
    invariant omissions.size == at and every done, omission in omissions {
      omission.part == request.parts[done].name
        and answers.is_right_omission(tariff, request, fee, omission)
    }

    prove entered.are_same_parts(request, [at], [part.name])
    prove rules.workload_of(tariff, tasks, [at]) == entered.workload(tariff, request, [part.name])
    proof laws.omitting_never_costs_more(tariff, tasks, [], [at])
    without = priced.bill_without([at])
    omissions.push(Omission {
      part: part.name,
      fee: without.fee,
      higher_fee: without.higher_fee,
      saving: fee - without.fee,
    })
  }

  prove request.parts.all_distinct(part => part.name)
  omissions.sort_by(omission => omission.fee)
  Findings {
    bill: priced.bill,
    verdict: request.quote.map(quote => compare(quote, fee)),
    higher_verdict: match priced.bill.higher_fee {
      :exactly(higher) => request.quote.map(quote => compare(quote, higher))
      :too_large => none
    },
    omissions,
    search_omissions: omit_searches(checked, priced),
    possible_double_entries: double_entry.suspects(checked),
  }
}

fn omit_searches(checked: CheckedRequest, priced: Estimate) -> List<SearchOmission> {
  proved require is_estimate_for(checked.request, priced)

  claim succeeds
    and answers.are_right_search_omissions(priced.tariff, checked.request, priced.bill.fee, result)

  request = checked.request
  var omissions = List<SearchOmission>()
  for at, shared in request.shared_searches {
    invariant omissions.size == at and every done, omission in omissions {
      answers.is_for(omission, request.shared_searches[done])
        and entered.are_fees_without(
          priced.tariff, request, omission.parts, omission.fee, omission.higher_fee,
        )
        and omission.fee + omission.saving == priced.bill.fee
    }

    parts = checked.search_parts[at]
    prove entered.are_same_parts(request, parts, shared.parts)
    proof names_leave_the_same_work(request, priced, parts, shared.parts)
    proof laws.omitting_never_costs_more(priced.tariff, priced.tally.tasks, [], parts)
    without = priced.bill_without(parts)
    omissions.push(SearchOmission {
      search: shared.name,
      parts: shared.parts,
      fee: without.fee,
      higher_fee: without.higher_fee,
      saving: priced.bill.fee - without.fee,
    })
  }

  prove request.shared_searches.all_distinct(shared => shared.name)
  omissions.sort_by(omission => omission.fee)
  omissions
}

// The request has no mistakes, and this is an estimate of just its work.
internal spec fn is_estimate_for(request: Request, priced: Estimate) -> Bool {
  (charges, parts, searches) = (priced.tariff.charges, request.parts, request.shared_searches)
  entered.is_sound(charges, parts, searches)
    and entered.lists_the_work(priced.tally.tasks, charges, request, parts, searches)
}

internal proof fn names_leave_the_same_work(
  request: Request,
  priced: Estimate,
  positions: [Int],
  names: [Text],
) {
  require is_estimate_for(request, priced), entered.are_same_parts(request, positions, names)
  require positions.size <= 1 << 48, names.size <= 1 << 48
  require every at in positions { 0 <= at < request.parts.size }

  claim rules.workload_of(priced.tariff, priced.tally.tasks, positions)
    == entered.workload(priced.tariff, request, names)
}

fn compare(quote: Amount, fee: Amount) -> Verdict {
  if quote > fee { return :too_high(quote - fee) }
  if quote < fee { return :too_low(fee - quote) }
  :matches
}
