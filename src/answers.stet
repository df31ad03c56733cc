// What the right findings for a request are, stated for the prover in the terms that it's entered
// in. The code claims to agree with this, so nothing here may call the code.
import ./amounts { Amount }
import ./entered
import ./fee_check { Findings, Omission, SearchOmission, Verdict }
import ./request { Request, SharedSearch }
import ./rules
import ./tariff { Tariff }

pub spec fn are_right_findings(tariff: Tariff, request: Request, findings: Findings) -> Bool {
  workload = entered.workload(tariff, request, [])
  (bill, omissions) = (findings.bill, findings.omissions)
  rules.is_right_bill(tariff, workload, bill)
    and rules.gives_allowances(tariff, workload, bill)
    and is_right_verdict(findings.verdict, request.quote, bill.fee)
    and (match bill.higher_fee {
      :exactly(higher) => is_right_verdict(findings.higher_verdict, request.quote, higher)
      :too_large => findings.higher_verdict is none
    })
    and lists_every_part(request, omissions)
    and (every omission in omissions { is_right_omission(tariff, request, bill.fee, omission) })
    and (every at in 1..omissions.size {
      is_ranked_before(request, omissions[at - 1], omissions[at])
    })
    and are_right_search_omissions(tariff, request, bill.fee, findings.search_omissions)
    and findings.possible_double_entries == entered.possible_double_entries(request)
}

spec fn lists_every_part(request: Request, omissions: [Omission]) -> Bool {
  omissions.size == request.parts.size
    and (every part in request.parts {
      any omission in omissions { omission.part == part.name }
    })
    and every omission in omissions { entered.has_part(request.parts, omission.part) }
}

pub spec fn is_right_omission(
  tariff: Tariff,
  request: Request,
  fee: Amount,
  omission: Omission,
) -> Bool {
  entered.are_fees_without(tariff, request, [omission.part], omission.fee, omission.higher_fee)
    and omission.fee + omission.saving == fee
}

// The larger saving comes first, and parts that save the same stay in the request's order.
spec fn is_ranked_before(request: Request, first: Omission, second: Omission) -> Bool {
  if first.saving != second.saving { return first.saving > second.saving }
  every at, part in request.parts {
    part.name != first.part or not entered.has_part(request.parts[..at], second.part)
  }
}

// Each shared search is listed once, with the fee without all of its parts. They're ranked as the
// parts are.
pub spec fn are_right_search_omissions(
  tariff: Tariff,
  request: Request,
  fee: Amount,
  omissions: [SearchOmission],
) -> Bool {
  searches = request.shared_searches
  omissions.size == searches.size
    and (every shared in searches {
      any omission in omissions { is_for(omission, shared) }
    })
    and (every omission in omissions {
      (any shared in searches { is_for(omission, shared) })
        and entered.are_fees_without(
          tariff, request, omission.parts, omission.fee, omission.higher_fee,
        )
        and omission.fee + omission.saving == fee
    })
    and every at in 1..omissions.size {
      is_search_ranked_before(searches, omissions[at - 1], omissions[at])
    }
}

pub spec fn is_for(omission: SearchOmission, shared: SharedSearch) -> Bool {
  omission.search == shared.name and omission.parts == shared.parts
}

spec fn is_search_ranked_before(
  searches: [SharedSearch],
  first: SearchOmission,
  second: SearchOmission,
) -> Bool {
  if first.saving != second.saving { return first.saving > second.saving }
  every at, shared in searches {
    shared.name != first.search or every earlier in searches[..at] { earlier.name != second.search }
  }
}

spec fn is_right_verdict(verdict: Verdict?, quote: Amount?, fee: Amount) -> Bool {
  quoted = quote else return verdict is none
  outcome = verdict else return false
  match outcome {
    :matches => quoted == fee
    :too_high(gap) => gap > 0 and quoted == fee + gap
    :too_low(gap) => gap > 0 and quoted + gap == fee
  }
}
