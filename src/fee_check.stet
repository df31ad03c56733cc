// The library's entry point. `check` recomputes an agency's fee for a records request, compares it
// with the agency's quote, and prices the request with each part omitted.
import ./amounts { Amount }
import ./estimate { Task }
import ./request { Mistake, Request }
import ./rules
import ./schedule { Schedule }
import ./tariff { Bill, Tariff }

pub data Findings {
  bill: Bill,
  verdict: Verdict?,          // none if there's no quote
  omissions: List<Omission>,  // one for each part, with the largest saving first
}

// How the agency's quote compares with the recomputed fee.
pub type Verdict = matches | too_high(by: Amount) | too_low(by: Amount)

// What the request costs without one part. The savings needn't add up to the fee, since searches,
// allowances and the threshold are shared.
pub data Omission { part: Text, fee: Amount, saving: Amount }

// Fails with a Mistake, or with TooLarge.
pub fn check(schedule: Schedule, request: Request) -> Findings {
  tariff = tariff_of(schedule, request)
  findings_for(request, tariff, request.tasks(tariff.charges))
}

// The request that's left when the named parts are withdrawn. Fails with NoSuchPart, or with a
// Mistake anywhere in the whole request, since `check` won't see those in what was withdrawn.
pub fn narrow(schedule: Schedule, request: Request, names: [Text]) -> Request {
  _ = request.tasks(tariff_of(schedule, request).charges)
  request.without(names)
}

fn tariff_of(schedule: Schedule, request: Request) -> Tariff {
  schedule.tariff_for(request.category) else fail Mistake.unknown_category(request.category)
}

fn findings_for(request: Request, tariff: Tariff, tasks: [Task]) -> Findings {
  claim if succeeds {
    result.bill.fee.units == rules.fee_without(tariff, tasks, [])
  }

  claim if succeeds {
    is_right_verdict(result.verdict, request.quote, result.bill.fee)
  }

  // Every part is listed, under its own name and with the fee that's left without it.
  claim if succeeds {
    result.omissions.size == request.parts.size and every at, part in request.parts {
      any omission in result.omissions {
        omission.part == part.name and omission.fee.units == rules.fee_without(tariff, tasks, [at])
      }
    }
  }

  claim if succeeds {
    every omission in result.omissions { omission.fee + omission.saving == result.bill.fee }
  }

  claim if succeeds {
    every at in 1..result.omissions.size {
      result.omissions[at - 1].saving >= result.omissions[at].saving
    }
  }

  priced = estimate.price(tariff, tasks, request.parts.size)
  fee = priced.bill.fee

  var omissions = List<Omission>()
  for at, part in request.parts {
    without = priced.fees_without[at]
    omissions.push(Omission { part: part.name, fee: without, saving: fee - without })
  }

  omissions.sort_by(omission => omission.fee)
  Findings {
    bill: priced.bill,
    verdict: request.quote.map(quote => compare(quote, fee)),
    omissions,
  }
}

spec fn is_right_verdict(verdict: Verdict?, quote: Amount?, fee: Amount) -> Bool {
  quoted = quote else return verdict is none
  outcome = verdict else return false
  match outcome {
    :matches => quoted == fee
    :too_high(gap) => gap > 0 and quoted == fee + gap
    :too_low(gap) => gap > 0 and quoted + gap == fee
  }
}

fn compare(quote: Amount, fee: Amount) -> Verdict {
  if quote > fee { return :too_high(quote - fee) }
  if quote < fee { return :too_low(fee - quote) }
  :matches
}
