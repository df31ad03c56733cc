// The library's entry point. `check` recomputes an agency's fee for a records request, compares it
// with the agency's quote, and prices the request with each part omitted.
import ./amounts { Amount }
import ./estimate
import ./request { Mistake, Request }
import ./schedule { Schedule }
import ./tariff { Bill }

pub data Findings {
  bill: Bill,
  verdict: Verdict?,          // none if there's no quote
  omissions: List<Omission>,  // one for each part, with the largest saving first
}

// How the agency's quote compares with the recomputed fee.
pub type Verdict = matches | too_high(by: Amount) | too_low(by: Amount)

// What the request costs without one part. The savings needn't add up to the fee, since searches,
// allowances and the threshold are shared.
pub data Omission { part: Text, fee: Amount, saving: Amount }

// Fails with a Mistake, or with TooLarge.
pub fn check(schedule: Schedule, request: Request) -> Findings {
  tariff =
    schedule.tariff_for(request.category) else fail Mistake.unknown_category(request.category)
  priced = estimate.price(tariff, request.tasks(tariff.charges), request.parts.size)
  fee = priced.bill.fee

  var omissions = List<Omission>()
  for at, part in request.parts {
    without = priced.fees_without[at]
    omissions.push(Omission { part: part.name, fee: without, saving: fee - without })
  }

  omissions.sort_by(omission => omission.fee)
  Findings {
    bill: priced.bill,
    verdict: request.quote.map(quote => compare(quote, fee)),
    omissions,
  }
}

fn compare(quote: Amount, fee: Amount) -> Verdict {
  if quote > fee { return :too_high(quote - fee) }
  if quote < fee { return :too_low(fee - quote) }
  :matches
}
