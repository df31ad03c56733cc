// The library's core. `check` recomputes an agency's fee for a records request, compares it
// with the agency's quote, and prices the request without each part and each shared search.
import ./amounts { Amount, TooLarge }
import ./answers
import ./checked_request { CheckedRequest, NoSuchPart }
import ./double_entry
import ./entered
import ./mistake { Mistake }
import ./priced_request { PricedRequest }
import ./request { Request }
import ./rules
import ./savings { Omission, SearchOmission }
import ./schedule { Schedule }
import ./tariff { Bill }

pub data Findings {
  bill: Bill,
  verdict: Verdict?,                       // none if there's no quote
  higher_verdict: Verdict?,                // the same for the higher fee, unless that's too large
  omissions: List<Omission>,               // one for each part, with the largest saving first
  search_omissions: List<SearchOmission>,  // the same, for each shared search

  // The shared searches that may also be entered under each of their parts, in the request's order.
  possible_double_entries: List<Text>,
}

// How the agency's quote compares with the recomputed fee.
pub type Verdict = matches | too_high(by: Amount) | too_low(by: Amount)

// Fails with a Mistake, or with TooLarge.
pub fn check(schedule: Schedule, request: Request) -> Findings {
  claim never panics
  claim if schedule.tariff_for(request.category) returns tariff
      and entered.is_sound(tariff.charges, request.parts, request.shared_searches) {
    if rules.fits(tariff, entered.workload(tariff, request, [])) {
      succeeds and answers.are_right_findings(tariff, request, result)
    } else {
      fails TooLarge
    }
  } else {
    fails Mistake
  }

  priced = PricedRequest.of(schedule, request)
  bill = priced.estimate.bill
  Findings {
    bill,
    verdict: request.quote.map(quote => compare(quote, bill.fee)),
    higher_verdict: match bill.higher_fee {
      :exactly(higher) => request.quote.map(quote => compare(quote, higher))
      :too_large => none
    },
    omissions: savings.of_parts(priced),
    search_omissions: savings.of_searches(priced),
    possible_double_entries: double_entry.suspects(priced.checked),
  }
}

// The request that's left when the named parts are withdrawn. Fails with NoSuchPart, or with a
// Mistake anywhere in the whole request, since `check` won't see those in what was withdrawn.
pub fn narrow(schedule: Schedule, request: Request, names: [Text]) -> Request {
  claim never panics
  claim if schedule.tariff_for(request.category) returns tariff
      and entered.is_sound(tariff.charges, request.parts, request.shared_searches) {
    if every name in names { entered.has_part(request.parts, name) } {
      succeeds and entered.is_narrowed(request, names, result)
    } else {
      fails NoSuchPart
    }
  } else {
    fails Mistake
  }

  CheckedRequest.of(schedule, request).without(names)
}

fn compare(quote: Amount, fee: Amount) -> Verdict {
  if quote > fee { return :too_high(quote - fee) }
  if quote < fee { return :too_low(fee - quote) }
  :matches
}
