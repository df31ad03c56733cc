// Recomputes an agency's fee for a records request, and shows which parts drive the cost. This is
// what other programs import. The work and its proofs are in src/.

pub module

import ./src/amounts
import ./src/checked_request
import ./src/fee_check
import ./src/mistake
import ./src/planner
import ./src/report
import ./src/request
import ./src/savings
import ./src/schedule
import ./src/tariff

pub type BulkPrice = tariff.BulkPrice

pub type Count = amounts.Count
pub type Time = amounts.Time
pub type Usd = amounts.Usd
pub type Amount = amounts.Amount
pub type Price = amounts.Price

pub type Schedule = schedule.Schedule
pub type Category = schedule.Category
pub type RoundLabor = schedule.RoundLabor
pub type FreeFirst = schedule.FreeFirst
pub type Direction = tariff.Direction
pub type Work = tariff.Work

pub type Request = request.Request
pub type Part = request.Part
pub type Worth = request.Worth
pub type SharedSearch = request.SharedSearch

pub type Findings = fee_check.Findings
pub type Verdict = fee_check.Verdict
pub type Omission = savings.Omission
pub type SearchOmission = savings.SearchOmission
pub type Bill = tariff.Bill
pub type HigherFee = tariff.HigherFee
pub type Line = tariff.Line
pub type Charge = tariff.Charge
pub type Liability = tariff.Liability

pub type Advice = planner.Advice
pub type Plan = planner.Plan
pub type Share = planner.Share
pub type DroppedPart = planner.DroppedPart

pub type Mistake = mistake.Mistake
pub type NoSuchPart = checked_request.NoSuchPart
pub type CantPlan = planner.CantPlan
pub type TooLarge = amounts.TooLarge

// Prices the request, compares that with its quote, and prices it without each part and each
// shared search.
pub fn check(terms: Schedule, asked: Request) -> Findings fails Mistake | TooLarge {
  fee_check.check(terms, asked)
}

// The request that's left when the named parts are withdrawn.
pub fn narrow(terms: Schedule, asked: Request, names: [Text]) -> Request
    fails Mistake | NoSuchPart {
  fee_check.narrow(terms, asked, names)
}

// Chooses the parts to drop, apart from those in `keep`, so that the fee is at most the budget and
// the most worth is kept. To withdraw parts first, pass what `narrow` returns.
pub fn plan(terms: Schedule, asked: Request, budget: Amount, keep: [Text] = []) -> Advice
    fails Mistake | TooLarge | CantPlan {
  planner.plan(terms, asked, budget, keep)
}

// Writes a request's findings for a person to read. `withdrawn` names any parts that `narrow` took
// out of it.
pub fn report_text(asked: Request, findings: Findings, withdrawn: [Text] = []) -> Text {
  report.text(asked, findings, withdrawn)
}

// Writes what `plan` returned for this budget, for a person to read.
pub fn plan_text(budget: Amount, advice: Advice) -> Text { report.plan_text(budget, advice) }
