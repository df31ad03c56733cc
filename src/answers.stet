// What the right findings for a request are, stated for the prover in the terms that it's entered
// in. The code claims to agree with this, so nothing here may call the code.
import ./amounts { Amount }
import ./entered
import ./fee_check { Findings, Verdict }
import ./request { Request }
import ./rules
import ./savings { Omission, SearchOmission }
import ./tariff { HigherFee, Tariff }

pub spec fn are_right_findings(tariff: Tariff, request: Request, findings: Findings) -> Bool {
  workload = entered.workload(tariff, request, [])
  bill = findings.bill
  (by_part, by_search) = (part_rows(findings.omissions), search_rows(findings.search_omissions))
  rules.is_right_bill(tariff, workload, bill)
    and rules.gives_allowances(tariff, workload, bill)
    and is_right_verdict(findings.verdict, request.quote, bill.fee)
    and (match bill.higher_fee {
      :exactly(higher) => is_right_verdict(findings.higher_verdict, request.quote, higher)
      :too_large => findings.higher_verdict is none
    })
    and are_right_rows(tariff, request, bill.fee, part_subjects(request), by_part)
    and are_right_rows(tariff, request, bill.fee, search_subjects(request), by_search)
    and findings.possible_double_entries == entered.possible_double_entries(request)
}

// A part or a shared search, with the parts that have to be withdrawn to be rid of it.
pub data Subject { name: Text, parts: List<Text> }

// An omission of either kind.
pub data Row { subject: Subject, fee: Amount, higher_fee: HigherFee, saving: Amount }

pub spec fn part_subjects(request: Request) -> [Subject] {
  request.parts.map(part => Subject { name: part.name, parts: [part.name] })
}

pub spec fn search_subjects(request: Request) -> [Subject] {
  request.shared_searches.map(shared => Subject { name: shared.name, parts: shared.parts })
}

pub spec fn part_rows(omissions: [Omission]) -> [Row] {
  omissions.map(omission => Row {
    subject: Subject { name: omission.part, parts: [omission.part] },
    fee: omission.fee,
    higher_fee: omission.higher_fee,
    saving: omission.saving,
  })
}

pub spec fn search_rows(omissions: [SearchOmission]) -> [Row] {
  omissions.map(omission => Row {
    subject: Subject { name: omission.search, parts: omission.parts },
    fee: omission.fee,
    higher_fee: omission.higher_fee,
    saving: omission.saving,
  })
}

// Each subject is listed once, with the fees without its parts, and what that saves of the whole
// `fee`.
pub spec fn are_right_rows(
  tariff: Tariff,
  request: Request,
  fee: Amount,
  subjects: [Subject],
  rows: [Row],
) -> Bool {
  rows.size == subjects.size
    and (every subject in subjects {
      any row in rows { row.subject == subject }
    })
    and (every row in rows {
      subjects.has(row.subject)
        and entered.are_fees_without(tariff, request, row.subject.parts, row.fee, row.higher_fee)
        and row.fee + row.saving == fee
    })
    and every at in 1..rows.size { is_ranked_before(subjects, rows[at - 1], rows[at]) }
}

// The larger saving comes first, and those that save the same stay in the request's order.
spec fn is_ranked_before(subjects: [Subject], first: Row, second: Row) -> Bool {
  if first.saving != second.saving { return first.saving > second.saving }
  every at, subject in subjects {
    subject.name != first.subject.name
      or every earlier in subjects[..at] { earlier.name != second.subject.name }
  }
}

spec fn is_right_verdict(verdict: Verdict?, quote: Amount?, fee: Amount) -> Bool {
  quoted = quote else return verdict is none
  outcome = verdict else return false
  match outcome {
    :matches => quoted == fee
    :too_high(gap) => gap > 0 and quoted == fee + gap
    :too_low(gap) => gap > 0 and quoted + gap == fee
  }
}
