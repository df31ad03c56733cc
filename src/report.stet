// Writes the findings, and any plan, for a person to read.
import printf { replace_control_chars }
import unicode
import ./amounts { Amount, Count, Price, Time }
import ./fee_check { Findings, Verdict }
import ./planner { Advice, DroppedPart, Share }
import ./request { Request }
import ./savings { Omission, SearchOmission }
import ./tariff { Bill, Charge, HigherFee, Line }

// `withdrawn` names any parts that were taken out of the request before it was checked.
pub fn text(request: Request, findings: Findings, withdrawn: [Text] = []) -> Text {
  paragraphs([
    heading(request.category, withdrawn),
    bill_table(findings.bill),
    fee_line(findings.bill)
      + quote_line(request.quote, findings)
      + findings.possible_double_entries.map(search => warning_line(search)).join(""),
    omission_table(findings.omissions),
    shared_search_table(findings.search_omissions),
    if report_has_two_fees(findings) { two_fees_note } else { "" },
  ])
}

const two_fees_note =
  "Two fees: the lower bills a short order of copies as a bulk order, and the higher doesn't.\n"

fn report_has_two_fees(findings: Findings) -> Bool {
  differ(findings.bill.fee, findings.bill.higher_fee)
    or findings.omissions.any(row => differ(row.fee, row.higher_fee))
    or findings.search_omissions.any(row => differ(row.fee, row.higher_fee))
}

fn paragraphs(sections: [Text]) -> Text {
  sections.filter(section => not section.is_empty()).join("\n")
}

fn heading(category: Str, withdrawn: [Text]) -> Text {
  var lines = "Category: {replace_control_chars(category)}\n"
  for part in Set.of(withdrawn) { lines.add("Withdrawn: {replace_control_chars(part)}\n") }
  lines
}

fn bill_table(bill: Bill) -> Text {
  used = bill.lines.filter(line => line.estimated > 0)
  titled_table(
    ["Work", "Rate", "Price", "Estimated", "Free", "Billed", "Amount"],
    used.sorted_by(line => Int(line.charge.work)).map(bill_row),
    [:left, :left, :right, :right, :right, :right, :right],
  )
}

fn bill_row(line: Line) -> List<Text> {
  charge = line.charge
  is_exempt = charge.liability is :exempt
  [
    charge.work.name,
    if line.is_bulk() { "{charge.rate} (bulk)" } else { charge.rate },
    unit_price(charge, line.price),
    quantity(charge, line.estimated),
    if line.free == 0 { "-" } else { quantity(charge, line.free) },
    if is_exempt { "exempt" } else { quantity(charge, line.billed) },
    dollars(line.amount),
  ]
}

fn fee_line(bill: Bill) -> Text {
  owed = fees(bill.fee, bill.higher_fee)
  if not bill.is_waived() { return "Fee: {owed}\n" }
  "Fee: {owed} ({dollars(bill.subtotal)} is below the threshold, and is waived)\n"
}

fn quote_line(quote: Amount?, findings: Findings) -> Text {
  (some(quoted), some(verdict)) = (quote, findings.verdict) else return ""
  bill = findings.bill
  comparison = if differ(bill.fee, bill.higher_fee) and findings.higher_verdict is some(higher) {
    "{relation(verdict)} the lower fee; {relation(higher)} the higher"
  } else {
    "{relation(verdict)} the fee"
  }

  "Quote: {dollars(quoted)} ({comparison})\n"
}

fn relation(verdict: Verdict) -> Text {
  match verdict {
    :matches => "the same as"
    :too_high(gap) => "{dollars(gap)} more than"
    :too_low(gap) => "{dollars(gap)} less than"
  }
}

fn warning_line(search: Str) -> Text {
  "Check: {replace_control_chars(search)} may also be entered under each of its parts\n"
}

fn omission_table(omissions: [Omission]) -> Text {
  titled_table(
    ["Without", "Fee", "Saves"],
    omissions.map(omission => [
      omission.part,
      fees(omission.fee, omission.higher_fee),
      dollars(omission.saving),
    ]),
    [:left, :right, :right],
  )
}

// A shared search is in no one part's saving, so this says what it would take to be rid of it.
fn shared_search_table(omissions: [SearchOmission]) -> Text {
  titled_table(
    ["Shared search", "Fee without", "Saves", "Goes only without all of"],
    omissions.map(omission => [
      omission.search,
      fees(omission.fee, omission.higher_fee),
      dollars(omission.saving),
      part_list(omission.parts),
    ]),
    [:left, :right, :right, :left],
  )
}

fn part_list(names: [Text]) -> Text { names.map(name => listed_name(name)).join("; ") }

// A name that could pass for several, or for a quoted one, is quoted as in CSV.
fn listed_name(name: Str) -> Text {
  if not name.has(';') and not name.starts_with(`"`) { return name }
  escaped = name.replace(`"`, `""`)
  "\"{escaped}\""
}

pub fn plan_text(budget: Amount, advice: Advice) -> Text {
  paragraphs([
    "Budget: {dollars(budget)}\n" + advice_line(advice),
    if advice is :plan(plan) { drop_table(plan.dropped) } else { "" },
    if plan_has_two_fees(advice) { two_fees_note } else { "" },
  ])
}

fn plan_has_two_fees(advice: Advice) -> Bool {
  match advice {
    :plan(plan) => differ(plan.fee, plan.higher_fee)
      or plan.dropped.any(row => differ(row.fee_if_put_back, row.higher_fee_if_put_back))
    :no_plan(fee, higher) => differ(fee, higher)
  }
}

fn advice_line(advice: Advice) -> Text {
  match advice {
    :plan(plan) => {
      kept = "parts kept: {out_of(plan.parts)}; worth kept: {out_of(plan.worth)}"
      "Plan: {fees(plan.fee, plan.higher_fee)} ({kept})\n"
    }
    :no_plan(fee, higher) => "No plan: the parts to keep cost {fees(fee, higher)}\n"
  }
}

fn out_of(share: Share) -> Text { "{share.kept.with_commas()} of {share.total.with_commas()}" }

fn drop_table(dropped: [DroppedPart]) -> Text {
  titled_table(
    ["Drop", "Worth", "Fee if put back"],
    dropped.map(row => [
      row.part,
      "{row.worth}",
      fees(row.fee_if_put_back, row.higher_fee_if_put_back),
    ]),
    [:left, :right, :right],
  )
}

// A table with no rows is left out.
fn titled_table(titles: List<Text>, rows: [List<Text>], alignments: [unicode.Align]) -> Text {
  if rows.is_empty() { return "" }
  unicode.format_table([titles] + rows, alignments)
}

fn differ(fee: Amount, higher: HigherFee) -> Bool { higher != :exactly(fee) }

// Every fee is written by this, so that none is shown without its higher fee.
fn fees(fee: Amount, higher: HigherFee) -> Text {
  if not differ(fee, higher) { return dollars(fee) }
  match higher {
    :exactly(amount) => "{dollars(fee)} or {dollars(amount)}"
    :too_large => "{dollars(fee)} or more"
  }
}

fn dollars(amount: Amount) -> Text { "${amount.text().with_commas()}" }

// Shows a fraction of a cent only if there is one.
fn unit_price(charge: Charge, price: Price) -> Text {
  digits = price.text().with_commas().trim_suffix("0").trim_suffix("0")
  if charge.work.is_labor { "${digits}/h" } else { "${digits}/page" }
}

fn quantity(charge: Charge, count: Count) -> Text {
  if charge.work.is_labor { "{Time { minutes: count }}" } else { count.with_commas() }
}
