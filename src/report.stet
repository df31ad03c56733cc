// Writes the findings, and any plan, for a person to read.
import printf { replace_control_chars }
import unicode
import ./amounts { Amount, Count, Price, Time }
import ./fee_check { Findings, Omission, SearchOmission, Verdict }
import ./planner { Advice, DroppedPart, Share }
import ./request { Request }
import ./tariff { Bill, Charge, Line }

// `withdrawn` names any parts that were taken out of the request before it was checked.
pub fn text(request: Request, findings: Findings, withdrawn: [Text] = []) -> Text {
  paragraphs([
    heading(request.category, withdrawn),
    bill_table(findings.bill),
    fee_line(findings.bill) + quote_line(request.quote, findings.verdict),
    omission_table(findings.omissions),
    shared_search_table(findings.search_omissions),
  ])
}

fn paragraphs(sections: [Text]) -> Text {
  sections.filter(section => not section.is_empty()).join("\n")
}

fn heading(category: Str, withdrawn: [Text]) -> Text {
  var lines = "Category: {replace_control_chars(category)}\n"
  for part in Set.of(withdrawn) { lines.add("Withdrawn: {replace_control_chars(part)}\n") }
  lines
}

fn bill_table(bill: Bill) -> Text {
  used = bill.lines.filter(line => line.estimated > 0)
  titled_table(
    ["Work", "Rate", "Price", "Estimated", "Free", "Billed", "Amount"],
    used.sorted_by(line => Int(line.charge.work)).map(bill_row),
    [:left, :left, :right, :right, :right, :right, :right],
  )
}

fn bill_row(line: Line) -> List<Text> {
  charge = line.charge
  is_exempt = charge.liability is :exempt
  [
    charge.work.name,
    if line.is_bulk() { "{charge.rate} (bulk)" } else { charge.rate },
    unit_price(charge, line.price),
    quantity(charge, line.estimated),
    if line.free == 0 { "-" } else { quantity(charge, line.free) },
    if is_exempt { "exempt" } else { quantity(charge, line.billed) },
    dollars(line.amount),
  ]
}

fn fee_line(bill: Bill) -> Text {
  if not bill.is_waived() { return "Fee: {dollars(bill.fee)}\n" }
  "Fee: {dollars(bill.fee)} ({dollars(bill.subtotal)} is below the threshold, and is waived)\n"
}

fn quote_line(quote: Amount?, verdict: Verdict?) -> Text {
  (some(quoted), some(outcome)) = (quote, verdict) else return ""
  comparison = match outcome {
    :matches => "the same as the fee"
    :too_high(gap) => "{dollars(gap)} more than the fee"
    :too_low(gap) => "{dollars(gap)} less than the fee"
  }

  "Quote: {dollars(quoted)} ({comparison})\n"
}

fn omission_table(omissions: [Omission]) -> Text {
  titled_table(
    ["Without", "Fee", "Saves"],
    omissions.map(omission => [omission.part, dollars(omission.fee), dollars(omission.saving)]),
    [:left, :right, :right],
  )
}

// A shared search is in no one part's saving, so this says what it would take to be rid of it.
fn shared_search_table(omissions: [SearchOmission]) -> Text {
  titled_table(
    ["Shared search", "Fee without", "Saves", "Goes only without all of"],
    omissions.map(omission => [
      omission.search,
      dollars(omission.fee),
      dollars(omission.saving),
      part_list(omission.parts),
    ]),
    [:left, :right, :right, :left],
  )
}

fn part_list(names: [Text]) -> Text { names.map(name => listed_name(name)).join("; ") }

// A name that could pass for several, or for a quoted one, is quoted as in CSV.
fn listed_name(name: Str) -> Text {
  if not name.has(';') and not name.starts_with(`"`) { return name }
  escaped = name.replace(`"`, `""`)
  "\"{escaped}\""
}

pub fn plan_text(budget: Amount, advice: Advice) -> Text {
  paragraphs([
    "Budget: {dollars(budget)}\n" + advice_line(advice),
    if advice is :plan(plan) { drop_table(plan.dropped) } else { "" },
  ])
}

fn advice_line(advice: Advice) -> Text {
  match advice {
    :plan(plan) => {
      kept = "parts kept: {out_of(plan.parts)}; worth kept: {out_of(plan.worth)}"
      "Plan: {dollars(plan.fee)} ({kept})\n"
    }
    :no_plan(fee) => "No plan: the parts to keep cost {dollars(fee)}\n"
  }
}

fn out_of(share: Share) -> Text { "{share.kept.with_commas()} of {share.total.with_commas()}" }

fn drop_table(dropped: [DroppedPart]) -> Text {
  titled_table(
    ["Drop", "Worth", "Fee if put back"],
    dropped.map(row => [row.part, "{row.worth}", dollars(row.fee_if_put_back)]),
    [:left, :right, :right],
  )
}

// A table with no rows is left out.
fn titled_table(titles: List<Text>, rows: [List<Text>], alignments: [unicode.Align]) -> Text {
  if rows.is_empty() { return "" }
  unicode.format_table([titles] + rows, alignments)
}

fn dollars(amount: Amount) -> Text { "${amount.text().with_commas()}" }

// Shows a fraction of a cent only if there is one.
fn unit_price(charge: Charge, price: Price) -> Text {
  digits = price.text().with_commas().trim_suffix("0").trim_suffix("0")
  if charge.work.is_labor { "${digits}/h" } else { "${digits}/page" }
}

fn quantity(charge: Charge, count: Count) -> Text {
  if charge.work.is_labor { "{Time { minutes: count }}" } else { count.with_commas() }
}
