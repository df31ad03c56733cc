// The lemmas for the laws, each about one line of a bill. Nothing here runs.
part of laws

proof fn bulk_order_costs_no_more(charge: Charge, plainer: Charge, owed: Int) {
  require has_no_more_bulk(charge, plainer), owed >= 0

  claim 0 <= order_cost(charge, owed) <= order_cost(plainer, owed)
}

proof fn no_line_costs_more(tariff: Tariff, less: [Int], more: [Int], at: Int) {
  require owes_no_more(tariff, less, more), 0 <= at < less.size

  claim billed_units(tariff, less, at) <= billed_units(tariff, more, at)
  claim 0 <= line_amount(tariff, less, at) <= line_amount(tariff, more, at)

  // With less work before it, a charge finds at least as much of its allowance left.
  prove tariff.charges[at].liability is :exempt
    or demand(tariff, less, tariff.charges[at].liability, at)
      <= demand(tariff, more, tariff.charges[at].liability, at)

  // So it owes no more, and losing a bulk price can't make that cost more.
  smaller_order_costs_no_more(
    tariff.charges[at],
    owed_units(tariff, less, at),
    owed_units(tariff, more, at),
  )
}

// This would be false if every order that's short of `from` paid the ordinary price.
proof fn smaller_order_costs_no_more(charge: Charge, less: Int, more: Int) {
  require 0 <= less <= more

  claim order_size(charge, less) <= order_size(charge, more)
  claim 0 <= order_cost(charge, less) <= order_cost(charge, more)
}
