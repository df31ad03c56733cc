// Prices a request without each part and without each shared search, and ranks what that saves.
import ./amounts { Amount }
import ./answers
import ./entered
import ./priced_request { PricedRequest }
import ./tariff { HigherFee }

// What the request costs without one part. The savings needn't add up to the fee, since searches,
// allowances and the threshold are shared.
pub data Omission { part: Text, fee: Amount, higher_fee: HigherFee, saving: Amount }

// What the request costs without all of a shared search's parts. Their own work goes too, and so
// does any other search that only they need.
pub data SearchOmission {
  search: Text,
  parts: List<Text>,
  fee: Amount,
  higher_fee: HigherFee,
  saving: Amount,
}

pub fn of_parts(priced: PricedRequest) -> List<Omission> {
  spec checked = priced.checked

  claim succeeds
    and answers.are_right_omissions(
      checked.tariff, checked.request, priced.estimate.bill.fee, result,
    )

  parts = priced.checked.request.parts
  groups: List<List<Size>> = List.filled_by(parts.size, at => [at])
  ranked(priced, groups).map(row => Omission {
    part: parts[row.group].name,
    fee: row.fee,
    higher_fee: row.higher_fee,
    saving: row.saving,
  })
}

pub fn of_searches(priced: PricedRequest) -> List<SearchOmission> {
  spec checked = priced.checked

  claim succeeds
    and answers.are_right_search_omissions(
      checked.tariff, checked.request, priced.estimate.bill.fee, result,
    )

  searches = priced.checked.request.shared_searches
  ranked(priced, priced.checked.search_parts).map(row => SearchOmission {
    search: searches[row.group].name,
    parts: searches[row.group].parts,
    fee: row.fee,
    higher_fee: row.higher_fee,
    saving: row.saving,
  })
}

// What the request costs without one group of parts. `group` is its position among the groups.
data GroupOmission { group: Size, fee: Amount, higher_fee: HigherFee, saving: Amount }

// Each group has the positions of some parts. The largest saving is first, and ties keep their
// order.
fn ranked(priced: PricedRequest, groups: [List<Size>]) -> List<GroupOmission> {
  proved require every parts in groups {
    every at in parts { at < priced.checked.request.parts.size }
  }

  claim succeeds and result.size == groups.size and every at in 0..groups.size {
    any row in result { row.group == at }
  }

  claim succeeds and every row in result { is_right(priced, groups, row) }
  claim succeeds and every at in 1..result.size {
    (first, second) = (result[at - 1], result[at])
    first.saving > second.saving or (first.saving == second.saving and first.group < second.group)
  }

  var rows = List<GroupOmission>()
  for group, parts in groups {
    invariant rows.size == group
      and every done, row in rows { row.group == done and is_right(priced, groups, row) }

    without = priced.bill_without(parts)
    saving = priced.estimate.bill.fee - without.fee
    rows.push(GroupOmission { group, fee: without.fee, higher_fee: without.higher_fee, saving })
  }

  rows.sort_by(row => row.fee)
  rows
}

spec fn is_right(priced: PricedRequest, groups: [List<Size>], row: GroupOmission) -> Bool {
  (tariff, request) = (priced.checked.tariff, priced.checked.request)
  row.group < groups.size
    and row.fee + row.saving == priced.estimate.bill.fee
    and every names: List<Text> {
      if entered.are_same_parts(request, groups[row.group], names) {
        entered.are_fees_without(tariff, request, names, row.fee, row.higher_fee)
      }
    }
}
