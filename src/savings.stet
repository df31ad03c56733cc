// Prices a request without each part and without each shared search, and ranks what that saves.
import ./amounts { Amount }
import ./answers { Row, Subject }
import ./entered
import ./priced_request { PricedRequest }
import ./tariff { HigherFee }

part proofs/savings

// What the request costs without one part. The savings needn't add up to the fee, since searches,
// allowances and the threshold are shared.
pub data Omission { part: Text, fee: Amount, higher_fee: HigherFee, saving: Amount }

// What the request costs without all of a shared search's parts. Their own work goes too, and so
// does any other search that only they need.
pub data SearchOmission {
  search: Text,
  parts: List<Text>,
  fee: Amount,
  higher_fee: HigherFee,
  saving: Amount,
}

pub fn of_parts(priced: PricedRequest) -> List<Omission> {
  spec subjects = answers.part_subjects(priced.checked.request)

  claim succeeds and are_right_rows(priced, subjects, answers.part_rows(result))

  parts = priced.checked.request.parts
  groups: List<List<Size>> = List.filled_by(parts.size, at => [at])
  ranking = ranked(priced, groups)
  omissions = ranking.map(row => Omission {
    part: parts[row.group].name,
    fee: row.fee,
    higher_fee: row.higher_fee,
    saving: row.saving,
  })

  prove parts.all_distinct(part => part.name)
  proof ranking_gives_right_rows(priced, groups, ranking, subjects, answers.part_rows(omissions))
  omissions
}

pub fn of_searches(priced: PricedRequest) -> List<SearchOmission> {
  spec subjects = answers.search_subjects(priced.checked.request)

  claim succeeds and are_right_rows(priced, subjects, answers.search_rows(result))

  searches = priced.checked.request.shared_searches
  groups = priced.checked.search_parts
  ranking = ranked(priced, groups)
  omissions = ranking.map(row => SearchOmission {
    search: searches[row.group].name,
    parts: searches[row.group].parts,
    fee: row.fee,
    higher_fee: row.higher_fee,
    saving: row.saving,
  })

  prove searches.all_distinct(shared => shared.name)
  proof ranking_gives_right_rows(priced, groups, ranking, subjects, answers.search_rows(omissions))
  omissions
}

spec fn are_right_rows(priced: PricedRequest, subjects: [Subject], rows: [Row]) -> Bool {
  checked = priced.checked
  answers.are_right_rows(checked.tariff, checked.request, priced.estimate.bill.fee, subjects, rows)
}

// What the request costs without one group of parts. `group` is its position among the groups.
data GroupOmission { group: Size, fee: Amount, higher_fee: HigherFee, saving: Amount }

// Each group has the positions of some parts. The largest saving is first, and ties keep their
// order.
fn ranked(priced: PricedRequest, groups: [List<Size>]) -> List<GroupOmission> {
  proved require every parts in groups {
    every at in parts { at < priced.checked.request.parts.size }
  }

  claim succeeds and is_ranking_of(priced, groups, result)

  var rows = List<GroupOmission>()
  for group, parts in groups {
    invariant rows.size == group
      and every done, row in rows { row.group == done and is_right(priced, groups, row) }

    without = priced.bill_without(parts)
    saving = priced.estimate.bill.fee - without.fee
    rows.push(GroupOmission { group, fee: without.fee, higher_fee: without.higher_fee, saving })
  }

  rows.sort_by(row => row.fee)
  rows
}
