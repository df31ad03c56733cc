// A ranking speaks of positions, and the findings of names. This shows that if the one is right, so
// is the other. Nothing here runs.
part of savings

spec fn is_right(priced: PricedRequest, groups: [List<Size>], row: GroupOmission) -> Bool {
  (tariff, request) = (priced.checked.tariff, priced.checked.request)
  row.group < groups.size
    and row.fee + row.saving == priced.estimate.bill.fee
    and every names: List<Text> {
      if entered.are_same_parts(request, groups[row.group], names) {
        entered.are_fees_without(tariff, request, names, row.fee, row.higher_fee)
      }
    }
}

spec fn is_ranking_of(priced: PricedRequest, groups: [List<Size>], rows: [GroupOmission]) -> Bool {
  rows.size == groups.size
    and (every at in 0..groups.size {
      any row in rows { row.group == at }
    })
    and (every row in rows { is_right(priced, groups, row) })
    and every at in 1..rows.size {
      (first, second) = (rows[at - 1], rows[at])
      first.saving > second.saving or (first.saving == second.saving and first.group < second.group)
    }
}

proof fn ranking_gives_right_rows(
  priced: PricedRequest,
  groups: [List<Size>],
  ranking: [GroupOmission],
  subjects: [Subject],
  rows: [Row],
) {
  require is_ranking_of(priced, groups, ranking)
  require subjects.size == groups.size, subjects.all_distinct(subject => subject.name)
  require every at, subject in subjects {
    entered.are_same_parts(priced.checked.request, groups[at], subject.parts)
  }

  require rows.size == ranking.size
  require every at, row in ranking {
    rows[at] == Row {
      subject: subjects[row.group],
      fee: row.fee,
      higher_fee: row.higher_fee,
      saving: row.saving,
    }
  }

  claim are_right_rows(priced, subjects, rows)
}
