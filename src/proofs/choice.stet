// Why the search misses no better choice. Nothing here runs.
part of choice

proof fn keeping_first_is_transitive(first: [Bool], second: [Bool], third: [Bool]) {
  claim if keeps_first(first, second) and keeps_first(second, third) { keeps_first(first, third) }
}

// This is what lets the search give up on a choice before it's complete.
proof fn deciding_lowers_nothing(
  priced: Estimate,
  candidates: [Candidate],
  early: [Bool],
  late: [Bool],
) {
  require early.is_prefix_of(late)

  claim fee_of(priced, candidates, early) <= fee_of(priced, candidates, late)
  claim lost_by(candidates, early) <= lost_by(candidates, late)

  laws.omitting_never_costs_more(
    priced.tariff,
    priced.tally.tasks,
    omitted_parts(candidates, late),
    omitted_parts(candidates, early),
  )
}

proof fn deciding_one_more(candidates: [Candidate], drops: [Bool]) {
  require drops.size < candidates.size

  claim omitted_parts(candidates, drops + [true]) == omitted_parts(candidates, drops)
  claim lost_by(candidates, drops + [true])
    == lost_by(candidates, drops) + candidates[drops.size].worth
  claim lost_by(candidates, drops + [false]) == lost_by(candidates, drops)
  claim 0 <= lost_by(candidates, drops) <= 100 * candidates.size

  filter_same(
    range_list(0, candidates.size),
    at => is_omitted(drops + [true], at),
    at => is_omitted(drops, at),
  )
  sum_differs_at(
    range_list(0, candidates.size),
    drops.size,
    at => if (drops + [true]).get(at) == true { candidates.get(at)?.worth else 0 } else { 0 },
    at => if drops.get(at) == true { candidates.get(at)?.worth else 0 } else { 0 },
  )
}

// The most steps that the search can take on a choice with this many candidates undecided.
spec fn steps_left(undecided: Int) -> Int {
  claim result >= 1

  if undecided <= 0 { 1 } else { 1 + 2 * steps_left(undecided - 1) }
}
