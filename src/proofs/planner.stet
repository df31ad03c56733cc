// The search speaks of candidates, and a plan of parts' names. This shows that the best choice of
// the one is the best of the other. Nothing here runs.
part of planner

// A List has room for 2^48 items, and a proof's sequences have no limit. So what's known of every
// List, as in `entered.lists_the_work`, is only known of a sequence that fits in one.
spec fn fits_in_a_list<T: Exact>(items: [T]) -> Bool { items.size <= 1 << 48 }

spec fn name_at(request: Request, at: Int) -> Text { request.parts.get(at)?.name else "" }

spec fn names_at(request: Request, positions: [Int]) -> [Text] {
  positions.map(at => name_at(request, at))
}

// The candidates are those of the request's first `count` parts that aren't kept.
spec fn are_candidates(
  request: Request,
  count: Int,
  keep: [Text],
  candidates: [Candidate],
) -> Bool {
  0 <= count <= request.parts.size
    and choice.is_in_order(candidates)
    and (every candidate in candidates {
      candidate.part < count
        and not keep.has(request.parts[candidate.part].name)
        and candidate.worth == request.parts[candidate.part].worth
    })
    and (every at in 0..count {
      keep.has(request.parts[at].name) or any candidate in candidates { candidate.part == at }
    })
    and every names: List<Text> {
      candidates.sum(candidate => if names.has(name_at(request, candidate.part)) {
        candidate.worth
      } else {
        0
      })
        == request.parts[..count].sum(part => if names.has(part.name) and not keep.has(part.name) {
          part.worth
        } else {
          0
        })
    }
}

// `drops` and `names` drop the same parts.
spec fn is_same_choice(
  request: Request,
  keep: [Text],
  candidates: [Candidate],
  drops: [Bool],
  names: [Text],
) -> Bool {
  drops.size == candidates.size
    and fits_in_a_list(names)
    and (every name in keep { not names.has(name) })
    and every at, candidate in candidates {
      drops[at] == names.has(name_at(request, candidate.part))
    }
}

spec fn drops_for(request: Request, candidates: [Candidate], names: [Text]) -> [Bool] {
  candidates.map(candidate => names.has(name_at(request, candidate.part)))
}

proof fn names_are_the_same_choice(
  priced: PricedRequest,
  keep: [Text],
  candidates: [Candidate],
  drops: [Bool],
  omitted: [Size],
) {
  spec request = priced.checked.request

  require are_candidates(request, request.parts.size, keep, candidates)
  require drops.size == candidates.size, omitted == choice.omitted_parts(candidates, drops)
  require every later, part in omitted {
    every earlier in omitted[..later] { earlier < part }
  }

  claim every at in omitted { at < request.parts.size }
  claim is_same_choice(request, keep, candidates, drops, names_at(request, omitted))
  claim wishes.is_in_order(request, names_at(request, omitted))

  prove every at in omitted { at < request.parts.size }
  prove entered.are_same_parts(request, omitted, names_at(request, omitted))
}

// An estimate omits parts by their positions, and a request by their names.
proof fn names_leave_the_same_work(priced: PricedRequest, positions: [Int], names: [Text]) {
  spec request = priced.checked.request

  require entered.are_same_parts(request, positions, names)
  require fits_in_a_list(positions), fits_in_a_list(names)
  require every at in positions { 0 <= at < request.parts.size }

  claim rules.workload_of(priced.estimate.tariff, priced.estimate.tally.tasks, positions)
    == entered.workload(priced.checked.tariff, request, names)
}

proof fn same_choice_same_figures(
  priced: PricedRequest,
  keep: [Text],
  candidates: [Candidate],
  drops: [Bool],
  names: [Text],
) {
  spec request = priced.checked.request

  require fits_in_a_list(candidates)
  require are_candidates(request, request.parts.size, keep, candidates)
  require is_same_choice(request, keep, candidates, drops, names)

  claim choice.fee_of(priced.estimate, candidates, drops)
    == entered.fee_without(priced.checked.tariff, request, names)
  claim entered.are_same_parts(request, choice.omitted_parts(candidates, drops), names)
  claim choice.lost_by(candidates, drops)
    == wishes.worth_without(request, []) - wishes.worth_without(request, names)

  spec omitted = choice.omitted_parts(candidates, drops)
  prove entered.are_same_parts(request, omitted, names)
  names_leave_the_same_work(priced, omitted, names)

  prove choice.lost_by(candidates, drops)
    == request.parts.sum(part => if names.has(part.name) and not keep.has(part.name) {
      part.worth
    } else {
      0
    })
}

proof fn same_choice_same_tie(
  request: Request,
  keep: [Text],
  candidates: [Candidate],
  ours: [Bool],
  our_names: [Text],
  theirs: [Bool],
  their_names: [Text],
) {
  require are_candidates(request, request.parts.size, keep, candidates)
  require is_same_choice(request, keep, candidates, ours, our_names)
  require is_same_choice(request, keep, candidates, theirs, their_names)

  claim if choice.keeps_first(ours, theirs) { wishes.keeps_first(request, our_names, their_names) }
}

spec fn is_best(
  priced: PricedRequest,
  candidates: [Candidate],
  budget: Amount,
  best: Choice,
) -> Bool {
  best.drops.size == candidates.size
    and choice.is_right(priced.estimate, candidates, best)
    and every rival: List<Bool> {
      if choice.is_affordable(priced.estimate, candidates, budget, rival) {
        best.fee <= budget and choice.is_no_worse(priced.estimate, candidates, best, rival)
      }
    }
}

proof fn nothing_fits(
  priced: PricedRequest,
  budget: Amount,
  keep: [Text],
  candidates: [Candidate],
  best: Choice,
) {
  spec request = priced.checked.request
  spec names = wishes.names_not_kept(request, keep)

  require fits_in_a_list(candidates)
  require are_candidates(request, request.parts.size, keep, candidates)
  require is_best(priced, candidates, budget, best), best.fee > budget
  require every is_dropped in best.drops { is_dropped }

  claim best.fee.units == entered.fee_without(priced.checked.tariff, request, names)
  claim entered.are_same_parts(request, choice.omitted_parts(candidates, best.drops), names)
  claim every rival: List<Text> {
    not wishes.is_allowed(priced.checked.tariff, request, budget, keep, rival)
  }

  same_choice_same_figures(priced, keep, candidates, best.drops, names)
  prove every rival: List<Text> {
    not wishes.is_allowed(priced.checked.tariff, request, budget, keep, rival)
  } by {
    if every name in keep { not rival.has(name) } {
      spec drops = drops_for(request, candidates, rival)
      same_choice_same_figures(priced, keep, candidates, drops, rival)
    }
  }
}

proof fn nothing_is_better(
  priced: PricedRequest,
  budget: Amount,
  keep: [Text],
  candidates: [Candidate],
  best: Choice,
  names: [Text],
) {
  spec request = priced.checked.request

  require fits_in_a_list(candidates)
  require are_candidates(request, request.parts.size, keep, candidates)
  require is_best(priced, candidates, budget, best), best.fee <= budget
  require is_same_choice(request, keep, candidates, best.drops, names)

  claim wishes.is_allowed(priced.checked.tariff, request, budget, keep, names)
  claim every rival: List<Text> {
    if wishes.is_allowed(priced.checked.tariff, request, budget, keep, rival) {
      wishes.is_preferred(priced.checked.tariff, request, names, rival)
    }
  }

  same_choice_same_figures(priced, keep, candidates, best.drops, names)
  prove every rival: List<Text> {
    if wishes.is_allowed(priced.checked.tariff, request, budget, keep, rival) {
      wishes.is_preferred(priced.checked.tariff, request, names, rival)
    }
  } by {
    spec drops = drops_for(request, candidates, rival)
    same_choice_same_figures(priced, keep, candidates, drops, rival)
    same_choice_same_tie(request, keep, candidates, best.drops, names, drops, rival)
  }
}
