// Searches for the best parts to drop, so that the fee fits a budget.
import ./amounts { Amount }
import ./estimate { Estimate }
import ./laws
import ./request { Worth }
import ./rules

part proofs/choice

// A part that may be dropped, by its position in the request.
pub data Candidate { part: Size, worth: Worth }

// `drops` says whether each candidate is dropped. While the search is under way it may stop short,
// and then the others are undecided. `lost` is the worth of those that are dropped, and `fee` is
// with the undecided dropped too. So deciding the rest can't lower either.
pub data Choice { drops: List<Bool>, lost: Int, fee: Amount }

// Returns the best choice whose fee is within the budget. If there's none, it returns the cheapest,
// which drops every candidate.
pub fn best(priced: Estimate, candidates: [Candidate], budget: Amount) -> Choice {
  claim never panics
  claim terminates
  claim succeeds and result.drops.size == candidates.size and is_right(priced, candidates, result)
  claim if succeeds and result.fee > budget {
    every is_dropped in result.drops { is_dropped }
  }

  claim every rival: List<Bool> {
    if is_affordable(priced, candidates, budget, rival) {
      succeeds and result.fee <= budget and is_no_worse(priced, candidates, result, rival)
    }
  }

  cheapest = priced.bill_without(omitted_by(candidates, [])).fee
  var best = Choice {
    drops: List.filled(candidates.size, true),
    lost: candidates.sum(candidate => candidate.worth),
    fee: cheapest,
  }

  prove omitted_parts(candidates, best.drops) == omitted_parts(candidates, [])
  prove every rival: List<Bool> {
    if is_affordable(priced, candidates, budget, rival) { cheapest <= budget }
  } by {
    deciding_lowers_nothing(priced, candidates, [], rival)
  }

  var open: List<Choice> = [Choice { drops: [], lost: 0, fee: cheapest }]
  while open.pop() is some(choice) {
    decreases open.sum(waiting => steps_left(candidates.size - waiting.drops.size))
    invariant best.drops.size == candidates.size and is_right(priced, candidates, best)
    invariant every waiting in open { is_right(priced, candidates, waiting) }

    // The best so far is only over the budget if no choice fits.
    invariant best.fee <= budget
      or (cheapest > budget and every is_dropped in best.drops { is_dropped })

    // Every choice within the budget is either beaten already, or still to come.
    invariant every rival: List<Bool> {
      if is_affordable(priced, candidates, budget, rival) {
        is_no_worse(priced, candidates, best, rival)
          or any waiting in open { waiting.drops.is_prefix_of(rival) }
      }
    }

    prove every rival: List<Bool> {
      if rival.size == candidates.size and choice.drops.is_prefix_of(rival) {
        choice.fee.units <= fee_of(priced, candidates, rival)
          and choice.lost <= lost_by(candidates, rival)
      }
    } by {
      deciding_lowers_nothing(priced, candidates, choice.drops, rival)
    }

    if choice.fee > budget or choice.lost > best.lost { continue }
    if candidates.get(choice.drops.size) is some(next) {
      // Keeping is tried first, since it soon finds a choice that rules out most others.
      keeping = choice.drops + [false]
      fee = priced.bill_without(omitted_by(candidates, keeping)).fee
      proof deciding_one_more(candidates, choice.drops)
      prove every rival: List<Bool> {
        if rival.size == candidates.size and choice.drops.is_prefix_of(rival) {
          keeping.is_prefix_of(rival) or (choice.drops + [true]).is_prefix_of(rival)
        }
      }

      open.push(Choice { ..choice, drops: choice.drops + [true], lost: choice.lost + next.worth })
      open.push(Choice { drops: keeping, lost: choice.lost, fee })
    } else if choice.is_better_than(best) {
      prove every rival: List<Bool> {
        if is_no_worse(priced, candidates, best, rival) {
          is_no_worse(priced, candidates, choice, rival)
        }
      } by {
        keeping_first_is_transitive(choice.drops, best.drops, rival)
      }

      best = choice
    }
  }

  best
}

// A tie goes to the one that keeps the first part on which they differ.
fn Choice.is_better_than(self, other: Choice) -> Bool {
  require @drops.size == other.drops.size

  claim if (@lost, @fee) == (other.lost, other.fee) {
    if result { keeps_first(@drops, other.drops) } else { keeps_first(other.drops, @drops) }
  } else {
    result == (@lost < other.lost or (@lost == other.lost and @fee < other.fee))
  }

  if @lost != other.lost { return @lost < other.lost }
  if @fee != other.fee { return @fee < other.fee }
  for at, is_dropped in @drops {
    if is_dropped != other.drops[at] { return not is_dropped }
  }

  false
}

// The positions of the parts that are dropped or undecided.
pub fn omitted_by(candidates: [Candidate], drops: [Bool]) -> List<Size> {
  claim result == omitted_parts(candidates, drops)
  claim if is_in_order(candidates) {
    every later, part in result {
      every earlier in result[..later] { earlier < part }
    }
  }

  var omitted = List<Size>()
  for at, candidate in candidates {
    if at >= drops.size or drops[at] { omitted.push(candidate.part) }
  }

  omitted
}

pub spec fn is_in_order(candidates: [Candidate]) -> Bool {
  every later, candidate in candidates {
    every earlier in 0..later { candidates[earlier].part < candidate.part }
  }
}

// A candidate that's undecided counts as omitted.
pub spec fn is_omitted(drops: [Bool], at: Int) -> Bool { drops.get(at) != false }

spec fn part_at(candidates: [Candidate], at: Int) -> Int { candidates.get(at)?.part else 0 }

pub spec fn omitted_parts(candidates: [Candidate], drops: [Bool]) -> [Int] {
  claim result.size <= candidates.size
  claim every at, candidate in candidates {
    if is_omitted(drops, at) { result.has(candidate.part) }
  }

  claim every part in result {
    any at, candidate in candidates { candidate.part == part and is_omitted(drops, at) }
  }

  range_list(0, candidates.size)
    .filter(at => is_omitted(drops, at))
    .map(at => part_at(candidates, at))
}

pub spec fn fee_of(priced: Estimate, candidates: [Candidate], drops: [Bool]) -> Int {
  rules.fee_without(priced.tariff, priced.tally.tasks, omitted_parts(candidates, drops))
}

pub spec fn lost_by(candidates: [Candidate], drops: [Bool]) -> Int {
  range_list(0, candidates.size)
    .sum(at => if drops.get(at) == true { candidates[at].worth } else { 0 })
}

// The choice's figures are those of its drops.
pub spec fn is_right(priced: Estimate, candidates: [Candidate], choice: Choice) -> Bool {
  choice.drops.size <= candidates.size
    and choice.lost == lost_by(candidates, choice.drops)
    and choice.fee.units == fee_of(priced, candidates, choice.drops)
}

pub spec fn is_affordable(
  priced: Estimate,
  candidates: [Candidate],
  budget: Amount,
  drops: [Bool],
) -> Bool {
  drops.size == candidates.size and fee_of(priced, candidates, drops) <= budget.units
}

pub spec fn is_no_worse(
  priced: Estimate,
  candidates: [Candidate],
  choice: Choice,
  rival: [Bool],
) -> Bool {
  (lost, fee) = (lost_by(candidates, rival), fee_of(priced, candidates, rival))
  if choice.lost != lost { return choice.lost < lost }
  if choice.fee.units != fee { return choice.fee.units < fee }
  keeps_first(choice.drops, rival)
}

// If they differ, `ours` keeps the first candidate on which they do.
pub spec fn keeps_first(ours: [Bool], theirs: [Bool]) -> Bool {
  ours.size == theirs.size and every at in 0..ours.size {
    if (every earlier in 0..at { ours[earlier] == theirs[earlier] }) { not ours[at] or theirs[at] }
  }
}
