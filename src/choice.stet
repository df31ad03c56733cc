// Searches for the best parts to drop, so that the fee fits a budget.
import ./amounts { Amount }
import ./estimate { Estimate }
import ./request { Worth }

// A part that may be dropped, by its position in the request.
pub data Candidate { part: Size, worth: Worth }

// `drops` says whether each candidate is dropped. While the search is under way it may stop short,
// and then the others are undecided. `lost` is the worth of those that are dropped, and `fee` is
// with the undecided dropped too. So deciding the rest can't lower either.
pub data Choice { drops: List<Bool>, lost: Int, fee: Amount }

// Returns the best choice whose fee is within the budget. If there's none, it returns the cheapest,
// which drops every candidate.
pub fn best(priced: Estimate, candidates: [Candidate], budget: Amount) -> Choice {
  cheapest = priced.fee_without(omitted_by(candidates, []))
  var best = Choice {
    drops: List.filled(candidates.size, true),
    lost: candidates.sum(candidate => candidate.worth),
    fee: cheapest,
  }

  var open: List<Choice> = [Choice { drops: [], lost: 0, fee: cheapest }]
  while open.pop() is some(choice) {
    if choice.fee > budget or choice.lost > best.lost { continue }
    if candidates.get(choice.drops.size) is some(next) {
      // Keeping is tried first, since it soon finds a choice that rules out most others.
      keeping = choice.drops + [false]
      fee = priced.fee_without(omitted_by(candidates, keeping))
      open.push(Choice { ..choice, drops: choice.drops + [true], lost: choice.lost + next.worth })
      open.push(Choice { drops: keeping, lost: choice.lost, fee })
    } else if choice.is_better_than(best) {
      best = choice
    }
  }

  best
}

// False is less than true, so a tie goes to the one that keeps the first part on which they differ.
fn Choice.is_better_than(self, other: Choice) -> Bool {
  (@lost, @fee, @drops[..]) < (other.lost, other.fee, other.drops[..])
}

// The positions of the parts that are dropped or undecided.
pub fn omitted_by(candidates: [Candidate], drops: [Bool]) -> List<Size> {
  var omitted = List<Size>()
  for at, candidate in candidates {
    if at >= drops.size or drops[at] { omitted.push(candidate.part) }
  }

  omitted
}
