// Finds out whether the demand can be met at all, which takes no search.

part proofs/shortfall

import ./needs { Needs }
import ./problem { Problem, Quantity, Shortfall }
import ./proofs/allocation
import ./proofs/counting { demand_until, provided_at, works_until }
import ./proofs/levels { level_at }
import ./rules

// Orders as much as possible in every period, and finds the first in which that isn't enough. Cost
// plays no part, so every unit that's usable counts, whether or not it's worth storing.
pub fn first_shortfall(problem: Problem, needs: Needs) -> Shortfall? {
  proved require rules.is_valid(problem) and needs.are_for(problem)
  claim never panics
  claim if result is some(shortfall) {
    rules.is_first_shortfall(problem, shortfall.period)
      and rules.is_short_by(problem, shortfall.period, shortfall.missing)
  } else {
    works_until(problem, rules.fullest(problem), problem.demand.size)
  }

  full_batch = problem.max_batch else Int.max_value()
  var level = 0
  for period, is_closed in problem.closed_by_period() {
    invariant level == level_at(problem, rules.fullest(problem), period)

    proof levels.level_is_usable(problem, rules.fullest(problem), period)
    largest = if period < problem.delay or is_closed { 0 } else { full_batch }
    prove largest == rules.fullest(problem)[period]
    level += min(largest, needs.most_usable[period] - level)
    needed = needs.before[period + 1]
    if level < needed {
      proof levels.level_follows(problem, rules.fullest(problem), period)
      proof none_does_better(problem, period)
      proof none_comes_closer(problem, period)
      return Shortfall { period, missing: needed - level }
    }

    proof levels.floor_is_enough(problem, rules.fullest(problem), period)
  }

  none
}
