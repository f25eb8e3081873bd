// Why ordering as much as possible finds the earliest shortfall, and the least that it can be: no
// other schedule provides for more.

part of shortfall

proof fn none_does_better(problem: Problem, period: Int) {
  require 0 <= period < problem.demand.size and works_until(problem, rules.fullest(problem), period)
  require provided_at(problem, rules.fullest(problem), period + 1)
    < demand_until(problem, period + 1)
  claim rules.is_first_shortfall(problem, period)

  allocation.works_exactly_if_met(problem, rules.fullest(problem), period)
  prove every rival: List<Quantity> { not rules.can_meet_demand(problem, rival, period + 1) } by {
    if works_until(problem, rival, period + 1) {
      counting.enough_is_provided(problem, rival, period)
    }
  }
}

proof fn fullest_is_highest(problem: Problem, rival: [Quantity], period: Int) {
  require rules.can_be_ordered(problem, rival) and period <= rival.size
  require every quantity in rival { quantity <= Int.max_value() }
  claim provided_at(problem, rival, period) <= provided_at(problem, rules.fullest(problem), period)
  decreases period - rules.earliest_arrival

  if period > rules.earliest_arrival { fullest_is_highest(problem, rival, period - 1) }
}

proof fn none_comes_closer(problem: Problem, period: Int) {
  require 0 <= period < problem.demand.size and works_until(problem, rules.fullest(problem), period)

  spec missing =
    demand_until(problem, period + 1) - provided_at(problem, rules.fullest(problem), period + 1)

  require missing > 0

  claim rules.is_short_by(problem, period, missing)

  allocation.provided_can_be_given(problem, rules.fullest(problem), period)
  prove every rival: List<Quantity> {
    every sharing: rules.Allocation {
      if rules.meets_demand(problem, rival, sharing.uses, period) {
        rules.given_to(sharing.uses, period) <= problem.demand[period] - missing
      }
    }
  } by {
    allocation.given_is_within_provided(problem, rival, sharing.uses, period)
    fullest_is_highest(problem, rival, period + 1)
  }
}
