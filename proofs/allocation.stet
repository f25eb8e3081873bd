// The search only counts stock, and the rules are about sharing it out. This shows that the two
// agree on which schedules meet the demand.

import ../problem { Problem, Quantity }
import ../rules {
  Allocation, Use, earliest_arrival, given_to, meets_demand, stock_from, taken_from,
}
import ./counting { demand_until, provided_at, stock_before, supply_for, works_until }

pub proof fn works_exactly_if_met(problem: Problem, schedule: [Quantity], until: Int) {
  require 0 <= until <= problem.demand.size
  claim works_until(problem, schedule, until) == rules.can_meet_demand(problem, schedule, until)

  prove every allocation: Allocation {
    if meets_demand(problem, schedule, allocation.uses, until) {
      works_until(problem, schedule, until)
    }
  } by {
    met_demand_works(problem, schedule, allocation.uses, until)
  }

  if works_until(problem, schedule, until) { oldest_first_meets(problem, schedule, until) }
}

pub proof fn shortfall_leaves_no_schedule(problem: Problem, period: Int) {
  require rules.is_first_shortfall(problem, period)
  claim not rules.has_a_schedule(problem)
}

// Counting isn't too strict, since all that a run of periods is given comes from the stock that's
// usable in it.

spec fn given_between(uses: [Use], first: Int, until: Int) -> Int {
  uses.sum(use => if first <= use.period < until { use.quantity } else { 0 })
}

spec fn taken_between(uses: [Use], first: Int, until: Int) -> Int {
  uses.sum(use => if first <= use.arrived < until { use.quantity } else { 0 })
}

proof fn periods_add_up(
  problem: Problem,
  schedule: [Quantity],
  uses: [Use],
  first: Int,
  until: Int,
) {
  require 0 <= first <= until <= problem.demand.size
    and meets_demand(problem, schedule, uses, until)
  claim given_between(uses, first, until)
    == demand_until(problem, until) - demand_until(problem, first)

  if first < until { periods_add_up(problem, schedule, uses, first, until - 1) }
}

proof fn arrivals_add_up(
  problem: Problem,
  schedule: [Quantity],
  uses: [Use],
  first: Int,
  until: Int,
) {
  require earliest_arrival <= first <= until <= schedule.size
    and meets_demand(problem, schedule, uses, 0)
  claim taken_between(uses, first, until)
    <= stock_before(problem, schedule, until) - stock_before(problem, schedule, first)
  decreases until - first

  if first < until {
    arrivals_add_up(problem, schedule, uses, first, until - 1)
    counting.stock_grows(problem, schedule, until - 1)
  }
}

proof fn run_is_supplied(
  problem: Problem,
  schedule: [Quantity],
  uses: [Use],
  first: Int,
  last: Int,
) {
  require 0 <= first <= last < problem.demand.size and meets_demand(problem, schedule, uses, last)
  claim demand_until(problem, last) - demand_until(problem, first) + given_to(uses, last)
    <= supply_for(problem, schedule, first, last)

  earliest = rules.first_fresh(problem, first)
  periods_add_up(problem, schedule, uses, first, last)
  arrivals_add_up(problem, schedule, uses, earliest, last + 1)
  prove given_between(uses, first, last + 1) <= taken_between(uses, earliest, last + 1)
}

proof fn met_demand_works(problem: Problem, schedule: [Quantity], uses: [Use], until: Int) {
  require until <= problem.demand.size and meets_demand(problem, schedule, uses, until)
  claim works_until(problem, schedule, until)

  prove every last in 0..until {
    every first in 0..last + 1 { counting.covers(problem, schedule, first, last) }
  } by {
    run_is_supplied(problem, schedule, uses, first, last)
  }
}

// Nor is it too loose. Number the units of demand from period 0 on, and let each period's arrivals
// serve those that they're the first to provide for.

// How many of the units in low..high are also in from..until.
spec fn overlap(low: Int, high: Int, from: Int, until: Int) -> Int {
  max(min(high, until) - max(low, from), 0)
}

// What arrivals that have the units in low..high give to the periods before `until`.
spec fn uses_of(problem: Problem, arrived: Int, low: Int, high: Int, until: Int) -> [Use] {
  if until <= 0 { return [] }
  period = until - 1
  quantity = overlap(low, high, demand_until(problem, period), demand_until(problem, until))
  earlier = uses_of(problem, arrived, low, high, period)
  if quantity > 0 and arrived <= period {
    earlier + [Use { arrived, period, quantity }]
  } else {
    earlier
  }
}

// What the arrivals before `until` give.
spec fn oldest_first(problem: Problem, schedule: [Quantity], until: Int) -> [Use] {
  decreases until - earliest_arrival

  if until <= earliest_arrival { return [] }
  arrived = until - 1
  low = provided_at(problem, schedule, arrived)
  oldest_first(problem, schedule, arrived)
    + uses_of(problem, arrived, low, provided_at(problem, schedule, until), problem.demand.size)
}

proof fn arrival_is_shared(problem: Problem, arrived: Int, low: Int, high: Int, until: Int) {
  require 0 <= until <= problem.demand.size and earliest_arrival <= arrived < problem.demand.size
  require high <= counting.demand_until_expiry(problem, arrived)

  spec uses = uses_of(problem, arrived, low, high, until)
  claim every use in uses { use.arrived == arrived and rules.is_fresh(problem, use) }
  claim taken_from(uses, arrived) <= overlap(low, high, 0, demand_until(problem, until))
  claim every period in 0..problem.demand.size {
    given_to(uses, period)
      == if arrived <= period < until {
        overlap(low, high, demand_until(problem, period), demand_until(problem, period + 1))
      } else {
        0
      }
  }

  if until > 0 { arrival_is_shared(problem, arrived, low, high, until - 1) }
}

proof fn arrivals_are_shared(problem: Problem, schedule: [Quantity], until: Int) {
  require earliest_arrival <= until <= schedule.size == problem.demand.size

  spec uses = oldest_first(problem, schedule, until)
  claim every use in uses { use.arrived < until and rules.is_fresh(problem, use) }
  claim every arrived in earliest_arrival..until {
    taken_from(uses, arrived) <= stock_from(problem, schedule, arrived)
  }

  claim every period in 0..problem.demand.size {
    given_to(uses, period) == overlap(
      0,
      provided_at(problem, schedule, min(until, period + 1)),
      demand_until(problem, period),
      demand_until(problem, period + 1),
    )
  }

  decreases until - earliest_arrival

  if until > earliest_arrival {
    arrived = until - 1
    low = provided_at(problem, schedule, arrived)
    high = provided_at(problem, schedule, until)
    earlier = oldest_first(problem, schedule, arrived)
    own = uses_of(problem, arrived, low, high, problem.demand.size)
    arrivals_are_shared(problem, schedule, arrived)
    counting.provided_stops_at_expiry(problem, schedule, arrived)
    counting.stock_grows(problem, schedule, arrived)
    arrival_is_shared(problem, arrived, low, high, problem.demand.size)
    prove uses == earlier + own
    prove taken_from(earlier, arrived) == 0
  }
}

proof fn oldest_first_meets(problem: Problem, schedule: [Quantity], until: Int) {
  require 0 <= until <= problem.demand.size and works_until(problem, schedule, until)
  claim meets_demand(problem, schedule, oldest_first(problem, schedule, schedule.size), until)

  arrivals_are_shared(problem, schedule, schedule.size)
  prove every period in 0..until {
    given_to(oldest_first(problem, schedule, schedule.size), period) == problem.demand[period]
  } by {
    counting.enough_is_provided(problem, schedule, period)
  }
}

// A period that falls short can be given all that's provided for it, and no more.

pub proof fn given_is_within_provided(
  problem: Problem,
  schedule: [Quantity],
  uses: [Use],
  period: Int,
) {
  require 0 <= period < problem.demand.size and meets_demand(problem, schedule, uses, period)

  spec target =
    min(demand_until(problem, period) + given_to(uses, period), demand_until(problem, period + 1))
  claim target <= provided_at(problem, schedule, period + 1)

  prove every first in 0..period + 1 {
    target - demand_until(problem, first) <= supply_for(problem, schedule, first, period)
  } by {
    run_is_supplied(problem, schedule, uses, first, period)
  }

  counting.provided_gets_to(problem, schedule, period + 1, period, target)
}

pub proof fn provided_can_be_given(problem: Problem, schedule: [Quantity], period: Int) {
  require 0 <= period < problem.demand.size and works_until(problem, schedule, period)

  spec level = provided_at(problem, schedule, period + 1)

  require level < demand_until(problem, period + 1)

  claim rules.can_give(problem, schedule, period, level - demand_until(problem, period))

  oldest_first_meets(problem, schedule, period)
  arrivals_are_shared(problem, schedule, schedule.size)
  counting.provided_stops_at_expiry(problem, schedule, period)
  if period > 0 { counting.enough_is_provided(problem, schedule, period - 1) }
}
