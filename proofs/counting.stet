// How much of the demand all the stock provides for, and how that tells whether a schedule meets
// it.

import ../problem { Problem, Quantity }
import ../rules { earliest_arrival, first_fresh, stock_from }

// All the stock that arrives before this period, including what arrived before period 0.
pub spec fn stock_before(problem: Problem, schedule: [Quantity], period: Int) -> Int {
  opaque
  rules.units_before(rules.known_supplies(problem), period) + rules.total_before(schedule, period)
}

pub proof fn stock_grows(problem: Problem, schedule: [Quantity], period: Int) {
  claim stock_from(problem, schedule, period) >= 0
  claim stock_before(problem, schedule, period + 1)
    == stock_before(problem, schedule, period) + stock_from(problem, schedule, period)

  known = rules.known_supplies(problem)
  prove rules.units_before(known, period + 1)
    == rules.units_before(known, period) + rules.units_in(known, period)
}

pub proof fn stock_never_falls(problem: Problem, schedule: [Quantity], earlier: Int, later: Int) {
  require earlier <= later
  claim 0 <= stock_before(problem, schedule, earlier) <= stock_before(problem, schedule, later)
}

// All the stock that's usable in at least one of the periods from first to last.
pub spec fn supply_for(problem: Problem, schedule: [Quantity], first: Int, last: Int) -> Int {
  stock_before(problem, schedule, last + 1)
    - stock_before(problem, schedule, first_fresh(problem, first))
}

pub spec fn covers(problem: Problem, schedule: [Quantity], first: Int, last: Int) -> Bool {
  rules.total_before(problem.demand, last + 1) - rules.total_before(problem.demand, first)
    <= supply_for(problem, schedule, first, last)
}

// Whether a schedule can be ordered, and no run of periods before `until` needs more than all the
// stock that's usable in it. allocation.stet proves that this is the same as meeting their demand.
pub spec fn works_until(problem: Problem, schedule: [Quantity], until: Int) -> Bool {
  rules.can_be_ordered(problem, schedule) and every last in 0..until {
    every first in 0..last + 1 { covers(problem, schedule, first, last) }
  }
}

pub spec fn demand_until(problem: Problem, period: Int) -> Int {
  rules.total_before(problem.demand, period)
}

// The most demand that can have been provided for once stock has arrived in this period.
pub spec fn demand_until_expiry(problem: Problem, arrived: Int) -> Int {
  demand_until(
    problem,
    if problem.shelf_life is some(life) { arrived + life } else { problem.demand.size },
  )
}

pub proof fn total_grows(quantities: [Quantity], period: Int) {
  require 0 <= period < quantities.size
  claim rules.total_before(quantities, period + 1)
    == rules.total_before(quantities, period) + quantities[period]
}

pub proof fn total_never_falls(quantities: [Quantity], earlier: Int, later: Int) {
  require earlier <= later
  claim 0 <= rules.total_before(quantities, earlier) <= rules.total_before(quantities, later)
}

// How much of the demand is provided for by the stock that arrives before this period.
pub spec fn provided_at(problem: Problem, schedule: [Quantity], period: Int) -> Int {
  decreases period - earliest_arrival

  if period <= earliest_arrival { return 0 }
  last = period - 1
  min(
    provided_at(problem, schedule, last) + stock_from(problem, schedule, last),
    demand_until_expiry(problem, last),
  )
}

// Whether each run of periods that ends with `last` has the stock to provide for this much.
pub spec fn is_supplied_to(problem: Problem, schedule: [Quantity], last: Int, target: Int) -> Bool {
  target <= demand_until(problem, last + 1) and every first in 0..last + 1 {
    target - demand_until(problem, first) <= supply_for(problem, schedule, first, last)
  }
}

// Then each earlier period gets there too, with the arrivals that follow it.
pub proof fn provided_gets_to(
  problem: Problem,
  schedule: [Quantity],
  period: Int,
  last: Int,
  target: Int,
) {
  require schedule.size == problem.demand.size and is_supplied_to(problem, schedule, last, target)
  require earliest_arrival <= period <= last + 1 and 0 <= last < schedule.size
  claim provided_at(problem, schedule, period)
      + stock_before(problem, schedule, last + 1)
      - stock_before(problem, schedule, period)
    >= target
  decreases period - earliest_arrival

  if period == earliest_arrival {
    stock_never_falls(problem, schedule, period, first_fresh(problem, 0))
  } else {
    expiry = if problem.shelf_life is some(life) {
      max(period - 1 + life, 0)
    } else {
      schedule.size
    }

    provided_gets_to(problem, schedule, period - 1, last, target)
    stock_grows(problem, schedule, period - 1)
    stock_never_falls(problem, schedule, period, last + 1)

    // If some of that stock expired unused, the run that starts then has the rest.
    if expiry <= last {
      prove target - demand_until(problem, expiry) <= supply_for(problem, schedule, expiry, last)
      stock_never_falls(problem, schedule, period, first_fresh(problem, expiry))
    } else {
      total_never_falls(problem.demand, last + 1, expiry)
    }
  }
}

pub proof fn enough_is_provided(problem: Problem, schedule: [Quantity], period: Int) {
  require 0 <= period < schedule.size and works_until(problem, schedule, period + 1)
  claim provided_at(problem, schedule, period + 1) >= demand_until(problem, period + 1)

  provided_gets_to(problem, schedule, period + 1, period, demand_until(problem, period + 1))
}

pub proof fn demand_until_expiry_rises(problem: Problem, period: Int) {
  claim 0
    <= demand_until_expiry(problem, period - 1)
    <= demand_until_expiry(problem, period)
    <= demand_until(problem, problem.demand.size)
  claim demand_until(problem, period + 1) <= demand_until_expiry(problem, period)
}

pub proof fn provided_stops_at_expiry(problem: Problem, schedule: [Quantity], period: Int) {
  claim 0
    <= provided_at(problem, schedule, period)
    <= demand_until_expiry(problem, period - 1)
    <= demand_until_expiry(problem, period)
  decreases period - earliest_arrival

  if period > earliest_arrival { provided_stops_at_expiry(problem, schedule, period - 1) }
}

// It's never more than the demand before some period, plus the stock that's usable from then.
proof fn provided_is_supplied(problem: Problem, schedule: [Quantity], first: Int, period: Int) {
  require 0 <= first < schedule.size == problem.demand.size
    and period >= first_fresh(problem, first)
  claim provided_at(problem, schedule, period)
    <= demand_until(problem, first) + supply_for(problem, schedule, first, period - 1)
  decreases period - first_fresh(problem, first)

  if period > first_fresh(problem, first) {
    provided_is_supplied(problem, schedule, first, period - 1)
    stock_grows(problem, schedule, period - 1)
  }
}

pub proof fn providing_works(problem: Problem, schedule: [Quantity], period: Int) {
  require works_until(problem, schedule, period) and 0 <= period < schedule.size
  require provided_at(problem, schedule, period + 1) >= demand_until(problem, period + 1)
  claim works_until(problem, schedule, period + 1)

  prove every first in 0..period + 1 { covers(problem, schedule, first, period) } by {
    provided_is_supplied(problem, schedule, first, period + 1)
  }
}
