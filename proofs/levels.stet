// The level that a schedule reaches in each period, and how that tells whether it meets the demand.

import ../problem { Problem, Quantity }
import ../rules

// All the stock that's usable in at least one of the periods from first to last.
pub spec fn supply_for(problem: Problem, schedule: [Quantity], first: Int, last: Int) -> Int {
  is_fresh = rules.is_usable(problem, -problem.starting_stock_age, first)
  earliest = if problem.shelf_life is some(life) { first - life + 1 } else { 0 }
  (if is_fresh { problem.starting_stock } else { 0 })
    + rules.total_before(schedule, last + 1)
    - rules.total_before(schedule, earliest)
}

pub spec fn covers(problem: Problem, schedule: [Quantity], first: Int, last: Int) -> Bool {
  rules.total_before(problem.demand, last + 1) - rules.total_before(problem.demand, first)
    <= supply_for(problem, schedule, first, last)
}

// Whether a schedule can be ordered, and no run of periods before `until` needs more than all the
// stock that's usable in it. allocation.stet proves that this is the same as meeting their demand.
pub spec fn works_until(problem: Problem, schedule: [Quantity], until: Int) -> Bool {
  rules.can_be_ordered(problem, schedule) and every last in 0..until {
    every first in 0..last + 1 { covers(problem, schedule, first, last) }
  }
}

pub spec fn demand_until(problem: Problem, period: Int) -> Int {
  rules.total_before(problem.demand, period)
}

// The most demand that can have been provided for once stock has arrived in this period.
pub spec fn ceiling_for(problem: Problem, arrived: Int) -> Int {
  demand_until(
    problem,
    if problem.shelf_life is some(life) { arrived + life } else { problem.demand.size },
  )
}

pub spec fn first_level(problem: Problem) -> Int {
  min(problem.starting_stock, ceiling_for(problem, -problem.starting_stock_age))
}

pub proof fn total_grows(quantities: [Quantity], period: Int) {
  require 0 <= period < quantities.size
  claim rules.total_before(quantities, period + 1)
    == rules.total_before(quantities, period) + quantities[period]
}

pub proof fn total_never_falls(quantities: [Quantity], earlier: Int, later: Int) {
  require earlier <= later
  claim 0 <= rules.total_before(quantities, earlier) <= rules.total_before(quantities, later)
}

// The level that a schedule has reached at the start of a period.
pub spec fn level_at(problem: Problem, schedule: [Quantity], period: Int) -> Int {
  if period <= 0 { return first_level(problem) }
  arriving = schedule.get(period - 1) else 0
  min(level_at(problem, schedule, period - 1) + arriving, ceiling_for(problem, period - 1))
}

// Whether each run of periods that ends with `last` has the stock to get to this level.
pub spec fn is_supplied_to(problem: Problem, schedule: [Quantity], last: Int, target: Int) -> Bool {
  target <= demand_until(problem, last + 1) and every first in 0..last + 1 {
    target - demand_until(problem, first) <= supply_for(problem, schedule, first, last)
  }
}

// Then each earlier level gets there too, with the arrivals that follow it.
pub proof fn level_gets_to(
  problem: Problem,
  schedule: [Quantity],
  period: Int,
  last: Int,
  target: Int,
) {
  require schedule.size == problem.demand.size and is_supplied_to(problem, schedule, last, target)
  require 0 <= period <= last + 1 and 0 <= last < schedule.size
  claim level_at(problem, schedule, period)
      + rules.total_before(schedule, last + 1)
      - rules.total_before(schedule, period)
    >= target

  arrived = if period == 0 { -problem.starting_stock_age } else { period - 1 }
  expiry = if problem.shelf_life is some(life) { max(arrived + life, 0) } else { schedule.size }
  total_never_falls(schedule, period, last + 1)

  // If the level was cut to its ceiling, the run that starts when that stock expires has the rest.
  prove if expiry <= last {
    target - demand_until(problem, expiry) <= supply_for(problem, schedule, expiry, last)
  }

  if period > 0 { level_gets_to(problem, schedule, period - 1, last, target) }
}

pub proof fn level_is_enough(problem: Problem, schedule: [Quantity], period: Int) {
  require 0 <= period < schedule.size and works_until(problem, schedule, period + 1)
  claim level_at(problem, schedule, period + 1) >= demand_until(problem, period + 1)

  level_gets_to(problem, schedule, period + 1, period, demand_until(problem, period + 1))
}

// The least level at the start of a period from which full batches can keep up with the demand.
pub spec fn floor_at(problem: Problem, period: Int) -> Int {
  decreases problem.demand.size - period

  if period >= problem.demand.size { return demand_until(problem, period) }
  most = problem.max_batch else Int.max_value()
  max(demand_until(problem, period), floor_at(problem, period + 1) - most)
}

pub proof fn floors_rise(problem: Problem, period: Int) {
  require 0 <= period < problem.demand.size
  claim 0 <= floor_at(problem, period) <= floor_at(problem, period + 1)
  claim demand_until(problem, period + 1)
    <= floor_at(problem, period + 1)
    <= demand_until(problem, problem.demand.size)
  decreases problem.demand.size - period

  if period + 1 < problem.demand.size { floors_rise(problem, period + 1) }
}

pub proof fn floor_is_reached(problem: Problem, schedule: [Quantity], period: Int) {
  require 0 < period <= schedule.size and works_until(problem, schedule, schedule.size)
  require every quantity in schedule { quantity <= Int.max_value() }
  claim level_at(problem, schedule, period) >= floor_at(problem, period)
  decreases schedule.size - period

  level_is_enough(problem, schedule, period - 1)
  if period < schedule.size { floor_is_reached(problem, schedule, period + 1) }
}

pub proof fn level_is_under_ceiling(problem: Problem, schedule: [Quantity], period: Int) {
  require period >= 0
  claim 0 <= level_at(problem, schedule, period) <= ceiling_for(problem, period)

  if period > 0 { level_is_under_ceiling(problem, schedule, period - 1) }
}

// A level is never more than the demand before some period, plus the stock that's usable from then.
proof fn level_is_supplied(problem: Problem, schedule: [Quantity], first: Int, period: Int) {
  require 0 <= first < schedule.size == problem.demand.size and 0 <= period <= schedule.size
  require if problem.shelf_life is some(life) { period >= first - life + 1 }
  claim level_at(problem, schedule, period)
    <= demand_until(problem, first) + supply_for(problem, schedule, first, period - 1)

  earliest = if problem.shelf_life is some(life) { max(first - life + 1, 0) } else { 0 }
  if period > earliest { level_is_supplied(problem, schedule, first, period - 1) }
}

pub proof fn floor_is_enough(problem: Problem, schedule: [Quantity], period: Int) {
  require works_until(problem, schedule, period) and 0 <= period < schedule.size
  require level_at(problem, schedule, period + 1) >= demand_until(problem, period + 1)
  claim works_until(problem, schedule, period + 1)

  prove every first in 0..period + 1 { covers(problem, schedule, first, period) } by {
    level_is_supplied(problem, schedule, first, period + 1)
  }
}

pub proof fn ceilings_rise(problem: Problem, period: Int) {
  require 0 <= period < problem.demand.size
  claim demand_until(problem, period + 1) <= ceiling_for(problem, period)
  claim first_level(problem) <= ceiling_for(problem, period)
  claim ceiling_for(problem, period - 1) <= ceiling_for(problem, period)
}

// Whether, from this period on, each arrival gets from one of these levels to the next, and that
// level is within the period's floor and ceiling.
pub spec fn climbs(problem: Problem, schedule: [Quantity], goals: [Int], from: Int) -> Bool {
  goals.size == schedule.size + 1 and every period, quantity in schedule {
    if period >= from {
      demand_until(problem, period + 1)
        <= goals[period + 1]
        <= min(goals[period] + quantity, ceiling_for(problem, period))
    }
  }
}

pub proof fn climbing_works(problem: Problem, schedule: [Quantity], goals: [Int], until: Int) {
  require rules.can_be_ordered(problem, schedule) and 0 <= until <= schedule.size
  require climbs(problem, schedule, goals, 0) and goals[0] <= first_level(problem)
  claim works_until(problem, schedule, until) and level_at(problem, schedule, until) >= goals[until]

  if until > 0 {
    climbing_works(problem, schedule, goals, until - 1)
    floor_is_enough(problem, schedule, until - 1)
  }
}
