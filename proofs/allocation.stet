// The search only counts stock, and the rules are about sharing it out. This shows that the two
// agree on which schedules meet the demand.

import ../problem { Problem, Quantity }
import ../rules { Allocation, Use, given_to, meets_demand, size_of, starting_lot, taken_from }
import ./levels { demand_until, level_at, supply_for, works_until }

pub proof fn works_exactly_if_met(problem: Problem, schedule: [Quantity], until: Int) {
  require 0 <= until <= problem.demand.size
  claim works_until(problem, schedule, until) == rules.can_meet_demand(problem, schedule, until)

  prove every allocation: Allocation {
    if meets_demand(problem, schedule, allocation.uses, until) {
      works_until(problem, schedule, until)
    }
  } by {
    met_demand_works(problem, schedule, allocation.uses, until)
  }

  if works_until(problem, schedule, until) { oldest_first_meets(problem, schedule, until) }
}

pub proof fn shortfall_leaves_no_schedule(problem: Problem, period: Int) {
  require rules.is_first_shortfall(problem, period)
  claim not rules.has_a_schedule(problem)
}

// Counting isn't too strict, since all that a run of periods is given comes from the lots that are
// usable in it.

spec fn given_between(uses: [Use], first: Int, until: Int) -> Int {
  uses.sum(use => if first <= use.period < until { use.quantity } else { 0 })
}

spec fn taken_between(uses: [Use], first: Int, until: Int) -> Int {
  uses.sum(use => if first <= use.lot < until { use.quantity } else { 0 })
}

proof fn periods_add_up(
  problem: Problem,
  schedule: [Quantity],
  uses: [Use],
  first: Int,
  until: Int,
) {
  require 0 <= first <= until <= problem.demand.size
    and meets_demand(problem, schedule, uses, until)
  claim given_between(uses, first, until)
    == demand_until(problem, until) - demand_until(problem, first)

  if first < until { periods_add_up(problem, schedule, uses, first, until - 1) }
}

proof fn lots_add_up(problem: Problem, schedule: [Quantity], uses: [Use], first: Int, until: Int) {
  require 0 <= first <= until <= schedule.size and meets_demand(problem, schedule, uses, 0)
  claim taken_between(uses, first, until)
    <= rules.total_before(schedule, until) - rules.total_before(schedule, first)

  if first < until { lots_add_up(problem, schedule, uses, first, until - 1) }
}

proof fn run_is_supplied(
  problem: Problem,
  schedule: [Quantity],
  uses: [Use],
  first: Int,
  last: Int,
) {
  require 0 <= first <= last < problem.demand.size and meets_demand(problem, schedule, uses, last)
  claim demand_until(problem, last) - demand_until(problem, first) + given_to(uses, last)
    <= supply_for(problem, schedule, first, last)

  earliest = if problem.shelf_life is some(life) { max(first - life + 1, 0) } else { 0 }
  is_fresh = rules.is_usable(problem, -problem.starting_stock_age, first)
  periods_add_up(problem, schedule, uses, first, last)
  lots_add_up(problem, schedule, uses, earliest, last + 1)
  prove given_between(uses, first, last + 1)
    == given_between(uses, first, last) + given_to(uses, last)
  if is_fresh {
    prove given_between(uses, first, last + 1)
      <= taken_between(uses, earliest, last + 1) + taken_from(uses, starting_lot)
  } else {
    prove given_between(uses, first, last + 1) <= taken_between(uses, earliest, last + 1)
  }
}

proof fn met_demand_works(problem: Problem, schedule: [Quantity], uses: [Use], until: Int) {
  require until <= problem.demand.size and meets_demand(problem, schedule, uses, until)
  claim works_until(problem, schedule, until)

  prove every last in 0..until {
    every first in 0..last + 1 { levels.covers(problem, schedule, first, last) }
  } by {
    run_is_supplied(problem, schedule, uses, first, last)
  }
}

// Nor is it too loose. Number the units of demand from period 0 on, and let each lot serve those
// between the level before it and the level after it.

spec fn level_before(problem: Problem, schedule: [Quantity], lot: Int) -> Int {
  if lot <= starting_lot { 0 } else { level_at(problem, schedule, lot) }
}

// How many of the units in low..high are also in from..until.
spec fn overlap(low: Int, high: Int, from: Int, until: Int) -> Int {
  max(min(high, until) - max(low, from), 0)
}

// What a lot that has the units in low..high gives to the periods before `until`.
spec fn uses_of(problem: Problem, lot: Int, low: Int, high: Int, until: Int) -> [Use] {
  if until <= 0 { return [] }
  period = until - 1
  quantity = overlap(low, high, demand_until(problem, period), demand_until(problem, until))
  earlier = uses_of(problem, lot, low, high, period)
  if quantity > 0 and lot <= period { earlier + [Use { lot, period, quantity }] } else { earlier }
}

// What the lots before `until` give.
spec fn oldest_first(problem: Problem, schedule: [Quantity], until: Int) -> [Use] {
  decreases until + 1

  if until <= starting_lot { return [] }
  lot = until - 1
  low = level_before(problem, schedule, lot)
  oldest_first(problem, schedule, lot)
    + uses_of(problem, lot, low, level_at(problem, schedule, until), problem.demand.size)
}

proof fn lot_is_shared(problem: Problem, lot: Int, low: Int, high: Int, until: Int) {
  require 0 <= until <= problem.demand.size and starting_lot <= lot < problem.demand.size
  require high <= levels.ceiling_for(problem, rules.arrival_of(problem, lot))

  spec uses = uses_of(problem, lot, low, high, until)
  claim every use in uses { use.lot == lot and rules.is_fresh(problem, use) }
  claim taken_from(uses, lot) <= overlap(low, high, 0, demand_until(problem, until))
  claim every period in 0..problem.demand.size {
    given_to(uses, period)
      == if lot <= period < until {
        overlap(low, high, demand_until(problem, period), demand_until(problem, period + 1))
      } else {
        0
      }
  }

  if until > 0 { lot_is_shared(problem, lot, low, high, until - 1) }
}

proof fn lots_are_shared(problem: Problem, schedule: [Quantity], until: Int) {
  require starting_lot <= until <= schedule.size == problem.demand.size

  spec uses = oldest_first(problem, schedule, until)
  claim every use in uses { use.lot < until and rules.is_fresh(problem, use) }
  claim every lot in starting_lot..until {
    taken_from(uses, lot) <= size_of(problem, schedule, lot)
  }

  claim every period in 0..problem.demand.size {
    given_to(uses, period) == overlap(
      0,
      level_before(problem, schedule, min(until, period + 1)),
      demand_until(problem, period),
      demand_until(problem, period + 1),
    )
  }

  decreases until + 1

  if until > starting_lot {
    lot = until - 1
    low = level_before(problem, schedule, lot)
    high = level_at(problem, schedule, until)
    earlier = oldest_first(problem, schedule, lot)
    own = uses_of(problem, lot, low, high, problem.demand.size)
    lots_are_shared(problem, schedule, lot)
    levels.level_is_under_ceiling(problem, schedule, max(lot, 0))
    lot_is_shared(problem, lot, low, high, problem.demand.size)
    prove uses == earlier + own
    prove taken_from(earlier, lot) == 0
  }
}

proof fn oldest_first_meets(problem: Problem, schedule: [Quantity], until: Int) {
  require 0 <= until <= problem.demand.size and works_until(problem, schedule, until)
  claim meets_demand(problem, schedule, oldest_first(problem, schedule, schedule.size), until)

  lots_are_shared(problem, schedule, schedule.size)
  prove every period in 0..until {
    given_to(oldest_first(problem, schedule, schedule.size), period) == problem.demand[period]
  } by {
    levels.level_is_enough(problem, schedule, period)
  }
}

// A period that falls short can be given all that the level after it has, and no more.

pub proof fn level_limits_given(problem: Problem, schedule: [Quantity], uses: [Use], period: Int) {
  require 0 <= period < problem.demand.size and meets_demand(problem, schedule, uses, period)

  spec target =
    min(demand_until(problem, period) + given_to(uses, period), demand_until(problem, period + 1))
  claim target <= level_at(problem, schedule, period + 1)

  prove every first in 0..period + 1 {
    target - demand_until(problem, first) <= supply_for(problem, schedule, first, period)
  } by {
    run_is_supplied(problem, schedule, uses, first, period)
  }

  levels.level_gets_to(problem, schedule, period + 1, period, target)
}

pub proof fn level_can_be_given(problem: Problem, schedule: [Quantity], period: Int) {
  require 0 <= period < problem.demand.size and works_until(problem, schedule, period)

  spec level = level_at(problem, schedule, period + 1)

  require level < demand_until(problem, period + 1)

  claim rules.can_give(problem, schedule, period, level - demand_until(problem, period))

  oldest_first_meets(problem, schedule, period)
  lots_are_shared(problem, schedule, schedule.size)
  levels.level_is_under_ceiling(problem, schedule, period)
  if period > 0 { levels.level_is_enough(problem, schedule, period - 1) }
}
