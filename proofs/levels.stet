// The level that a schedule's orders reach in each period, and why it meets the demand just when
// each level meets the need.

import ../problem { Problem, Quantity }
import ../rules
import ./counting { demand_until, demand_until_expiry, provided_at, works_until }

// How much of the demand is provided for by the known supplies, and how much by orders, if each
// order is as late and small as can be.
pub spec data Shares { covered: Int, needed: Int }

pub spec fn shares_at(problem: Problem, period: Int) -> Shares {
  claim result.needed >= 0

  if period <= 0 {
    return Shares { covered: provided_at(problem, [], 0), needed: 0 }
  }

  last = shares_at(problem, period - 1)
  arriving = rules.units_in(rules.known_supplies(problem), period - 1)
  covered = min(last.covered + arriving, demand_until_expiry(problem, period - 1) - last.needed)
  Shares { covered, needed: max(last.needed, demand_until(problem, period) - covered) }
}

pub spec fn need_until(problem: Problem, period: Int) -> Int { shares_at(problem, period).needed }

pub spec fn all_need(problem: Problem) -> Int { need_until(problem, problem.demand.size) }

pub proof fn shares_fit(problem: Problem, period: Int) {
  require period >= 0

  spec shares = shares_at(problem, period)
  claim shares.covered >= 0 and shares.needed >= 0
  claim demand_until(problem, period)
    <= shares.covered + shares.needed
    <= demand_until_expiry(problem, period - 1)

  if period == 0 {
    counting.provided_stops_at_expiry(problem, [], 0)
  } else {
    shares_fit(problem, period - 1)
    counting.demand_until_expiry_rises(problem, period - 1)
  }
}

// What the known supplies leave of the demand until this period's arrivals expire.
pub spec fn room_in(problem: Problem, period: Int) -> Int {
  demand_until_expiry(problem, period) - shares_at(problem, period + 1).covered
}

// The highest level that's of use in this period and all the later ones.
pub spec fn most_usable_in(problem: Problem, period: Int) -> Int {
  decreases problem.demand.size - period

  if period >= problem.demand.size - 1 { return room_in(problem, period) }
  min(room_in(problem, period), most_usable_in(problem, period + 1))
}

pub proof fn most_usable_rises(problem: Problem, period: Int) {
  require 0 <= period < problem.demand.size
  claim 0
    <= need_until(problem, period)
    <= need_until(problem, period + 1)
    <= most_usable_in(problem, period)
    <= all_need(problem)
  claim most_usable_in(problem, period - 1)
    <= most_usable_in(problem, period)
    <= room_in(problem, period)
  decreases problem.demand.size - period

  if period + 1 < problem.demand.size { most_usable_rises(problem, period + 1) }
}

// The level that a schedule has reached at the start of a period.
pub spec fn level_at(problem: Problem, schedule: [Quantity], period: Int) -> Int {
  if period <= 0 { return 0 }
  arriving = schedule.get(period - 1) else 0
  min(level_at(problem, schedule, period - 1) + arriving, most_usable_in(problem, period - 1))
}

pub proof fn level_is_usable(problem: Problem, schedule: [Quantity], period: Int) {
  require 0 <= period <= problem.demand.size
  claim 0 <= level_at(problem, schedule, period) <= all_need(problem)
  claim if period < problem.demand.size {
    level_at(problem, schedule, period) <= most_usable_in(problem, period)
  }

  if period < problem.demand.size { most_usable_rises(problem, period) }
  if period > 0 { level_is_usable(problem, schedule, period - 1) }
}

proof fn orders_come_later(problem: Problem, schedule: [Quantity], period: Int) {
  require period <= 0
  claim provided_at(problem, schedule, period) == provided_at(problem, [], period)
  decreases period - rules.earliest_arrival

  if period > rules.earliest_arrival { orders_come_later(problem, schedule, period - 1) }
}

// Until a schedule falls short, its level is what it provides for beyond the known supplies' share.
// So the level misses the need by just as much as the schedule misses the demand.
pub proof fn level_follows(problem: Problem, schedule: [Quantity], period: Int) {
  require 0 <= period < schedule.size and works_until(problem, schedule, period)

  spec level = level_at(problem, schedule, period + 1)
  spec provided = provided_at(problem, schedule, period + 1)
  claim level
    == min(provided - shares_at(problem, period + 1).covered, most_usable_in(problem, period))
  claim max(need_until(problem, period + 1) - level, 0)
    == max(demand_until(problem, period + 1) - provided, 0)

  most_usable_rises(problem, period)
  if period == 0 {
    orders_come_later(problem, schedule, 0)
  } else {
    level_follows(problem, schedule, period - 1)
    counting.enough_is_provided(problem, schedule, period - 1)
  }
}

pub proof fn level_is_enough(problem: Problem, schedule: [Quantity], period: Int) {
  require 0 <= period < schedule.size and works_until(problem, schedule, period + 1)
  claim level_at(problem, schedule, period + 1) >= need_until(problem, period + 1)

  level_follows(problem, schedule, period)
  counting.enough_is_provided(problem, schedule, period)
}

pub proof fn floor_is_enough(problem: Problem, schedule: [Quantity], period: Int) {
  require works_until(problem, schedule, period) and 0 <= period < schedule.size
  require level_at(problem, schedule, period + 1) >= need_until(problem, period + 1)
  claim works_until(problem, schedule, period + 1)

  level_follows(problem, schedule, period)
  counting.providing_works(problem, schedule, period)
}

// The least level at the start of a period from which full batches in the open periods can keep up
// with the need.
pub spec fn floor_at(problem: Problem, period: Int) -> Int {
  decreases problem.demand.size - period

  if period >= problem.demand.size { return need_until(problem, period) }
  most = if rules.is_closed(problem, period) { 0 } else { problem.max_batch else Int.max_value() }
  max(need_until(problem, period), floor_at(problem, period + 1) - most)
}

pub proof fn floors_rise(problem: Problem, period: Int) {
  require 0 <= period < problem.demand.size
  claim 0 <= floor_at(problem, period) <= floor_at(problem, period + 1)
  claim need_until(problem, period + 1)
    <= floor_at(problem, period + 1)
    <= need_until(problem, problem.demand.size)
  decreases problem.demand.size - period

  if period + 1 < problem.demand.size { floors_rise(problem, period + 1) }
}

pub proof fn floor_is_reached(problem: Problem, schedule: [Quantity], period: Int) {
  require 0 < period <= schedule.size and works_until(problem, schedule, schedule.size)
  require every quantity in schedule { quantity <= Int.max_value() }
  claim level_at(problem, schedule, period) >= floor_at(problem, period)
  decreases schedule.size - period

  level_is_enough(problem, schedule, period - 1)
  if period < schedule.size { floor_is_reached(problem, schedule, period + 1) }
}

// Whether, from this period on, each order gets from one of these levels to the next, and that
// level meets the period's need and is all usable.
pub spec fn climbs(problem: Problem, schedule: [Quantity], goals: [Int], from: Int) -> Bool {
  goals.size == schedule.size + 1 and every period, quantity in schedule {
    if period >= from {
      need_until(problem, period + 1)
        <= goals[period + 1]
        <= min(goals[period] + quantity, most_usable_in(problem, period))
    }
  }
}

pub proof fn climbing_works(problem: Problem, schedule: [Quantity], goals: [Int], until: Int) {
  require rules.can_be_ordered(problem, schedule) and 0 <= until <= schedule.size
  require climbs(problem, schedule, goals, 0) and goals[0] <= 0
  claim works_until(problem, schedule, until) and level_at(problem, schedule, until) >= goals[until]

  if until > 0 {
    climbing_works(problem, schedule, goals, until - 1)
    floor_is_enough(problem, schedule, until - 1)
  }
}
