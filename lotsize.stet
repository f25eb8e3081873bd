// Decides in which periods to order, and how much, by weighing a fixed cost for each batch against
// the cost of holding things early.
//
// This file is the whole interface. Users can rely on its two functions, and on the types that it
// names, with their fields, cases and messages. Everything else in the package may change.

pub module

import ./carry
import ./needs { needs_of }
import ./plan as plans
import ./problem as problems
import ./proofs/allocation
import ./rules
import ./search { Search }
import ./shelf
import ./shortfall { first_shortfall }

// What the user asks for.
pub type Problem = problems.Problem
pub type Discount = problems.Discount
pub type Lot = problems.Lot
pub type Delivery = problems.Delivery
pub type Quantity = problems.Quantity
pub type Money = problems.Money
pub type Periods = problems.Periods
pub type ShelfLife = problems.ShelfLife

// What cheapest_plan returns.
pub type Plan = plans.Plan
pub type Order = plans.Order
pub type Period = plans.Period
pub type Draw = shelf.Draw
pub type Source = shelf.Source
pub type Costs = plans.Costs

// What carry_forward is told.
pub type PassedPeriod = carry.PassedPeriod

// The failures.
pub type Shortfall = problems.Shortfall
pub type InvalidProblem = problems.InvalidProblem
pub type CannotCarry = carry.CannotCarry

// Returns the cheapest schedule of orders that meets every period's demand.
pub fn cheapest_plan(problem: Problem) -> Plan fails Shortfall | InvalidProblem {
  // Only Stage.order_from_any recurses, and it halves its input each time.
  claim never panics except ["deep recursion"]
  claim terminates
  claim succeeds == (rules.is_valid(problem) and rules.has_a_schedule(problem))

  // The plan.
  claim if succeeds { rules.stock_balances(problem, result) }
  claim if succeeds { rules.serves_fresh(problem, result.orders, result.periods) }
  claim if succeeds {
    rules.uses_nothing_twice(problem, result.orders, result.periods)
  }

  claim if succeeds {
    rules.uses_oldest_first(problem, result.orders, result.periods)
  }

  claim if succeeds {
    rules.reports_expired(problem, result.orders, result.periods)
  }

  claim if succeeds { rules.orders_are_allowed(problem, result.orders) }
  claim if succeeds { rules.stays_closed(problem, result) }
  claim if succeeds { rules.costs_add_up(problem, result) }
  claim if succeeds { rules.cannot_be_beaten(problem, result.costs.total) }
  claim if succeeds { rules.is_among_rivals(problem, result) }

  // The refusals.
  claim if fails Shortfall { period, .. } { rules.is_first_shortfall(problem, period) }
  claim if fails Shortfall { period, missing } { rules.is_short_by(problem, period, missing) }
  claim (fails InvalidProblem) == not rules.is_valid(problem)
  claim if fails InvalidProblem(fault) { rules.is_first_fault(problem, fault) }
  claim if rules.is_everyday_size(problem) { never fails :too_large }

  if problem.fault() is some(fault) { fail fault }

  needs = needs_of(problem)
  if first_shortfall(problem, needs) is some(shortfall) {
    // No schedule gets through that period, so none meets all the demand.
    proof allocation.shortfall_leaves_no_schedule(problem, shortfall.period)
    fail shortfall
  }

  plans.plan_for(problem, Search(problem, needs).cheapest_schedule())
}

// Returns the problem as it stands after these periods, with the rest numbered from 0. All that's
// on hand becomes lots, oldest first, and all that's yet to arrive becomes deliveries, soonest
// first. The closed periods that haven't passed are renumbered too.
pub fn carry_forward(problem: Problem, passed: [PassedPeriod]) -> Problem
    fails Shortfall | InvalidProblem | CannotCarry {
  claim never panics
  claim terminates
  claim succeeds == rules.can_carry(problem, passed)

  // The new problem.
  claim if succeeds { rules.keeps_terms(problem, passed.size, result) }
  claim if succeeds { rules.keeps_closed_periods(problem, passed.size, result) }
  claim if succeeds { rules.lists_what_is_left(problem, passed, result) }
  claim if succeeds { rules.keeps_every_unit(problem, passed, result) }
  claim if succeeds { rules.freshens_nothing(problem, passed, result) }

  // The refusals.
  claim (fails :too_many_periods) == (passed.size > problem.demand.size)
  claim (fails InvalidProblem)
    == (passed.size <= problem.demand.size and not rules.is_valid(problem))
  claim if fails InvalidProblem(fault) { rules.is_first_fault(problem, fault) }
  claim if fails Shortfall { period, missing } {
    rules.fell_short(problem, passed, period, missing)
  }

  claim if fails :age_too_large {
    rules.had_enough(problem, passed, passed.size) and rules.leaves_too_old(problem, passed)
  }

  if passed.size > problem.demand.size { fail CannotCarry.too_many_periods }
  if problem.fault() is some(fault) { fail fault }

  left = carry.left_after(problem, passed)
  now = carry.restarted(problem, passed.size, left)
  proof carry.does_no_harm(problem, passed, now)
  now
}
