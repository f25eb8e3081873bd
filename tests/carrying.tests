// Compares carrying forward with a slow model, and with the plan that was followed.

import lotsize {
  CannotCarry, Delivery, InvalidProblem, Lot, PassedPeriod, Plan, Problem, Shortfall, carry_forward,
  cheapest_plan,
}
import random

import ./refusals { first_fault, first_shortfall }
import ./samples {
  long_problem, ordinary_problem, small_problem, stocked, uneven_problem, with_closures,
}

type Outcome = carried(Problem) | short(Shortfall) | invalid(InvalidProblem) | refused(CannotCarry)

data Held { quantity: Int, age: i128 }

// Lives through one period at a time, and shares no code with the package.
fn carried_by_hand(problem: Problem, passed: [PassedPeriod]) -> Outcome {
  if passed.size > problem.demand.size { return :refused(:too_many_periods) }
  if first_fault(problem) is some(fault) { return :invalid(fault) }

  starting = Lot { quantity: problem.starting_stock, age: problem.starting_stock_age }
  var held = ([starting] + problem.lots)
    .map(lot => Held { quantity: lot.quantity, age: lot.age })
    .sorted_by(lot => -lot.age)
  var due = problem.deliveries.sorted_by(delivery => delivery.arrives)
  var closed_periods = copy problem.closed_periods
  for period, actual in passed {
    closed_periods = closed_periods.filter(each => each > 0).map(each => each - 1)
    due.push(Delivery { quantity: actual.ordered, arrives: problem.delay })
    for delivery in due {
      if delivery.arrives == 0 { held.push(Held { quantity: delivery.quantity, age: 0 }) }
    }

    due = due
      .filter(delivery => delivery.arrives > 0)
      .map(delivery => Delivery { ..delivery, arrives: delivery.arrives - 1 })

    var missing = Int(actual.used)
    for edit lot in held {
      has_expired = problem.shelf_life is some(life) and lot.age >= life
      taken = if has_expired { 0 } else { min(missing, lot.quantity) }
      lot.quantity -= taken
      missing -= taken
      lot.age += 1
    }

    if missing > 0 { return :short(Shortfall { period, missing }) }
  }

  held.retain(lot => lot.quantity > 0)
  if held.any(lot => lot.age > Int.max_value()) { return :refused(:age_too_large) }

  :carried(Problem {
    ..problem,
    demand: copy problem.demand[passed.size..],
    starting_stock: 0,
    starting_stock_age: 0,
    lots: held.map(lot => Lot { quantity: lot.quantity, age: Int(lot.age) }),
    deliveries: due.filter(each => each.quantity > 0).sorted_by(each => each.arrives),
    closed_periods,
  })
}

fn outcome_of(problem: Problem, passed: [PassedPeriod]) -> Outcome {
  now = carry_forward(problem, passed) catch e {
    return match e {
      Shortfall(shortfall) => :short(shortfall)
      InvalidProblem(fault) => :invalid(fault)
      CannotCarry(reason) => :refused(reason)
    }
  }

  :carried(now)
}

// This may be one period too long.
fn drawn_history(problem: Problem, seed: u64) -> List<PassedPeriod> {
  var rng = random.new(seed +% 1)
  most = (problem.demand.max() else 0) + 1
  List.filled_by(rng.below(problem.demand.size + 2), _ => PassedPeriod {
    used: rng.below(2) * rng.below(most),
    ordered: rng.below(3) * rng.below(most),
  })
}

test "carrying forward agrees with the model on a fixed set of histories" {
  seed = u64(each(0..1000))
  problem = stocked(each(small_problem(seed), uneven_problem(seed)), seed, count: 5)
  passed = drawn_history(problem, seed)
  expect outcome_of(problem, passed) == carried_by_hand(problem, passed)
}

test "carrying forward agrees with the model on a fixed set of histories with closed periods" {
  seed = u64(each(0..1000))
  problem = with_closures(stocked(small_problem(seed), seed, count: 5), seed)
  passed = drawn_history(problem, seed)
  expect outcome_of(problem, passed) == carried_by_hand(problem, passed)
}

test "carrying forward agrees with the model on any problem" (
  problem: Problem,
  passed: List<PassedPeriod>,
) {
  expect outcome_of(problem, passed) == carried_by_hand(problem, passed)
}

// Most generated problems are invalid, so this one only has numbers that can't make it so.
test "carrying forward agrees with the model on any ages, times and history" (
  other: Problem,
  passed: List<PassedPeriod>,
) {
  problem = Problem {
    demand: List.filled(passed.size, 0),
    order_cost: 0,
    holding_cost: 0,
    delay: other.delay,
    shelf_life: other.shelf_life,
    lots: other.lots.map(lot => Lot { ..lot, quantity: lot.quantity % 1000 }),
    deliveries: other.deliveries.map(each => Delivery { ..each, quantity: each.quantity % 1000 }),
    closed_periods: other.closed_periods,
  }

  history = each(passed, passed.map(period => PassedPeriod { ..period, used: period.used % 2 }))
  expect outcome_of(problem, history) == carried_by_hand(problem, history)
}

fn as_planned(plan: Plan, count: Int) -> List<PassedPeriod> {
  List.filled_by(count, at => PassedPeriod {
    used: plan.periods[at].demand,
    ordered: plan.orders.filter(order => order.placed == at).sum(order => order.quantity),
  })
}

fn expect_same_rest(problem: Problem, plan: Plan, count: Int) -> Problem {
  now = carry_forward(problem, as_planned(plan, count))
  rest = cheapest_plan(now)
  expect rest.orders.map(each => (each.placed + count, each.quantity, each.unit_price))
    == plan.orders
      .filter(each => each.placed >= count)
      .map(each => (each.placed, each.quantity, each.unit_price))
  expect rest.periods.map(each => (each.opening, each.arrivals, each.closing, each.expired))
    == plan.periods[count..].map(each => (each.opening, each.arrivals, each.closing, each.expired))
  expect rest.periods.map(each => each.served_by.map(draw => draw.quantity))
    == plan.periods[count..].map(each => each.served_by.map(draw => draw.quantity))
  now
}

// Carries it forward by each number of periods, both at once and a period at a time.
fn expect_plan_to_hold(problem: Problem) {
  if first_shortfall(problem) is not none { return }

  plan = cheapest_plan(problem)
  var stepped = carry_forward(problem, [])
  for count in 0..=problem.demand.size {
    expect expect_same_rest(problem, plan, count) == stepped
    if count == problem.demand.size { break }
    stepped = carry_forward(stepped, as_planned(plan, count + 1)[count..])
  }
}

test "planning again gives the rest of the same plan, for a fixed set of small problems" {
  seed = u64(each(0..1000))
  expect_plan_to_hold(stocked(small_problem(seed), seed))
}

test "planning again gives the rest of the same plan, for a fixed set of long problems" {
  seed = u64(each(0..300))
  expect_plan_to_hold(stocked(long_problem(seed), seed, count: 6))
}

test "planning again gives the rest of the same plan, for generated long problems" (seed: u64) {
  expect_plan_to_hold(stocked(long_problem(seed), seed))
}

test "planning again gives the rest of the same plan, with closed periods" {
  seed = u64(each(0..300))
  problem = each(small_problem(seed), long_problem(seed))
  expect_plan_to_hold(with_closures(stocked(problem, seed), seed))
}

test "planning again gives the rest of the same plan, partway through a year" {
  seed = u64(each(0..20))
  problem = stocked(ordinary_problem(seed), seed, count: 20)
  _ = expect_same_rest(problem, cheapest_plan(problem), 1 + 17 * Int(seed))
}
