// Numbers near the limits of an Int have to give a sound plan or a refusal, and never a panic.

import lotsize {
  Delivery, Discount, InvalidProblem, Lot, Problem, Quantity, Shortfall, cheapest_plan,
}
import random

import ./audit { audit }
import ./refusals { first_fault, first_shortfall }
import ./samples { stocked, uneven_problem, with_closures }

const quintillion = 1_000_000_000_000_000_000

test "totals of up to 10^18 are accepted, and larger ones are refused" {
  problem = Problem { demand: [quintillion / 2 - 1], order_cost: 0, holding_cost: 0, unit_price: 2 }
  expect cheapest_plan(problem).costs.total == quintillion - 2
  expect cheapest_plan(Problem { ..problem, order_cost: 1 }) fails :too_large
}

test "demand that overflows is refused even if it's free" {
  most = Int.max_value()
  problem = Problem { demand: [most, most], order_cost: 0, holding_cost: 0 }
  expect cheapest_plan(problem) fails :too_large
}

test "limits and ages may be as large as an Int" {
  most = Int.max_value()
  plan = cheapest_plan(Problem {
    demand: [1, 1, 1],
    order_cost: 9,
    holding_cost: 1,
    starting_stock: 5,
    max_batch: most,
    shelf_life: most,
    starting_stock_age: most - 1,
  })

  expect plan.periods.map(period => (period.arrivals, period.expired)) == [(0, 0), (2, 4), (0, 4)]
}

test "starting stock of the greatest age has expired from the first period" {
  problem = Problem {
    demand: [0, 0],
    order_cost: 0,
    holding_cost: 0,
    starting_stock: each(0, 3),
    shelf_life: 1,
    starting_stock_age: Int.max_value(),
  }

  plan = cheapest_plan(problem)
  audit(problem, plan)
  expect plan.periods[0].expired == problem.starting_stock
}

test "lots count toward the limit, even if they've expired" {
  lot = Lot { quantity: quintillion / 2, age: Int.max_value() }
  problem = Problem { demand: [0], order_cost: 0, holding_cost: 1, shelf_life: 1, lots: [lot] }
  expect cheapest_plan(problem).periods[0].expired == lot.quantity
  expect cheapest_plan(Problem { ..problem, lots: [lot, lot] }) fails :too_large
}

test "a delivery only counts toward the limit if it's due in time" {
  problem = Problem { demand: [1, 1], order_cost: 1, holding_cost: 1 }
  late = Delivery { quantity: Int.max_value(), arrives: each(2, Int.max_value()) }
  expect cheapest_plan(Problem { ..problem, deliveries: [late, late] }) == cheapest_plan(problem)

  in_time = Delivery { ..late, arrives: 1 }
  expect cheapest_plan(Problem { ..problem, deliveries: [in_time, in_time] }) fails :too_large
}

test "the largest problem of everyday size is planned" {
  problem = Problem {
    demand: List.filled(1000, 1_000_000),
    order_cost: 100_000_000,
    holding_cost: 100_000,
    unit_price: 100_000_000,
    discounts: [Discount { from: 1_000_000, unit_price: 99_999_999 }],
    starting_stock: 1_000_000,
    min_batch: 1_000_000,
  }

  audit(problem, cheapest_plan(problem))
}

fn expect_right_outcome(problem: Problem) {
  if first_fault(problem) is some(fault) {
    _ = cheapest_plan(problem) catch InvalidProblem(given) {
      expect given == fault
      return
    }

    panic("an invalid problem was planned")
  } else if first_shortfall(problem) is some((period, missing)) {
    expect cheapest_plan(problem) fails Shortfall { period, missing }
  } else {
    audit(problem, cheapest_plan(problem))
  }
}

test "any problem at all is planned, or refused for the right reason" (problem: Problem) {
  expect_right_outcome(problem)
}

// Most generated problems are invalid. Those whose numbers are uneven, or of very different sizes,
// reach the search more often.
test "a generated problem with uneven numbers is planned, or rightly refused" (seed: u64) {
  expect_right_outcome(uneven_problem(seed))
}

test "each of a fixed set of problems with uneven numbers is planned, or rightly refused" {
  expect_right_outcome(uneven_problem(u64(each(0..1000))))
}

test "a problem with uneven numbers, lots and deliveries is planned, or rightly refused" {
  seed = u64(each(0..1000))
  expect_right_outcome(stocked(uneven_problem(seed), seed))
}

test "a problem with uneven numbers and closed periods is planned, or rightly refused" {
  seed = u64(each(0..1000))
  expect_right_outcome(with_closures(stocked(uneven_problem(seed), seed), seed))
}

test "closed periods don't change the estimate" {
  problem = Problem {
    demand: [quintillion / 2 - 2, 0],
    order_cost: 0,
    holding_cost: 0,
    unit_price: 2,
    closed_periods: [1, Int.max_value(), 1],
  }

  expect cheapest_plan(problem).costs.total == quintillion - 4
  expect cheapest_plan(Problem { ..problem, demand: [quintillion / 2 - 1, 0] }) fails :too_large
}

// Doubles the costs until they're refused, so the last plan is within a factor of 2 of the limit.
test "costs just under the limit don't overflow" (seed: u64) {
  var rng = random.new(seed)
  size = 1 << rng.below(50)
  var problem = Problem {
    demand: List.filled_by(1 + rng.below(14), _ => rng.below(size)),
    order_cost: 1 + rng.below(size),
    holding_cost: rng.below(3),
    unit_price: 1 + rng.below(9),
    discounts: [Discount { from: rng.below(2 * size), unit_price: rng.below(2) }],
    min_batch: rng.below(size),
    max_batch: if rng.below(2) == 0 { none } else { size + rng.below(size) },
    shelf_life: 1 + rng.below(14),
  }

  loop {
    plan = cheapest_plan(problem) catch e {
      expect e is InvalidProblem(:too_large)
      return
    }

    audit(problem, plan)
    problem.order_cost *= 2
    problem.holding_cost *= 2
    problem.unit_price *= 2
    problem.discounts[0].unit_price *= 2
  }
}

test "the fixed charge per unit of a full batch counts toward the limit" {
  demand: List<Quantity> = List.filled_by(20, period => if period == 0 { 1 << 40 } else { 1 })
  problem = Problem {
    demand,
    order_cost: 1 << 40,
    holding_cost: 0,
    starting_stock: (1 << 40) + 15,
    max_batch: 1,
  }

  expect cheapest_plan(problem) fails :too_large
}
