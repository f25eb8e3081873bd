// Worked examples of stock that expires.

import lotsize { Draw, Problem, Shortfall, cheapest_plan }

import ./common { batches }

test "a shelf life splits what would have been one order" {
  problem = Problem { demand: [5, 5, 5, 6, 5], order_cost: 900, holding_cost: 1, shelf_life: 3 }
  expect batches(cheapest_plan(problem)) == [(0, 15), (3, 11)]
}

test "expired stock stays in the balance and pays for storage, but is never used" {
  plan = cheapest_plan(Problem {
    demand: [3, 2, 4],
    order_cost: 1,
    holding_cost: 1,
    min_batch: 10,
    shelf_life: 2,
  })

  expect batches(plan) == [(0, 10), (2, 10)]
  expect plan.periods.map(period => (period.closing, period.expired)) == [(7, 0), (5, 0), (11, 5)]
  expect plan.periods[2].served_by == [Draw { source: :order(1), quantity: 4 }]
  expect plan.costs.holding == 23
}

test "starting stock that expires during the delay doesn't prevent a shortfall" {
  problem = Problem {
    demand: [1, 1, 1, 1],
    order_cost: 1,
    holding_cost: 1,
    delay: 3,
    starting_stock: 100,
    shelf_life: 5,
    starting_stock_age: 3,
  }

  expect cheapest_plan(problem) fails Shortfall { period: 2, missing: 1 }
}

test "a peak can't be stocked for further ahead than the shelf life" {
  problem = Problem {
    demand: [0, 0, 0, 25],
    order_cost: 1,
    holding_cost: 1,
    max_batch: 10,
    shelf_life: 2,
  }

  expect cheapest_plan(problem) fails Shortfall { period: 3, missing: 5 }
}

test "with free storage, an order comes as early as its shelf life allows" {
  problem = Problem {
    demand: [0, 0, 0, 10],
    order_cost: 5,
    holding_cost: 0,
    unit_price: 2,
    shelf_life: 3,
  }

  free = cheapest_plan(problem)
  expect batches(free) == [(1, 10)] and free.costs.total == 25

  charged = cheapest_plan(Problem { ..problem, holding_cost: 1 })
  expect batches(charged) == [(3, 10)] and charged.costs.total == 25
}
