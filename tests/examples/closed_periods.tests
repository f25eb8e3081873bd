// Worked examples of periods in which no order may arrive.

import lotsize { Delivery, Problem, Shortfall, cheapest_plan }

import ./common { arrivals, closing, four_tens }

test "no order arrives in a closed period, and a tie goes to less in the last period" {
  open = cheapest_plan(four_tens([]))
  expect arrivals(open) == [20, 0, 20, 0] and open.costs.total == 150

  plan = cheapest_plan(four_tens([2]))
  expect arrivals(plan) == [10, 30, 0, 0] and closing(plan) == [0, 20, 10, 0]
  expect plan.costs.total == 160
}

test "closed periods can be in any order, repeated, or after the last period" {
  expect cheapest_plan(four_tens([9, 2, 2])) == cheapest_plan(four_tens([2]))
  expect cheapest_plan(four_tens([4, Int.max_value()])) == cheapest_plan(four_tens([]))
}

test "a closed period's demand still has to be served" {
  expect cheapest_plan(four_tens([0])) fails Shortfall { period: 0, missing: 10 }
}

test "an order can be placed in a closed period" {
  plan = cheapest_plan(Problem {
    demand: [5, 5, 5, 5],
    order_cost: 4,
    holding_cost: 1,
    delay: 1,
    starting_stock: 5,
    closed_periods: [0, 2],
  })

  expect plan.orders.map(order => (order.placed, Int(order.quantity))) == [(0, 10), (2, 5)]
  expect arrivals(plan) == [0, 10, 0, 5] and closing(plan) == [0, 5, 0, 0]
  expect plan.costs.total == 13
}

test "stock is built up for closed periods, if full batches can do that in time" {
  problem = Problem {
    demand: List.filled(5, 6),
    order_cost: 10,
    holding_cost: 1,
    unit_price: 1,
    max_batch: 10,
    closed_periods: [3, 4],
  }

  plan = cheapest_plan(problem)
  expect arrivals(plan) == [10, 10, 10, 0, 0] and closing(plan) == [4, 8, 12, 6, 0]
  expect plan.costs.total == 90
  expect cheapest_plan(Problem { ..problem, closed_periods: [2, 3] }) fails Shortfall {
    period: 3,
    missing: 4,
  }
}

fn closed_for_a_shelf_life() -> Problem {
  Problem {
    demand: [3, 3, 3, 3],
    order_cost: 5,
    holding_cost: 1,
    shelf_life: 2,
    closed_periods: [1, 2],
  }
}

test "stock ages in closed periods" {
  expect cheapest_plan(closed_for_a_shelf_life()) fails Shortfall { period: 2, missing: 3 }
}

test "a delivery that's due in a closed period still arrives" {
  deliveries: List<Delivery> = [Delivery { quantity: 4, arrives: 2 }]
  plan = cheapest_plan(Problem { ..closed_for_a_shelf_life(), deliveries })
  expect plan.orders.map(order => (order.placed, Int(order.quantity))) == [(0, 6), (3, 2)]
  expect arrivals(plan) == [6, 0, 4, 2] and closing(plan) == [3, 0, 1, 0]
  expect plan.costs.total == 14
}

test "every period can be closed, if the stock on hand is enough" {
  plan = cheapest_plan(Problem {
    demand: [2, 3],
    order_cost: 5,
    holding_cost: 1,
    starting_stock: 6,
    closed_periods: [0, 1],
  })

  expect plan.orders.is_empty() and closing(plan) == [4, 1] and plan.costs.total == 5
}
