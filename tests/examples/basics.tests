// Worked examples of weighing orders against storage, with a starting stock and a delay.

import lotsize { Costs, Order, Problem, Quantity, Shortfall, cheapest_plan }

import ./common { batches }

// From Silver, Pyke and Peterson's "Inventory Management and Production Planning and Scheduling".
test "a textbook problem has its known answer" {
  demand: List<Quantity> = [10, 62, 12, 130, 154, 129, 88, 52, 124, 160, 238, 41]
  plan = cheapest_plan(Problem { demand, order_cost: 5400, holding_cost: 40 })
  expect batches(plan) == [(0, 84), (3, 130), (4, 283), (6, 140), (8, 124), (9, 160), (10, 279)]
  expect plan.costs == Costs { ordering: 37_800, purchase: 0, holding: 12_320, total: 50_120 }
}

test "nothing is ordered when nothing is needed" {
  demand: List<Quantity> = each([], [0, 0], [2, 3])
  plan = cheapest_plan(Problem { demand, order_cost: 0, holding_cost: 0, starting_stock: 9 })
  expect plan.orders.is_empty() and plan.periods.size == demand.size
}

test "the starting stock covers the delay" {
  problem = Problem {
    demand: [4, 4, 4, 4],
    order_cost: 10,
    holding_cost: 1,
    delay: 2,
    starting_stock: 9,
  }

  expect cheapest_plan(problem).orders
    == [Order { placed: 0, arrives: 2, quantity: 7, unit_price: 0 }]
}

test "large quantities are no harder than small ones" {
  trillion = 1_000_000_000_000
  demand: List<Quantity> = [trillion + 1, trillion + 2, 3 * trillion]
  plan = cheapest_plan(Problem { demand, order_cost: 2 * trillion, holding_cost: 1 })
  expect batches(plan) == [(0, 2 * trillion + 3), (2, 3 * trillion)]
}

test "stock that runs out before the first delivery is a shortfall" {
  problem = Problem {
    demand: [4, 0, 7, 5],
    order_cost: 10,
    holding_cost: 1,
    delay: each(3, 4, Int.max_value()),
    starting_stock: 9,
  }

  expect cheapest_plan(problem) fails Shortfall { period: 2, missing: 2 }
}

expect "{Shortfall { period: 2, missing: 1 }}" == "period 2 must fall short by 1 unit"
