// Each order's period of arrival and quantity.
fn batches(plan: Plan) -> List<(Int, Int)> {
  plan.orders.map(order => (order.arrives, Int(order.quantity)))
}

// From Silver, Pyke and Peterson's "Inventory Management and Production Planning and Scheduling".
test "a textbook problem has its known answer" {
  demand: List<Quantity> = [10, 62, 12, 130, 154, 129, 88, 52, 124, 160, 238, 41]
  plan = cheapest_plan(Problem { demand, order_cost: 5400, holding_cost: 40 })
  expect batches(plan) == [(0, 84), (3, 130), (4, 283), (6, 140), (8, 124), (9, 160), (10, 279)]
  expect plan.costs == Costs { ordering: 37_800, purchase: 0, holding: 12_320, total: 50_120 }
}

test "nothing is ordered when nothing is needed" {
  demand: List<Quantity> = each([], [0, 0], [2, 3])
  plan = cheapest_plan(Problem { demand, order_cost: 0, holding_cost: 0, starting_stock: 9 })
  expect plan.orders.is_empty() and plan.periods.size == demand.size
}

test "the starting stock covers the delay" {
  problem = Problem {
    demand: [4, 4, 4, 4],
    order_cost: 10,
    holding_cost: 1,
    delay: 2,
    starting_stock: 9,
  }

  expect cheapest_plan(problem).orders
    == [Order { placed: 0, arrives: 2, quantity: 7, unit_price: 0 }]
}

test "large quantities are no harder than small ones" {
  trillion = 1_000_000_000_000
  demand: List<Quantity> = [trillion + 1, trillion + 2, 3 * trillion]
  plan = cheapest_plan(Problem { demand, order_cost: 2 * trillion, holding_cost: 1 })
  expect batches(plan) == [(0, 2 * trillion + 3), (2, 3 * trillion)]
}

test "stock that runs out before the first delivery is a shortfall" {
  problem = Problem {
    demand: [4, 0, 7, 5],
    order_cost: 10,
    holding_cost: 1,
    delay: each(3, 4, Int.max_value()),
    starting_stock: 9,
  }

  expect cheapest_plan(problem) fails Shortfall { period: 2, missing: 2 }
}

expect "{Shortfall { period: 2, missing: 1 }}" == "period 2 must fall short by 1 unit"

test "a maximum batch makes stock build up ahead of a peak" {
  problem = Problem { demand: [0, 1, 1, 23], order_cost: 5, holding_cost: 1, max_batch: 10 }
  expect batches(cheapest_plan(problem)) == [(1, 5), (2, 10), (3, 10)]
}

test "a minimum batch may leave stock over" {
  plan = cheapest_plan(Problem { demand: [4, 4, 4], order_cost: 1, holding_cost: 1, min_batch: 7 })
  expect batches(plan) == [(0, 8), (2, 7)]
  expect plan.periods[2].closing == 3
}

test "the shortfall is where full batches first fall behind" {
  problem = Problem { demand: [2, 15, 14, 99], order_cost: 5, holding_cost: 1, max_batch: 10 }
  expect cheapest_plan(problem) fails Shortfall { period: 2, missing: 1 }
}

test "batch limits that cross are refused" {
  problem = Problem { demand: [1], order_cost: 5, holding_cost: 1, min_batch: 4, max_batch: 3 }
  expect cheapest_plan(problem) fails :min_batch_above_max
}

fn with_discounts(take demand: List<Quantity>, take discounts: List<Discount>) -> Problem {
  Problem { demand, order_cost: 5, holding_cost: 1, unit_price: 10, discounts }
}

test "a discount can make it cheaper to buy more than is needed" {
  plan = cheapest_plan(with_discounts([90], [Discount { from: 100, unit_price: 8 }]))
  expect plan.orders == [Order { placed: 0, arrives: 0, quantity: 100, unit_price: 8 }]
  expect plan.costs == Costs { ordering: 5, purchase: 800, holding: 10, total: 815 }
}

test "a discount that saves less than the storage is passed over" {
  plan = cheapest_plan(with_discounts([50, 0, 0, 50], [Discount { from: 100, unit_price: 9 }]))
  expect batches(plan) == [(0, 50), (3, 50)]
}

test "a discount that raises the price is refused" {
  first = Discount { from: 10, unit_price: 8 }
  second = each(
    Discount { from: 5, unit_price: 11 },
    Discount { from: 10, unit_price: 9 },
    Discount { from: 20, unit_price: 9 },
  )

  expect cheapest_plan(with_discounts([1], [first, second])) fails :discount_raises_price(1)
}

expect "{InvalidProblem.min_batch_above_max}" == "the minimum batch is larger than the maximum"
expect "{InvalidProblem.discount_raises_price(2)}" == "discount 2 raises the price"
expect "{InvalidProblem.too_large}" == "the costs or quantities could add up to more than 10^18"

test "a shelf life splits what would have been one order" {
  problem = Problem { demand: [5, 5, 5, 6, 5], order_cost: 900, holding_cost: 1, shelf_life: 3 }
  expect batches(cheapest_plan(problem)) == [(0, 15), (3, 11)]
}

test "expired stock stays in the balance and pays for storage, but is never used" {
  plan = cheapest_plan(Problem {
    demand: [3, 2, 4],
    order_cost: 1,
    holding_cost: 1,
    min_batch: 10,
    shelf_life: 2,
  })

  expect batches(plan) == [(0, 10), (2, 10)]
  expect plan.periods.map(period => (period.closing, period.expired)) == [(7, 0), (5, 0), (11, 5)]
  expect plan.periods[2].served_by == [Draw { source: :order(1), quantity: 4 }]
  expect plan.costs.holding == 23
}

test "starting stock that expires during the delay doesn't prevent a shortfall" {
  problem = Problem {
    demand: [1, 1, 1, 1],
    order_cost: 1,
    holding_cost: 1,
    delay: 3,
    starting_stock: 100,
    shelf_life: 5,
    starting_stock_age: 3,
  }

  expect cheapest_plan(problem) fails Shortfall { period: 2, missing: 1 }
}

test "a peak can't be stocked for further ahead than the shelf life" {
  problem = Problem {
    demand: [0, 0, 0, 25],
    order_cost: 1,
    holding_cost: 1,
    max_batch: 10,
    shelf_life: 2,
  }

  expect cheapest_plan(problem) fails Shortfall { period: 3, missing: 5 }
}
