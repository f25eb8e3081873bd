// Worked examples of batch limits and discounts.

import lotsize {
  Costs, Discount, InvalidProblem, Order, Problem, Quantity, Shortfall, cheapest_plan,
}

import ./common { batches, closing }

test "a maximum batch makes stock build up ahead of a peak" {
  problem = Problem { demand: [0, 1, 1, 23], order_cost: 5, holding_cost: 1, max_batch: 10 }
  expect batches(cheapest_plan(problem)) == [(1, 5), (2, 10), (3, 10)]
}

test "a minimum batch may leave stock over" {
  plan = cheapest_plan(Problem { demand: [4, 4, 4], order_cost: 1, holding_cost: 1, min_batch: 7 })
  expect batches(plan) == [(0, 8), (2, 7)]
  expect plan.periods[2].closing == 3
}

test "the shortfall is where full batches first fall behind" {
  problem = Problem { demand: [2, 15, 14, 99], order_cost: 5, holding_cost: 1, max_batch: 10 }
  expect cheapest_plan(problem) fails Shortfall { period: 2, missing: 1 }
}

test "with free storage, full batches come as early as they can" {
  problem = Problem { demand: List.filled(12, 1), order_cost: 3, holding_cost: 0, max_batch: 2 }
  free = cheapest_plan(problem)
  expect batches(free) == List.filled_by(6, at => (at, 2)) and free.costs.total == 18
  expect closing(free) == [1, 2, 3, 4, 5, 6, 5, 4, 3, 2, 1, 0]

  charged = cheapest_plan(Problem { ..problem, holding_cost: 1 })
  expect batches(charged) == List.filled_by(6, at => (2 * at, 2)) and charged.costs.total == 24
}

test "with a maximum batch of 0, the stock on hand has to be enough" {
  problem = Problem { demand: [2, 3], order_cost: 5, holding_cost: 1, max_batch: 0 }
  plan = cheapest_plan(Problem { ..problem, starting_stock: 5 })
  expect plan.orders.is_empty() and plan.costs.total == 3
  expect cheapest_plan(Problem { ..problem, starting_stock: 4 }) fails Shortfall {
    period: 1,
    missing: 1,
  }
}

test "batch limits that cross are refused" {
  problem = Problem { demand: [1], order_cost: 5, holding_cost: 1, min_batch: 4, max_batch: 3 }
  expect cheapest_plan(problem) fails :min_batch_above_max
}

fn with_discounts(take demand: List<Quantity>, take discounts: List<Discount>) -> Problem {
  Problem { demand, order_cost: 5, holding_cost: 1, unit_price: 10, discounts }
}

test "a discount can make it cheaper to buy more than is needed" {
  plan = cheapest_plan(with_discounts([90], [Discount { from: 100, unit_price: 8 }]))
  expect plan.orders == [Order { placed: 0, arrives: 0, quantity: 100, unit_price: 8 }]
  expect plan.costs == Costs { ordering: 5, purchase: 800, holding: 10, total: 815 }
}

test "a discount that saves less than the storage is passed over" {
  plan = cheapest_plan(with_discounts([50, 0, 0, 50], [Discount { from: 100, unit_price: 9 }]))
  expect batches(plan) == [(0, 50), (3, 50)]
}

test "a discount above the maximum batch never applies, and one from 0 always does" {
  var problem = Problem {
    demand: [8, 8],
    order_cost: 3,
    holding_cost: 1,
    unit_price: 5,
    discounts: [Discount { from: 11, unit_price: 1 }],
    max_batch: 10,
  }

  full = cheapest_plan(problem)
  expect full.orders.map(order => (order.quantity, order.unit_price)) == [(8, 5), (8, 5)]
  expect full.costs.total == 86

  problem.discounts.push(Discount { from: 0, unit_price: 4 })
  cut = cheapest_plan(problem)
  expect cut.orders.map(order => (order.quantity, order.unit_price)) == [(8, 4), (8, 4)]
  expect cut.costs.total == 70
}

test "a discount that raises the price is refused" {
  first = Discount { from: 10, unit_price: 8 }
  second = each(
    Discount { from: 5, unit_price: 11 },
    Discount { from: 10, unit_price: 9 },
    Discount { from: 20, unit_price: 9 },
  )

  expect cheapest_plan(with_discounts([1], [first, second])) fails :discount_raises_price(1)
}

expect "{InvalidProblem.min_batch_above_max}" == "the minimum batch is larger than the maximum"
expect "{InvalidProblem.discount_raises_price(2)}" == "discount 2 raises the price"
expect "{InvalidProblem.too_large}" == "the costs or quantities could add up to more than 10^18"
