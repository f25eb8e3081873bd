// Worked examples of batch limits and discounts.

import lotsize {
  Costs, Discount, InvalidProblem, Order, Problem, Quantity, Shortfall, cheapest_plan,
}

import ./common { batches }

test "a maximum batch makes stock build up ahead of a peak" {
  problem = Problem { demand: [0, 1, 1, 23], order_cost: 5, holding_cost: 1, max_batch: 10 }
  expect batches(cheapest_plan(problem)) == [(1, 5), (2, 10), (3, 10)]
}

test "a minimum batch may leave stock over" {
  plan = cheapest_plan(Problem { demand: [4, 4, 4], order_cost: 1, holding_cost: 1, min_batch: 7 })
  expect batches(plan) == [(0, 8), (2, 7)]
  expect plan.periods[2].closing == 3
}

test "the shortfall is where full batches first fall behind" {
  problem = Problem { demand: [2, 15, 14, 99], order_cost: 5, holding_cost: 1, max_batch: 10 }
  expect cheapest_plan(problem) fails Shortfall { period: 2, missing: 1 }
}

test "batch limits that cross are refused" {
  problem = Problem { demand: [1], order_cost: 5, holding_cost: 1, min_batch: 4, max_batch: 3 }
  expect cheapest_plan(problem) fails :min_batch_above_max
}

fn with_discounts(take demand: List<Quantity>, take discounts: List<Discount>) -> Problem {
  Problem { demand, order_cost: 5, holding_cost: 1, unit_price: 10, discounts }
}

test "a discount can make it cheaper to buy more than is needed" {
  plan = cheapest_plan(with_discounts([90], [Discount { from: 100, unit_price: 8 }]))
  expect plan.orders == [Order { placed: 0, arrives: 0, quantity: 100, unit_price: 8 }]
  expect plan.costs == Costs { ordering: 5, purchase: 800, holding: 10, total: 815 }
}

test "a discount that saves less than the storage is passed over" {
  plan = cheapest_plan(with_discounts([50, 0, 0, 50], [Discount { from: 100, unit_price: 9 }]))
  expect batches(plan) == [(0, 50), (3, 50)]
}

test "a discount that raises the price is refused" {
  first = Discount { from: 10, unit_price: 8 }
  second = each(
    Discount { from: 5, unit_price: 11 },
    Discount { from: 10, unit_price: 9 },
    Discount { from: 20, unit_price: 9 },
  )

  expect cheapest_plan(with_discounts([1], [first, second])) fails :discount_raises_price(1)
}

expect "{InvalidProblem.min_batch_above_max}" == "the minimum batch is larger than the maximum"
expect "{InvalidProblem.discount_raises_price(2)}" == "discount 2 raises the price"
expect "{InvalidProblem.too_large}" == "the costs or quantities could add up to more than 10^18"
