// Worked examples of carrying a problem forward.

import lotsize {
  CannotCarry, Delivery, Discount, Lot, Order, PassedPeriod, Problem, Shortfall, carry_forward,
  cheapest_plan,
}

import ./common { closing, expired, four_tens, narrow_batches, several_ages, with_truck }

// Each pair is what a period used and what it ordered.
fn history(pairs: [(Int, Int)]) -> List<PassedPeriod> {
  pairs.map(((used, ordered)) => PassedPeriod { used, ordered })
}

fn lots(problem: Problem) -> List<(Int, Int)> {
  problem.lots.map(lot => (Int(lot.quantity), Int(lot.age)))
}

test "what has arrived becomes a lot, and an order on its way becomes a delivery" {
  now = carry_forward(with_truck(), history([(50, 140), (50, 0)]))
  expect now == Problem {
    ..with_truck(),
    demand: [50, 50, 50, 50],
    starting_stock: 0,
    lots: [Lot { quantity: 60, age: 1 }],
    deliveries: [Delivery { quantity: 140, arrives: 1 }],
  }

  plan = cheapest_plan(now)
  expect plan.orders.is_empty() and closing(plan) == [10, 100, 50, 0] and plan.costs.total == 480
}

test "using more than was planned calls for another order" {
  now = carry_forward(with_truck(), history([(45, 140), (60, 0)]))
  expect lots(now) == [(55, 1)]

  plan = cheapest_plan(now)
  expect plan.orders == [Order { placed: 0, arrives: 3, quantity: 5, unit_price: 7 }]
  expect plan.costs.total == 870
}

test "expired stock is carried forward with its true age" {
  now = carry_forward(several_ages(), history([(1, 0), (4, 7)]))
  expect lots(now) == [(5, 4), (1, 3), (5, 2), (7, 1)] and now.deliveries.is_empty()
  expect now.starting_stock == 0 and now.starting_stock_age == 0
}

test "a period can't have used more than the fresh stock" {
  expect carry_forward(several_ages(), history([(1, 0), (11, 0)])) fails Shortfall {
    period: 1,
    missing: 1,
  }
}

test "a problem can't be carried past its last period" {
  expect carry_forward(several_ages(), history(List.filled(5, (0, 0)))) fails :too_many_periods
}

test "an order outside the batch limits is a fact, and a late delivery is kept" {
  now = carry_forward(narrow_batches(), history([(0, 0), (30, 12), (5, 9)]))
  expect now.demand.is_empty() and lots(now) == [(5, 1)]
  expect now.deliveries == [Delivery { quantity: 99, arrives: 0 }]
}

test "carrying forward by no periods sorts the stock, and merges none of it" {
  now = carry_forward(several_ages(), [])
  expect lots(now) == [(6, 2), (3, 1), (2, 1), (5, 0)] and now.demand.size == 4
}

test "closed periods that have passed are dropped, and the rest are renumbered" {
  most = Int.max_value()
  now = carry_forward(four_tens([9, 2, 1, most, 3, 2]), history([(10, 30), (10, 0)]))
  expect now.closed_periods == [7, 0, most - 2, 1, 0]
  expect cheapest_plan(now) fails Shortfall { period: 1, missing: 10 }
}

test "what was really ordered arrives even in a closed period" {
  problem = Problem { ..four_tens([1, 2]), delay: 1, starting_stock: 10 }
  now = carry_forward(problem, history([(10, 15), (10, 25)]))
  expect lots(now) == [(5, 1)] and now.deliveries == [Delivery { quantity: 25, arrives: 0 }]
}

test "an invalid problem isn't carried forward" {
  problem = Problem { ..narrow_batches(), min_batch: 13 }
  expect carry_forward(problem, history([(99, 0)])) fails :min_batch_above_max
}

test "carrying forward in two steps gives the same problem as in one" {
  problem = Problem {
    demand: List.filled(5, 4),
    order_cost: 10,
    holding_cost: 1,
    unit_price: 2,
    delay: 2,
    starting_stock: 9,
    shelf_life: 3,
    closed_periods: [4],
  }

  passed = history([(3, 6), (2, 0), (1, 5)])
  now = carry_forward(problem, passed)
  expect now.demand == [4, 4] and lots(now) == [(3, 3), (6, 1)] and now.closed_periods == [1]
  expect now.deliveries == [Delivery { quantity: 5, arrives: 1 }]
  expect carry_forward(carry_forward(problem, passed[..1]), passed[1..]) == now

  plan = cheapest_plan(now)
  expect plan.orders.is_empty() and closing(plan) == [5, 6] and expired(plan) == [3, 3]
  expect plan.costs.total == 11
}

test "too many periods is reported ahead of an invalid problem, and that ahead of a shortfall" {
  short = Problem { demand: [5], order_cost: 5, holding_cost: 1, unit_price: 10, delay: 1 }
  expect cheapest_plan(short) fails Shortfall { period: 0, missing: 5 }

  invalid = Problem { ..short, discounts: [Discount { from: 3, unit_price: 11 }] }
  expect cheapest_plan(invalid) fails :discount_raises_price(0)
  expect carry_forward(invalid, history([(5, 0)])) fails :discount_raises_price(0)
  expect carry_forward(invalid, history([(5, 0), (5, 0)])) fails :too_many_periods
}

test "an age is only too large if some of that stock is left" {
  most = Int.max_value()
  problem = Problem { ..with_truck(), starting_stock_age: most - 1 }
  expect lots(carry_forward(problem, history([(59, 0)]))) == [(1, most)]
  expect carry_forward(problem, history([(59, 0), (0, 0)])) fails :age_too_large
  expect lots(carry_forward(problem, history([(59, 0), (1, 0)]))) == [(100, 1)]
}

test "the longest delay and the largest orders are carried forward" {
  most = Int.max_value()
  orders = history([(0, most), (0, most)])
  expect carry_forward(Problem { ..several_ages(), delay: most }, orders).deliveries
    == [most - 2, most - 1].map(arrives => Delivery { quantity: most, arrives })

  now = carry_forward(Problem { ..several_ages(), shelf_life: 1 }, orders + orders)
  expect lots(now).last_items(4) == [(most, 4), (most, 3), (most, 2), (most, 1)]
  expect cheapest_plan(now) fails :too_large
}

expect "{CannotCarry.too_many_periods}" == "more periods have passed than the problem has"
expect "{CannotCarry.age_too_large}" == "the age of some stock on hand is too large to hold"
