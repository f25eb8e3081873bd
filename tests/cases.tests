// Worked examples of planning with lots, deliveries and closed periods, and of carrying forward.

import lotsize {
  CannotCarry, Costs, Delivery, Discount, Draw, Lot, Order, PassedPeriod, Periods, Plan, Problem,
  Shortfall, carry_forward, cheapest_plan,
}

fn arrivals(plan: Plan) -> List<Int> { plan.periods.map(period => Int(period.arrivals)) }

fn closing(plan: Plan) -> List<Int> { plan.periods.map(period => Int(period.closing)) }

fn expired(plan: Plan) -> List<Int> { plan.periods.map(period => Int(period.expired)) }

fn several_ages() -> Problem {
  Problem {
    demand: [4, 4, 4, 4],
    order_cost: 10,
    holding_cost: 1,
    unit_price: 2,
    shelf_life: 3,
    starting_stock: 3,
    starting_stock_age: 1,
    lots: [Lot { quantity: 5, age: 0 }, Lot { quantity: 6, age: 2 }, Lot { quantity: 2, age: 1 }],
  }
}

test "lots are used oldest first, after starting stock of the same age" {
  plan = cheapest_plan(several_ages())
  expect plan.periods[0].opening == 16
  expect plan.periods.map(period => period.served_by) == [
    [Draw { source: :lot(1), quantity: 4 }],
    [Draw { source: :starting_stock, quantity: 3 }, Draw { source: :lot(2), quantity: 1 }],
    [Draw { source: :lot(0), quantity: 4 }],
    [Draw { source: :order(0), quantity: 4 }],
  ]

  expect plan.orders == [Order { placed: 3, arrives: 3, quantity: 4, unit_price: 2 }]
  expect closing(plan) == [12, 8, 4, 4] and expired(plan) == [0, 2, 3, 4]
  expect plan.costs.total == 46
}

test "lots that have expired don't prevent a shortfall" {
  expect cheapest_plan(Problem { ..several_ages(), delay: 4 }) fails Shortfall {
    period: 3,
    missing: 4,
  }
}

fn with_truck(quantity: Int = 100, arrives: Int = 1) -> Problem {
  Problem {
    demand: List.filled(6, 50),
    order_cost: 400,
    holding_cost: 3,
    unit_price: 7,
    delay: 3,
    starting_stock: 60,
    deliveries: [Delivery { quantity, arrives }],
  }
}

test "a delivery can arrive before the delay is up, and only pays for storage" {
  plan = cheapest_plan(with_truck())
  expect plan.orders == [Order { placed: 0, arrives: 3, quantity: 140, unit_price: 7 }]
  expect arrivals(plan) == [0, 100, 0, 140, 0, 0] and closing(plan) == [10, 60, 10, 100, 50, 0]
  expect plan.periods[3].served_by
    == [Draw { source: :delivery(0), quantity: 10 }, Draw { source: :order(0), quantity: 40 }]
  expect plan.costs == Costs { ordering: 400, purchase: 980, holding: 690, total: 2070 }
}

test "a delivery that's too late or too small leaves a shortfall" {
  expect cheapest_plan(with_truck(arrives: 2)) fails Shortfall { period: 1, missing: 40 }
  expect cheapest_plan(with_truck(quantity: 85)) fails Shortfall { period: 2, missing: 5 }
}

fn narrow_batches() -> Problem {
  Problem {
    demand: [0, 30, 5],
    order_cost: 20,
    holding_cost: 1,
    unit_price: 10,
    discounts: [Discount { from: 12, unit_price: 8 }],
    min_batch: 10,
    max_batch: 12,
    deliveries: [
      Delivery { quantity: 4, arrives: 1 },
      Delivery { quantity: 15, arrives: 1 },
      Delivery { quantity: 99, arrives: 3 },
    ],
  }
}

test "an order's limits and discount don't count the deliveries that come with it" {
  plan = cheapest_plan(narrow_batches())
  expect plan.orders == [
    Order { placed: 1, arrives: 1, quantity: 12, unit_price: 8 },
    Order { placed: 2, arrives: 2, quantity: 12, unit_price: 8 },
  ]

  expect arrivals(plan) == [0, 31, 12] and closing(plan) == [0, 1, 8]
  expect plan.periods[1].served_by == [
    Draw { source: :delivery(0), quantity: 4 },
    Draw { source: :delivery(1), quantity: 15 },
    Draw { source: :order(0), quantity: 11 },
  ]

  expect plan.costs.total == 241
}

test "a delivery's shelf life starts when it arrives" {
  plan = cheapest_plan(Problem {
    demand: [2, 2, 2, 2, 2],
    order_cost: 10,
    holding_cost: 1,
    unit_price: 1,
    shelf_life: 2,
    deliveries: [Delivery { quantity: 9, arrives: 1 }],
  })

  expect plan.orders.map(order => (order.placed, Int(order.quantity))) == [(0, 2), (3, 4)]
  expect closing(plan) == [0, 7, 5, 7, 5] and expired(plan) == [0, 0, 0, 5, 5]
  expect plan.costs.total == 50
}

test "equally old stock goes in the order of starting stock, lots, deliveries and the new order" {
  plan = cheapest_plan(Problem {
    demand: [6],
    order_cost: 1,
    holding_cost: 1,
    starting_stock: 1,
    lots: [1, 0, 1].map(quantity => Lot { quantity, age: 0 }),
    deliveries: [0, 1, 1].map(quantity => Delivery { quantity, arrives: 0 }),
  })

  expect plan.periods[0].opening == 3 and plan.periods[0].arrivals == 3
  expect plan.periods[0].served_by.map(draw => draw.source)
    == [:starting_stock, :lot(0), :lot(2), :delivery(1), :delivery(2), :order(0)]
}

fn four_tens(take closed_periods: List<Periods>) -> Problem {
  Problem {
    demand: [10, 10, 10, 10],
    order_cost: 25,
    holding_cost: 1,
    unit_price: 2,
    closed_periods,
  }
}

test "no order arrives in a closed period, and a tie goes to less in the last period" {
  open = cheapest_plan(four_tens([]))
  expect arrivals(open) == [20, 0, 20, 0] and open.costs.total == 150

  plan = cheapest_plan(four_tens([2]))
  expect arrivals(plan) == [10, 30, 0, 0] and closing(plan) == [0, 20, 10, 0]
  expect plan.costs.total == 160
}

test "closed periods can be in any order, repeated, or after the last period" {
  expect cheapest_plan(four_tens([9, 2, 2])) == cheapest_plan(four_tens([2]))
  expect cheapest_plan(four_tens([4, Int.max_value()])) == cheapest_plan(four_tens([]))
}

test "a closed period's demand still has to be served" {
  expect cheapest_plan(four_tens([0])) fails Shortfall { period: 0, missing: 10 }
}

test "an order can be placed in a closed period" {
  plan = cheapest_plan(Problem {
    demand: [5, 5, 5, 5],
    order_cost: 4,
    holding_cost: 1,
    delay: 1,
    starting_stock: 5,
    closed_periods: [0, 2],
  })

  expect plan.orders.map(order => (order.placed, Int(order.quantity))) == [(0, 10), (2, 5)]
  expect arrivals(plan) == [0, 10, 0, 5] and closing(plan) == [0, 5, 0, 0]
  expect plan.costs.total == 13
}

test "stock is built up for closed periods, if full batches can do that in time" {
  problem = Problem {
    demand: List.filled(5, 6),
    order_cost: 10,
    holding_cost: 1,
    unit_price: 1,
    max_batch: 10,
    closed_periods: [3, 4],
  }

  plan = cheapest_plan(problem)
  expect arrivals(plan) == [10, 10, 10, 0, 0] and closing(plan) == [4, 8, 12, 6, 0]
  expect plan.costs.total == 90
  expect cheapest_plan(Problem { ..problem, closed_periods: [2, 3] }) fails Shortfall {
    period: 3,
    missing: 4,
  }
}

fn closed_for_a_shelf_life() -> Problem {
  Problem {
    demand: [3, 3, 3, 3],
    order_cost: 5,
    holding_cost: 1,
    shelf_life: 2,
    closed_periods: [1, 2],
  }
}

test "stock ages in closed periods" {
  expect cheapest_plan(closed_for_a_shelf_life()) fails Shortfall { period: 2, missing: 3 }
}

test "a delivery that's due in a closed period still arrives" {
  deliveries: List<Delivery> = [Delivery { quantity: 4, arrives: 2 }]
  plan = cheapest_plan(Problem { ..closed_for_a_shelf_life(), deliveries })
  expect plan.orders.map(order => (order.placed, Int(order.quantity))) == [(0, 6), (3, 2)]
  expect arrivals(plan) == [6, 0, 4, 2] and closing(plan) == [3, 0, 1, 0]
  expect plan.costs.total == 14
}

test "every period can be closed, if the stock on hand is enough" {
  plan = cheapest_plan(Problem {
    demand: [2, 3],
    order_cost: 5,
    holding_cost: 1,
    starting_stock: 6,
    closed_periods: [0, 1],
  })

  expect plan.orders.is_empty() and closing(plan) == [4, 1] and plan.costs.total == 5
}

// Each pair is what a period used and what it ordered.
fn history(pairs: [(Int, Int)]) -> List<PassedPeriod> {
  pairs.map(((used, ordered)) => PassedPeriod { used, ordered })
}

fn lots(problem: Problem) -> List<(Int, Int)> {
  problem.lots.map(lot => (Int(lot.quantity), Int(lot.age)))
}

test "what has arrived becomes a lot, and an order on its way becomes a delivery" {
  now = carry_forward(with_truck(), history([(50, 140), (50, 0)]))
  expect now == Problem {
    ..with_truck(),
    demand: [50, 50, 50, 50],
    starting_stock: 0,
    lots: [Lot { quantity: 60, age: 1 }],
    deliveries: [Delivery { quantity: 140, arrives: 1 }],
  }

  plan = cheapest_plan(now)
  expect plan.orders.is_empty() and closing(plan) == [10, 100, 50, 0] and plan.costs.total == 480
}

test "using more than was planned calls for another order" {
  now = carry_forward(with_truck(), history([(45, 140), (60, 0)]))
  expect lots(now) == [(55, 1)]

  plan = cheapest_plan(now)
  expect plan.orders == [Order { placed: 0, arrives: 3, quantity: 5, unit_price: 7 }]
  expect plan.costs.total == 870
}

test "expired stock is carried forward with its true age" {
  now = carry_forward(several_ages(), history([(1, 0), (4, 7)]))
  expect lots(now) == [(5, 4), (1, 3), (5, 2), (7, 1)] and now.deliveries.is_empty()
  expect now.starting_stock == 0 and now.starting_stock_age == 0
}

test "a period can't have used more than the fresh stock" {
  expect carry_forward(several_ages(), history([(1, 0), (11, 0)])) fails Shortfall {
    period: 1,
    missing: 1,
  }
}

test "a problem can't be carried past its last period" {
  expect carry_forward(several_ages(), history(List.filled(5, (0, 0)))) fails :too_many_periods
}

test "an order outside the batch limits is a fact, and a late delivery is kept" {
  now = carry_forward(narrow_batches(), history([(0, 0), (30, 12), (5, 9)]))
  expect now.demand.is_empty() and lots(now) == [(5, 1)]
  expect now.deliveries == [Delivery { quantity: 99, arrives: 0 }]
}

test "carrying forward by no periods sorts the stock, and merges none of it" {
  now = carry_forward(several_ages(), [])
  expect lots(now) == [(6, 2), (3, 1), (2, 1), (5, 0)] and now.demand.size == 4
}

test "closed periods that have passed are dropped, and the rest are renumbered" {
  most = Int.max_value()
  now = carry_forward(four_tens([9, 2, 1, most, 3, 2]), history([(10, 30), (10, 0)]))
  expect now.closed_periods == [7, 0, most - 2, 1, 0]
  expect cheapest_plan(now) fails Shortfall { period: 1, missing: 10 }
}

test "what was really ordered arrives even in a closed period" {
  problem = Problem { ..four_tens([1, 2]), delay: 1, starting_stock: 10 }
  now = carry_forward(problem, history([(10, 15), (10, 25)]))
  expect lots(now) == [(5, 1)] and now.deliveries == [Delivery { quantity: 25, arrives: 0 }]
}

test "an invalid problem isn't carried forward" {
  problem = Problem { ..narrow_batches(), min_batch: 13 }
  expect carry_forward(problem, history([(99, 0)])) fails :min_batch_above_max
}

test "an age is only too large if some of that stock is left" {
  most = Int.max_value()
  problem = Problem { ..with_truck(), starting_stock_age: most - 1 }
  expect lots(carry_forward(problem, history([(59, 0)]))) == [(1, most)]
  expect carry_forward(problem, history([(59, 0), (0, 0)])) fails :age_too_large
  expect lots(carry_forward(problem, history([(59, 0), (1, 0)]))) == [(100, 1)]
}

test "the longest delay and the largest orders are carried forward" {
  most = Int.max_value()
  orders = history([(0, most), (0, most)])
  expect carry_forward(Problem { ..several_ages(), delay: most }, orders).deliveries
    == [most - 2, most - 1].map(arrives => Delivery { quantity: most, arrives })

  now = carry_forward(Problem { ..several_ages(), shelf_life: 1 }, orders + orders)
  expect lots(now).last_items(4) == [(most, 4), (most, 3), (most, 2), (most, 1)]
  expect cheapest_plan(now) fails :too_large
}

expect "{CannotCarry.too_many_periods}" == "more periods have passed than the problem has"
expect "{CannotCarry.age_too_large}" == "the age of some stock on hand is too large to hold"
