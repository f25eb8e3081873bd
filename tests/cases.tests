// Worked examples of planning with lots and deliveries.

import lotsize { Draw, Lot, Order, Plan, Problem, Shortfall, cheapest_plan }

fn closing(plan: Plan) -> List<Int> { plan.periods.map(period => Int(period.closing)) }

fn expired(plan: Plan) -> List<Int> { plan.periods.map(period => Int(period.expired)) }

fn several_ages() -> Problem {
  Problem {
    demand: [4, 4, 4, 4],
    order_cost: 10,
    holding_cost: 1,
    unit_price: 2,
    shelf_life: 3,
    starting_stock: 3,
    starting_stock_age: 1,
    lots: [Lot { quantity: 5, age: 0 }, Lot { quantity: 6, age: 2 }, Lot { quantity: 2, age: 1 }],
  }
}

test "lots are used oldest first, after starting stock of the same age" {
  plan = cheapest_plan(several_ages())
  expect plan.periods[0].opening == 16
  expect plan.periods.map(period => period.served_by) == [
    [Draw { source: :lot(1), quantity: 4 }],
    [Draw { source: :starting_stock, quantity: 3 }, Draw { source: :lot(2), quantity: 1 }],
    [Draw { source: :lot(0), quantity: 4 }],
    [Draw { source: :order(0), quantity: 4 }],
  ]

  expect plan.orders == [Order { placed: 3, arrives: 3, quantity: 4, unit_price: 2 }]
  expect closing(plan) == [12, 8, 4, 4] and expired(plan) == [0, 2, 3, 4]
  expect plan.costs.total == 46
}

test "lots that have expired don't prevent a shortfall" {
  expect cheapest_plan(Problem { ..several_ages(), delay: 4 }) fails Shortfall {
    period: 3,
    missing: 4,
  }
}
