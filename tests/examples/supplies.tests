// Worked examples of lots and deliveries.

import lotsize { Costs, Delivery, Draw, Lot, Order, Problem, Shortfall, cheapest_plan }

import ./common { arrivals, closing, expired, narrow_batches, several_ages, with_truck }

test "lots are used oldest first, after starting stock of the same age" {
  plan = cheapest_plan(several_ages())
  expect plan.periods[0].opening == 16
  expect plan.periods.map(period => period.served_by) == [
    [Draw { source: :lot(1), quantity: 4 }],
    [Draw { source: :starting_stock, quantity: 3 }, Draw { source: :lot(2), quantity: 1 }],
    [Draw { source: :lot(0), quantity: 4 }],
    [Draw { source: :order(0), quantity: 4 }],
  ]

  expect plan.orders == [Order { placed: 3, arrives: 3, quantity: 4, unit_price: 2 }]
  expect closing(plan) == [12, 8, 4, 4] and expired(plan) == [0, 2, 3, 4]
  expect plan.costs.total == 46
}

test "lots that have expired don't prevent a shortfall" {
  expect cheapest_plan(Problem { ..several_ages(), delay: 4 }) fails Shortfall {
    period: 3,
    missing: 4,
  }
}

test "a delivery can arrive before the delay is up, and only pays for storage" {
  plan = cheapest_plan(with_truck())
  expect plan.orders == [Order { placed: 0, arrives: 3, quantity: 140, unit_price: 7 }]
  expect arrivals(plan) == [0, 100, 0, 140, 0, 0] and closing(plan) == [10, 60, 10, 100, 50, 0]
  expect plan.periods[3].served_by
    == [Draw { source: :delivery(0), quantity: 10 }, Draw { source: :order(0), quantity: 40 }]
  expect plan.costs == Costs { ordering: 400, purchase: 980, holding: 690, total: 2070 }
}

test "a delivery that's too late or too small leaves a shortfall" {
  expect cheapest_plan(with_truck(arrives: 2)) fails Shortfall { period: 1, missing: 40 }
  expect cheapest_plan(with_truck(quantity: 85)) fails Shortfall { period: 2, missing: 5 }
}

test "an order's limits and discount don't count the deliveries that come with it" {
  plan = cheapest_plan(narrow_batches())
  expect plan.orders == [
    Order { placed: 1, arrives: 1, quantity: 12, unit_price: 8 },
    Order { placed: 2, arrives: 2, quantity: 12, unit_price: 8 },
  ]

  expect arrivals(plan) == [0, 31, 12] and closing(plan) == [0, 1, 8]
  expect plan.periods[1].served_by == [
    Draw { source: :delivery(0), quantity: 4 },
    Draw { source: :delivery(1), quantity: 15 },
    Draw { source: :order(0), quantity: 11 },
  ]

  expect plan.costs.total == 241
}

test "a delivery's shelf life starts when it arrives" {
  plan = cheapest_plan(Problem {
    demand: [2, 2, 2, 2, 2],
    order_cost: 10,
    holding_cost: 1,
    unit_price: 1,
    shelf_life: 2,
    deliveries: [Delivery { quantity: 9, arrives: 1 }],
  })

  expect plan.orders.map(order => (order.placed, Int(order.quantity))) == [(0, 2), (3, 4)]
  expect closing(plan) == [0, 7, 5, 7, 5] and expired(plan) == [0, 0, 0, 5, 5]
  expect plan.costs.total == 50
}

test "equally old stock goes in the order of starting stock, lots, deliveries and the new order" {
  plan = cheapest_plan(Problem {
    demand: [6],
    order_cost: 1,
    holding_cost: 1,
    starting_stock: 1,
    lots: [1, 0, 1].map(quantity => Lot { quantity, age: 0 }),
    deliveries: [0, 1, 1].map(quantity => Delivery { quantity, arrives: 0 }),
  })

  expect plan.periods[0].opening == 3 and plan.periods[0].arrivals == 3
  expect plan.periods[0].served_by.map(draw => draw.source)
    == [:starting_stock, :lot(0), :lot(2), :delivery(1), :delivery(2), :order(0)]
}
