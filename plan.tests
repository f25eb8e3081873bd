fn sample() -> Plan {
  problem = Problem {
    demand: [3, 4, 0, 6],
    order_cost: 50,
    holding_cost: 2,
    unit_price: 7,
    delay: 1,
    starting_stock: 5,
  }

  plan_for(problem, [0, 6, 0, 2])
}

test "an order is placed early enough to allow for the delay" {
  expect sample().orders == [
    Order { placed: 0, arrives: 1, quantity: 6, unit_price: 7 },
    Order { placed: 2, arrives: 3, quantity: 2, unit_price: 7 },
  ]
}

test "each period opens with what the last one closed with" {
  stock = sample().periods.map(period => (period.opening, period.closing))
  expect stock == [(5, 2), (2, 4), (4, 4), (4, 0)]
}

test "the oldest stock is used first" {
  expect sample().periods.map(period => period.served_by) == [
    [Draw { source: :starting_stock, quantity: 3 }],
    [Draw { source: :starting_stock, quantity: 2 }, Draw { source: :order(0), quantity: 2 }],
    [],
    [Draw { source: :order(0), quantity: 4 }, Draw { source: :order(1), quantity: 2 }],
  ]
}

test "storage is charged on closing stock" {
  expect sample().costs == Costs { ordering: 100, purchase: 56, holding: 20, total: 176 }
}
