import ./problem { Delivery }

fn with_delivery(quantity: Int) -> Problem {
  Problem {
    demand: [2, 2, 2, 2, 2],
    order_cost: 0,
    holding_cost: 0,
    shelf_life: 3,
    deliveries: [Delivery { quantity, arrives: 1 }],
  }
}

// The delivery alone serves period 1 and half of period 2. An order in period 0 can take those
// over, and leave the delivery for period 3, which the order itself wouldn't last until.
test "an order can save a delivery for later" {
  expect needs_of(with_delivery(3))
    == Needs { before: [0, 2, 2, 3, 5, 7], most_usable: [5, 5, 7, 7, 7] }
}

test "an order is of no use if it only makes a delivery expire" {
  expect needs_of(with_delivery(each(6, 99)))
    == Needs { before: [0, 2, 2, 2, 2, 4], most_usable: [2, 2, 4, 4, 4] }
}
