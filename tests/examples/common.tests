// Ways to read a plan, and the problems that the examples of more than one subject use.

import lotsize { Delivery, Discount, Lot, Periods, Plan, Problem }

// Each order's period of arrival and quantity.
pub fn batches(plan: Plan) -> List<(Int, Int)> {
  plan.orders.map(order => (order.arrives, Int(order.quantity)))
}

pub fn arrivals(plan: Plan) -> List<Int> { plan.periods.map(period => Int(period.arrivals)) }

pub fn closing(plan: Plan) -> List<Int> { plan.periods.map(period => Int(period.closing)) }

pub fn expired(plan: Plan) -> List<Int> { plan.periods.map(period => Int(period.expired)) }

pub fn several_ages() -> Problem {
  Problem {
    demand: [4, 4, 4, 4],
    order_cost: 10,
    holding_cost: 1,
    unit_price: 2,
    shelf_life: 3,
    starting_stock: 3,
    starting_stock_age: 1,
    lots: [Lot { quantity: 5, age: 0 }, Lot { quantity: 6, age: 2 }, Lot { quantity: 2, age: 1 }],
  }
}

pub fn with_truck(quantity: Int = 100, arrives: Int = 1) -> Problem {
  Problem {
    demand: List.filled(6, 50),
    order_cost: 400,
    holding_cost: 3,
    unit_price: 7,
    delay: 3,
    starting_stock: 60,
    deliveries: [Delivery { quantity, arrives }],
  }
}

pub fn narrow_batches() -> Problem {
  Problem {
    demand: [0, 30, 5],
    order_cost: 20,
    holding_cost: 1,
    unit_price: 10,
    discounts: [Discount { from: 12, unit_price: 8 }],
    min_batch: 10,
    max_batch: 12,
    deliveries: [
      Delivery { quantity: 4, arrives: 1 },
      Delivery { quantity: 15, arrives: 1 },
      Delivery { quantity: 99, arrives: 3 },
    ],
  }
}

pub fn four_tens(take closed_periods: List<Periods>) -> Problem {
  Problem {
    demand: [10, 10, 10, 10],
    order_cost: 25,
    holding_cost: 1,
    unit_price: 2,
    closed_periods,
  }
}
