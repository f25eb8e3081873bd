// Times the planner on long horizons. It takes the number of periods, which is 365 if left out.

import lotsize { Delivery, Discount, Lot, Periods, Problem, cheapest_plan }
import random

const mean_demand = 1_000_000

fn time(name: Str, problem: Problem) {
  start = Clock.monotonic()
  plan = cheapest_plan(problem)
  Console.print("{name}: {plan.orders.size} orders in {Clock.monotonic() - start}")
}

data NotANumberOfPeriods {}

fn main() {
  periods = match Env.args() {
    [] => 365
    [text] if text.to_int() is some(number) and number >= 0 => number
    else => fail NotANumberOfPeriods {}
  }

  var rng = random.new(1)
  plain = Problem {
    demand: List.filled_by(periods, _ => rng.below(2 * mean_demand)),
    order_cost: 50 * mean_demand,
    holding_cost: 10,
    unit_price: 1000,
    starting_stock: 5 * mean_demand,
  }

  discounted = Problem {
    ..plain,
    min_batch: mean_demand / 2 + 3,
    discounts: [
      Discount { from: 2 * mean_demand + 7, unit_price: 990 },
      Discount { from: 3 * mean_demand + 11, unit_price: 975 },
    ],
  }

  limited = Problem { ..discounted, max_batch: 4 * mean_demand + 1 }
  days: List<Periods> = List.filled_by(periods, day => day)

  time("no limits", plain)
  time("discounts and a minimum", discounted)
  time("a maximum too", limited)
  time("a lot and a delivery for each period", Problem {
    ..limited,
    lots: List.filled_by(periods, _ => Lot {
      quantity: rng.below(mean_demand / 10),
      age: rng.below(30),
    }),
    deliveries: List.filled_by(periods, _ => Delivery {
      quantity: rng.below(mean_demand),
      arrives: rng.below(periods),
    }),
  })

  time("closed at weekends", Problem {
    ..limited,
    closed_periods: days.filter(day => day % 7 >= 5),
  })

  time("closed for two weeks each summer", Problem {
    ..limited,
    closed_periods: days.filter(day => 210 <= day % 365 < 224),
  })

  time("a shelf life too", Problem { ..limited, shelf_life: 14 })
  time("a tight maximum", Problem { ..limited, max_batch: mean_demand * 13 / 10 })
  time("a discount for a nearly full batch", Problem {
    ..plain,
    discounts: [Discount { from: 4 * mean_demand - 10, unit_price: 975 }],
    max_batch: 4 * mean_demand,
  })

  time("the same demand every day", Problem {
    ..limited,
    demand: List.filled(periods, mean_demand + 100),
  })

  time("free storage", Problem { ..limited, holding_cost: 0 })
  time("cheap storage", Problem { ..limited, holding_cost: 1, order_cost: 500 * mean_demand })
  time("almost free storage", Problem {
    ..limited,
    holding_cost: 1,
    order_cost: 5000 * mean_demand,
  })
}
