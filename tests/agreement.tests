// Compares the package with the model on small problems.

import lotsize { Discount, Problem, Shortfall, cheapest_plan }
import random

import ./audit { audit }
import ./model { best_by_trial }

fn expect_agreement(problem: Problem) {
  match best_by_trial(problem) {
    :best(schedule) => {
      plan = cheapest_plan(problem)
      audit(problem, plan)
      expect plan.costs.total == schedule.cost
      expect plan.periods.map(period => Int(period.arrivals)) == schedule.arrivals
    }
    :short(period, missing) => expect cheapest_plan(problem) fails Shortfall { period, missing }
  }
}

// The numbers are small and often 0, so that ties are common.
fn small_problem(seed: u64) -> Problem {
  var rng = random.new(seed)
  unit_price = rng.below(12)
  min_batch = rng.below(2) * rng.below(7)
  Problem {
    demand: List.filled_by(rng.below(8), _ => rng.below(5)),
    order_cost: rng.below(4) * rng.below(8),
    holding_cost: rng.below(4),
    unit_price,
    discounts: small_discounts(edit rng, unit_price),
    delay: rng.below(2) * rng.below(4),
    starting_stock: rng.below(2) * rng.below(10),
    min_batch,
    max_batch: if rng.below(2) == 0 { none } else { min_batch + rng.below(6) },
    shelf_life: if rng.below(3) == 0 { none } else { 1 + rng.below(4) },
    starting_stock_age: rng.below(2) * rng.below(4),
  }
}

fn small_discounts(edit rng: random.Rng, full_price: Int) -> List<Discount> {
  var discounts = List<Discount>(), from = -1, unit_price = full_price
  for _ in 0..rng.below(4) {
    from += 1 + rng.below(5)
    unit_price -= rng.below(unit_price / 2 + 1)
    discounts.push(Discount { from, unit_price })
  }

  rng.shuffle(edit discounts)
  discounts
}

test "it agrees with the model on a fixed set of problems" {
  expect_agreement(small_problem(u64(each(0..1000))))
}

test "it agrees with the model on generated problems" (seed: u64) {
  expect_agreement(small_problem(seed))
}
