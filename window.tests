import random

import ./problem { Discount }
import ./tests/model { best_by_count, best_by_trial }
import ./tests/samples { long_problem, small_problem, with_closures }
import ./tests/searches { search_if_met, search_of }

// These are too large for the models, and long enough for a window to matter.
test "the window doesn't change the answer" (seed: u64) {
  var rng = random.new(seed)
  size = 1 + rng.below(50)
  problem = Problem {
    demand: List.filled_by(rng.below(30), _ => rng.below(2 * size)),
    order_cost: rng.below(40 * size),
    holding_cost: rng.below(4),
    unit_price: 20,
    discounts: [Discount { from: rng.below(4 * size), unit_price: 10 + rng.below(10) }],
    starting_stock: 2 * size,
    min_batch: rng.below(size),
    max_batch: if rng.below(4) == 0 { none } else { 2 * size + rng.below(3 * size) },
    shelf_life: 1 + rng.below(40),
  }

  search = search_of(problem)
  expect search.cheapest_schedule(first_window: 1)
    == search.cheapest_schedule(first_window: max_total)
}

test "a window that's too short for a distant peak is widened" {
  demand: List<Quantity> = List.filled_by(40, period => if period == 39 { 351 } else { 0 })
  search = search_of(Problem { demand, order_cost: 1000, holding_cost: 1, max_batch: 10 })
  expect search.retrace(search.curves_by_window(1)) is none
  expect search.cheapest_schedule(each(1, 8)) == List.filled(4, 0) + [1] + List.filled(35, 10)
}

test "a window that's too short for dear orders is widened" {
  demand: List<Quantity> = List.filled_by(40, period => 1 + period % 3)
  problem = Problem { demand, order_cost: 1000, holding_cost: 1, max_batch: 10 }
  search = search_of(problem)
  expect search.retrace(search.curves_by_window(8)) is none

  :best(schedule) = best_by_count(problem) else panic("the demand can be met")
  expect search.cheapest_schedule().map(each => Int(each)) == schedule.quantities
}

test "a short window agrees with the model on small problems" {
  problem = small_problem(u64(each(0..500)))
  :best(schedule) = best_by_trial(problem) else return
  for first_window in 1..=3 {
    expect search_of(problem).cheapest_schedule(first_window).map(each => Int(each))
      == schedule.quantities
  }
}

const short_window = 2

// tests/agreement.tests compares the default window's answers with the model's.
test "a short window gives the same answers on the long problems" {
  search = search_if_met(long_problem(u64(each(0..300)))) else return
  expect search.cheapest_schedule(short_window) == search.cheapest_schedule()
}

test "a short window gives the same answers on the long problems with closed periods" {
  seed = u64(each(0..300))
  search = search_if_met(with_closures(long_problem(seed), seed)) else return
  expect search.cheapest_schedule(short_window) == search.cheapest_schedule(max_total)
}

// Otherwise those tests would say nothing about the window.
test "the long problems have curves that are straightened, and windows that are widened" {
  var straightened = 0, widened = 0
  for seed in 0..300 {
    search = search_if_met(long_problem(u64(seed))) else continue
    curves = search.curves_by_window(short_window)
    if curves != search.curves_by_window(max_total) { straightened += 1 }
    if search.retrace(curves) is none { widened += 1 }
  }

  expect straightened >= 150 and widened >= 40
}
