import random

import ./needs { needs_of }
import ./problem { Discount }
import ./shortfall { first_shortfall }
import ./tests/model { best_by_count, best_by_trial }
import ./tests/samples { even_problem, long_problem, small_problem, stocked, with_closures }

// Returns none if there's a shortfall, since there's then nothing to search for.
fn search_if_met(problem: Problem) -> Search? {
  needs = needs_of(problem)
  if first_shortfall(problem, needs) is none { Search(problem, needs) } else { none }
}

fn search_of(problem: Problem) -> Search {
  search_if_met(problem) else panic("the demand should be one that can be met")
}

// These are too large for the models, and long enough for a window to matter.
test "the window doesn't change the answer" (seed: u64) {
  var rng = random.new(seed)
  size = 1 + rng.below(50)
  problem = Problem {
    demand: List.filled_by(rng.below(30), _ => rng.below(2 * size)),
    order_cost: rng.below(40 * size),
    holding_cost: rng.below(4),
    unit_price: 20,
    discounts: [Discount { from: rng.below(4 * size), unit_price: 10 + rng.below(10) }],
    starting_stock: 2 * size,
    min_batch: rng.below(size),
    max_batch: if rng.below(4) == 0 { none } else { 2 * size + rng.below(3 * size) },
    shelf_life: 1 + rng.below(40),
  }

  search = search_of(problem)
  expect search.cheapest_schedule(first_window: 1)
    == search.cheapest_schedule(first_window: max_total)
}

test "a window that's too short for a distant peak is widened" {
  demand: List<Quantity> = List.filled_by(40, period => if period == 39 { 351 } else { 0 })
  search = search_of(Problem { demand, order_cost: 1000, holding_cost: 1, max_batch: 10 })
  expect search.retrace(search.curves_by_window(1)) is none
  expect search.cheapest_schedule(each(1, 8)) == List.filled(4, 0) + [1] + List.filled(35, 10)
}

test "a window that's too short for dear orders is widened" {
  demand: List<Quantity> = List.filled_by(40, period => 1 + period % 3)
  problem = Problem { demand, order_cost: 1000, holding_cost: 1, max_batch: 10 }
  search = search_of(problem)
  expect search.retrace(search.curves_by_window(8)) is none

  :best(schedule) = best_by_count(problem) else panic("the demand can be met")
  expect search.cheapest_schedule().map(each => Int(each)) == schedule.quantities
}

test "a short window agrees with the model on small problems" {
  problem = small_problem(u64(each(0..500)))
  :best(schedule) = best_by_trial(problem) else return
  for first_window in 1..=3 {
    expect search_of(problem).cheapest_schedule(first_window).map(each => Int(each))
      == schedule.quantities
  }
}

const short_window = 2

// tests/agreement.tests compares the default window's answers with the model's.
test "a short window gives the same answers on the long problems" {
  search = search_if_met(long_problem(u64(each(0..300)))) else return
  expect search.cheapest_schedule(short_window) == search.cheapest_schedule()
}

test "a short window gives the same answers on the long problems with closed periods" {
  seed = u64(each(0..300))
  search = search_if_met(with_closures(long_problem(seed), seed)) else return
  expect search.cheapest_schedule(short_window) == search.cheapest_schedule(max_total)
}

// Otherwise those tests would say nothing about the window.
test "the long problems have curves that are straightened, and windows that are widened" {
  var straightened = 0, widened = 0
  for seed in 0..300 {
    search = search_if_met(long_problem(u64(seed))) else continue
    curves = search.curves_by_window(short_window)
    if curves != search.curves_by_window(max_total) { straightened += 1 }
    if search.retrace(curves) is none { widened += 1 }
  }

  expect straightened >= 150 and widened >= 40
}

// Time and memory go by segments. With quantities this large, a cost seldom changes course at two
// levels in a row. A splinter of one level can be left where two lines tie, but they mustn't breed.
test "a curve's segments don't break up into single levels" {
  problem = even_problem(u64(each(0..40)), days: 60)
  for curve in search_of(problem).curves_by_window(max_total) {
    splinters = curve.segments.count(segment => segment.first == segment.last)
    expect splinters <= 2 + curve.segments.size / 3
  }
}

fn expect_outlooks_agree(problem: Problem) {
  :best(schedule) = best_by_count(problem) else return
  search = search_of(problem)
  for width in [1, 2, 4, 1000] {
    if search.retrace(search.curves_by_outlook(width)) is some(found) {
      expect found.map(each => Int(each)) == schedule.quantities
    } else {
      expect width < 1000
    }
  }
}

test "an outlook leads to the model's schedule or to none, on a fixed set of problems" {
  seed = u64(each(0..200))
  problem = long_problem(seed)
  expect_outlooks_agree(each(problem, with_closures(stocked(problem, seed), seed)))
}

test "an outlook leads to the model's schedule or to none, on generated problems" (seed: u64) {
  expect_outlooks_agree(long_problem(seed))
}

// Otherwise those tests would say nothing about the cutoffs.
test "the long problems have curves that are cut off, and outlooks that are too narrow" {
  var enough = 0, too_narrow = 0
  for seed in 0..200 {
    search = search_if_met(long_problem(u64(seed))) else continue
    curves = search.curves_by_outlook(1)
    if curves == search.curves_by_outlook(1000) { continue }
    if search.retrace(curves) is none { too_narrow += 1 } else { enough += 1 }
  }

  expect enough >= 60 and too_narrow >= 30
}

test "an outlook with exact curves has the least cost of the whole plan" (seed: u64) {
  search = search_if_met(long_problem(seed)) else return

  size = search.stages.size
  need = search.total_need
  least = search.curves_by_window(max_total)[size].cost_at(need) else panic("the demand can be met")
  expect search.outlook(max_total)[size].cost_at(need) == least
  expect search.outlook(2)[size].cost_at(need) is some(outlined) and outlined <= least
}

test "an outlook waits for a longer window when there are many prices" {
  problem = Problem { demand: [0, 5], order_cost: 1, holding_cost: 1, unit_price: 100, delay: 1 }
  discounts = List.filled_by(99, at => Discount { from: at + 2, unit_price: 99 - at })
  expect search_of(problem).first_outlook() == 64
  expect search_of(Problem { ..problem, discounts }).first_outlook() == 800
}
