import ./problem { Discount }
import ./tests/model { best_by_count }
import ./tests/samples { long_problem, stocked, with_closures }
import ./tests/searches { search_if_met, search_of }

fn expect_outlooks_agree(problem: Problem) {
  :best(schedule) = best_by_count(problem) else return
  search = search_of(problem)
  for width in [1, 2, 4, 1000] {
    if search.retrace(search.curves_by_outlook(width)) is some(found) {
      expect found.map(each => Int(each)) == schedule.quantities
    } else {
      expect width < 1000
    }
  }
}

test "an outlook leads to the model's schedule or to none, on a fixed set of problems" {
  seed = u64(each(0..200))
  problem = long_problem(seed)
  expect_outlooks_agree(each(problem, with_closures(stocked(problem, seed), seed)))
}

test "an outlook leads to the model's schedule or to none, on generated problems" (seed: u64) {
  expect_outlooks_agree(long_problem(seed))
}

// Otherwise those tests would say nothing about the cutoffs.
test "the long problems have curves that are cut off, and outlooks that are too narrow" {
  var enough = 0, too_narrow = 0
  for seed in 0..200 {
    search = search_if_met(long_problem(u64(seed))) else continue
    curves = search.curves_by_outlook(1)
    if curves == search.curves_by_outlook(1000) { continue }
    if search.retrace(curves) is none { too_narrow += 1 } else { enough += 1 }
  }

  expect enough >= 60 and too_narrow >= 30
}

test "an outlook with exact curves has the least cost of the whole plan" (seed: u64) {
  search = search_if_met(long_problem(seed)) else return
  size = search.stages.size
  need = search.total_need
  least = search.curves_by_window(max_total)[size].cost_at(need) else panic("the demand can be met")
  expect search.outlook(max_total)[size].cost_at(need) == least
  expect search.outlook(2)[size].cost_at(need) is some(outlined) and outlined <= least
}

test "an outlook waits for a longer window when there are many prices" {
  problem = Problem { demand: [0, 5], order_cost: 1, holding_cost: 1, unit_price: 100, delay: 1 }
  discounts = List.filled_by(99, at => Discount { from: at + 2, unit_price: 99 - at })
  expect search_of(problem).first_outlook() == 64
  expect search_of(Problem { ..problem, discounts }).first_outlook() == 800
}
