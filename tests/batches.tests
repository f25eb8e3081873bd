// Full batches shouldn't take long, however near they are to a whole number of days' demand, to
// the minimum or to a discount. As in speed.tests, a test that runs out of time has found a slow
// case.

import lotsize { Discount, Periods, Problem, cheapest_plan }

import ./audit { audit }
import ./samples { even_problem, nearly_full_problem }

fn expect_plan(problem: Problem, orders: Int, total: Int) {
  plan = cheapest_plan(problem)
  audit(problem, plan)
  expect plan.orders.size == orders
  expect plan.costs.total == total
}

fn trucks(days: Int, daily: Int) -> Problem {
  Problem {
    demand: List.filled(days, daily),
    order_cost: 20_000_000,
    holding_cost: 1,
    unit_price: 10_000,
    discounts: [Discount { from: 1_500_000, unit_price: 9900 }],
    max_batch: 2_000_000,
  }
}

test "three years of trucks that hold just under two days' demand" {
  expect_plan(trucks(1095, 1_000_100), 549, 10_853_131_369_500)
}

test "three years of those trucks with no discount" {
  expect_plan(Problem { ..trucks(1095, 1_000_100), discounts: [] }, 549, 10_962_640_929_000)
}

test "five years of those trucks" {
  set_time_limit(60s)
  expect_plan(trucks(1825, 1_000_100), 915, 18_088_552_282_500)
}

test "a year of trucks that hold just over two days' demand" {
  expect_plan(Problem { ..trucks(365, 999_700), order_cost: 50_000_000 }, 183, 3_621_748_397_500)
}

test "three years of trucks that hold exactly two days' demand" {
  expect_plan(trucks(1095, 1_000_000), 548, 10_852_007_500_000)
}

test "a year is planned quickly, however near a full batch is to a whole number of days' demand" {
  problem = even_problem(u64(each(0..20)), days: 365)
  audit(problem, cheapest_plan(problem))
}

// `scale` is how many units there are to a liter.
fn tanks(days: Int, scale: Int = 1) -> Problem {
  Problem {
    demand: List.filled_by(days, day => (5000 + 30 * (day % 365)) * scale),
    order_cost: 20_000 * scale,
    holding_cost: 1,
    unit_price: 10_000,
    min_batch: 29_970 * scale,
    max_batch: 30_000 * scale,
  }
}

fn cheaper_from(from: Int, take problem: Problem) -> Problem {
  Problem { ..problem, min_batch: 0, discounts: [Discount { from, unit_price: 9000 }] }
}

test "tanks that must be nearly full" {
  expect_plan(tanks(730), 255, 76_439_537_650)
  expect_plan(tanks(365), 128, 38_369_727_940)
}

test "those tanks at ten times the price" {
  expect_plan(Problem { ..tanks(730), unit_price: 100_000 }, 255, 764_251_037_650)
}

test "those tanks with weekends closed" {
  days: List<Periods> = List.filled_by(730, day => day)
  problem = Problem { ..tanks(730), closed_periods: days.filter(day => day % 7 >= 5) }
  expect_plan(problem, 255, 76_443_283_900)
}

test "tanks that are cheaper when they're full or nearly full" {
  expect_plan(cheaper_from(each(29_970, 30_000), tanks(730)), 259, 68_753_402_880)
}

test "tanks with two discounts within 1% of the maximum" {
  var problem = cheaper_from(29_970, tanks(730))
  problem.discounts.insert(0, Discount { from: 29_700, unit_price: 9500 })
  expect_plan(problem, 259, 68_753_402_880)
}

test "tanks with a minimum that's well under the maximum, or equal to it" {
  expect_plan(Problem { ..tanks(730), min_batch: 27_000 }, 269, 76_371_054_800)
  expect_plan(Problem { ..tanks(730), min_batch: 30_000 }, 255, 76_516_138_900)
}

test "tanks that must be full to within a millionth" {
  problem = Problem { ..tanks(730, scale: 1000), min_batch: 29_999_970, unit_price: 100_000 }
  expect_plan(problem, 255, 765_015_401_341_180)
}

test "tanks that are cheaper when they're full to within a millionth, with dearer orders" {
  problem = Problem { ..tanks(730, scale: 1000), order_cost: 400_000_000 }
  expect_plan(cheaper_from(29_999_990, problem), 256, 68_850_907_220_000)
}

test "two years are planned quickly, however near the minimum or a discount is to the maximum" {
  problem = nearly_full_problem(u64(each(0..12)), days: 730)
  audit(problem, cheapest_plan(problem))
}
