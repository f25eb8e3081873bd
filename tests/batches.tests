// Full batches shouldn't take long, however near they are to a whole number of days' demand. As in
// speed.tests, a test that runs out of time has found a slow case.

import lotsize { Discount, Problem, cheapest_plan }

import ./audit { audit }
import ./samples { even_problem }

fn expect_plan(problem: Problem, orders: Int, total: Int) {
  plan = cheapest_plan(problem)
  audit(problem, plan)
  expect plan.orders.size == orders
  expect plan.costs.total == total
}

fn trucks(days: Int, daily: Int) -> Problem {
  Problem {
    demand: List.filled(days, daily),
    order_cost: 20_000_000,
    holding_cost: 1,
    unit_price: 10_000,
    discounts: [Discount { from: 1_500_000, unit_price: 9900 }],
    max_batch: 2_000_000,
  }
}

test "three years of trucks that hold just under two days' demand" {
  expect_plan(trucks(1095, 1_000_100), 549, 10_853_131_369_500)
}

test "three years of those trucks with no discount" {
  expect_plan(Problem { ..trucks(1095, 1_000_100), discounts: [] }, 549, 10_962_640_929_000)
}

test "five years of those trucks" {
  set_time_limit(60s)
  expect_plan(trucks(1825, 1_000_100), 915, 18_088_552_282_500)
}

test "a year of trucks that hold just over two days' demand" {
  expect_plan(Problem { ..trucks(365, 999_700), order_cost: 50_000_000 }, 183, 3_621_748_397_500)
}

test "three years of trucks that hold exactly two days' demand" {
  expect_plan(trucks(1095, 1_000_000), 548, 10_852_007_500_000)
}

test "a year is planned quickly, however near a full batch is to a whole number of days' demand" {
  problem = even_problem(u64(each(0..20)), days: 365)
  audit(problem, cheapest_plan(problem))
}
