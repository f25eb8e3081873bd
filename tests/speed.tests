// Plans of a year or two shouldn't take long (rule 12 in NOTES.md). Each run of these tests needs a
// small part of its time limit, so one that runs out of time has found a slow case.

import lotsize {
  Delivery, Discount, Lot, PassedPeriod, Periods, Problem, Quantity, carry_forward, cheapest_plan,
}

import ./audit { audit }
import ./refusals { first_shortfall }
import ./samples { even_problem, nearly_full_problem, ordinary_problem, weekends }

// Ordinary years.

// Looks random, and is from 0 to `most`.
fn wobble(period: Int, most: Int) -> Int { (period * period * 7919 + period * 31) % (most + 1) }

test "a year that has to build up stock for its last weeks is planned quickly" {
  problem = Problem {
    demand: List.filled_by(365, day => (if day < 320 { 4000 } else { 48_000 }) + wobble(day, 2000)),
    order_cost: 200_000,
    holding_cost: 5,
    unit_price: 10_000,
    discounts: [
      Discount { from: 8000, unit_price: 9800 },
      Discount { from: 10_000, unit_price: 9500 },
    ],
    min_batch: 6000,
    max_batch: 12_000,
  }

  plan = cheapest_plan(problem)
  audit(problem, plan)
  expect plan.costs.total == 37_415_949_080
}

test "two years of batches that are all one size are planned quickly" {
  batch = 15_000
  demand: List<Quantity> = List.filled_by(730, day => 4000 + 15 * day + wobble(day, 4000))
  problem = Problem {
    demand,
    order_cost: 200_000,
    holding_cost: 1,
    unit_price: 50_000,
    min_batch: batch,
    max_batch: batch,
  }

  plan = cheapest_plan(problem)
  audit(problem, plan)

  // There's nothing to choose but when each batch comes, so each comes as late as it can.
  var needed = 0
  for period in reverse plan.periods {
    expect needed <= period.closing < needed + batch
    needed = max(needed + period.demand - batch, 0)
  }
}

test "a year is planned quickly, whatever its demand and batch limits" {
  problem = ordinary_problem(u64(each(0..100)))
  audit(problem, cheapest_plan(problem))
}

test "a year with hundreds of lots and deliveries is planned quickly, however much they bring" {
  year = ordinary_problem(u64(each(0..25)))
  most = year.demand.sum() * each(2, 20, 100, 250) / 36_500
  problem = Problem {
    ..year,
    lots: List.filled_by(300, at => Lot { quantity: wobble(at, most / 10), age: wobble(at, 400) }),
    deliveries: List.filled_by(400, at => Delivery {
      quantity: wobble(at, most),
      arrives: wobble(at, 378),
    }),
  }

  audit(problem, cheapest_plan(problem))
}

type Calendar = weekends | summer | both

fn closed_days(calendar: Calendar) -> List<Periods> {
  summer: List<Periods> = List.filled_by(14, at => 210 + at)
  match calendar {
    :weekends => weekends(365)
    :summer => summer
    :both => weekends(365) + summer
  }
}

test "a year that's closed at weekends or in the summer is planned quickly, even near capacity" {
  year = ordinary_problem(u64(each(0..20)))
  var problem = Problem { ..year, closed_periods: closed_days(each(Calendar.all)) }

  // The batches grow from the day's average until they can just keep up.
  var most = year.demand.sum() / 365
  loop {
    problem.max_batch = most
    problem.min_batch = most * 3 / 4
    if first_shortfall(problem) is none { break }
    most += most / 8
  }

  audit(problem, cheapest_plan(problem))
}

// Full batches, however near they are to a whole number of days' demand, to the minimum or to a
// discount.

fn expect_plan(problem: Problem, orders: Int, total: Int) {
  plan = cheapest_plan(problem)
  audit(problem, plan)
  expect plan.orders.size == orders
  expect plan.costs.total == total
}

fn trucks(days: Int, daily: Int) -> Problem {
  Problem {
    demand: List.filled(days, daily),
    order_cost: 20_000_000,
    holding_cost: 1,
    unit_price: 10_000,
    discounts: [Discount { from: 1_500_000, unit_price: 9900 }],
    max_batch: 2_000_000,
  }
}

test "three years of trucks that hold just under two days' demand" {
  expect_plan(trucks(1095, 1_000_100), 549, 10_853_131_369_500)
}

test "three years of two-day trucks with no discount" {
  expect_plan(Problem { ..trucks(1095, 1_000_100), discounts: [] }, 549, 10_962_640_929_000)
}

test "five years of trucks that hold just under two days' demand" {
  set_time_limit(60s)
  expect_plan(trucks(1825, 1_000_100), 915, 18_088_552_282_500)
}

test "a year of trucks that hold just over two days' demand" {
  expect_plan(Problem { ..trucks(365, 999_700), order_cost: 50_000_000 }, 183, 3_621_748_397_500)
}

test "three years of trucks that hold exactly two days' demand" {
  expect_plan(trucks(1095, 1_000_000), 548, 10_852_007_500_000)
}

test "a year is planned quickly, however near a full batch is to a whole number of days' demand" {
  problem = even_problem(u64(each(0..20)), days: 365)
  audit(problem, cheapest_plan(problem))
}

// `scale` is how many units there are to a liter.
fn tanks(days: Int, scale: Int = 1) -> Problem {
  Problem {
    demand: List.filled_by(days, day => (5000 + 30 * (day % 365)) * scale),
    order_cost: 20_000 * scale,
    holding_cost: 1,
    unit_price: 10_000,
    min_batch: 29_970 * scale,
    max_batch: 30_000 * scale,
  }
}

fn cheaper_from(from: Int, take problem: Problem) -> Problem {
  Problem { ..problem, min_batch: 0, discounts: [Discount { from, unit_price: 9000 }] }
}

test "tanks that must be nearly full" {
  expect_plan(tanks(730), 255, 76_439_537_650)
  expect_plan(tanks(365), 128, 38_369_727_940)
}

test "nearly full tanks at ten times the price" {
  expect_plan(Problem { ..tanks(730), unit_price: 100_000 }, 255, 764_251_037_650)
}

test "nearly full tanks with weekends closed" {
  problem = Problem { ..tanks(730), closed_periods: weekends(730) }
  expect_plan(problem, 255, 76_443_283_900)
}

test "tanks that are cheaper when they're full or nearly full" {
  expect_plan(cheaper_from(each(29_970, 30_000), tanks(730)), 259, 68_753_402_880)
}

test "tanks with two discounts within 1% of the maximum" {
  var problem = cheaper_from(29_970, tanks(730))
  problem.discounts.insert(0, Discount { from: 29_700, unit_price: 9500 })
  expect_plan(problem, 259, 68_753_402_880)
}

test "tanks with a minimum that's well under the maximum, or equal to it" {
  expect_plan(Problem { ..tanks(730), min_batch: 27_000 }, 269, 76_371_054_800)
  expect_plan(Problem { ..tanks(730), min_batch: 30_000 }, 255, 76_516_138_900)
}

test "tanks that must be full to within a millionth" {
  problem = Problem { ..tanks(730, scale: 1000), min_batch: 29_999_970, unit_price: 100_000 }
  expect_plan(problem, 255, 765_015_401_341_180)
}

test "tanks that are cheaper when they're full to within a millionth, with dearer orders" {
  problem = Problem { ..tanks(730, scale: 1000), order_cost: 400_000_000 }
  expect_plan(cheaper_from(29_999_990, problem), 256, 68_850_907_220_000)
}

test "two years are planned quickly, however near the minimum or a discount is to the maximum" {
  problem = nearly_full_problem(u64(each(0..12)), days: 730)
  audit(problem, cheapest_plan(problem))
}

// Long lists.

test "a long list of closed periods is no obstacle" {
  size = 200_000
  problem = Problem {
    demand: List.filled(size, 1),
    order_cost: 1,
    holding_cost: 1,
    shelf_life: 2,
    closed_periods: List.filled_by(size, at => 2 * (size - at) - 1),
  }

  expect cheapest_plan(problem).orders.map(order => order.arrives)
    == List.filled_by(size / 2, at => 2 * at)
}

test "a long history is carried forward quickly" {
  size = 200_000
  problem = Problem {
    demand: List.filled(size, 1),
    order_cost: 1,
    holding_cost: 1,
    shelf_life: 1,
    deliveries: List.filled_by(size, at => Delivery { quantity: 2, arrives: size - 1 - at }),
  }

  now = carry_forward(problem, List.filled(size, PassedPeriod { used: 2, ordered: 1 }))
  expect now.lots == List.filled_by(size, at => Lot { quantity: 1, age: size - at })
}
