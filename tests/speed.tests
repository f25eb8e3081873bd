// Ordinary plans of a year or two shouldn't take long. Each run of these tests needs a small part
// of its time limit, so one that runs out of time has found a slow case.

import lotsize {
  Delivery, Discount, Lot, PassedPeriod, Periods, Problem, Quantity, carry_forward, cheapest_plan,
}

import ./audit { audit }
import ./refusals { first_shortfall }
import ./samples { ordinary_problem }

// Looks random, and is from 0 to `most`.
fn wobble(period: Int, most: Int) -> Int { (period * period * 7919 + period * 31) % (most + 1) }

test "a year that has to build up stock for its last weeks is planned quickly" {
  problem = Problem {
    demand: List.filled_by(365, day => (if day < 320 { 4000 } else { 48_000 }) + wobble(day, 2000)),
    order_cost: 200_000,
    holding_cost: 5,
    unit_price: 10_000,
    discounts: [
      Discount { from: 8000, unit_price: 9800 },
      Discount { from: 10_000, unit_price: 9500 },
    ],
    min_batch: 6000,
    max_batch: 12_000,
  }

  plan = cheapest_plan(problem)
  audit(problem, plan)
  expect plan.costs.total == 37_415_949_080
}

test "two years of batches that are all one size are planned quickly" {
  batch = 15_000
  demand: List<Quantity> = List.filled_by(730, day => 4000 + 15 * day + wobble(day, 4000))
  problem = Problem {
    demand,
    order_cost: 200_000,
    holding_cost: 1,
    unit_price: 50_000,
    min_batch: batch,
    max_batch: batch,
  }

  plan = cheapest_plan(problem)
  audit(problem, plan)

  // There's nothing to choose but when each batch comes, so each comes as late as it can.
  var needed = 0
  for period in reverse plan.periods {
    expect needed <= period.closing < needed + batch
    needed = max(needed + period.demand - batch, 0)
  }
}

test "a year is planned quickly, whatever its demand and batch limits" {
  problem = ordinary_problem(u64(each(0..100)))
  audit(problem, cheapest_plan(problem))
}

test "so is a year with hundreds of lots and deliveries, however much of the demand they meet" {
  year = ordinary_problem(u64(each(0..25)))
  most = year.demand.sum() * each(2, 20, 100, 250) / 36_500
  problem = Problem {
    ..year,
    lots: List.filled_by(300, at => Lot { quantity: wobble(at, most / 10), age: wobble(at, 400) }),
    deliveries: List.filled_by(400, at => Delivery {
      quantity: wobble(at, most),
      arrives: wobble(at, 378),
    }),
  }

  audit(problem, cheapest_plan(problem))
}

type Calendar = weekends | summer | both

fn closed_days(calendar: Calendar) -> List<Periods> {
  weekends: List<Periods> = List.filled_by(104, at => at / 2 * 7 + 5 + at % 2)
  summer: List<Periods> = List.filled_by(14, at => 210 + at)
  match calendar {
    :weekends => weekends
    :summer => summer
    :both => weekends + summer
  }
}

test "so is a year that's closed at weekends or in the summer, at a plant near its capacity" {
  year = ordinary_problem(u64(each(0..20)))
  var problem = Problem { ..year, closed_periods: closed_days(each(Calendar.all)) }

  // The batches grow from the day's average until they can just keep up.
  var most = year.demand.sum() / 365
  loop {
    problem.max_batch = most
    problem.min_batch = most * 3 / 4
    if first_shortfall(problem) is none { break }
    most += most / 8
  }

  audit(problem, cheapest_plan(problem))
}

test "a long list of closed periods is no obstacle" {
  size = 200_000
  problem = Problem {
    demand: List.filled(size, 1),
    order_cost: 1,
    holding_cost: 1,
    shelf_life: 2,
    closed_periods: List.filled_by(size, at => 2 * (size - at) - 1),
  }

  expect cheapest_plan(problem).orders.map(order => order.arrives)
    == List.filled_by(size / 2, at => 2 * at)
}

test "a long history is carried forward quickly" {
  size = 200_000
  problem = Problem {
    demand: List.filled(size, 1),
    order_cost: 1,
    holding_cost: 1,
    shelf_life: 1,
    deliveries: List.filled_by(size, at => Delivery { quantity: 2, arrives: size - 1 - at }),
  }

  now = carry_forward(problem, List.filled(size, PassedPeriod { used: 2, ordered: 1 }))
  expect now.lots == List.filled_by(size, at => Lot { quantity: 1, age: size - at })
}
