// Draws problems from a seed.

import lotsize { Delivery, Discount, Lot, Periods, Problem }
import random

// The numbers are small and often 0, so that ties are common.
pub fn small_problem(seed: u64) -> Problem {
  var rng = random.new(seed)
  unit_price = rng.below(12)
  min_batch = rng.below(2) * rng.below(7)
  Problem {
    demand: List.filled_by(rng.below(8), _ => rng.below(5)),
    order_cost: rng.below(4) * rng.below(8),
    holding_cost: rng.below(4),
    unit_price,
    discounts: small_discounts(edit rng, unit_price),
    delay: rng.below(2) * rng.below(4),
    starting_stock: rng.below(2) * rng.below(10),
    min_batch,
    max_batch: if rng.below(2) == 0 { none } else { min_batch + rng.below(6) },
    shelf_life: if rng.below(3) == 0 { none } else { 1 + rng.below(4) },
    starting_stock_age: rng.below(2) * rng.below(4),
  }
}

fn small_discounts(edit rng: random.Rng, full_price: Int) -> List<Discount> {
  var discounts = List<Discount>(), from = -1, unit_price = full_price
  for _ in 0..rng.below(4) {
    from += 1 + rng.below(5)
    unit_price -= rng.below(unit_price / 2 + 1)
    discounts.push(Discount { from, unit_price })
  }

  rng.shuffle(edit discounts)
  discounts
}

// These have curves that outgrow a short window. Storage is cheap, batches are limited and a few
// periods have a peak, so that stock is often worth holding past the window's end.
pub fn long_problem(seed: u64) -> Problem {
  var rng = random.new(seed)
  unit_price = rng.below(30)
  min_batch = rng.below(2) * rng.below(6)
  Problem {
    demand: List.filled_by(10 + rng.below(20), period => {
      if period > 8 and rng.below(8) == 0 { rng.below(25) } else { rng.below(3) }
    }),
    order_cost: rng.below(4) * rng.below(40),
    holding_cost: rng.below(3),
    unit_price,
    discounts: small_discounts(edit rng, unit_price),
    delay: rng.below(2) * rng.below(4),
    starting_stock: rng.below(12),
    min_batch,
    max_batch: if rng.below(5) == 0 { none } else { max(min_batch, 2) + rng.below(10) },
    shelf_life: if rng.below(2) == 0 { none } else { 5 + rng.below(16) },
    starting_stock_age: rng.below(2) * rng.below(12),
  }
}

// Adds up to `count` lots and as many deliveries, each of up to a few periods' demand. Some are
// empty, some have expired, and some are due after the last period.
pub fn stocked(problem: Problem, seed: u64, count: Int = 3) -> Problem {
  var rng = random.new(~seed)
  most = (problem.demand.max() else 0) * (1 + rng.below(2)) + 1
  ages = (problem.shelf_life else 3) + 2
  Problem {
    ..problem,
    lots: List.filled_by(rng.below(count + 1), _ => Lot {
      quantity: rng.below(most + 1),
      age: rng.below(ages),
    }),
    deliveries: List.filled_by(rng.below(count + 1), _ => Delivery {
      quantity: rng.below(most + 1),
      arrives: rng.below(problem.demand.size + 2),
    }),
  }
}

// Closes a few runs of periods, listed in any order. Some overlap, and some are after the last
// period. Few include period 0, since closing that is most often just a shortfall.
pub fn with_closures(problem: Problem, seed: u64) -> Problem {
  var rng = random.new(seed +% 2), closed_periods = List<Periods>()
  for _ in 0..1 + rng.below(problem.demand.size / 3 + 1) {
    first = if rng.below(12) == 0 { 0 } else { 1 + rng.below(problem.demand.size + 1) }
    for period in first..=first + rng.below(2) * rng.below(4) { closed_periods.push(period) }
  }

  rng.shuffle(edit closed_periods)
  Problem { ..problem, closed_periods }
}

// The Saturdays and Sundays among this many days, of which the first is a Monday.
pub fn weekends(days: Int) -> List<Periods> {
  all: List<Periods> = List.filled_by(days, day => day)
  all.filter(day => day % 7 >= 5)
}

// A year of days, with any pattern of demand and any batch limits. An order costs no more than
// storing a day's average demand for two weeks, well short of the 100 periods at which README.md
// says that planning may be slow.
pub fn ordinary_problem(seed: u64) -> Problem {
  var rng = random.new(seed)
  mean = 10.pow(2 + rng.below(5))
  pattern = Pattern.all[rng.below(Pattern.all.size)]
  holding_cost = 1 + rng.below(2) * rng.below(50)
  unit_price = 10.pow(3 + rng.below(3))
  most = mean * (12 + rng.below(20)) / 10
  tiers = rng.below(3)
  Problem {
    demand: List.filled_by(365, day => {
      mean * percent_of_mean(pattern, day) * (800 + rng.below(401)) / 100_000
    }),
    order_cost: holding_cost * rng.below(14 * mean + 1),
    holding_cost,
    unit_price,
    discounts: List.filled_by(tiers, tier => Discount {
      from: most * (tier + 1) / (tiers + 1),
      unit_price: unit_price * (99 - tier) / 100,
    }),
    delay: rng.below(3),
    starting_stock: 5 * mean,
    min_batch: most * rng.below(5) / 4,
    max_batch: if rng.below(8) == 0 { none } else { most },
    shelf_life: if rng.below(3) == 0 { 200 + rng.below(165) } else { none },
  }
}

type Pattern = steady | growing | summer | late_rush | weekly

table percent_of_mean(pattern: Pattern, day: Int) -> Int {
  :steady    | _         => 100
  :growing   | _         => 200 * day / 365
  :summer    | 150..=240 => 220
  :summer    | _         => 60
  :late_rush | 320..=364 => 450
  :late_rush | _         => 50
  :weekly    | _         => if day % 7 == 6 { 700 } else { 0 }
}

// The same demand every day, of which a full batch holds almost a whole number of days' worth.
pub fn even_problem(seed: u64, days: Int) -> Problem {
  var rng = random.new(seed)
  daily = 10.pow(5 + rng.below(3))
  nudge = (1 + rng.below(daily / 2000)) * (2 * rng.below(2) - 1)
  most = daily * (2 + rng.below(4)) + nudge
  Problem {
    demand: List.filled(days, daily),
    order_cost: rng.below(60 * daily),
    holding_cost: 1,
    unit_price: 10_000,
    discounts: List.filled(rng.below(2), Discount { from: most * 3 / 4, unit_price: 9900 }),
    min_batch: most * rng.below(3) / 4,
    max_batch: most,
    shelf_life: if rng.below(3) == 0 { 10 + rng.below(50) } else { none },
  }
}

// A batch has to be nearly full, or is cheaper if it is. It can miss by anything from a unit in
// millions to about a hundredth.
pub fn nearly_full_problem(seed: u64, days: Int) -> Problem {
  var rng = random.new(seed)
  mean = 10.pow(4 + rng.below(4))
  pattern = [Pattern.steady, :growing, :summer][rng.below(3)]
  most = mean * (35 + rng.below(30)) / 10
  nearly = most - (1 + rng.below(9)) * max(mean / 10.pow(2 + rng.below(6)), 1)
  is_minimum = rng.below(3) == 0
  Problem {
    demand: List.filled_by(days, day => {
      mean * percent_of_mean(pattern, day % 365) * (900 + rng.below(201)) / 100_000
    }),
    order_cost: rng.below(60 * mean),
    holding_cost: 1,
    unit_price: 10_000,
    discounts: if is_minimum { [] } else { [Discount { from: nearly, unit_price: 9500 }] },
    min_batch: if is_minimum { nearly } else { 0 },
    max_batch: most,
    shelf_life: if rng.below(3) == 0 { 5 + rng.below(50) } else { none },
    closed_periods: if rng.below(3) == 0 { weekends(days) } else { [] },
  }
}

// These are too large for the models. Quantities and money each have their own scale, and together
// they're often near the limit of 10^18, on either side.
pub fn uneven_problem(seed: u64) -> Problem {
  var rng = random.new(seed)
  quantity_bits = rng.below(60)
  money_bits = max(59 - quantity_bits - rng.below(8), 0)
  unit_price = uneven_number(edit rng, money_bits)
  min_batch = uneven_number(edit rng, quantity_bits)
  Problem {
    demand: List.filled_by(rng.below(16), _ => uneven_number(edit rng, quantity_bits)),
    order_cost: uneven_number(edit rng, 58),
    holding_cost: uneven_number(edit rng, money_bits),
    unit_price,
    discounts: List.filled_by(rng.below(3), _ => Discount {
      from: uneven_number(edit rng, quantity_bits),
      unit_price: rng.below(unit_price + 2),
    }),
    delay: rng.below(2) * rng.below(3),
    starting_stock: uneven_number(edit rng, quantity_bits + 2),
    min_batch,
    max_batch: if rng.below(3) == 0 { none } else { min_batch + uneven_number(edit rng, 61) },
    shelf_life: if rng.below(3) == 0 { none } else { 1 + rng.below(16) },
    starting_stock_age: rng.below(2) * rng.below(16),
  }
}

// Half of these use about all of their bits.
fn uneven_number(edit rng: random.Rng, bits: Int) -> Int {
  used = if rng.below(2) == 0 { bits } else { rng.below(bits + 1) }
  rng.below((1 << used) + 1)
}
