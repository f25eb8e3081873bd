// Brings a problem up to date with what has really happened since its period 0.

import ./problem { Delivery, Lot, Periods, Problem, Quantity }
import ./search { Shortfall }
import ./shelf { Shelf, Supply, supplies_of }

// The units that were really used in a period, and really ordered in it.
pub data PassedPeriod { used: Quantity, ordered: Quantity }

// Why a problem can't be carried forward, apart from being invalid or falling short.
pub type CannotCarry =
  // More periods have passed than the problem has.
  | too_many_periods

  // Some stock that's still on hand is older than an Int can say.
  | age_too_large

CannotCarry is Shown {
  fn text(self) -> Text {
    match self {
      :too_many_periods => "more periods have passed than the problem has"
      :age_too_large => "the age of some stock on hand is too large to hold"
    }
  }
}

// What's left of each supply and each order after these periods.
pub fn shelf_after(problem: Problem, passed: [PassedPeriod]) -> Shelf fails Shortfall {
  var supplies = supplies_of(problem)
  for placed, period in passed {
    arrives = i128(placed) + problem.delay
    supplies.push(Supply { source: :order(placed), arrives, quantity: period.ordered })
  }

  var shelf = Shelf(problem.shelf_life, supplies)
  for period, actual in passed {
    missing = actual.used - shelf.serve(period, actual.used).sum(draw => draw.quantity)
    if missing > 0 { fail Shortfall { period, missing } }
  }

  shelf
}

// The problem that starts in this period, with these supplies.
pub fn restarted(problem: Problem, now: Size, supplies: [Supply]) -> Problem fails CannotCarry {
  var lots = List<Lot>(), deliveries = List<Delivery>()
  for supply in supplies {
    if supply.quantity == 0 { continue }

    // Stock of age 0 is on hand before any period has passed, unlike a delivery that's as old.
    if supply.arrives < now or supply.source is :starting_stock | :lot(_) {
      age = Periods.of(now - supply.arrives) else fail :age_too_large
      lots.push(Lot { quantity: supply.quantity, age })
    } else {
      deliveries.push(Delivery { quantity: supply.quantity, arrives: Int(supply.arrives - now) })
    }
  }

  demand = copy problem.demand[now..]
  Problem { ..problem, demand, starting_stock: 0, starting_stock_age: 0, lots, deliveries }
}
