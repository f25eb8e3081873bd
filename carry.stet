// Brings a problem up to date with what has really happened since its period 0.

part proofs/carry

import ./problem { Delivery, Lot, Periods, Problem, Quantity, Shortfall }
import ./proofs/supplies as supply_lists
import ./rules { left_at, units_before }
import ./shelf as shelves { Shelf, Supply, supplies_of }

// The units that were really used in a period, and really ordered in it.
pub data PassedPeriod { used: Quantity, ordered: Quantity }

// Why a problem can't be carried forward, apart from being invalid or falling short.
pub type CannotCarry =
  // More periods have passed than the problem has.
  | too_many_periods

  // Some stock that's still on hand is older than an Int can say.
  | age_too_large

CannotCarry is Shown {
  fn text(self) -> Text {
    match self {
      :too_many_periods => "more periods have passed than the problem has"
      :age_too_large => "the age of some stock on hand is too large to hold"
    }
  }
}

// What's left of each supply and each order after these periods, oldest first.
pub fn left_after(problem: Problem, passed: [PassedPeriod]) -> List<Supply> fails Shortfall {
  claim never panics
  claim terminates
  claim succeeds == rules.had_enough(problem, passed, passed.size)
  claim if fails Shortfall { period, missing } {
    rules.fell_short(problem, passed, period, missing)
  }

  claim if succeeds { is_left_at(problem, passed, passed.size, result) }

  var shelf = Shelf(problem.shelf_life, supplies_with_real_orders(problem, passed))
  proof starts_full(problem, passed, shelf.supplies)
  for period, actual in passed {
    invariant is_left_at(problem, passed, period, shelf.supplies)

    draws = shelf.serve(period, actual.used)
    missing = actual.used - draws.sum(draw => draw.quantity)
    if missing > 0 { fail Shortfall { period, missing } }
  }

  shelf.supplies
}

// `passed` is the list of real orders. It has one for each period, even if that's empty, so an
// order's position is also the period in which it was placed.
fn supplies_with_real_orders(problem: Problem, passed: [PassedPeriod]) -> List<Supply> {
  claim never panics
  claim result == rules.real_supplies(problem, passed)
  claim shelves.are_ranked(result) and can_be_renumbered(result, passed.size)

  var supplies = supplies_of(problem)
  for index, actual in passed {
    arrives = i128(index) + problem.delay
    supplies.push(Supply { source: :order(index), arrives, quantity: actual.ordered })
  }

  supplies
}

// The problem that starts in this period, with these supplies.
pub fn restarted(problem: Problem, start: Size, supplies: [Supply]) -> Problem fails CannotCarry {
  proved require start <= problem.demand.size and can_be_renumbered(supplies, start)
  claim never panics
  claim never fails :too_many_periods
  claim fails == (units_before(supplies, start - Int.max_value()) > 0)
  claim if succeeds { rules.keeps_terms(problem, start, result) }
  claim if succeeds { rules.keeps_closed_periods(problem, start, result) }
  claim if succeeds { lists_all(result.lots, result.deliveries, start, supplies) }

  var lots = List<Lot>(), deliveries = List<Delivery>()
  for at, supply in supplies {
    // Each unit so far is listed, with the same time of arrival in the new numbering.
    invariant lists_all(lots, deliveries, start, supplies[..at])

    if supply.quantity == 0 { continue }

    // Stock of age 0 is on hand before any period has passed, unlike a delivery that's as old.
    if supply.arrives < start or supply.source is :starting_stock | :lot(_) {
      age = Periods.of(start - supply.arrives) else fail :age_too_large
      lots.push(Lot { quantity: supply.quantity, age })
    } else {
      deliveries.push(Delivery { quantity: supply.quantity, arrives: Int(supply.arrives - start) })
    }
  }

  demand = copy problem.demand[start..]
  Problem {
    ..problem,
    demand,
    starting_stock: 0,
    starting_stock_age: 0,
    lots,
    deliveries,
    closed_periods: renumbered(problem.closed_periods, start),
  }
}

// Those of these periods that haven't passed, with `start` as period 0.
fn renumbered(periods: [Periods], start: Size) -> List<Periods> {
  claim never panics
  claim every period in result {
    any was in periods { was == period + start }
  }

  claim every period in periods { period < start or result.has(period - start) }

  var rest = List<Periods>()
  for period in periods {
    if period >= start { rest.push(period - start) }
  }

  rest
}
