// Works out why a problem of any size has no plan, and shares no code with the package.

import lotsize { InvalidProblem, Problem }

pub fn first_fault(problem: Problem) -> InvalidProblem? {
  if problem.min_batch > (problem.max_batch else problem.min_batch) { return :min_batch_above_max }

  for index, discount in problem.discounts {
    is_undercut = problem.discounts.any(
      other => other.from <= discount.from and other.unit_price < discount.unit_price
    )
    if is_undercut or discount.unit_price > problem.unit_price {
      return :discount_raises_price(index)
    }
  }

  if is_too_large(problem) { :too_large } else { none }
}

// This is README.md's estimate.
fn is_too_large(problem: Problem) -> Bool {
  var overshoot = max(problem.min_batch, 1)
  for discount in problem.discounts { overshoot = max(overshoot, discount.from) }

  var units = i128(problem.starting_stock), room = i128(1_000_000_000_000_000_000)
  var rate =
    i128(problem.unit_price) + problem.order_cost / max(problem.max_batch else Int.max_value(), 1)
  for lot in problem.lots { units += lot.quantity }
  for delivery in problem.deliveries {
    if delivery.arrives < problem.demand.size { units += delivery.quantity }
  }

  for demand in problem.demand {
    units += i128(demand) + overshoot
    rate += problem.holding_cost
    room -= problem.order_cost
  }

  room < 0 or units > room / max(rate, 1)
}

// What's left of some units that arrived together.
data Stock { arrived: Int, left: Int }

// Orders all that it can, uses the oldest stock first, and returns the first period that falls
// short along with what it lacks.
pub fn first_shortfall(problem: Problem) -> (Int, Int)? {
  var stocks: List<Stock> = [
    Stock { arrived: -problem.starting_stock_age, left: problem.starting_stock },
  ]
  for lot in problem.lots { stocks.push(Stock { arrived: -lot.age, left: lot.quantity }) }
  stocks.sort_by(stock => stock.arrived)

  for period, demand in problem.demand {
    for delivery in problem.deliveries {
      if delivery.arrives == period {
        stocks.push(Stock { arrived: period, left: delivery.quantity })
      }
    }

    if period >= problem.delay and not problem.closed_periods.has(period) {
      stocks.push(Stock { arrived: period, left: problem.max_batch else Int.max_value() })
    }

    var needed = Int(demand)
    for edit stock in stocks {
      if problem.shelf_life is some(life) and i128(period) - stock.arrived >= life { continue }
      taken = min(needed, stock.left)
      stock.left -= taken
      needed -= taken
    }

    if needed > 0 { return (period, needed) }
  }

  none
}
