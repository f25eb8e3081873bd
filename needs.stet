// Works out what's left for orders to do, once the stock on hand and the deliveries have done all
// that they can. The search then doesn't have to know of either.

import ./problem { Problem }
import ./shelf { supplies_of }

pub data Needs {
  // The fewest units that orders must bring before each period, and by the end of the last.
  before: List<Int>,

  // The most of that need that the orders up to each period can provide for. More would expire, or
  // make a delivery expire.
  ceilings: List<Int>,
}

// The oldest stock is used first, so a supply that expires before it's used up has provided for all
// the demand until then. A limit on how much is provided for is therefore all that ages come to.
pub fn needs_of(problem: Problem) -> Needs {
  size = problem.demand.size
  var demand_before: List<Int> = [0]
  for period, demand in problem.demand { demand_before.push(demand_before[period] + demand) }

  // Older stock is grouped by the period when it expires, and the rest by when it arrives.
  var expiring: List<Int> = List.filled(size + 1, 0), arriving: List<Int> = List.filled(size, 0)
  for supply in supplies_of(problem) {
    arrives = Int(supply.arrives)
    if arrives < 0 {
      expiring[problem.expiry(arrives)] += supply.quantity
    } else if arrives < size {
      arriving[arrives] += supply.quantity
    }
  }

  // How much of the demand those have provided for, if each order is as late and small as can be.
  var covered = 0
  for period, quantity in expiring { covered = min(covered + quantity, demand_before[period]) }

  var before: List<Int> = [0], ceilings = List<Int>()
  for period, quantity in arriving {
    limit = demand_before[problem.expiry(period)]
    covered = min(covered + quantity, limit - before[period])
    before.push(max(before[period], demand_before[period + 1] - covered))
    ceilings.push(limit - covered)
  }

  // A delivery can lower the ceiling, and then it's no use to go above that beforehand.
  for period in reverse 1..size {
    ceilings[period - 1] = min(ceilings[period - 1], ceilings[period])
  }

  Needs { before, ceilings }
}
