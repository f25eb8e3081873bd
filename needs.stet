// Works out what's left for orders to do, once the stock on hand and the deliveries have done all
// that they can. The search then doesn't have to know of either.

part proofs/needs

import ./problem { Problem, max_total }
import ./proofs/counting { demand_until, demand_until_expiry, provided_at, stock_before }
import ./proofs/levels { most_usable_in, need_until, room_in, shares_at }
import ./proofs/supplies as supply_lists
import ./rules
import ./shelf { Supply, supplies_of }

pub data Needs {
  // The fewest units that orders must bring before each period, and by the end of the last.
  before: List<Int>,

  // The most of that need that the orders up to each period can provide for. More would expire, or
  // make a delivery expire.
  most_usable: List<Int>,
}

pub spec fn Needs.are_for(self, problem: Problem) -> Bool {
  @before.size == problem.demand.size + 1
    and @most_usable.size == problem.demand.size
    and (every period, need in @before { need == need_until(problem, period) })
    and every period, most in @most_usable { most == most_usable_in(problem, period) }
}

// The oldest stock is used first, so a supply that expires before it's used up has provided for all
// the demand until then. So all that ages come to is that nothing is provided for past an expiry.
pub fn needs_of(problem: Problem) -> Needs {
  proved require rules.is_valid(problem)
  claim never panics
  claim result.are_for(problem)

  proof units_fit(problem)
  size = problem.demand.size
  var demand_before: List<Int> = [0]
  for period, demand in problem.demand { demand_before.push(demand_before[period] + demand) }

  // How much of the demand the supplies provide for, if each order is as late and small as can be.
  supplies = supplies_of(problem)
  var covered = covered_by_older(problem, supplies, demand_before)
  var before: List<Int> = [0], most_usable = List<Int>()
  for period, quantity in supplied_by_period(problem, supplies) {
    invariant covered == shares_at(problem, period).covered
    invariant before.size == period + 1
      and every at, need in before { need == need_until(problem, at) }
    invariant most_usable.size == period
      and every at, room in most_usable { room == room_in(problem, at) }

    proof levels.shares_fit(problem, period)
    proof counting.demand_until_expiry_rises(problem, period)
    until_expiry = demand_before[problem.expiry(period)]
    covered = min(covered + quantity, until_expiry - before[period])
    before.push(max(before[period], demand_before[period + 1] - covered))
    most_usable.push(until_expiry - covered)
  }

  // A delivery can leave less room in a later period, and then it's no use to go above that
  // beforehand.
  for period in reverse 0..size {
    invariant most_usable.size == size and every at, most in most_usable {
      most == if at < period { room_in(problem, at) } else { most_usable_in(problem, at) }
    }

    if period + 1 < size {
      most_usable[period] = min(most_usable[period], most_usable[period + 1])
    }
  }

  Needs { before, most_usable }
}

// How much of the demand is provided for by what arrived before period 0.
fn covered_by_older(problem: Problem, supplies: [Supply], demand_before: [Int]) -> Int {
  proved require rules.is_valid(problem) and supplies == rules.known_supplies(problem)
  proved require demand_before.size == problem.demand.size + 1
    and every period, total in demand_before { total == demand_until(problem, period) }
  claim never panics
  claim result == provided_at(problem, [], 0)

  proof units_fit(problem)
  var expiring: List<Int> = List.filled(demand_before.size, 0)
  for at, supply in supplies {
    invariant expiring.size == demand_before.size and every period, quantity in expiring {
      quantity == expiring_in(problem, supplies[..at], period)
    }

    proof groups_fit(problem, supplies, at + 1, expiry_of(problem, supply.arrives))
    if supply.arrives < 0 {
      expiring[problem.expiry(Int(supply.arrives))] += supply.quantity
    }
  }

  var covered = 0
  for period, quantity in expiring {
    invariant covered == provided_at(problem, [], group_start(problem, period))
    invariant 0 <= covered <= demand_until(problem, period)

    proof groups_fit(problem, supplies, supplies.size, period)
    proof group_adds_up(problem, period)
    covered = min(covered + quantity, demand_before[period])
  }

  covered
}

// What the supplies bring in each period. Stock of age 0 counts as arriving in period 0.
fn supplied_by_period(problem: Problem, supplies: [Supply]) -> List<Int> {
  proved require rules.units_before(supplies, problem.demand.size) <= max_total
  claim never panics
  claim result.size == problem.demand.size
  claim every period, quantity in result { quantity == rules.units_in(supplies, period) }
  claim every quantity in result { 0 <= quantity <= max_total }

  var supplied: List<Int> = List.filled(problem.demand.size, 0)
  for at, supply in supplies {
    invariant supplied.size == problem.demand.size and every period, quantity in supplied {
      quantity == rules.units_in(supplies[..at], period) and 0 <= quantity <= max_total
    }

    proof groups_fit(problem, supplies, at + 1, supply.arrives)
    if 0 <= supply.arrives < supplied.size { supplied[Int(supply.arrives)] += supply.quantity }
  }

  supplied
}
