// Restates a problem for the search, as a stage for each period: the levels that are worth being at
// when it ends, and the orders that could arrive in it.

part proofs/staging

import ./needs { Needs }
import ./problem { Discount, Problem, marks_closed }
import ./proofs/levels { all_need, floor_at, most_usable_in }
import ./rules
import ./stage { Offer, Stage }

pub fn stages_for(problem: Problem, needs: Needs) -> List<Stage> {
  proved require rules.is_valid(problem) and needs.are_for(problem)
  claim never panics
  claim restates(problem, result)

  is_closed = problem.closed_by_period()
  floors = floors_for(problem, needs, is_closed)

  var stages = List<Stage>()
  for period in 0..problem.demand.size {
    invariant stages.size == period and every at, stage in stages { is_stage(problem, at, stage) }

    stages.push(Stage {
      floor: floors[period + 1],
      ceiling: ceiling_above(problem, floors[period + 1], needs.most_usable[period]),
      offers: if is_closed[period] { [] } else { offers_in(problem, period) },
    })
  }

  stages
}

// The level that's needed at the start of each period, and at the end of the last. Ahead of closed
// periods, or a peak that full batches can't keep up with, that's more than the need so far.
fn floors_for(problem: Problem, needs: Needs, is_closed: [Bool]) -> List<Int> {
  proved require needs.are_for(problem) and marks_closed(problem, is_closed)
  claim never panics
  claim result.size == needs.before.size
  claim every period, floor in result { floor == floor_at(problem, period) }

  var floors = copy needs.before
  for period in reverse 0..problem.demand.size {
    most = if is_closed[period] { 0 } else { problem.max_batch else Int.max_value() }
    floors[period] = max(needs.before[period], floors[period + 1] - most)
  }

  floors
}

// A stage's ceiling: the highest level that a cheapest schedule can have at the end of its period.
//
// An order that leaves over two full batches to spare could change places with a later and smaller
// one, or else be shared out among the later ones. Either way it saves on storage, and no unit
// costs more. If storage is free then that's only a tie, and ties go to the earlier order.
fn ceiling_above(problem: Problem, floor: Int, most_usable: Int) -> Int {
  proved require floor >= 0
  claim never panics

  if problem.holding_cost == 0 { return most_usable }

  most = problem.max_batch else return most_usable
  Int(min(floor + 2 * i128(most), most_usable))
}

// The orders that could arrive in a period that isn't closed.
//
// Each unit is charged for storage from its arrival to the end of the plan. That overcharges by the
// storage that demand saves, which is the same for every schedule. In return, an order's cost
// doesn't depend on when its units are used, so a higher level is never worse than a lower one.
fn offers_in(problem: Problem, period: Int) -> List<Offer> {
  proved require rules.is_valid(problem) and 0 <= period < problem.demand.size
  proved require not rules.is_closed(problem, period)
  claim never panics
  claim lists_offers(problem, period, result)

  if period < problem.delay { return [] }

  storage = problem.holding_cost * (problem.demand.size - period)
  most = problem.max_batch else Int.max_value()

  // A price needn't stop where the next begins, since the search takes the cheaper of two offers.
  prices = [Discount { from: 0, unit_price: problem.unit_price }] + problem.discounts
  var offers = List<Offer>()
  for price in prices {
    least = max(price.from, max(problem.min_batch, 1))
    if least > most { continue }
    offers.push(Offer { least, most, fixed: problem.order_cost, rate: price.unit_price + storage })
  }

  offers
}
