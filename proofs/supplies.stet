// The list of supplies has just the units of the lots, deliveries and orders that it's made from.

import ../problem { Delivery, Lot, Problem }
import ../rules { delivery_supplies, known_supplies, lot_supplies, units_before }

proof fn lots_add_up(lots: [Lot], count: Int, period: Int) {
  require 0 <= count <= lots.size

  spec units = units_before(lot_supplies(lots)[..count], period)
  claim 0 <= units <= lots[..count].sum(lot => lot.quantity)
  claim if period > 0 { units == lots[..count].sum(lot => lot.quantity) }

  if count > 0 { lots_add_up(lots, count - 1, period) }
}

proof fn deliveries_add_up(due: [Delivery], count: Int, period: Int) {
  require 0 <= count <= due.size
  claim units_before(delivery_supplies(due)[..count], period)
    == rules.delivered_before(due[..count], period)

  if count > 0 { deliveries_add_up(due, count - 1, period) }
}

pub proof fn known_add_up(problem: Problem, period: Int) {
  spec units = units_before(known_supplies(problem), period)
  spec total = rules.on_hand(problem) + rules.delivered_before(problem.deliveries, period)
  claim 0 <= units <= total and if period > 0 { units == total }

  lots_add_up(problem.lots, problem.lots.size, period)
  deliveries_add_up(problem.deliveries, problem.deliveries.size, period)
}
