// The list of supplies has just the units of the stock on hand and the deliveries that it's made
// from.

import ../problem { Problem }
import ../rules { known_supplies, units_before }

pub proof fn known_add_up(problem: Problem, period: Int) {
  spec units = units_before(known_supplies(problem), period)
  spec total = rules.on_hand(problem) + rules.delivered_before(problem.deliveries, period)
  claim 0 <= units <= total and if period > 0 { units == total }
}
