// The rules that the package's claims are stated in. They're written from the user's side, call
// nothing of the planner's, and are never compiled.

import ./carry { PassedPeriod }
import ./plan { Order, Period, Plan }
import ./problem { Delivery, Discount, InvalidProblem, Lot, Problem, Quantity }
import ./shelf { Draw, Source, Supply }

// The lowest price that an order of this size qualifies for.
pub spec fn best_price(full_price: Int, discounts: [Discount], quantity: Int) -> Int {
  claim result <= full_price
  claim every each in discounts {
    if each.from <= quantity { result <= each.unit_price }
  }

  claim result == full_price
    or any each in discounts { each.from <= quantity and result == each.unit_price }

  last = discounts.last() else return full_price
  others = best_price(full_price, discounts[..discounts.size - 1], quantity)
  if last.from <= quantity { min(others, last.unit_price) } else { others }
}

// What there is without ordering any more: the starting stock, the lots and the deliveries.
pub spec fn known_supplies(problem: Problem) -> [Supply] {
  arrives = -problem.starting_stock_age
  [Supply { source: :starting_stock, arrives, quantity: problem.starting_stock }]
    + lot_supplies(problem.lots)
    + delivery_supplies(problem.deliveries)
}

pub spec fn all_supplies(problem: Problem, orders: [Order]) -> [Supply] {
  known_supplies(problem) + order_supplies(orders)
}

// A proof's lists can be of any length, but a Source only holds an Int. No real list is that long.
pub spec fn position(at: Int) -> Int { min(at, Int.max_value()) }

pub spec fn lot_supplies(lots: [Lot]) -> [Supply] {
  claim result.size == lots.size and every at, supply in result {
    supply.source is :lot(index)
      and index == position(at)
      and supply.arrives == -lots[at].age
      and supply.quantity == lots[at].quantity
  }

  last = lots.last() else return []
  at = lots.size - 1
  lot_supplies(lots[..at])
    + [Supply { source: :lot(position(at)), arrives: -last.age, quantity: last.quantity }]
}

pub spec fn delivery_supplies(due: [Delivery]) -> [Supply] {
  claim result.size == due.size and every at, supply in result {
    supply.source is :delivery(index)
      and index == position(at)
      and supply.arrives == due[at].arrives
      and supply.quantity == due[at].quantity
  }

  last = due.last() else return []
  at = due.size - 1
  delivery_supplies(due[..at])
    + [Supply { source: :delivery(position(at)), arrives: last.arrives, quantity: last.quantity }]
}

pub spec fn order_supplies(orders: [Order]) -> [Supply] {
  claim result.size == orders.size and every at, supply in result {
    supply.source is :order(index)
      and index == position(at)
      and supply.arrives == orders[at].arrives
      and supply.quantity == orders[at].quantity
  }

  last = orders.last() else return []
  at = orders.size - 1
  order_supplies(orders[..at])
    + [Supply { source: :order(position(at)), arrives: last.arrives, quantity: last.quantity }]
}

pub spec fn units_in(supplies: [Supply], period: Int) -> Int {
  supplies.sum(supply => if supply.arrives == period { supply.quantity } else { 0 })
}

pub spec fn units_before(supplies: [Supply], period: Int) -> Int {
  supplies.sum(supply => if supply.arrives < period { supply.quantity } else { 0 })
}

pub spec fn on_hand(problem: Problem) -> Int {
  problem.starting_stock + problem.lots.sum(lot => lot.quantity)
}

pub spec fn delivered_in(deliveries: [Delivery], period: Int) -> Int {
  deliveries.sum(each => if each.arrives == period { each.quantity } else { 0 })
}

pub spec fn delivered_before(deliveries: [Delivery], period: Int) -> Int {
  deliveries.sum(each => if each.arrives < period { each.quantity } else { 0 })
}

// Each period opens with the last one's closing stock, and closes with that plus what its orders
// and deliveries bring, less its demand.
pub spec fn stock_balances(problem: Problem, plan: Plan) -> Bool {
  plan.periods.size == problem.demand.size and every at, period in plan.periods {
    period.opening == (if at == 0 { on_hand(problem) } else { plan.periods[at - 1].closing })
      and period.arrivals == arriving(plan.orders, at) + delivered_in(problem.deliveries, at)
      and period.demand == problem.demand[at]
      and period.closing == period.opening + period.arrivals - period.demand
      and period.closing >= 0
  }
}

pub spec fn arriving(orders: [Order], period: Int) -> Int {
  orders.sum(order => if order.arrives == period { order.quantity } else { 0 })
}

// Whether stock that arrived in one period can be used in another.
pub spec fn is_usable(problem: Problem, arrived: Int, period: Int) -> Bool {
  arrived <= period and if problem.shelf_life is some(life) { period - arrived < life }
}

pub spec fn can_serve(problem: Problem, orders: [Order], source: Source, period: Int) -> Bool {
  any supply in all_supplies(problem, orders) {
    supply.source == source and is_usable(problem, supply.arrives, period)
  }
}

// Each period's demand is served in full, from stock that has arrived and hasn't expired.
pub spec fn serves_fresh(problem: Problem, orders: [Order], periods: [Period]) -> Bool {
  every at, period in periods {
    period.served_by.sum(draw => draw.quantity) == period.demand
      and every draw in period.served_by { can_serve(problem, orders, draw.source, at) }
  }
}

pub spec fn drawn(draws: [Draw], source: Source) -> Int {
  draws.sum(draw => if draw.source == source { draw.quantity } else { 0 })
}

pub spec fn used(periods: [Period], source: Source) -> Int {
  periods.sum(period => drawn(period.served_by, source))
}

// No source gives more than it had.
pub spec fn uses_nothing_twice(problem: Problem, orders: [Order], periods: [Period]) -> Bool {
  every supply in all_supplies(problem, orders) { used(periods, supply.source) <= supply.quantity }
}

pub spec fn has_expired(problem: Problem, arrived: Int, period: Int) -> Bool {
  problem.shelf_life is some(life) and period - arrived >= life
}

// What these periods left unused of the stock that's past its shelf life in the next one.
pub spec fn expired_after(problem: Problem, orders: [Order], periods: [Period]) -> Int {
  all_supplies(problem, orders).sum(supply => {
    if has_expired(problem, supply.arrives, periods.size) { unused(periods, supply) } else { 0 }
  })
}

pub spec fn unused(periods: [Period], supply: Supply) -> Int {
  supply.quantity - used(periods, supply.source)
}

// Each period reports all the stock that has expired, and never more than it holds.
pub spec fn reports_expired(problem: Problem, orders: [Order], periods: [Period]) -> Bool {
  every at, period in periods {
    period.expired == expired_after(problem, orders, periods[..at])
      and period.expired <= period.closing
  }
}

// Of equally old stock, the source with the lower rank goes first.
pub spec fn rank(source: Source) -> (Int, Int) {
  match source {
    :starting_stock => (0, 0)
    :lot(index) => (1, index)
    :delivery(index) => (2, index)
    :order(index) => (3, index)
  }
}

pub spec fn goes_before(one: Supply, other: Supply) -> Bool {
  one.arrives < other.arrives
    or (one.arrives == other.arrives and rank(one.source) < rank(other.source))
}

// A period only draws on a supply if it leaves nothing usable of those that go before it.
pub spec fn uses_oldest_first(problem: Problem, orders: [Order], periods: [Period]) -> Bool {
  every at, period in periods {
    every draw in period.served_by {
      draw.quantity > 0 and leaves_none_before(problem, orders, periods[..at + 1], draw.source)
    }
  }
}

pub spec fn leaves_none_before(
  problem: Problem,
  orders: [Order],
  periods: [Period],
  source: Source,
) -> Bool {
  supplies = all_supplies(problem, orders)
  every supply in supplies {
    every older in supplies {
      if supply.source == source and goes_before(older, supply) {
        unused(periods, older) == 0 or has_expired(problem, older.arrives, periods.size - 1)
      }
    }
  }
}

// Each order has its right price, and the breakdown is what the orders and the stock add up to.
pub spec fn costs_add_up(problem: Problem, plan: Plan) -> Bool {
  costs = plan.costs
  (every order in plan.orders {
    order.unit_price == best_price(problem.unit_price, problem.discounts, order.quantity)
  })
    and costs.ordering == problem.order_cost * plan.orders.size
    and costs.purchase == plan.orders.sum(order => order.quantity * order.unit_price)
    and costs.holding == plan.periods.sum(period => period.closing * problem.holding_cost)
    and costs.total == costs.ordering + costs.purchase + costs.holding
}

// These are about a *schedule*, which is any list of how much each period's order brings.

pub spec fn is_closed(problem: Problem, period: Int) -> Bool {
  any closed in problem.closed_periods { closed == period }
}

// Whether an order could bring this much in this period. 0 stands for no order.
pub spec fn can_arrive(problem: Problem, period: Int, quantity: Int) -> Bool {
  quantity == 0
    or (period >= problem.delay
      and not is_closed(problem, period)
      and quantity >= problem.min_batch
      and if problem.max_batch is some(most) { quantity <= most })
}

pub spec fn can_be_ordered(problem: Problem, schedule: [Quantity]) -> Bool {
  schedule.size == problem.demand.size
    and every period, quantity in schedule { can_arrive(problem, period, quantity) }
}

pub spec fn total_before(quantities: [Quantity], period: Int) -> Int {
  quantities[..max(0, min(period, quantities.size))].sum()
}

// Some units that a period takes from all the stock that arrived in one period.
pub spec data Use { arrived: Int, period: Int, quantity: Int }

// No age is larger than an Int.
pub const earliest_arrival = -Int.max_value()

// Any way to share out a schedule's stock among the periods, whether or not the oldest goes first.
pub spec data Allocation { uses: List<Use> }

pub spec fn stock_from(problem: Problem, schedule: [Quantity], arrived: Int) -> Int {
  units_in(known_supplies(problem), arrived) + (schedule.get(arrived) else 0)
}

pub spec fn taken_from(uses: [Use], arrived: Int) -> Int {
  uses.sum(use => if use.arrived == arrived { use.quantity } else { 0 })
}

pub spec fn given_to(uses: [Use], period: Int) -> Int {
  uses.sum(use => if use.period == period { use.quantity } else { 0 })
}

pub spec fn is_fresh(problem: Problem, use: Use) -> Bool {
  use.quantity > 0
    and earliest_arrival <= use.arrived < problem.demand.size
    and is_usable(problem, use.arrived, use.period)
}

// The schedule can be ordered, only fresh stock is used, no unit is used twice, and each period
// before `until` is served in full.
pub spec fn meets_demand(problem: Problem, schedule: [Quantity], uses: [Use], until: Int) -> Bool {
  can_be_ordered(problem, schedule)
    and (every use in uses { is_fresh(problem, use) })
    and (every arrived in earliest_arrival..schedule.size {
      taken_from(uses, arrived) <= stock_from(problem, schedule, arrived)
    })
    and every period, demand in problem.demand {
      if period < until { given_to(uses, period) == demand }
    }
}

pub spec fn can_meet_demand(problem: Problem, schedule: [Quantity], until: Int) -> Bool {
  opaque
  any allocation: Allocation { meets_demand(problem, schedule, allocation.uses, until) }
}

pub spec fn order_charge(problem: Problem, quantity: Int) -> Int {
  if quantity == 0 { return 0 }
  problem.order_cost + quantity * best_price(problem.unit_price, problem.discounts, quantity)
}

pub spec fn closing_stock(problem: Problem, schedule: [Quantity], period: Int) -> Int {
  on_hand(problem)
    + delivered_before(problem.deliveries, period + 1)
    + total_before(schedule, period + 1)
    - total_before(problem.demand, period + 1)
}

pub spec fn cost_of(problem: Problem, schedule: [Quantity]) -> Int {
  schedule.sum(quantity => order_charge(problem, quantity)) + range_list(0, schedule.size)
    .sum(period => closing_stock(problem, schedule, period) * problem.holding_cost)
}

// No schedule that meets all the demand costs less than this.
pub spec fn cannot_be_beaten(problem: Problem, cost: Int) -> Bool {
  every rival: List<Quantity> {
    if can_meet_demand(problem, rival, problem.demand.size) { cost <= cost_of(problem, rival) }
  }
}

// The plan is itself one of those schedules, at the cost that it shows.
pub spec fn is_among_rivals(problem: Problem, plan: Plan) -> Bool {
  any schedule: List<Quantity> {
    (every period, quantity in schedule { quantity == arriving(plan.orders, period) })
      and can_meet_demand(problem, schedule, problem.demand.size)
      and plan.costs.total == cost_of(problem, schedule)
  }
}

pub spec fn has_a_schedule(problem: Problem) -> Bool {
  any schedule: List<Quantity> { can_meet_demand(problem, schedule, problem.demand.size) }
}

// Orders as much as is allowed in every period.
pub spec fn fullest(problem: Problem) -> [Quantity] {
  range_list(0, problem.demand.size).map(period => most_arriving(problem, period))
}

pub spec fn most_arriving(problem: Problem, period: Int) -> Quantity {
  if period < problem.delay or is_closed(problem, period) { return 0 }
  problem.max_batch else Int.max_value()
}

// One schedule serves every period before this one, and none serves this one as well.
pub spec fn is_first_shortfall(problem: Problem, period: Int) -> Bool {
  0 <= period < problem.demand.size
    and can_meet_demand(problem, fullest(problem), period)
    and every rival: List<Quantity> { not can_meet_demand(problem, rival, period + 1) }
}

// With the periods before it served in full, one schedule leaves this period short by just this
// much, and none leaves it less short.
pub spec fn is_short_by(problem: Problem, period: Int, missing: Int) -> Bool {
  most = (problem.demand.get(period) else 0) - missing
  missing > 0
    and can_give(problem, fullest(problem), period, most)
    and every rival: List<Quantity> {
      every allocation: Allocation {
        if meets_demand(problem, rival, allocation.uses, period) {
          given_to(allocation.uses, period) <= most
        }
      }
    }
}

pub spec fn can_give(problem: Problem, schedule: [Quantity], period: Int, quantity: Int) -> Bool {
  any allocation: Allocation {
    meets_demand(problem, schedule, allocation.uses, period)
      and given_to(allocation.uses, period) == quantity
  }
}

// Every order is placed in period 0 or later, arrives after the delay in a period that isn't
// closed, and is within the limits. No two arrive in the same period.
pub spec fn orders_are_allowed(problem: Problem, orders: [Order]) -> Bool {
  every at, order in orders {
    order.placed >= 0
      and order.placed + problem.delay == order.arrives < problem.demand.size
      and order.quantity > 0
      and can_arrive(problem, order.arrives, order.quantity)
      and (at == 0 or orders[at - 1].arrives < order.arrives)
  }
}

// This states the harm that mustn't happen, and doesn't rely on can_arrive. Nothing comes in while
// I'm closed, except for the deliveries that were already due.
pub spec fn stays_closed(problem: Problem, plan: Plan) -> Bool {
  every closed in problem.closed_periods {
    (every order in plan.orders { order.arrives != closed })
      and if plan.periods.get(closed) is some(period) {
        period.arrivals == delivered_in(problem.deliveries, closed)
      }
  }
}

// The rest say which problems are refused.

pub spec fn is_valid(problem: Problem) -> Bool {
  not limits_cross(problem)
    and (every discount in problem.discounts { not raises_price(problem, discount) })
    and cautious_total(problem) <= 1_000_000_000_000_000_000
}

// Whether this is the first thing that's wrong with the problem.
pub spec fn is_first_fault(problem: Problem, fault: InvalidProblem) -> Bool {
  discounts = problem.discounts
  match fault {
    :min_batch_above_max => limits_cross(problem)
    :discount_raises_price(index) => not limits_cross(problem)
      and 0 <= index < discounts.size
      and raises_price(problem, discounts[index])
      and every earlier in discounts[..index] { not raises_price(problem, earlier) }
    :too_large => not limits_cross(problem)
      and (every discount in discounts { not raises_price(problem, discount) })
      and cautious_total(problem) > 1_000_000_000_000_000_000
  }
}

pub spec fn limits_cross(problem: Problem) -> Bool {
  problem.max_batch is some(most) and problem.min_batch > most
}

// Whether it's above the full price, or above a discount that starts no later.
pub spec fn raises_price(problem: Problem, discount: Discount) -> Bool {
  discount.unit_price > problem.unit_price or any other in problem.discounts {
    other.from <= discount.from and other.unit_price < discount.unit_price
  }
}

// The estimate that decides whether a problem is too large.
pub spec fn cautious_total(problem: Problem) -> Int {
  cautious_units(problem) * cautious_rate(problem) + problem.demand.size * problem.order_cost
}

pub spec fn cautious_units(problem: Problem) -> Int {
  known_units(problem) + problem.demand.sum() + problem.demand.size * overshoot(problem)
}

// What's on hand, or is due by the last period.
pub spec fn known_units(problem: Problem) -> Int {
  on_hand(problem) + delivered_before(problem.deliveries, problem.demand.size)
}

// The most that a minimum batch or a discount could call for.
pub spec fn overshoot(problem: Problem) -> Int {
  max(max(problem.min_batch, 1), highest_threshold(problem.discounts))
}

pub spec fn highest_threshold(discounts: [Discount]) -> Int {
  claim every each in discounts { each.from <= result }
  claim result == 0 or any each in discounts { each.from == result }

  last = discounts.last() else return 0
  max(highest_threshold(discounts[..discounts.size - 1]), last.from)
}

pub spec fn cautious_rate(problem: Problem) -> Int {
  fixed_share = problem.order_cost / max(problem.max_batch else Int.max_value(), 1)
  max(problem.unit_price + problem.demand.size * problem.holding_cost + fixed_share, 1)
}

// Sizes that a user can count on, whatever the estimate is.
pub spec fn is_everyday_size(problem: Problem) -> Bool {
  problem.demand.size <= 1000
    and (every demand in problem.demand { demand <= 1_000_000 })
    and (every discount in problem.discounts { discount.from <= 1_000_000 })
    and max(problem.starting_stock, problem.min_batch) <= 1_000_000
    and known_units(problem) - problem.starting_stock <= 1_000_000_000
    and max(problem.unit_price, problem.order_cost) <= 100_000_000
    and problem.holding_cost <= 100_000
}

// These are about carrying forward. A period has its old number, except in the problem called
// `now`.

// The known supplies, and all that was really ordered.
pub spec fn real_supplies(problem: Problem, passed: [PassedPeriod]) -> [Supply] {
  known_supplies(problem) + real_orders(problem, passed)
}

pub spec fn real_orders(problem: Problem, passed: [PassedPeriod]) -> [Supply] {
  claim result.size == passed.size and every at, supply in result {
    supply.source is :order(index)
      and index == position(at)
      and supply.arrives == position(at) + problem.delay
      and supply.quantity == passed[at].ordered
  }

  last = passed.last() else return []
  at = passed.size - 1
  real_orders(problem, passed[..at]) + [
    Supply {
      source: :order(position(at)),
      arrives: position(at) + problem.delay,
      quantity: last.ordered,
    },
  ]
}

// The earliest arrival that's still usable in this period.
pub spec fn first_fresh(problem: Problem, period: Int) -> Int {
  if problem.shelf_life is some(life) { period - life + 1 } else { earliest_arrival }
}

// What's left when a period opens of all the stock that arrives before `until`. The oldest goes
// first, so each period takes from that stock until only what has expired is left.
pub spec fn left_at(problem: Problem, passed: [PassedPeriod], period: Int, until: Int) -> Int {
  if not (1 <= period <= passed.size) { return units_before(real_supplies(problem, passed), until) }

  last = period - 1
  stock = left_at(problem, passed, last, until)
  expired = left_at(problem, passed, last, first_fresh(problem, last))
  max(stock - passed[last].used, min(stock, expired))
}

// The fresh stock that a period had to use.
pub spec fn fresh_in(problem: Problem, passed: [PassedPeriod], period: Int) -> Int {
  left_at(problem, passed, period, period + 1)
    - left_at(problem, passed, period, first_fresh(problem, period))
}

pub spec fn had_enough(problem: Problem, passed: [PassedPeriod], until: Int) -> Bool {
  every period, actual in passed {
    if period < until { actual.used <= fresh_in(problem, passed, period) }
  }
}

pub spec fn fell_short(
  problem: Problem,
  passed: [PassedPeriod],
  period: Int,
  missing: Int,
) -> Bool {
  0 <= period < passed.size
    and had_enough(problem, passed, period)
    and missing > 0
    and missing == passed[period].used - fresh_in(problem, passed, period)
}

pub spec fn leaves_too_old(problem: Problem, passed: [PassedPeriod]) -> Bool {
  left_at(problem, passed, passed.size, passed.size - Int.max_value()) > 0
}

pub spec fn can_carry(problem: Problem, passed: [PassedPeriod]) -> Bool {
  passed.size <= problem.demand.size
    and is_valid(problem)
    and had_enough(problem, passed, passed.size)
    and not leaves_too_old(problem, passed)
}

// The passed periods are dropped, there's no starting stock, and the costs and terms are the same.
pub spec fn keeps_terms(problem: Problem, count: Int, now: Problem) -> Bool {
  0 <= count <= problem.demand.size
    and now.demand == problem.demand[count..]
    and now == Problem {
      ..problem,
      demand: now.demand,
      starting_stock: 0,
      starting_stock_age: 0,
      lots: now.lots,
      deliveries: now.deliveries,
      closed_periods: now.closed_periods,
    }
}

// Each period that's still to come is closed just if it was before, even past the last one.
pub spec fn keeps_closed_periods(problem: Problem, count: Int, now: Problem) -> Bool {
  (every period in now.closed_periods { is_closed(problem, period + count) })
    and every period in problem.closed_periods { period < count or is_closed(now, period - count) }
}

// The units in these lots and deliveries that arrive before a period.
pub spec fn listed_before(lots: [Lot], deliveries: [Delivery], period: Int) -> Int {
  lots.sum(lot => if -lot.age < period { lot.quantity } else { 0 })
    + delivered_before(deliveries, period)
}

// The lots and deliveries are just what's left, each unit with the period when it really arrives.
pub spec fn lists_what_is_left(problem: Problem, passed: [PassedPeriod], now: Problem) -> Bool {
  every until: i128 {
    listed_before(now.lots, now.deliveries, until - passed.size)
      == left_at(problem, passed, passed.size, until)
  }
}

// The last two state the harm that mustn't happen, and don't rely on left_at.

pub spec fn all_units(problem: Problem) -> Int {
  on_hand(problem) + problem.deliveries.sum(delivery => delivery.quantity)
}

pub spec fn keeps_every_unit(problem: Problem, passed: [PassedPeriod], now: Problem) -> Bool {
  all_units(now) + passed.sum(period => period.used)
    == all_units(problem) + passed.sum(period => period.ordered)
}

// No period is said to bring more units than it really does, so none of them is younger or older.
pub spec fn freshens_nothing(problem: Problem, passed: [PassedPeriod], now: Problem) -> Bool {
  every period: Int {
    now.lots.sum(lot => if -lot.age == period { lot.quantity } else { 0 })
        + delivered_in(now.deliveries, period)
      <= units_in(real_supplies(problem, passed), period + passed.size)
  }
}
