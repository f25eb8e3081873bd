// The rules that the package's claims are stated in. They're written from the user's side, call
// nothing of the planner's, and are never compiled.

import ./plan { Draw, Order, Period, Plan, Source }
import ./problem { Discount, InvalidProblem, Problem, Quantity }

// The lowest price that an order of this size qualifies for.
pub spec fn best_price(full_price: Int, discounts: [Discount], quantity: Int) -> Int {
  claim result <= full_price
  claim every each in discounts {
    if each.from <= quantity { result <= each.unit_price }
  }

  claim result == full_price
    or any each in discounts { each.from <= quantity and result == each.unit_price }

  last = discounts.last() else return full_price
  others = best_price(full_price, discounts[..discounts.size - 1], quantity)
  if last.from <= quantity { min(others, last.unit_price) } else { others }
}

// Each period opens with the last one's closing stock, and closes with that plus what its orders
// bring, less its demand.
pub spec fn stock_balances(problem: Problem, plan: Plan) -> Bool {
  plan.periods.size == problem.demand.size and every at, period in plan.periods {
    period.opening == (if at == 0 { problem.starting_stock } else { plan.periods[at - 1].closing })
      and period.arrivals == arriving(plan.orders, at)
      and period.demand == problem.demand[at]
      and period.closing == period.opening + period.arrivals - period.demand
      and period.closing >= 0
  }
}

pub spec fn arriving(orders: [Order], period: Int) -> Int {
  orders.sum(order => if order.arrives == period { order.quantity } else { 0 })
}

// Whether stock that arrived in one period can be used in another.
pub spec fn is_usable(problem: Problem, arrived: Int, period: Int) -> Bool {
  arrived <= period and if problem.shelf_life is some(life) { period - arrived < life }
}

pub spec fn can_serve(problem: Problem, orders: [Order], source: Source, period: Int) -> Bool {
  match source {
    :starting_stock => is_usable(problem, -problem.starting_stock_age, period)
    :order(index) => 0 <= index < orders.size and is_usable(problem, orders[index].arrives, period)
  }
}

// Each period's demand is served in full, from stock that has arrived and hasn't expired.
pub spec fn serves_fresh(problem: Problem, orders: [Order], periods: [Period]) -> Bool {
  every at, period in periods {
    period.served_by.sum(draw => draw.quantity) == period.demand
      and every draw in period.served_by { can_serve(problem, orders, draw.source, at) }
  }
}

pub spec fn drawn(draws: [Draw], source: Source) -> Int {
  draws.sum(draw => if draw.source == source { draw.quantity } else { 0 })
}

pub spec fn used(periods: [Period], source: Source) -> Int {
  periods.sum(period => drawn(period.served_by, source))
}

// No source gives more than it had.
pub spec fn uses_nothing_twice(problem: Problem, orders: [Order], periods: [Period]) -> Bool {
  used(periods, :starting_stock) <= problem.starting_stock
    and every index, order in orders { used(periods, :order(index)) <= order.quantity }
}

// Each order has its right price, and the breakdown is what the orders and the stock add up to.
pub spec fn costs_add_up(problem: Problem, plan: Plan) -> Bool {
  costs = plan.costs
  (every order in plan.orders {
    order.unit_price == best_price(problem.unit_price, problem.discounts, order.quantity)
  })
    and costs.ordering == problem.order_cost * plan.orders.size
    and costs.purchase == plan.orders.sum(order => order.quantity * order.unit_price)
    and costs.holding == plan.periods.sum(period => period.closing * problem.holding_cost)
    and costs.total == costs.ordering + costs.purchase + costs.holding
}

// These are about a *schedule*, which is any list of how much arrives in each period.

// Whether an order could bring this much in this period. 0 stands for no order.
pub spec fn can_arrive(problem: Problem, period: Int, quantity: Int) -> Bool {
  quantity == 0
    or (period >= problem.delay
      and quantity >= problem.min_batch
      and if problem.max_batch is some(most) { quantity <= most })
}

pub spec fn can_be_ordered(problem: Problem, schedule: [Quantity]) -> Bool {
  schedule.size == problem.demand.size
    and every period, quantity in schedule { can_arrive(problem, period, quantity) }
}

pub spec fn total_before(quantities: [Quantity], period: Int) -> Int {
  quantities[..max(0, min(period, quantities.size))].sum()
}

// All the stock that's usable in at least one of the periods from first to last.
pub spec fn supply_for(problem: Problem, schedule: [Quantity], first: Int, last: Int) -> Int {
  is_fresh = is_usable(problem, -problem.starting_stock_age, first)
  earliest = if problem.shelf_life is some(life) { first - life + 1 } else { 0 }
  (if is_fresh { problem.starting_stock } else { 0 })
    + total_before(schedule, last + 1)
    - total_before(schedule, earliest)
}

pub spec fn covers(problem: Problem, schedule: [Quantity], first: Int, last: Int) -> Bool {
  total_before(problem.demand, last + 1) - total_before(problem.demand, first)
    <= supply_for(problem, schedule, first, last)
}

// Whether a schedule can be ordered, and can serve the periods before `until`. It can't if some run
// of periods needs more than all the stock that's usable in it, whichever stock is used first, and
// by Hall's marriage theorem it otherwise can.
pub spec fn works_until(problem: Problem, schedule: [Quantity], until: Int) -> Bool {
  can_be_ordered(problem, schedule) and every last in 0..until {
    every first in 0..last + 1 { covers(problem, schedule, first, last) }
  }
}

pub spec fn order_charge(problem: Problem, quantity: Int) -> Int {
  if quantity == 0 { return 0 }
  problem.order_cost + quantity * best_price(problem.unit_price, problem.discounts, quantity)
}

pub spec fn closing_stock(problem: Problem, schedule: [Quantity], period: Int) -> Int {
  problem.starting_stock
    + total_before(schedule, period + 1)
    - total_before(problem.demand, period + 1)
}

pub spec fn cost_of(problem: Problem, schedule: [Quantity]) -> Int {
  schedule.sum(quantity => order_charge(problem, quantity)) + range_list(0, schedule.size)
    .sum(period => closing_stock(problem, schedule, period) * problem.holding_cost)
}

// No schedule that meets all the demand costs less than this.
pub spec fn cannot_be_beaten(problem: Problem, cost: Int) -> Bool {
  every rival: List<Quantity> {
    if works_until(problem, rival, problem.demand.size) { cost <= cost_of(problem, rival) }
  }
}

// Orders as much as is allowed in every period.
pub spec fn fullest(problem: Problem) -> [Quantity] {
  range_list(0, problem.demand.size).map(period => most_arriving(problem, period))
}

pub spec fn most_arriving(problem: Problem, period: Int) -> Quantity {
  if period < problem.delay { 0 } else { problem.max_batch else Int.max_value() }
}

// One schedule serves every period before this one, and none serves this one as well.
pub spec fn is_first_shortfall(problem: Problem, period: Int) -> Bool {
  0 <= period < problem.demand.size
    and works_until(problem, fullest(problem), period)
    and every rival: List<Quantity> { not works_until(problem, rival, period + 1) }
}

// Every order is placed in period 0 or later, arrives after the delay, and is within the limits.
// No two arrive in the same period.
pub spec fn orders_are_allowed(problem: Problem, orders: [Order]) -> Bool {
  every at, order in orders {
    order.placed >= 0
      and order.placed + problem.delay == order.arrives < problem.demand.size
      and order.quantity > 0
      and can_arrive(problem, order.arrives, order.quantity)
      and (at == 0 or orders[at - 1].arrives < order.arrives)
  }
}

// The rest say which problems are refused.

pub spec fn is_valid(problem: Problem) -> Bool {
  not limits_cross(problem)
    and (every discount in problem.discounts { not raises_price(problem, discount) })
    and cautious_total(problem) <= 1_000_000_000_000_000_000
}

// Whether this is the first thing that's wrong with the problem.
pub spec fn is_first_fault(problem: Problem, fault: InvalidProblem) -> Bool {
  discounts = problem.discounts
  match fault {
    :min_batch_above_max => limits_cross(problem)
    :discount_raises_price(index) => not limits_cross(problem)
      and 0 <= index < discounts.size
      and raises_price(problem, discounts[index])
      and every earlier in discounts[..index] { not raises_price(problem, earlier) }
    :too_large => not limits_cross(problem)
      and (every discount in discounts { not raises_price(problem, discount) })
      and cautious_total(problem) > 1_000_000_000_000_000_000
  }
}

pub spec fn limits_cross(problem: Problem) -> Bool {
  problem.max_batch is some(most) and problem.min_batch > most
}

// Whether it's above the full price, or above a discount that starts no later.
pub spec fn raises_price(problem: Problem, discount: Discount) -> Bool {
  discount.unit_price > problem.unit_price or any other in problem.discounts {
    other.from <= discount.from and other.unit_price < discount.unit_price
  }
}

// The estimate that decides whether a problem is too large.
pub spec fn cautious_total(problem: Problem) -> Int {
  cautious_units(problem) * cautious_rate(problem) + problem.demand.size * problem.order_cost
}

pub spec fn cautious_units(problem: Problem) -> Int {
  problem.starting_stock + problem.demand.sum() + problem.demand.size * overshoot(problem)
}

// The most that a minimum batch or a discount could call for.
pub spec fn overshoot(problem: Problem) -> Int {
  max(max(problem.min_batch, 1), highest_threshold(problem.discounts))
}

pub spec fn highest_threshold(discounts: [Discount]) -> Int {
  claim every each in discounts { each.from <= result }
  claim result == 0 or any each in discounts { each.from == result }

  last = discounts.last() else return 0
  max(highest_threshold(discounts[..discounts.size - 1]), last.from)
}

pub spec fn cautious_rate(problem: Problem) -> Int {
  fixed_share = problem.order_cost / max(problem.max_batch else Int.max_value(), 1)
  max(problem.unit_price + problem.demand.size * problem.holding_cost + fixed_share, 1)
}

// Sizes that a user can count on, whatever the estimate is.
pub spec fn is_everyday_size(problem: Problem) -> Bool {
  problem.demand.size <= 1000
    and (every demand in problem.demand { demand <= 1_000_000 })
    and (every discount in problem.discounts { discount.from <= 1_000_000 })
    and max(problem.starting_stock, problem.min_batch) <= 1_000_000
    and max(problem.unit_price, problem.order_cost) <= 100_000_000
    and problem.holding_cost <= 100_000
}
