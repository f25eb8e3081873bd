// Terms for the proofs about a plan's orders, periods and costs.

part of plan

spec fn is_order_for(problem: Problem, schedule: [Quantity], order: Order) -> Bool {
  0 <= order.arrives < schedule.size
    and order.placed == order.arrives - problem.delay
    and order.quantity == schedule[order.arrives]
    and order.quantity > 0
    and order.unit_price == rules.best_price(problem.unit_price, problem.discounts, order.quantity)
}

spec fn are_in_order(problem: Problem, orders: [Order]) -> Bool {
  every at, order in orders {
    0 <= order.arrives < problem.demand.size
      and every earlier in orders[..at] { earlier.arrives < order.arrives }
  }
}

spec fn are_orders_for(problem: Problem, schedule: [Quantity], orders: [Order]) -> Bool {
  are_in_order(problem, orders)
    and (every order in orders { is_order_for(problem, schedule, order) })
    and every at, quantity in schedule { rules.arriving(orders, at) == quantity }
}

spec fn charges(problem: Problem, orders: [Order]) -> Int {
  problem.order_cost * orders.size + orders.sum(order => order.quantity * order.unit_price)
}

spec fn follows(problem: Problem, schedule: [Quantity], periods: [Period]) -> Bool {
  periods.size <= problem.demand.size
    and periods.size <= schedule.size
    and every at, period in periods {
      period.opening == (if at == 0 { rules.on_hand(problem) } else { periods[at - 1].closing })
        and period.arrivals == schedule[at] + rules.delivered_in(problem.deliveries, at)
        and period.demand == problem.demand[at]
        and period.closing == period.opening + period.arrivals - period.demand
    }
}

// Why the shelf never runs out.

// Whether these supplies are all the stock that this period finds, and each run of periods from
// then on still has enough that's usable.
spec fn has_enough(
  problem: Problem,
  schedule: [Quantity],
  supplies: [Supply],
  period: Int,
) -> Bool {
  opaque
  every last in period..problem.demand.size {
    units_before(supplies, last + 1)
        == stock_before(problem, schedule, last + 1) - demand_until(problem, period)
      and every first in period..last + 1 { covers(problem, supplies, first, last) }
  }
}

spec fn covers(problem: Problem, supplies: [Supply], first: Int, last: Int) -> Bool {
  units_before(supplies, last + 1) - units_before(supplies, first_fresh(problem, first))
    >= demand_until(problem, last + 1) - demand_until(problem, first)
}

spec fn ordered_before(orders: [Order], until: Int) -> Int {
  orders.sum(order => if order.arrives < until { order.quantity } else { 0 })
}

proof fn orders_add_up(problem: Problem, schedule: [Quantity], orders: [Order], until: Int) {
  require are_orders_for(problem, schedule, orders) and until <= schedule.size
  claim ordered_before(orders, until) == rules.total_before(schedule, until)

  if until > 0 { orders_add_up(problem, schedule, orders, until - 1) }
}

proof fn holds_all_before(
  problem: Problem,
  schedule: [Quantity],
  orders: [Order],
  full: [Supply],
  until: Int,
) {
  require are_orders_for(problem, schedule, orders) and until <= schedule.size
  require is_permutation(full, rules.all_supplies(problem, orders))
  claim units_before(full, until) == stock_before(problem, schedule, until)

  orders_add_up(problem, schedule, orders, until)
}

proof fn holds_all(problem: Problem, schedule: [Quantity], orders: [Order], full: [Supply]) {
  require works_until(problem, schedule, schedule.size)
    and are_orders_for(problem, schedule, orders)
  require is_permutation(full, rules.all_supplies(problem, orders))
  claim has_enough(problem, schedule, full, 0)

  prove every last in 0..schedule.size {
    units_before(full, last + 1) == stock_before(problem, schedule, last + 1)
  } by {
    holds_all_before(problem, schedule, orders, full, last + 1)
  }
}

// A later run loses some of its stock only if all that's older is used up. Then it has all that's
// left of the run that began in this period.
proof fn keeps_enough(
  problem: Problem,
  schedule: [Quantity],
  before: [Supply],
  after: [Supply],
  period: Int,
) {
  require 0 <= period < problem.demand.size <= Int.max_value()
    and has_enough(problem, schedule, before, period)
  require shelves.took_oldest(before, after, first_fresh(problem, period), problem.demand[period])
  claim has_enough(problem, schedule, after, period + 1)

  counting.total_grows(problem.demand, period)
}

proof fn stock_adds_up(problem: Problem, schedule: [Quantity], supplies: [Supply], period: Int) {
  require 0 <= period < schedule.size == problem.demand.size
    and has_enough(problem, schedule, supplies, period)

  spec stock = units_before(supplies, period + 1)
  claim stock
    == rules.closing_stock(problem, schedule, period - 1)
      + schedule[period]
      + rules.delivered_in(problem.deliveries, period)
  claim stock == rules.closing_stock(problem, schedule, period) + problem.demand[period]
  claim stock <= rules.known_units(problem) + schedule.sum()
  claim 0 <= units_before(supplies, first_fresh(problem, period)) <= stock - problem.demand[period]

  supply_lists.known_add_up(problem, period + 1)
  closing_fits(problem, schedule, period)
  prove rules.delivered_before(problem.deliveries, period + 1)
    == rules.delivered_before(problem.deliveries, period)
      + rules.delivered_in(problem.deliveries, period)
}

// Why the draws and the expired stock are as the rules say.

spec fn is_left_of(full: [Supply], left: [Supply], periods: [Period]) -> Bool {
  left.size == full.size and every at, supply in full {
    left[at].source == supply.source
      and left[at].arrives == supply.arrives
      and left[at].quantity == rules.unused(periods, supply)
  }
}

spec fn unused_before(supplies: [Supply], periods: [Period], until: Int) -> Int {
  supplies.sum(supply => if supply.arrives < until { rules.unused(periods, supply) } else { 0 })
}

proof fn unused_adds_up(full: [Supply], left: [Supply], periods: [Period], count: Int, until: Int) {
  require is_left_of(full, left, periods) and 0 <= count <= full.size
  claim units_before(left[..count], until) == unused_before(full[..count], periods, until)

  if count > 0 { unused_adds_up(full, left, periods, count - 1, until) }
}

proof fn expired_adds_up(
  problem: Problem,
  orders: [Order],
  full: [Supply],
  left: [Supply],
  periods: [Period],
) {
  require is_permutation(full, rules.all_supplies(problem, orders))
    and is_left_of(full, left, periods)
  require shelves.are_in_range(full)
  claim units_before(left, first_fresh(problem, periods.size))
    == rules.expired_after(problem, orders, periods)

  fresh = first_fresh(problem, periods.size)
  all = rules.all_supplies(problem, orders)
  unused_adds_up(full, left, periods, full.size, fresh)
  prove unused_before(full, periods, fresh) == unused_before(all, periods, fresh)
  prove every supply in all {
    rules.has_expired(problem, supply.arrives, periods.size) == (supply.arrives < fresh)
  }
}

proof fn drew_by_the_rules(
  problem: Problem,
  orders: [Order],
  full: [Supply],
  shelf: Shelf,
  periods: [Period],
) {
  spec period = periods.size - 1

  require is_permutation(full, rules.all_supplies(problem, orders))
    and is_left_of(full, shelf.supplies, periods)
  require period >= 0 and shelf.life == problem.shelf_life and shelf.is_at(period)
  require every draw in periods[period].served_by { shelf.could_give(draw, period) }

  claim every draw in periods[period].served_by {
    draw.quantity > 0 and rules.can_serve(problem, orders, draw.source, period)
  }

  claim every draw in periods[period].served_by {
    rules.leaves_none_before(problem, orders, periods, draw.source)
  }
}

proof fn gave_no_more(
  problem: Problem,
  orders: [Order],
  full: [Supply],
  left: [Supply],
  periods: [Period],
) {
  require is_permutation(full, rules.all_supplies(problem, orders))
    and is_left_of(full, left, periods)
  claim rules.uses_nothing_twice(problem, orders, periods)
}

// Why nothing overflows.

proof fn lots_fit(problem: Problem) {
  claim every count in 0..problem.lots.size + 1 {
    0
      <= problem.lots[..count].sum(lot => lot.quantity)
      <= rules.on_hand(problem)
      <= rules.known_units(problem)
  }
}

proof fn deliveries_fit(problem: Problem, schedule: [Quantity], count: Int, period: Int) {
  require 0 <= count <= problem.deliveries.size
    and period >= 0
    and schedule.size == problem.demand.size
  claim if period < schedule.size {
    schedule[period] + rules.delivered_in(problem.deliveries[..count], period)
      <= rules.known_units(problem) + schedule.sum()
  }
}

proof fn closing_fits(problem: Problem, schedule: [Quantity], period: Int) {
  require 0 <= period < schedule.size == problem.demand.size
  claim rules.closing_stock(problem, schedule, period) + problem.demand[period]
    <= rules.known_units(problem) + schedule.sum()
}

proof fn cost_fits(problem: Problem, schedule: [Quantity]) {
  require rules.is_valid(problem) and schedule.size == problem.demand.size

  spec units = rules.cautious_units(problem)

  require rules.known_units(problem) + schedule.sum() <= units

  claim units <= max_total and rules.cost_of(problem, schedule) <= max_total

  size = schedule.size
  charges_fit(problem, schedule)
  prove every period in 0..size {
    rules.closing_stock(problem, schedule, period) * problem.holding_cost
      <= units * problem.holding_cost
  } by {
    closing_fits(problem, schedule, period)
  }

  prove range_list(0, size)
      .sum(period => rules.closing_stock(problem, schedule, period) * problem.holding_cost)
    <= size * (units * problem.holding_cost)
  prove problem.unit_price * schedule.sum() <= problem.unit_price * units
  prove units * (problem.unit_price + size * problem.holding_cost)
    <= units * rules.cautious_rate(problem)
}

proof fn charges_fit(problem: Problem, schedule: [Quantity]) {
  claim schedule.sum(quantity => rules.order_charge(problem, quantity))
    <= schedule.size * problem.order_cost + problem.unit_price * schedule.sum()

  if schedule.size > 0 { charges_fit(problem, schedule[..schedule.size - 1]) }
}

// No term is negative, so no part of a sum is more than the whole.
proof fn terms_fit(problem: Problem, orders: [Order], periods: [Period]) {
  spec purchase = orders.sum(order => order.quantity * order.unit_price)
  spec holding = periods.sum(period => period.closing * problem.holding_cost)
  claim purchase >= 0 and holding >= 0
  claim every count in 0..orders.size + 1 {
    0 <= orders[..count].sum(order => order.quantity * order.unit_price) <= purchase
  }

  claim every count in 0..periods.size + 1 {
    0 <= periods[..count].sum(period => period.closing * problem.holding_cost) <= holding
  }

  claim every order in orders { order.quantity * order.unit_price <= purchase }
  claim every period in periods { period.closing * problem.holding_cost <= holding }
}
