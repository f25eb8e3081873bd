// Terms for the proofs about a plan's orders, periods and costs.

part of plan

spec fn is_order_for(problem: Problem, arrivals: [Quantity], order: Order) -> Bool {
  0 <= order.arrives < arrivals.size
    and order.placed == order.arrives - problem.delay
    and order.quantity == arrivals[order.arrives]
    and order.quantity > 0
    and order.unit_price == rules.best_price(problem.unit_price, problem.discounts, order.quantity)
}

spec fn are_in_order(problem: Problem, orders: [Order]) -> Bool {
  every at, order in orders {
    0 <= order.arrives < problem.demand.size
      and every earlier in orders[..at] { earlier.arrives < order.arrives }
  }
}

spec fn are_orders_for(problem: Problem, arrivals: [Quantity], orders: [Order]) -> Bool {
  are_in_order(problem, orders)
    and (every order in orders { is_order_for(problem, arrivals, order) })
    and every at, quantity in arrivals { rules.arriving(orders, at) == quantity }
}

spec fn charges(problem: Problem, orders: [Order]) -> Int {
  problem.order_cost * orders.size + orders.sum(order => order.quantity * order.unit_price)
}

spec fn follows(problem: Problem, arrivals: [Quantity], periods: [Period]) -> Bool {
  periods.size <= problem.demand.size
    and periods.size <= arrivals.size
    and every at, period in periods {
      period.opening == (if at == 0 { rules.on_hand(problem) } else { periods[at - 1].closing })
        and period.arrivals == arrivals[at] + rules.delivered_in(problem.deliveries, at)
        and period.demand == problem.demand[at]
        and period.closing == period.opening + period.arrivals - period.demand
    }
}

// Why nothing overflows.

proof fn cost_fits(problem: Problem, arrivals: [Quantity]) {
  require rules.is_valid(problem) and arrivals.size == problem.demand.size

  spec units = rules.cautious_units(problem)

  require rules.known_units(problem) + arrivals.sum() <= units

  claim units <= max_total and rules.cost_of(problem, arrivals) <= max_total

  size = arrivals.size
  charges_fit(problem, arrivals)
  prove every period in 0..size {
    rules.closing_stock(problem, arrivals, period) * problem.holding_cost
      <= units * problem.holding_cost
  }

  prove range_list(0, size)
      .sum(period => rules.closing_stock(problem, arrivals, period) * problem.holding_cost)
    <= size * (units * problem.holding_cost)
  prove problem.unit_price * arrivals.sum() <= problem.unit_price * units
  prove units * (problem.unit_price + size * problem.holding_cost)
    <= units * rules.cautious_rate(problem)
}

proof fn charges_fit(problem: Problem, arrivals: [Quantity]) {
  claim arrivals.sum(quantity => rules.order_charge(problem, quantity))
    <= arrivals.size * problem.order_cost + problem.unit_price * arrivals.sum()

  if arrivals.size > 0 { charges_fit(problem, arrivals[..arrivals.size - 1]) }
}

// No term is negative, so no part of a sum is more than the whole.
proof fn terms_fit(problem: Problem, orders: [Order], periods: [Period]) {
  spec purchase = orders.sum(order => order.quantity * order.unit_price)
  spec holding = periods.sum(period => period.closing * problem.holding_cost)
  claim purchase >= 0 and holding >= 0
  claim every count in 0..orders.size + 1 {
    0 <= orders[..count].sum(order => order.quantity * order.unit_price) <= purchase
  }

  claim every count in 0..periods.size + 1 {
    0 <= periods[..count].sum(period => period.closing * problem.holding_cost) <= holding
  }

  claim every order in orders { order.quantity * order.unit_price <= purchase }
  claim every period in periods { period.closing * problem.holding_cost <= holding }
}
