// The rules that the package's claims are stated in. They're written from the user's side, call
// nothing of the planner's, and are never compiled.

import ./plan { Draw, Order, Period, Plan, Source }
import ./problem { Discount, Problem }

// The lowest price that an order of this size qualifies for.
pub spec fn best_price(full_price: Int, discounts: [Discount], quantity: Int) -> Int {
  claim result <= full_price
  claim every each in discounts {
    if each.from <= quantity { result <= each.unit_price }
  }

  claim result == full_price
    or any each in discounts { each.from <= quantity and result == each.unit_price }

  last = discounts.last() else return full_price
  others = best_price(full_price, discounts[..discounts.size - 1], quantity)
  if last.from <= quantity { min(others, last.unit_price) } else { others }
}

// Each period opens with the last one's closing stock, and closes with that plus what its orders
// bring, less its demand.
pub spec fn stock_balances(problem: Problem, plan: Plan) -> Bool {
  plan.periods.size == problem.demand.size and every at, period in plan.periods {
    period.opening == (if at == 0 { problem.starting_stock } else { plan.periods[at - 1].closing })
      and period.arrivals == arriving(plan.orders, at)
      and period.demand == problem.demand[at]
      and period.closing == period.opening + period.arrivals - period.demand
      and period.closing >= 0
  }
}

pub spec fn arriving(orders: [Order], period: Int) -> Int {
  orders.sum(order => if order.arrives == period { order.quantity } else { 0 })
}

// Whether stock that arrived in one period can be used in another.
pub spec fn is_usable(problem: Problem, arrived: Int, period: Int) -> Bool {
  arrived <= period and if problem.shelf_life is some(life) { period - arrived < life }
}

pub spec fn can_serve(problem: Problem, orders: [Order], source: Source, period: Int) -> Bool {
  match source {
    :starting_stock => is_usable(problem, -problem.starting_stock_age, period)
    :order(index) => 0 <= index < orders.size and is_usable(problem, orders[index].arrives, period)
  }
}

// Each period's demand is served in full, from stock that has arrived and hasn't expired.
pub spec fn serves_fresh(problem: Problem, orders: [Order], periods: [Period]) -> Bool {
  every at, period in periods {
    period.served_by.sum(draw => draw.quantity) == period.demand
      and every draw in period.served_by { can_serve(problem, orders, draw.source, at) }
  }
}

pub spec fn drawn(draws: [Draw], source: Source) -> Int {
  draws.sum(draw => if draw.source == source { draw.quantity } else { 0 })
}

pub spec fn used(periods: [Period], source: Source) -> Int {
  periods.sum(period => drawn(period.served_by, source))
}

// No source gives more than it had.
pub spec fn uses_nothing_twice(problem: Problem, orders: [Order], periods: [Period]) -> Bool {
  used(periods, :starting_stock) <= problem.starting_stock
    and every index, order in orders { used(periods, :order(index)) <= order.quantity }
}

// Each order has its right price, and the breakdown is what the orders and the stock add up to.
pub spec fn costs_add_up(problem: Problem, plan: Plan) -> Bool {
  costs = plan.costs
  (every order in plan.orders {
    order.unit_price == best_price(problem.unit_price, problem.discounts, order.quantity)
  })
    and costs.ordering == problem.order_cost * plan.orders.size
    and costs.purchase == plan.orders.sum(order => order.quantity * order.unit_price)
    and costs.holding == plan.periods.sum(period => period.closing * problem.holding_cost)
    and costs.total == costs.ordering + costs.purchase + costs.holding
}
