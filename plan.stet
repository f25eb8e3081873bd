// Turns a schedule into a full account of orders, stock and costs.
//
// A *schedule* is how much each period's order brings, or 0 if it has none. A period's *arrivals*
// are that and its deliveries.

part proofs/plan

import ./problem { Money, Problem, Quantity, max_total }
import ./proofs/counting { demand_until, stock_before, works_until }
import ./proofs/supplies as supply_lists
import ./rules { first_fresh, units_before }
import ./shelf as shelves { Draw, Shelf, Supply, supplies_of }

pub data Plan {
  // The orders, earliest first.
  orders: List<Order>,

  // One for each period of the demand.
  periods: List<Period>,
  costs: Costs,
}

pub data Order { placed: Int, arrives: Int, quantity: Quantity, unit_price: Money }

pub data Period {
  opening: Quantity,

  // What this period's order and deliveries bring.
  arrivals: Quantity,
  demand: Quantity,
  closing: Quantity,

  // How much of the closing stock was past its shelf life in this period. It's never thrown away,
  // so this includes what expired earlier.
  expired: Quantity,

  // Where this period's demand comes from, oldest stock first.
  served_by: List<Draw>,
}

pub data Costs { ordering: Money, purchase: Money, holding: Money, total: Money }

pub fn plan_for(problem: Problem, schedule: [Quantity]) -> Plan {
  require schedule.size == problem.demand.size
  proved require works_until(problem, schedule, schedule.size)
  proved require rules.is_valid(problem)
    and rules.known_units(problem) + schedule.sum() <= rules.cautious_units(problem)
  claim never panics
  claim rules.stock_balances(problem, result) and rules.costs_add_up(problem, result)
  claim rules.serves_fresh(problem, result.orders, result.periods)
  claim rules.uses_nothing_twice(problem, result.orders, result.periods)
  claim rules.uses_oldest_first(problem, result.orders, result.periods)
  claim rules.reports_expired(problem, result.orders, result.periods)
  claim every at, quantity in schedule { quantity == rules.arriving(result.orders, at) }
  claim result.costs.total == rules.cost_of(problem, schedule)
  claim rules.orders_are_allowed(problem, result.orders)

  proof cost_fits(problem, schedule)
  orders = orders_for(problem, schedule)
  periods = periods_for(problem, schedule, orders)
  Plan { orders, periods, costs: costs_of(problem, orders, periods) }
}

fn orders_for(problem: Problem, schedule: [Quantity]) -> List<Order> {
  proved require schedule.size == problem.demand.size
  claim never panics
  claim are_orders_for(problem, schedule, result)
  claim charges(problem, result) == schedule.sum(quantity => rules.order_charge(problem, quantity))

  var orders = List<Order>()
  for arrives, quantity in schedule {
    if quantity == 0 { continue }
    placed = arrives - problem.delay
    orders.push(Order { placed, arrives, quantity, unit_price: problem.price_for(quantity) })
  }

  orders
}

fn periods_for(problem: Problem, schedule: [Quantity], orders: [Order]) -> List<Period> {
  proved require works_until(problem, schedule, schedule.size)
  proved require are_orders_for(problem, schedule, orders)
  proved require rules.known_units(problem) + schedule.sum() <= max_total
  claim never panics
  claim result.size == problem.demand.size and follows(problem, schedule, result)
  claim rules.serves_fresh(problem, orders, result)
  claim rules.uses_nothing_twice(problem, orders, result)
  claim rules.uses_oldest_first(problem, orders, result)
  claim rules.reports_expired(problem, orders, result)
  claim every at, period in result { period.closing == rules.closing_stock(problem, schedule, at) }

  arrivals = arrivals_for(problem, schedule)
  var shelf = Shelf(problem.shelf_life, supplies_with_planned_orders(problem, orders))
  spec full = shelf.supplies
  proof holds_all(problem, schedule, orders, full)
  proof lots_fit(problem)

  var periods = List<Period>()
  var opening = problem.starting_stock + problem.lots.sum(lot => lot.quantity)
  for period, demand in problem.demand {
    invariant periods.size == period and follows(problem, schedule, periods)
    invariant opening
      == if period == 0 { rules.on_hand(problem) } else { periods[period - 1].closing }
    invariant opening == rules.closing_stock(problem, schedule, period - 1)
    invariant shelf.life == problem.shelf_life and shelf.is_at(period)
    invariant is_left_of(full, shelf.supplies, periods)
    invariant has_enough(problem, schedule, shelf.supplies, period)
    invariant rules.serves_fresh(problem, orders, periods)
    invariant rules.uses_oldest_first(problem, orders, periods)
    invariant rules.reports_expired(problem, orders, periods)

    spec before = shelf.supplies
    proof stock_adds_up(problem, schedule, before, period)
    proof expired_adds_up(problem, orders, full, before, periods)
    served_by = shelf.serve(period, demand)
    proof keeps_enough(problem, schedule, before, shelf.supplies, period)
    closing = opening + arrivals[period] - demand
    periods.push(Period {
      opening,
      arrivals: arrivals[period],
      demand,
      closing,
      expired: Int(shelf.expired),
      served_by,
    })

    proof drew_by_the_rules(problem, orders, full, shelf, periods)
    opening = closing
  }

  proof gave_no_more(problem, orders, full, shelf.supplies, periods)
  periods
}

fn supplies_with_planned_orders(problem: Problem, orders: [Order]) -> List<Supply> {
  proved require every order in orders { order.arrives >= 0 }
  claim never panics
  claim result == rules.all_supplies(problem, orders)
  claim shelves.are_ranked(result) and shelves.are_in_range(result)

  var supplies = supplies_of(problem)
  for index, order in orders {
    supplies.push(Supply {
      source: :order(index),
      arrives: order.arrives,
      quantity: order.quantity,
    })
  }

  supplies
}

// Each period's arrivals.
fn arrivals_for(problem: Problem, schedule: [Quantity]) -> List<Quantity> {
  proved require schedule.size == problem.demand.size
    and rules.known_units(problem) + schedule.sum() <= max_total
  claim never panics
  claim result.size == schedule.size and every period, quantity in result {
    quantity == schedule[period] + rules.delivered_in(problem.deliveries, period)
  }

  var arrivals = copy schedule
  for at, delivery in problem.deliveries {
    invariant arrivals.size == schedule.size and every period, quantity in arrivals {
      quantity == schedule[period] + rules.delivered_in(problem.deliveries[..at], period)
    }

    proof deliveries_fit(problem, schedule, at + 1, delivery.arrives)
    if delivery.arrives < arrivals.size { arrivals[delivery.arrives] += delivery.quantity }
  }

  arrivals
}

fn costs_of(problem: Problem, orders: [Order], periods: [Period]) -> Costs {
  proved require charges(problem, orders)
      + periods.sum(period => period.closing * problem.holding_cost)
    <= max_total
  claim never panics

  proof terms_fit(problem, orders, periods)
  ordering = problem.order_cost * orders.size
  purchase = orders.sum(order => order.quantity * order.unit_price)
  holding = periods.sum(period => period.closing * problem.holding_cost)
  Costs { ordering, purchase, holding, total: ordering + purchase + holding }
}
