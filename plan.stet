// Turns what each period's order brings into a full account of orders, stock and costs.

part proofs/plan

import ./problem { Money, Problem, Quantity, max_total }
import ./proofs/counting { demand_until, stock_before, works_until }
import ./proofs/supplies as supply_lists
import ./rules { first_fresh, units_before }
import ./shelf as shelves { Draw, Shelf, Supply, supplies_of }

pub data Plan {
  // The orders, earliest first.
  orders: List<Order>,

  // One for each period of the demand.
  periods: List<Period>,
  costs: Costs,
}

pub data Order { placed: Int, arrives: Int, quantity: Quantity, unit_price: Money }

pub data Period {
  opening: Quantity,

  // What this period's order and deliveries bring.
  arrivals: Quantity,
  demand: Quantity,
  closing: Quantity,

  // How much of the closing stock was past its shelf life in this period. It's never thrown away,
  // so this includes what expired earlier.
  expired: Quantity,

  // Where this period's demand comes from, oldest stock first.
  served_by: List<Draw>,
}

pub data Costs { ordering: Money, purchase: Money, holding: Money, total: Money }

pub fn plan_for(problem: Problem, arrivals: [Quantity]) -> Plan {
  require arrivals.size == problem.demand.size
  proved require works_until(problem, arrivals, arrivals.size)
  proved require rules.is_valid(problem)
    and rules.known_units(problem) + arrivals.sum() <= rules.cautious_units(problem)
  claim never panics
  claim rules.stock_balances(problem, result) and rules.costs_add_up(problem, result)
  claim rules.serves_fresh(problem, result.orders, result.periods)
  claim rules.uses_nothing_twice(problem, result.orders, result.periods)
  claim rules.uses_oldest_first(problem, result.orders, result.periods)
  claim rules.reports_expired(problem, result.orders, result.periods)
  claim every at, quantity in arrivals { quantity == rules.arriving(result.orders, at) }
  claim result.costs.total == rules.cost_of(problem, arrivals)
  claim rules.orders_are_allowed(problem, result.orders)

  proof cost_fits(problem, arrivals)
  orders = orders_for(problem, arrivals)
  periods = periods_for(problem, arrivals, orders)
  Plan { orders, periods, costs: costs_of(problem, orders, periods) }
}

fn orders_for(problem: Problem, arrivals: [Quantity]) -> List<Order> {
  proved require arrivals.size == problem.demand.size
  claim never panics
  claim are_orders_for(problem, arrivals, result)
  claim charges(problem, result) == arrivals.sum(quantity => rules.order_charge(problem, quantity))

  var orders = List<Order>()
  for arrives, quantity in arrivals {
    if quantity == 0 { continue }
    placed = arrives - problem.delay
    orders.push(Order { placed, arrives, quantity, unit_price: problem.price_for(quantity) })
  }

  orders
}

fn periods_for(problem: Problem, arrivals: [Quantity], orders: [Order]) -> List<Period> {
  proved require works_until(problem, arrivals, arrivals.size)
  proved require are_orders_for(problem, arrivals, orders)
  proved require rules.known_units(problem) + arrivals.sum() <= max_total
  claim never panics
  claim result.size == problem.demand.size and follows(problem, arrivals, result)
  claim rules.serves_fresh(problem, orders, result)
  claim rules.uses_nothing_twice(problem, orders, result)
  claim rules.uses_oldest_first(problem, orders, result)
  claim rules.reports_expired(problem, orders, result)
  claim every at, period in result { period.closing == rules.closing_stock(problem, arrivals, at) }

  incoming = with_deliveries(problem, arrivals)
  var shelf = Shelf(problem.shelf_life, supplies_with(problem, orders))
  spec full = shelf.supplies
  proof holds_all(problem, arrivals, orders, full)
  proof lots_fit(problem)

  var periods = List<Period>()
  var opening = problem.starting_stock + problem.lots.sum(lot => lot.quantity)
  for period, demand in problem.demand {
    invariant periods.size == period and follows(problem, arrivals, periods)
    invariant opening
      == if period == 0 { rules.on_hand(problem) } else { periods[period - 1].closing }
    invariant opening == rules.closing_stock(problem, arrivals, period - 1)
    invariant shelf.life == problem.shelf_life and shelf.is_at(period)
    invariant is_left_of(full, shelf.supplies, periods)
    invariant has_enough(problem, arrivals, shelf.supplies, period)
    invariant rules.serves_fresh(problem, orders, periods)
    invariant rules.uses_oldest_first(problem, orders, periods)
    invariant rules.reports_expired(problem, orders, periods)

    spec before = shelf.supplies
    proof stock_adds_up(problem, arrivals, before, period)
    proof expired_adds_up(problem, orders, full, before, periods)
    served_by = shelf.serve(period, demand)
    proof keeps_enough(problem, arrivals, before, shelf.supplies, period)
    closing = opening + incoming[period] - demand
    periods.push(Period {
      opening,
      arrivals: incoming[period],
      demand,
      closing,
      expired: Int(shelf.expired),
      served_by,
    })

    proof drew_by_the_rules(problem, orders, full, shelf, periods)
    opening = closing
  }

  proof gave_no_more(problem, orders, full, shelf.supplies, periods)
  periods
}

fn supplies_with(problem: Problem, orders: [Order]) -> List<Supply> {
  proved require every order in orders { order.arrives >= 0 }
  claim never panics
  claim result == rules.all_supplies(problem, orders)
  claim shelves.are_ranked(result) and shelves.are_in_range(result)

  var supplies = supplies_of(problem)
  for index, order in orders {
    supplies.push(Supply {
      source: :order(index),
      arrives: order.arrives,
      quantity: order.quantity,
    })
  }

  supplies
}

// All that arrives in each period, given what its order brings.
fn with_deliveries(problem: Problem, ordered: [Quantity]) -> List<Quantity> {
  proved require ordered.size == problem.demand.size
    and rules.known_units(problem) + ordered.sum() <= max_total
  claim never panics
  claim result.size == ordered.size and every period, quantity in result {
    quantity == ordered[period] + rules.delivered_in(problem.deliveries, period)
  }

  var incoming = copy ordered
  for at, delivery in problem.deliveries {
    invariant incoming.size == ordered.size and every period, quantity in incoming {
      quantity == ordered[period] + rules.delivered_in(problem.deliveries[..at], period)
    }

    proof deliveries_fit(problem, ordered, at + 1, delivery.arrives)
    if delivery.arrives < incoming.size { incoming[delivery.arrives] += delivery.quantity }
  }

  incoming
}

fn costs_of(problem: Problem, orders: [Order], periods: [Period]) -> Costs {
  proved require charges(problem, orders)
      + periods.sum(period => period.closing * problem.holding_cost)
    <= max_total
  claim never panics

  proof terms_fit(problem, orders, periods)
  ordering = problem.order_cost * orders.size
  purchase = orders.sum(order => order.quantity * order.unit_price)
  holding = periods.sum(period => period.closing * problem.holding_cost)
  Costs { ordering, purchase, holding, total: ordering + purchase + holding }
}
