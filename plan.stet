// Turns what each period's order brings into a full account of orders, stock and costs.

part proofs/plan

import ./problem { Money, Problem, Quantity, max_total }
import ./proofs/counting { works_until }
import ./rules
import ./shelf { Draw, Shelf, Supply, supplies_of }

pub data Plan {
  // The orders, earliest first.
  orders: List<Order>,

  // One for each period of the demand.
  periods: List<Period>,
  costs: Costs,
}

pub data Order { placed: Int, arrives: Int, quantity: Quantity, unit_price: Money }

pub data Period {
  opening: Quantity,

  // What this period's order and deliveries bring.
  arrivals: Quantity,
  demand: Quantity,
  closing: Quantity,

  // How much of the closing stock was past its shelf life in this period. It's never thrown away,
  // so this includes what expired earlier.
  expired: Quantity,

  // Where this period's demand comes from, oldest stock first.
  served_by: List<Draw>,
}

pub data Costs { ordering: Money, purchase: Money, holding: Money, total: Money }

pub fn plan_for(problem: Problem, arrivals: [Quantity]) -> Plan {
  require arrivals.size == problem.demand.size
  proved require works_until(problem, arrivals, arrivals.size)
  proved require rules.is_valid(problem)
    and rules.known_units(problem) + arrivals.sum() <= rules.cautious_units(problem)
  claim never panics
  claim rules.stock_balances(problem, result) and rules.costs_add_up(problem, result)
  claim rules.serves_fresh(problem, result.orders, result.periods)
  claim rules.uses_nothing_twice(problem, result.orders, result.periods)
  claim rules.uses_oldest_first(problem, result.orders, result.periods)
  claim rules.reports_expired(problem, result.orders, result.periods)
  claim every at, quantity in arrivals { quantity == rules.arriving(result.orders, at) }
  claim result.costs.total == rules.cost_of(problem, arrivals)
  claim rules.orders_are_allowed(problem, result.orders)

  proof cost_fits(problem, arrivals)
  orders = orders_for(problem, arrivals)
  periods = periods_for(problem, arrivals, orders)
  prove every at, period in periods { period.closing == rules.closing_stock(problem, arrivals, at) }
  Plan { orders, periods, costs: costs_of(problem, orders, periods) }
}

fn orders_for(problem: Problem, arrivals: [Quantity]) -> List<Order> {
  proved require arrivals.size == problem.demand.size
  claim never panics
  claim are_orders_for(problem, arrivals, result)
  claim charges(problem, result) == arrivals.sum(quantity => rules.order_charge(problem, quantity))

  var orders = List<Order>()
  for arrives, quantity in arrivals {
    if quantity == 0 { continue }
    placed = arrives - problem.delay
    orders.push(Order { placed, arrives, quantity, unit_price: problem.price_for(quantity) })
  }

  orders
}

fn periods_for(problem: Problem, arrivals: [Quantity], orders: [Order]) -> List<Period> {
  proved require works_until(problem, arrivals, arrivals.size)
  proved require are_orders_for(problem, arrivals, orders)
  proved require rules.known_units(problem) + arrivals.sum() <= max_total
  claim never panics
  claim result.size == problem.demand.size and follows(problem, arrivals, result)
  claim rules.serves_fresh(problem, orders, result)
  claim rules.uses_nothing_twice(problem, orders, result)
  claim rules.uses_oldest_first(problem, orders, result)
  claim rules.reports_expired(problem, orders, result)

  var supplies = supplies_of(problem)
  for index, order in orders {
    supplies.push(Supply {
      source: :order(index),
      arrives: order.arrives,
      quantity: order.quantity,
    })
  }

  incoming = with_deliveries(problem, arrivals)
  var shelf = Shelf(problem.shelf_life, supplies)
  var periods = List<Period>()
  var opening = problem.starting_stock + problem.lots.sum(lot => lot.quantity)
  for period, demand in problem.demand {
    served_by = shelf.serve(period, demand)
    closing = opening + incoming[period] - demand
    periods.push(Period {
      opening,
      arrivals: incoming[period],
      demand,
      closing,
      expired: Int(shelf.expired),
      served_by,
    })

    opening = closing
  }

  periods
}

// All that arrives in each period, given what its order brings.
fn with_deliveries(problem: Problem, ordered: [Quantity]) -> List<Quantity> {
  var incoming = copy ordered
  for delivery in problem.deliveries {
    if delivery.arrives < incoming.size { incoming[delivery.arrives] += delivery.quantity }
  }

  incoming
}

fn costs_of(problem: Problem, orders: [Order], periods: [Period]) -> Costs {
  proved require charges(problem, orders)
      + periods.sum(period => period.closing * problem.holding_cost)
    <= max_total
  claim never panics

  proof terms_fit(problem, orders, periods)
  ordering = problem.order_cost * orders.size
  purchase = orders.sum(order => order.quantity * order.unit_price)
  holding = periods.sum(period => period.closing * problem.holding_cost)
  Costs { ordering, purchase, holding, total: ordering + purchase + holding }
}
