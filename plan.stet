// Turns the quantity that arrives in each period into a full account of orders, stock and costs.

import ./problem { Money, Problem, Quantity }

pub data Plan {
  // The orders, earliest first.
  orders: List<Order>,

  // One for each period of the demand.
  periods: List<Period>,
  costs: Costs,
}

pub data Order { placed: Int, arrives: Int, quantity: Quantity, unit_price: Money }

pub data Period {
  opening: Quantity,
  arrivals: Quantity,
  demand: Quantity,
  closing: Quantity,

  // Where this period's demand comes from, oldest stock first.
  served_by: List<Draw>,
}

// Some units that a period takes from one source.
pub data Draw { source: Source, quantity: Quantity }

// An order is named by its position in Plan.orders.
pub type Source = starting_stock | order(Int)

pub data Costs { ordering: Money, purchase: Money, holding: Money, total: Money }

// What's left of the starting stock or of an order.
data Lot { source: Source, left: Quantity }

// The arrivals have to meet the demand.
pub fn plan_for(problem: Problem, arrivals: [Quantity]) -> Plan {
  require arrivals.size == problem.demand.size

  orders = orders_for(problem, arrivals)
  periods = periods_for(problem, arrivals, serve(problem, orders))
  Plan { orders, periods, costs: costs_of(problem, orders, periods) }
}

fn orders_for(problem: Problem, arrivals: [Quantity]) -> List<Order> {
  var orders = List<Order>()
  for arrives, quantity in arrivals {
    if quantity == 0 { continue }
    placed = arrives - problem.delay
    orders.push(Order { placed, arrives, quantity, unit_price: problem.price_for(quantity) })
  }

  orders
}

// Returns each period's draws. The oldest stock is always used first.
fn serve(problem: Problem, orders: [Order]) -> List<List<Draw>> {
  var lot = Lot { source: :starting_stock, left: problem.starting_stock }
  var next_order = 0, served = List<List<Draw>>()
  for period, demand in problem.demand {
    var draws = List<Draw>(), needed = demand
    while needed > 0 {
      if lot.left > 0 {
        quantity = min(needed, lot.left)
        draws.push(Draw { source: lot.source, quantity })
        lot.left -= quantity
        needed -= quantity
      } else if orders.get(next_order) is some(order) and order.arrives <= period {
        lot = Lot { source: :order(next_order), left: order.quantity }
        next_order += 1
      } else {
        panic("the arrivals should meet the demand")
      }
    }

    served.push(draws)
  }

  served
}

fn periods_for(problem: Problem, arrivals: [Quantity], served: [List<Draw>]) -> List<Period> {
  var periods = List<Period>(), opening = problem.starting_stock
  for period, demand in problem.demand {
    closing = opening + arrivals[period] - demand
    periods.push(Period {
      opening,
      arrivals: arrivals[period],
      demand,
      closing,
      served_by: served[period],
    })

    opening = closing
  }

  periods
}

fn costs_of(problem: Problem, orders: [Order], periods: [Period]) -> Costs {
  ordering = problem.order_cost * orders.size
  purchase = orders.sum(order => order.quantity * order.unit_price)
  holding = periods.sum(period => period.closing * problem.holding_cost)
  Costs { ordering, purchase, holding, total: ordering + purchase + holding }
}
