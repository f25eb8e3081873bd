// Turns the quantity that arrives in each period into a full account of orders, stock and costs.

import ./problem { Money, Problem, Quantity }

pub data Plan {
  // The orders, earliest first.
  orders: List<Order>,

  // One for each period of the demand.
  periods: List<Period>,
  costs: Costs,
}

pub data Order { placed: Int, arrives: Int, quantity: Quantity, unit_price: Money }

pub data Period {
  opening: Quantity,
  arrivals: Quantity,
  demand: Quantity,
  closing: Quantity,

  // How much of the closing stock was past its shelf life in this period. It's never thrown away,
  // so this includes what expired earlier.
  expired: Quantity,

  // Where this period's demand comes from, oldest stock first.
  served_by: List<Draw>,
}

// Some units that a period takes from one source.
pub data Draw { source: Source, quantity: Quantity }

// An order is named by its position in Plan.orders.
pub type Source = starting_stock | order(Int)

pub data Costs { ordering: Money, purchase: Money, holding: Money, total: Money }

// The arrivals have to meet the demand.
pub fn plan_for(problem: Problem, arrivals: [Quantity]) -> Plan {
  require arrivals.size == problem.demand.size

  orders = orders_for(problem, arrivals)
  periods = periods_for(problem, arrivals, orders)
  Plan { orders, periods, costs: costs_of(problem, orders, periods) }
}

fn orders_for(problem: Problem, arrivals: [Quantity]) -> List<Order> {
  var orders = List<Order>()
  for arrives, quantity in arrivals {
    if quantity == 0 { continue }
    placed = arrives - problem.delay
    orders.push(Order { placed, arrives, quantity, unit_price: problem.price_for(quantity) })
  }

  orders
}

fn periods_for(problem: Problem, arrivals: [Quantity], orders: [Order]) -> List<Period> {
  var shelf = Shelf(problem, orders), periods = List<Period>(), opening = problem.starting_stock
  for period, demand in problem.demand {
    shelf.set_aside_expired(period)
    served_by = shelf.draw(period, demand)
    closing = opening + arrivals[period] - demand
    periods.push(Period {
      opening,
      arrivals: arrivals[period],
      demand,
      closing,
      expired: shelf.expired,
      served_by,
    })

    opening = closing
  }

  periods
}

fn costs_of(problem: Problem, orders: [Order], periods: [Period]) -> Costs {
  ordering = problem.order_cost * orders.size
  purchase = orders.sum(order => order.quantity * order.unit_price)
  holding = periods.sum(period => period.closing * problem.holding_cost)
  Costs { ordering, purchase, holding, total: ordering + purchase + holding }
}

// What's left of the starting stock or of an order. It can be used in arrives..expires.
data Lot { source: Source, arrives: Int, expires: Int, left: Quantity }

// Holds every lot, oldest first. Those before `oldest` are used up or expired.
type Shelf { lots: List<Lot>, oldest: Size = 0, expired: Quantity = 0 }

fn Shelf.new(problem: Problem, orders: [Order]) -> Shelf {
  var lots = List<Lot>()
  lots.push(Lot {
    source: :starting_stock,
    arrives: 0,
    expires: problem.starting_expiry(),
    left: problem.starting_stock,
  })

  for index, order in orders {
    expires = problem.expiry(order.arrives)
    lots.push(Lot { source: :order(index), arrives: order.arrives, expires, left: order.quantity })
  }

  Shelf { lots }
}

fn Shelf.set_aside_expired(edit self, period: Int) {
  while @oldest < @lots.size and @lots[@oldest].expires <= period {
    @expired += @lots[@oldest].left
    @oldest += 1
  }
}

// Takes a period's demand from the oldest lots.
fn Shelf.draw(edit self, period: Int, demand: Quantity) -> List<Draw> {
  var draws = List<Draw>(), needed = demand
  while needed > 0 {
    edit lot = @lots.get(@oldest) else panic("the arrivals should meet the demand")
    if not (lot.arrives <= period < lot.expires) { panic("the oldest lot should be usable") }

    quantity = min(needed, lot.left)
    if quantity > 0 { draws.push(Draw { source: lot.source, quantity }) }
    lot.left -= quantity
    needed -= quantity
    if lot.left == 0 { @oldest += 1 }
  }

  draws
}
