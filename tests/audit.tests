// Checks a plan against the problem, as a user with a calculator would.

import lotsize { Plan, Problem, Source }

import ./model { delivered, price }

pub fn audit(problem: Problem, plan: Plan) {
  audit_orders(problem, plan)
  audit_stock(problem, plan)
  audit_draws(problem, plan)
  audit_costs(problem, plan)
}

fn audit_orders(problem: Problem, plan: Plan) {
  for index, order in plan.orders {
    expect order.placed >= 0 and order.arrives == order.placed + problem.delay
    expect order.arrives < problem.demand.size and not problem.closed_periods.has(order.arrives)
    expect index == 0 or plan.orders[index - 1].arrives < order.arrives
    expect order.quantity > 0 and order.quantity >= problem.min_batch
    if problem.max_batch is some(most) { expect order.quantity <= most }
    expect order.unit_price == price(problem, order.quantity)
  }
}

fn audit_stock(problem: Problem, plan: Plan) {
  expect plan.periods.map(period => period.demand) == problem.demand

  var stock = problem.starting_stock + problem.lots.sum(lot => lot.quantity)
  for at, period in plan.periods {
    expect period.opening == stock
    arriving = plan.orders.filter(order => order.arrives == at)
    expect period.arrivals == delivered(problem, at) + arriving.sum(order => order.quantity)
    stock += period.arrivals - period.demand
    expect period.closing == stock and stock >= 0
  }
}

// What's left of the units from one source.
data Stock { source: Source, arrived: Int, left: Int }

fn audit_draws(problem: Problem, plan: Plan) {
  var stocks = List<Stock>()
  arrived = -problem.starting_stock_age
  stocks.push(Stock { source: :starting_stock, arrived, left: problem.starting_stock })
  for index, lot in problem.lots {
    stocks.push(Stock { source: :lot(index), arrived: -lot.age, left: lot.quantity })
  }

  for index, delivery in problem.deliveries {
    stocks.push(Stock {
      source: :delivery(index),
      arrived: delivery.arrives,
      left: delivery.quantity,
    })
  }

  for index, order in plan.orders {
    stocks.push(Stock { source: :order(index), arrived: order.arrives, left: order.quantity })
  }

  stocks.sort_by(stock => stock.arrived)
  for at, period in plan.periods {
    expect period.served_by.sum(draw => draw.quantity) == period.demand
    for draw in period.served_by {
      edit oldest = stocks.first_where(
        stock => stock.left > 0 and not has_expired(problem, stock, at)
      ) else panic("no fresh stock is left")
      expect oldest.source == draw.source and oldest.arrived <= at
      expect 0 < draw.quantity <= oldest.left
      oldest.left -= draw.quantity
    }

    expect period.expired
      == stocks.filter(stock => has_expired(problem, stock, at)).sum(stock => stock.left)
  }
}

fn has_expired(problem: Problem, stock: Stock, period: Int) -> Bool {
  problem.shelf_life is some(life) and i128(period) - stock.arrived >= life
}

fn audit_costs(problem: Problem, plan: Plan) {
  costs = plan.costs
  expect costs.ordering == plan.orders.size * problem.order_cost
  expect costs.purchase == plan.orders.sum(order => order.quantity * order.unit_price)
  expect costs.holding == plan.periods.sum(period => period.closing) * problem.holding_cost
  expect costs.total == costs.ordering + costs.purchase + costs.holding
}
