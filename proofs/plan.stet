// Terms for the proofs about a plan's orders, periods and lots.

part of plan

spec fn is_order_for(problem: Problem, arrivals: [Quantity], order: Order) -> Bool {
  0 <= order.arrives < arrivals.size
    and order.placed == order.arrives - problem.delay
    and order.quantity == arrivals[order.arrives]
    and order.quantity > 0
    and order.unit_price == rules.best_price(problem.unit_price, problem.discounts, order.quantity)
}

spec fn charges(problem: Problem, orders: [Order]) -> Int {
  problem.order_cost * orders.size + orders.sum(order => order.quantity * order.unit_price)
}

spec fn follows(problem: Problem, arrivals: [Quantity], periods: [Period]) -> Bool {
  periods.size <= problem.demand.size
    and periods.size <= arrivals.size
    and every at, period in periods {
      period.opening == (if at == 0 { problem.starting_stock } else { periods[at - 1].closing })
        and period.arrivals == arrivals[at]
        and period.demand == problem.demand[at]
        and period.closing == period.opening + period.arrivals - period.demand
    }
}

// The starting stock is lot 0, and the orders follow it.
spec fn is_source_of(source: Source, lot: Int) -> Bool {
  match source {
    :starting_stock => lot == 0
    :order(index) => lot >= 1 and index == lot - 1
  }
}

spec fn lot_size(problem: Problem, orders: [Order], lot: Int) -> Int {
  if 1 <= lot <= orders.size { orders[lot - 1].quantity } else { problem.starting_stock }
}

spec fn is_lot(problem: Problem, orders: [Order], at: Int, lot: Lot) -> Bool {
  is_source_of(lot.source, at) and every period in lot.arrives..lot.expires {
    rules.can_serve(problem, orders, lot.source, period)
  }
}

spec fn Shelf.describes(self, problem: Problem, orders: [Order]) -> Bool {
  @lots.size == orders.size + 1 and every at, lot in @lots { is_lot(problem, orders, at, lot) }
}

// Whether the lots differ only by what the draws took from them.
spec fn gave(before: [Lot], after: [Lot], draws: [Draw]) -> Bool {
  after.size == before.size and every at, lot in before {
    after[at].source == lot.source
      and after[at].arrives == lot.arrives
      and after[at].expires == lot.expires
      and after[at].left == lot.left - rules.drawn(draws, lot.source)
  }
}

spec fn are_in_date(lots: [Lot], draws: [Draw], period: Int) -> Bool {
  every draw in draws {
    any lot in lots {
      lot.source == draw.source and lot.arrives <= period < lot.expires
    }
  }
}
