// Terms for the proofs about a plan's orders, periods and lots.

part of plan

spec fn is_order_for(problem: Problem, arrivals: [Quantity], order: Order) -> Bool {
  0 <= order.arrives < arrivals.size
    and order.placed == order.arrives - problem.delay
    and order.quantity == arrivals[order.arrives]
    and order.quantity > 0
    and order.unit_price == rules.best_price(problem.unit_price, problem.discounts, order.quantity)
}

spec fn are_in_order(problem: Problem, orders: [Order]) -> Bool {
  every at, order in orders {
    0 <= order.arrives < problem.demand.size
      and every earlier in orders[..at] { earlier.arrives < order.arrives }
  }
}

spec fn are_orders_for(problem: Problem, arrivals: [Quantity], orders: [Order]) -> Bool {
  are_in_order(problem, orders)
    and (every order in orders { is_order_for(problem, arrivals, order) })
    and every at, quantity in arrivals { rules.arriving(orders, at) == quantity }
}

spec fn charges(problem: Problem, orders: [Order]) -> Int {
  problem.order_cost * orders.size + orders.sum(order => order.quantity * order.unit_price)
}

spec fn follows(problem: Problem, arrivals: [Quantity], periods: [Period]) -> Bool {
  periods.size <= problem.demand.size
    and periods.size <= arrivals.size
    and every at, period in periods {
      period.opening == (if at == 0 { problem.starting_stock } else { periods[at - 1].closing })
        and period.arrivals == arrivals[at]
        and period.demand == problem.demand[at]
        and period.closing == period.opening + period.arrivals - period.demand
    }
}

// The starting stock is lot 0, and the orders follow it.
spec fn is_source_of(source: Source, lot: Int) -> Bool {
  match source {
    :starting_stock => lot == 0
    :order(index) => lot >= 1 and index == lot - 1
  }
}

spec fn lot_of(source: Source) -> Int {
  if source is :order(index) { index + 1 } else { 0 }
}

spec fn lot_size(problem: Problem, orders: [Order], lot: Int) -> Int {
  if 1 <= lot <= orders.size { orders[lot - 1].quantity } else { problem.starting_stock }
}

spec fn expiry_of(problem: Problem, arrived: Int) -> Int {
  life = problem.shelf_life else return problem.demand.size
  max(min(arrived + life, problem.demand.size), 0)
}

spec fn is_lot(problem: Problem, orders: [Order], at: Int, lot: Lot) -> Bool {
  arrived = if 1 <= at <= orders.size {
    orders[at - 1].arrives
  } else {
    -problem.starting_stock_age
  }

  is_source_of(lot.source, at)
    and lot.arrives == max(arrived, 0)
    and lot.expires == expiry_of(problem, arrived)
}

spec fn are_oldest_first(lots: [Lot]) -> Bool {
  every at, lot in lots {
    is_source_of(lot.source, at) and every earlier in 0..at {
      lots[earlier].arrives <= lot.arrives and lots[earlier].expires <= lot.expires
    }
  }
}

spec fn Shelf.describes(self, problem: Problem, orders: [Order]) -> Bool {
  @lots.size == orders.size + 1
    and are_oldest_first(@lots)
    and every at, lot in @lots { is_lot(problem, orders, at, lot) }
}

// Whether the lots that it has passed over were used up or had expired by this period, and what's
// left of them is counted.
spec fn Shelf.is_at(self, period: Int) -> Bool {
  @oldest <= @lots.size
    and (every at in 0..@oldest { @lots[at].left == 0 or @lots[at].expires <= period })
    and @expired == @lots[..@oldest].sum(lot => lot.left)
}

spec fn Shelf.accounts_for(self, problem: Problem, orders: [Order], periods: [Period]) -> Bool {
  every at, lot in @lots {
    lot.left + rules.used(periods, lot.source) == lot_size(problem, orders, at)
  }
}

spec fn Shelf.is_fresh_in(self, period: Int) -> Bool {
  every at, lot in @lots {
    if at >= @oldest { lot.expires > period }
  }
}

// Whether this many units have been taken in this period, and none from a lot after the oldest.
spec fn Shelf.is_drawn_from(self, before: Shelf, period: Int, quantity: Int) -> Bool {
  @oldest >= before.oldest
    and @is_at(period)
    and @lots.size == before.lots.size
    and (every at in @oldest + 1..@lots.size { @lots[at].left == before.lots[at].left })
    and every last: Int {
      if last >= period {
        usable(@lots, period, last) == usable(before.lots, period, last) - quantity
          and usable(@lots, -1, last) == usable(before.lots, -1, last) - quantity
      }
    }
}

spec fn is_untouched_after(problem: Problem, orders: [Order], lots: [Lot], oldest: Int) -> Bool {
  every at, lot in lots {
    if at > oldest { lot.left == lot_size(problem, orders, at) }
  }
}

proof fn Shelf.gave_no_more(self, problem: Problem, orders: [Order], periods: [Period]) {
  require @describes(problem, orders) and @accounts_for(problem, orders, periods)
  claim rules.uses_nothing_twice(problem, orders, periods)

  prove @lots[0].source == :starting_stock
  prove every index, _ in orders { @lots[index + 1].source == :order(index) }
}

// Whether this is the shelf after these periods.
spec fn Shelf.is_left_by(
  self,
  problem: Problem,
  arrivals: [Quantity],
  orders: [Order],
  periods: [Period],
) -> Bool {
  next = periods.size
  @describes(problem, orders)
    and @accounts_for(problem, orders, periods)
    and @is_at(next - 1)
    and is_untouched_after(problem, orders, @lots, @oldest)
    and @has_enough(problem, next, next)
    and every last in next..arrivals.size {
      usable(@lots, -1, last)
        == problem.starting_stock
          + rules.total_before(arrivals, last + 1)
          - demand_until(problem, next)
    }
}

// Whether the lots differ only by what the draws took from them.
spec fn gave(before: [Lot], after: [Lot], draws: [Draw]) -> Bool {
  after.size == before.size and every at, lot in before {
    after[at].source == lot.source
      and after[at].arrives == lot.arrives
      and after[at].expires == lot.expires
      and after[at].left == lot.left - rules.drawn(draws, lot.source)
  }
}

spec fn are_in_date(lots: [Lot], draws: [Draw], period: Int) -> Bool {
  every draw in draws {
    any lot in lots {
      lot.source == draw.source and lot.arrives <= period < lot.expires
    }
  }
}

// Why the shelf never runs out. It always has enough for each run of periods that starts now. That
// can only be lost if some stock expires, but then every newer lot is still full.

// What's left that can be used in at least one of the periods from first to last.
spec fn usable(lots: [Lot], first: Int, last: Int) -> Int {
  lots.sum(lot => if lot.expires > first and lot.arrives <= last { lot.left } else { 0 })
}

// Whether what's usable from this period covers each run of demand that starts at `first`.
spec fn Shelf.has_enough(self, problem: Problem, period: Int, first: Int) -> Bool {
  every last in first..problem.demand.size {
    usable(@lots, period, last) >= demand_until(problem, last + 1) - demand_until(problem, first)
  }
}

spec fn ordered_between(orders: [Order], first: Int, until: Int) -> Int {
  orders.sum(order => if first <= order.arrives < until { order.quantity } else { 0 })
}

proof fn orders_add_up(
  problem: Problem,
  arrivals: [Quantity],
  orders: [Order],
  first: Int,
  until: Int,
) {
  require are_orders_for(problem, arrivals, orders) and 0 <= first <= until <= arrivals.size
  claim ordered_between(orders, first, until)
    == rules.total_before(arrivals, until) - rules.total_before(arrivals, first)

  if first < until { orders_add_up(problem, arrivals, orders, first, until - 1) }
}

spec fn Shelf.is_full_from(self, problem: Problem, orders: [Order], period: Int) -> Bool {
  every at, lot in @lots {
    if lot.expires > period { lot.left == lot_size(problem, orders, at) }
  }
}

proof fn Shelf.lots_add_up(
  self,
  problem: Problem,
  orders: [Order],
  first: Int,
  last: Int,
  count: Int,
) {
  require @describes(problem, orders)
    and @is_full_from(problem, orders, first)
    and are_in_order(problem, orders)
  require -1 <= first <= last < problem.demand.size and 0 <= count <= orders.size

  spec earliest = if problem.shelf_life is some(life) { max(first - life + 1, 0) } else { 0 }
  claim usable(@lots[..count + 1], first, last)
    == usable(@lots[..1], first, last) + ordered_between(orders[..count], earliest, last + 1)

  if count > 0 { @lots_add_up(problem, orders, first, last, count - 1) }
}

proof fn Shelf.full_lots_last(
  self,
  problem: Problem,
  arrivals: [Quantity],
  orders: [Order],
  first: Int,
  last: Int,
) {
  require works_until(problem, arrivals, arrivals.size) and 0 <= first <= last < arrivals.size
  require are_orders_for(problem, arrivals, orders) and @describes(problem, orders)
  require @is_full_from(problem, orders, first)
  claim usable(@lots, first, last) >= demand_until(problem, last + 1) - demand_until(problem, first)

  earliest = if problem.shelf_life is some(life) { max(first - life + 1, 0) } else { 0 }
  orders_add_up(problem, arrivals, orders, earliest, last + 1)
  @lots_add_up(problem, orders, first, last, orders.size)
}

proof fn Shelf.full_lots_are_enough(
  self,
  problem: Problem,
  arrivals: [Quantity],
  orders: [Order],
  period: Int,
) {
  require works_until(problem, arrivals, arrivals.size)
    and are_orders_for(problem, arrivals, orders)
  require period >= 0 and @describes(problem, orders) and @is_full_from(problem, orders, period)
  claim @has_enough(problem, period, period)

  prove every last in period..arrivals.size {
    usable(@lots, period, last) >= demand_until(problem, last + 1) - demand_until(problem, period)
  } by {
    @full_lots_last(problem, arrivals, orders, period, last)
  }
}

proof fn Shelf.keeps_enough(
  self,
  problem: Problem,
  arrivals: [Quantity],
  orders: [Order],
  period: Int,
) {
  require works_until(problem, arrivals, arrivals.size)
    and are_orders_for(problem, arrivals, orders)
  require @describes(problem, orders) and is_untouched_after(problem, orders, @lots, @oldest)
  require period >= 0 and @is_at(period) and @has_enough(problem, period, period + 1)
  claim @has_enough(problem, period + 1, period + 1)

  if @oldest < @lots.size and @lots[@oldest].expires <= period + 1 {
    @full_lots_are_enough(problem, arrivals, orders, period + 1)
  } else {
    // Nothing that's left expires.
    prove every last in period + 1..arrivals.size {
      usable(@lots, period + 1, last) == usable(@lots, period, last)
    }
  }
}

proof fn Shelf.has_usable_lot(self, period: Int) {
  require are_oldest_first(@lots) and @is_at(period) and usable(@lots, period, period) > 0
  claim @oldest < @lots.size and @lots[@oldest].arrives <= period
}

// Why `expired` is right, and the oldest stock goes first.

spec fn expired_in(lots: [Lot], period: Int) -> Int {
  lots.sum(lot => if lot.expires <= period { lot.left } else { 0 })
}

proof fn Shelf.counts_expired(self, problem: Problem, orders: [Order], periods: [Period]) {
  require @describes(problem, orders) and @accounts_for(problem, orders, periods)
  require periods.size < problem.demand.size and @is_at(periods.size) and @is_fresh_in(periods.size)
  claim @expired == rules.expired_after(problem, orders, periods)

  prove expired_in(@lots[..@oldest], periods.size) == @expired
  prove expired_in(@lots[@oldest..], periods.size) == 0

  @expired_adds_up(problem, orders, periods, orders.size)
}

proof fn Shelf.expired_adds_up(
  self,
  problem: Problem,
  orders: [Order],
  periods: [Period],
  count: Int,
) {
  require @describes(problem, orders) and @accounts_for(problem, orders, periods)
  require periods.size < problem.demand.size and 0 <= count <= orders.size
  claim expired_in(@lots[..count + 1], periods.size)
    == expired_in(@lots[..1], periods.size)
      + range_list(0, count).sum(index => rules.expired_of_order(problem, orders, periods, index))

  if count > 0 { @expired_adds_up(problem, orders, periods, count - 1) }
}

// No lot has expired before period 0, so what's usable from period -1 is all the stock.
proof fn Shelf.holds_all(self, problem: Problem, arrivals: [Quantity], orders: [Order]) {
  require arrivals.size == problem.demand.size and are_orders_for(problem, arrivals, orders)
  require @describes(problem, orders) and @is_full_from(problem, orders, -1)
  claim every last in 0..arrivals.size {
    usable(@lots, -1, last) == problem.starting_stock + rules.total_before(arrivals, last + 1)
  } by {
    orders_add_up(problem, arrivals, orders, 0, last + 1)
    @lots_add_up(problem, orders, -1, last, orders.size)
  }
}

proof fn Shelf.holds_expired(self, problem: Problem, orders: [Order], period: Int) {
  require @describes(problem, orders) and 0 <= period < problem.demand.size and @is_at(period)
  claim @expired <= usable(@lots, -1, period)
}

proof fn Shelf.drew_oldest_first(self, problem: Problem, orders: [Order], periods: [Period]) {
  require @describes(problem, orders) and @accounts_for(problem, orders, periods)
  require 1 <= periods.size <= problem.demand.size and @is_at(periods.size - 1)
  claim every index in 0..@oldest { rules.leaves_none_before(problem, orders, periods, index) }
}

// Why nothing overflows.

proof fn cost_fits(problem: Problem, arrivals: [Quantity]) {
  require rules.is_valid(problem) and arrivals.size == problem.demand.size

  spec units = rules.cautious_units(problem)

  require problem.starting_stock + arrivals.sum() <= units

  claim units <= max_total and rules.cost_of(problem, arrivals) <= max_total

  size = arrivals.size
  charges_fit(problem, arrivals)
  prove every period in 0..size {
    rules.closing_stock(problem, arrivals, period) * problem.holding_cost
      <= units * problem.holding_cost
  }

  prove range_list(0, size)
      .sum(period => rules.closing_stock(problem, arrivals, period) * problem.holding_cost)
    <= size * (units * problem.holding_cost)
  prove problem.unit_price * arrivals.sum() <= problem.unit_price * units
  prove units * (problem.unit_price + size * problem.holding_cost)
    <= units * rules.cautious_rate(problem)
}

proof fn charges_fit(problem: Problem, arrivals: [Quantity]) {
  claim arrivals.sum(quantity => rules.order_charge(problem, quantity))
    <= arrivals.size * problem.order_cost + problem.unit_price * arrivals.sum()

  if arrivals.size > 0 { charges_fit(problem, arrivals[..arrivals.size - 1]) }
}

proof fn Shelf.stock_fits(
  self,
  problem: Problem,
  arrivals: [Quantity],
  orders: [Order],
  periods: [Period],
) {
  spec period = periods.size

  require period < arrivals.size == problem.demand.size
    and @is_left_by(problem, arrivals, orders, periods)
  require problem.starting_stock + arrivals.sum() <= max_total

  claim problem.starting_stock
      + rules.total_before(arrivals, period + 1)
      - demand_until(problem, period)
    <= max_total
  claim expired_in(@lots, period) <= max_total
    and usable(@lots, period, period) <= usable(@lots, -1, period)
}

proof fn Shelf.expires_no_more(self, period: Int) {
  require @is_at(period) and @oldest < @lots.size and @lots[@oldest].expires <= period
  claim @expired + @lots[@oldest].left <= expired_in(@lots, period)
}

// No term is negative, so no part of a sum is more than the whole.
proof fn terms_fit(problem: Problem, orders: [Order], periods: [Period]) {
  spec purchase = orders.sum(order => order.quantity * order.unit_price)
  spec holding = periods.sum(period => period.closing * problem.holding_cost)
  claim purchase >= 0 and holding >= 0
  claim every count in 0..orders.size + 1 {
    0 <= orders[..count].sum(order => order.quantity * order.unit_price) <= purchase
  }

  claim every count in 0..periods.size + 1 {
    0 <= periods[..count].sum(period => period.closing * problem.holding_cost) <= holding
  }

  claim every order in orders { order.quantity * order.unit_price <= purchase }
  claim every period in periods { period.closing * problem.holding_cost <= holding }
}
