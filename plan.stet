// Turns the quantity that arrives in each period into a full account of orders, stock and costs.

part proofs/plan

import ./problem { Money, Problem, Quantity, max_total }
import ./proofs/levels { demand_until, works_until }
import ./rules

pub data Plan {
  // The orders, earliest first.
  orders: List<Order>,

  // One for each period of the demand.
  periods: List<Period>,
  costs: Costs,
}

pub data Order { placed: Int, arrives: Int, quantity: Quantity, unit_price: Money }

pub data Period {
  opening: Quantity,
  arrivals: Quantity,
  demand: Quantity,
  closing: Quantity,

  // How much of the closing stock was past its shelf life in this period. It's never thrown away,
  // so this includes what expired earlier.
  expired: Quantity,

  // Where this period's demand comes from, oldest stock first.
  served_by: List<Draw>,
}

// Some units that a period takes from one source.
pub data Draw { source: Source, quantity: Quantity }

// An order is named by its position in Plan.orders.
pub type Source = starting_stock | order(Int)

pub data Costs { ordering: Money, purchase: Money, holding: Money, total: Money }

pub fn plan_for(problem: Problem, arrivals: [Quantity]) -> Plan {
  require arrivals.size == problem.demand.size
  proved require works_until(problem, arrivals, arrivals.size)
  proved require rules.is_valid(problem)
    and problem.starting_stock + arrivals.sum() <= rules.cautious_units(problem)
  claim never panics
  claim rules.stock_balances(problem, result) and rules.costs_add_up(problem, result)
  claim rules.serves_fresh(problem, result.orders, result.periods)
  claim rules.uses_nothing_twice(problem, result.orders, result.periods)
  claim rules.uses_oldest_first(problem, result.orders, result.periods)
  claim rules.reports_expired(problem, result.orders, result.periods)
  claim every at, period in result.periods { period.arrivals == arrivals[at] }
  claim result.costs.total == rules.cost_of(problem, arrivals)
  claim rules.orders_are_allowed(problem, result.orders)

  proof cost_fits(problem, arrivals)
  orders = orders_for(problem, arrivals)
  periods = periods_for(problem, arrivals, orders)
  prove every at, period in periods { period.closing == rules.closing_stock(problem, arrivals, at) }
  Plan { orders, periods, costs: costs_of(problem, orders, periods) }
}

fn orders_for(problem: Problem, arrivals: [Quantity]) -> List<Order> {
  proved require arrivals.size == problem.demand.size
  claim never panics
  claim are_orders_for(problem, arrivals, result)
  claim charges(problem, result) == arrivals.sum(quantity => rules.order_charge(problem, quantity))

  var orders = List<Order>()
  for arrives, quantity in arrivals {
    if quantity == 0 { continue }
    placed = arrives - problem.delay
    orders.push(Order { placed, arrives, quantity, unit_price: problem.price_for(quantity) })
  }

  orders
}

fn periods_for(problem: Problem, arrivals: [Quantity], orders: [Order]) -> List<Period> {
  proved require works_until(problem, arrivals, arrivals.size)
  proved require are_orders_for(problem, arrivals, orders)
  proved require problem.starting_stock + arrivals.sum() <= max_total
  claim never panics
  claim result.size == problem.demand.size and follows(problem, arrivals, result)
  claim rules.serves_fresh(problem, orders, result)
  claim rules.uses_nothing_twice(problem, orders, result)
  claim rules.uses_oldest_first(problem, orders, result)
  claim rules.reports_expired(problem, orders, result)

  var shelf = Shelf(problem, orders), periods = List<Period>(), opening = problem.starting_stock
  proof shelf.full_lots_are_enough(problem, arrivals, orders, 0)
  proof shelf.holds_all(problem, arrivals, orders)
  for period, demand in problem.demand {
    invariant opening
      == if period == 0 { problem.starting_stock } else { periods[period - 1].closing }
    invariant opening == rules.closing_stock(problem, arrivals, period - 1)
    invariant periods.size == period and shelf.is_left_by(problem, arrivals, orders, periods)
    invariant rules.uses_oldest_first(problem, orders, periods)
    invariant rules.reports_expired(problem, orders, periods)

    proof levels.total_grows(problem.demand, period)
    proof levels.total_grows(arrivals, period)
    proof shelf.stock_fits(problem, arrivals, orders, periods)
    shelf.set_aside_expired(period)

    // The proof needs this step in a program that imports the package. See test/import.sh.
    prove shelf.describes(problem, orders) and periods.size < problem.demand.size
    proof shelf.counts_expired(problem, orders, periods)
    served_by = shelf.draw(period, demand)
    proof shelf.holds_expired(problem, orders, period)
    proof shelf.keeps_enough(problem, arrivals, orders, period)
    closing = opening + arrivals[period] - demand
    periods.push(Period {
      opening,
      arrivals: arrivals[period],
      demand,
      closing,
      expired: shelf.expired,
      served_by,
    })

    proof shelf.drew_oldest_first(problem, orders, periods)
    opening = closing
  }

  proof shelf.gave_no_more(problem, orders, periods)
  periods
}

fn costs_of(problem: Problem, orders: [Order], periods: [Period]) -> Costs {
  proved require charges(problem, orders)
      + periods.sum(period => period.closing * problem.holding_cost)
    <= max_total
  claim never panics

  proof terms_fit(problem, orders, periods)
  ordering = problem.order_cost * orders.size
  purchase = orders.sum(order => order.quantity * order.unit_price)
  holding = periods.sum(period => period.closing * problem.holding_cost)
  Costs { ordering, purchase, holding, total: ordering + purchase + holding }
}

// What's left of the starting stock or of an order. It can be used in arrives..expires.
data Lot { source: Source, arrives: Int, expires: Int, left: Quantity }

// Holds every lot, oldest first. Those before `oldest` are used up or expired.
type Shelf { lots: List<Lot>, oldest: Size = 0, expired: Quantity = 0 }

fn Shelf.new(problem: Problem, orders: [Order]) -> Shelf {
  proved require are_in_order(problem, orders)
  claim result.describes(problem, orders) and result.oldest == 0 and result.expired == 0
  claim every at, lot in result.lots { lot.left == lot_size(problem, orders, at) }

  var lots = List<Lot>()
  lots.push(Lot {
    source: :starting_stock,
    arrives: 0,
    expires: problem.starting_expiry(),
    left: problem.starting_stock,
  })

  for index, order in orders {
    expires = problem.expiry(order.arrives)
    lots.push(Lot { source: :order(index), arrives: order.arrives, expires, left: order.quantity })
  }

  Shelf { lots }
}

fn Shelf.set_aside_expired(edit self, period: Int) {
  proved require are_oldest_first(@lots) and @is_at(period - 1)
  proved require expired_in(@lots, period) <= max_total
  claim never panics
  claim @lots == old @lots and @oldest >= old @oldest and @is_at(period)
  claim @is_fresh_in(period)

  while @oldest < @lots.size and @lots[@oldest].expires <= period {
    invariant @is_at(period)

    proof @expires_no_more(period)
    @expired += @lots[@oldest].left
    @oldest += 1
  }
}

// Takes a period's demand from the oldest lots.
fn Shelf.draw(edit self, period: Int, demand: Quantity) -> List<Draw> {
  proved require are_oldest_first(@lots) and @is_at(period) and @is_fresh_in(period)
  proved require period >= 0 and usable(@lots, period, period) >= demand
  claim never panics
  claim terminates
  claim @is_drawn_from(old self, period, demand)
  claim @expired == old @expired
    and every draw in result { draw.quantity > 0 and lot_of(draw.source) <= @oldest }
  claim result.sum(draw => draw.quantity) == demand
  claim gave(old @lots, @lots, result) and are_in_date(old @lots, result, period)

  var draws = List<Draw>(), needed = demand
  while needed > 0 {
    invariant draws.sum(draw => draw.quantity) == demand - needed
    invariant every draw in draws { draw.quantity > 0 and lot_of(draw.source) <= @oldest }
    invariant gave(old @lots, @lots, draws) and @is_drawn_from(old self, period, demand - needed)

    decreases (@lots.size - @oldest, needed)

    // So neither panic can happen.
    prove @oldest < @lots.size and @lots[@oldest].arrives <= period < @lots[@oldest].expires by {
      @has_usable_lot(period)
    }

    edit lot = @lots.get(@oldest) else panic("the arrivals should meet the demand")
    if not (lot.arrives <= period < lot.expires) { panic("the oldest lot should be usable") }

    quantity = min(needed, lot.left)
    if quantity > 0 { draws.push(Draw { source: lot.source, quantity }) }
    lot.left -= quantity
    needed -= quantity
    if lot.left == 0 { @oldest += 1 }
  }

  draws
}
