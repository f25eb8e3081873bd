// What the user asks for: the demand, the costs and the supplier's terms, and why there may be no
// plan for them.
//
// lotsize.stet exports Problem, and a `pub` method would go with it. So its helpers are `internal`.

part proofs/problem

import ./rules

// A number of whole units of the item.
pub type Quantity = Int where it >= 0

// An amount in whatever unit the caller chooses, such as cents, as long as it's the same for all.
pub type Money = Int where it >= 0

// A number of periods.
pub type Periods = Int where it >= 0

// A number of periods, counting the one in which the stock arrives.
pub type ShelfLife = Int where it >= 1

// An order of at least `from` units pays this price for all of its units.
pub data Discount { from: Quantity, unit_price: Money }

// Some stock on hand, which arrived this many periods before period 0.
pub data Lot { quantity: Quantity, age: Periods }

// Something that's already ordered. It can't be changed or refused, and only pays for storage.
pub data Delivery { quantity: Quantity, arrives: Periods }

pub data Problem {
  // How many units each period needs. Periods are numbered from 0.
  demand: List<Quantity>,

  // The fixed charge for each order.
  order_cost: Money,

  // The charge for each unit that's in stock at the end of a period.
  holding_cost: Money,

  // The price of each unit, before any discount.
  unit_price: Money = 0,

  // In any order. A batch gets the best one that it's large enough for.
  discounts: List<Discount> = [],

  // An order that's placed in period 0 arrives at the start of this period.
  delay: Periods = 0,

  // What's already in stock when period 0 opens.
  starting_stock: Quantity = 0,

  // The limits on the size of an order. A period has at most one order.
  min_batch: Quantity = 0,
  max_batch: Quantity? = none,

  // With a shelf life of 1, stock can only be used in the period in which it arrives.
  shelf_life: ShelfLife? = none,

  // How many periods before period 0 the starting stock arrived.
  starting_stock_age: Periods = 0,

  // More stock that's there when period 0 opens, in any order.
  lots: List<Lot> = [],

  // In any order. One that's due after the last period has no effect on the plan.
  deliveries: List<Delivery> = [],

  // No order may arrive in these periods. They can be in any order, repeated, or after the last.
  closed_periods: List<Periods> = [],
}

// The first period in which stock that arrives in this one is past its shelf life, or the number of
// periods if it lasts through them all. What's on hand may have arrived before period 0.
internal fn Problem.expiry(self, arrives: Int) -> Int {
  life = @shelf_life else return @demand.size
  Int((i128(arrives) + life).clamp(0, @demand.size))
}

// What each unit costs in an order of this size.
internal fn Problem.price_for(self, quantity: Int) -> Money {
  claim result == rules.best_price(@unit_price, @discounts, quantity)

  var price = @unit_price
  for discount in @discounts {
    if quantity >= discount.from { price = min(price, discount.unit_price) }
  }

  price
}

// Whether each period is closed.
internal fn Problem.closed_by_period(self) -> List<Bool> {
  claim never panics
  claim marks_closed(self, result)

  var is_closed = List.filled(@demand.size, false)
  for period in @closed_periods {
    if period < is_closed.size { is_closed[period] = true }
  }

  is_closed
}

// Why a problem was refused without a search.
pub type InvalidProblem =
  | min_batch_above_max

  // This holds the discount's position. Such a price would never be charged, so a plan would seem
  // cheaper than whoever gave it expects.
  | discount_raises_price(Int)

  // Some schedule's cost or stock might not fit in an Int.
  | too_large

InvalidProblem is Shown {
  fn text(self) -> Text {
    match self {
      :min_batch_above_max => "the minimum batch is larger than the maximum"
      :discount_raises_price(index) => "discount {index} raises the price"
      :too_large => "the costs or quantities could add up to more than 10^18"
    }
  }
}

// The first reason why the problem is invalid, if there's any.
internal fn Problem.fault(self) -> InvalidProblem? {
  claim (result is none) == rules.is_valid(self)
  claim if result is some(fault) { rules.is_first_fault(self, fault) }
  claim if rules.is_everyday_size(self) { result is not some(:too_large) }

  if @max_batch is some(most) and @min_batch > most { return :min_batch_above_max }
  for index, discount in @discounts {
    if discount.unit_price > @price_for(discount.from) { return :discount_raises_price(index) }
  }

  proof if rules.is_everyday_size(self) { everyday_size_fits(self) }
  if @cost_bound() is some(bound) and bound <= max_total { none } else { :too_large }
}

// An Int holds nine times this, which leaves room for the search to add and subtract a few costs.
pub const max_total = 1_000_000_000_000_000_000

// At least as much as any cost or stock that the search considers, or none if it overflows. It
// supposes that every period has an order which overshoots as far as a minimum batch or a discount
// could call for, and that every unit is bought at full price, stored from first to last, and
// charged its share of a full batch's fixed cost besides.
fn Problem.cost_bound(self) -> i128? {
  claim if result is some(bound) {
    bound == rules.cautious_total(self)
  } else {
    rules.cautious_total(self) > max_total
  }

  periods = i128(@demand.size)
  overshoot = max(@min_batch, @discounts.map(discount => discount.from).max() else 0)
  on_hand = @starting_stock + @lots.sum(lot => i128(lot.quantity))
  due = @deliveries.sum(each => if each.arrives < periods { i128(each.quantity) } else { 0 })
  units = on_hand + due + @demand.sum(demand => i128(demand)) + periods * max(overshoot, 1)
  fixed_share = @order_cost / max(@max_batch else Int.max_value(), 1)
  rate = max(@unit_price + periods * @holding_cost + fixed_share, 1)
  (try units.checked_mul(rate)).checked_add(periods * @order_cost)
}

// The demand can't be met. Some schedule serves every period before this one, and any that does
// leaves this one at least `missing` units short.
pub data Shortfall { period: Int, missing: Quantity }

Shortfall is Shown {
  fn text(self) -> Text {
    "period {@period} must fall short by {@missing.with_noun("unit", "units")}"
  }
}
