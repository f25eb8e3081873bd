// What the user asks for: the demand, the costs and the supplier's terms.

// A number of whole units of the item.
pub type Quantity = Int where it >= 0

// An amount in whatever unit the caller chooses, such as cents, as long as it's the same for all.
pub type Money = Int where it >= 0

// A number of periods.
pub type Periods = Int where it >= 0

pub data Problem {
  // How many units each period needs. Periods are numbered from 0.
  demand: List<Quantity>,

  // The fixed charge for each order.
  order_cost: Money,

  // The charge for each unit that's in stock at the end of a period.
  holding_cost: Money,

  // The price of each unit.
  unit_price: Money = 0,

  // An order that's placed in period 0 arrives at the start of this period.
  delay: Periods = 0,

  // What's already in stock when period 0 opens.
  starting_stock: Quantity = 0,

  // The limits on the size of an order. A period has at most one order.
  min_batch: Quantity = 0,
  max_batch: Quantity? = none,
}

// Why a problem was refused without a search.
pub type InvalidProblem = min_batch_above_max

InvalidProblem is Shown {
  fn text(self) -> Text {
    match self {
      :min_batch_above_max => "the minimum batch is larger than the maximum"
    }
  }
}

pub fn Problem.fault(self) -> InvalidProblem? {
  if @max_batch is some(most) and @min_batch > most { return :min_batch_above_max }
  none
}
