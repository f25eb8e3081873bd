// The stock that's on hand or on its way, and the order in which it's used.

import ./problem { Problem, Quantity, ShelfLife }
import ./rules

// Each number is a position in Problem.lots, Problem.deliveries or Plan.orders.
pub type Source = starting_stock | lot(Int) | delivery(Int) | order(Int)

// Some units that a period takes from one source.
pub data Draw { source: Source, quantity: Quantity }

// The units that come from one source. Those on hand arrived as long before period 0 as their age.
pub data Supply { source: Source, arrives: i128, quantity: Quantity }

// All that a problem has without ordering any more, listed in the order that settles ties of age.
pub fn supplies_of(problem: Problem) -> List<Supply> {
  claim never panics
  claim result == rules.known_supplies(problem)

  arrives = -problem.starting_stock_age
  var supplies: List<Supply> = [
    Supply { source: :starting_stock, arrives, quantity: problem.starting_stock },
  ]

  for index, lot in problem.lots {
    supplies.push(Supply { source: :lot(index), arrives: -lot.age, quantity: lot.quantity })
  }

  for index, delivery in problem.deliveries {
    supplies.push(Supply {
      source: :delivery(index),
      arrives: delivery.arrives,
      quantity: delivery.quantity,
    })
  }

  supplies
}

pub type Shelf {
  life: ShelfLife?,

  // What's left of each, oldest first. Those before `oldest` are used up or expired.
  pub readonly supplies: List<Supply>,
  oldest: Size = 0,

  // How many units had expired by the last period that was served.
  pub readonly expired: i128 = 0,
}

// Supplies that are equally old are used in the order that they're given.
pub fn Shelf.new(life: ShelfLife?, take supplies: List<Supply>) -> Shelf {
  supplies.sort_by(supply => supply.arrives)
  Shelf { life, supplies }
}

// Takes as much of a period's demand as it can from the oldest usable stock. Periods have to be
// served in order.
pub fn Shelf.serve(edit self, period: Size, demand: Quantity) -> List<Draw> {
  @set_aside_expired(period)

  var draws = List<Draw>(), needed = demand
  while needed > 0 and @oldest < @supplies.size and @supplies[@oldest].arrives <= period {
    edit supply = @supplies[@oldest]
    quantity = min(needed, supply.quantity)
    if quantity > 0 { draws.push(Draw { source: supply.source, quantity }) }
    supply.quantity -= quantity
    needed -= quantity
    if supply.quantity == 0 { @oldest += 1 }
  }

  draws
}

fn Shelf.set_aside_expired(edit self, period: Size) {
  life = @life else return
  while @oldest < @supplies.size and @supplies[@oldest].arrives <= period - life {
    @expired += @supplies[@oldest].quantity
    @oldest += 1
  }
}
