// The stock that's on hand or on its way, and the order in which it's used.

part proofs/shelf

import ./problem { Problem, Quantity, ShelfLife }
import ./rules { units_before }

// Each number is a position in Problem.lots, Problem.deliveries or Plan.orders. Carrying
// forward has no plan, so there an order's is its position in the list of passed periods.
pub type Source = starting_stock | lot(Int) | delivery(Int) | order(Int)

// Some units that a period takes from one source.
pub data Draw { source: Source, quantity: Quantity }

// The units that come from one source. Those on hand arrived as long before period 0 as their age.
pub data Supply { source: Source, arrives: i128, quantity: Quantity }

// All that a problem has without ordering any more, listed in the order that settles ties of age.
pub fn supplies_of(problem: Problem) -> List<Supply> {
  claim never panics
  claim result == rules.known_supplies(problem)
  claim are_ranked(result)
    and are_in_range(result)
    and every supply in result { supply.source is not :order(_) }

  arrives = -problem.starting_stock_age
  var supplies: List<Supply> = [
    Supply { source: :starting_stock, arrives, quantity: problem.starting_stock },
  ]

  for index, lot in problem.lots {
    supplies.push(Supply { source: :lot(index), arrives: -lot.age, quantity: lot.quantity })
  }

  for index, delivery in problem.deliveries {
    supplies.push(Supply {
      source: :delivery(index),
      arrives: delivery.arrives,
      quantity: delivery.quantity,
    })
  }

  supplies
}

pub type Shelf {
  pub readonly life: ShelfLife?,

  // What's left of each, oldest first. Those before `oldest` are used up or expired.
  pub readonly supplies: List<Supply>,
  oldest: Size = 0,

  // How many units had expired by the last period that was served.
  pub readonly expired: i128 = 0,
}
  claim are_in_order(@supplies) and are_in_range(@supplies) and @oldest <= @supplies.size
  claim 0 <= @expired <= @oldest * Int.max_value()

// Supplies that are equally old are used in the order that they're given.
pub fn Shelf.new(life: ShelfLife?, take supplies: List<Supply>) -> Shelf {
  proved require are_ranked(supplies) and are_in_range(supplies)
  claim never panics
  claim result.life == life and is_permutation(result.supplies, old supplies) and result.is_at(0)

  supplies.sort_by(supply => supply.arrives)
  Shelf { life, supplies }
}

// Takes as much of a period's demand as it can from the oldest usable stock. Periods have to be
// served in order.
pub fn Shelf.serve(edit self, period: Size, demand: Quantity) -> List<Draw> {
  proved require @is_at(period)

  spec fresh = (old self).first_fresh(period)
  spec usable = units_before(old @supplies, period + 1) - units_before(old @supplies, fresh)
  claim never panics
  claim terminates
  claim @life == old @life and @is_at(period) and @is_at(period + 1)
  claim result.sum(draw => draw.quantity) == min(demand, usable)
  claim gave(old @supplies, @supplies, result)
  claim took_oldest(old @supplies, @supplies, fresh, min(demand, usable))
  claim every draw in result { @could_give(draw, period) }
  claim @expired == units_before(old @supplies, fresh)

  @set_aside_expired(period)
  proof @counts_expired(period)

  var draws = List<Draw>(), needed = demand
  while needed > 0 and @oldest < @supplies.size and @supplies[@oldest].arrives <= period {
    invariant draws.sum(draw => draw.quantity) == demand - needed
    invariant units_before(@supplies, period + 1)
      == units_before(old @supplies, period + 1) - (demand - needed)
    invariant gave(old @supplies, @supplies, draws)
    invariant took_oldest(old @supplies, @supplies, fresh, demand - needed)
    decreases (@supplies.size - @oldest, needed)

    proof @oldest_is_next(period)
    edit supply = @supplies[@oldest]
    quantity = min(needed, supply.quantity)
    if quantity > 0 { draws.push(Draw { source: supply.source, quantity }) }
    supply.quantity -= quantity
    needed -= quantity
    if supply.quantity == 0 { @oldest += 1 }
  }

  proof @counts_usable(period)
  draws
}

fn Shelf.set_aside_expired(edit self, period: Size) {
  proved require @is_at(period)
  claim never panics
  claim terminates
  claim @life == old @life
    and @supplies == old @supplies
    and @is_at(period)
    and @is_fresh_in(period)

  life = @life else return
  while @oldest < @supplies.size and @supplies[@oldest].arrives <= period - life {
    @expired += @supplies[@oldest].quantity
    @oldest += 1
  }
}
