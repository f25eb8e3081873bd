// Why the search needn't go over two full batches above a floor: an order that takes a schedule
// there can be made smaller, and the schedule then finished for less.
//
// This is step 2 of the argument in proofs/search.stet, which defines `can_finish`. It only uses
// the last lemma here, some_order_stays_low.

part of search

// A schedule that's being changed, as it stands when a period opens. Some of its `stock` is past
// what's `usable`. It includes an earlier order, `moved`, of which `left` units have yet to be
// shared out.
spec data Change { period: Int, stock: Int, usable: Int, budget: Int, moved: Int, left: Int }

spec fn Change.finishes(self, problem: Problem, fewer: Int, extra: Int) -> Bool {
  can_finish(problem, @period, min(@stock - fewer, @usable), @budget + extra)
}

spec fn Change.can_start(self, problem: Problem) -> Bool {
  problem.max_batch is some(most)
    and problem.delay <= @period <= problem.demand.size
    and 0 < @left <= @moved
    and problem.min_batch <= @moved <= most
    and @stock - @moved - @left >= floor_at(problem, @period)
    and @finishes(problem, 0, 0)
}

spec fn unit_outlay(problem: Problem, period: Int, quantity: Int) -> Int {
  rules.best_price(problem.unit_price, problem.discounts, quantity) + storage_from(problem, period)
}

// The later orders can take the units that are left, at no more than the moved order's price.
spec fn Change.can_share(self, problem: Problem) -> Bool {
  @finishes(problem, @left, @left * unit_outlay(problem, @period, @moved))
}

// The moved order can change places with a later one of this size, or with no order.
spec fn Change.can_swap(self, problem: Problem, smaller: Int) -> Bool {
  0 <= smaller < @moved
    and (smaller == 0 or smaller >= problem.min_batch)
    and @finishes(
      problem,
      @moved - smaller,
      order_outlay(problem, @period, @moved) - order_outlay(problem, @period, smaller),
    )
}

spec fn Change.can_end(self, problem: Problem) -> Bool {
  @can_share(problem) or any smaller: Quantity { @can_swap(problem, smaller) }
}

// The change after a period whose order had this size, and has taken `added` more units.
spec fn Change.after(self, problem: Problem, quantity: Int, added: Int) -> Change {
  Change {
    period: @period + 1,
    stock: @stock + quantity,
    usable: min(@usable + quantity, most_usable_in(problem, @period)),
    budget: @budget - order_outlay(problem, @period, quantity),
    moved: @moved,
    left: @left - added,
  }
}

spec fn Change.goes_on_by(self, problem: Problem, quantity: Int) -> Bool {
  @can_start(problem)
    and @period < problem.demand.size
    and finishes_by(problem, @period, min(@stock, @usable), @budget, quantity)
}

// The later orders are topped up in turn. Either they take all of the moved order, or a smaller one
// comes first, before they've had room for a batch. So two batches to spare are enough.
proof fn Change.ends(self, problem: Problem) {
  require @can_start(problem)
  claim @can_end(problem)
  decreases problem.demand.size - @period

  if @period < problem.demand.size {
    prove every quantity: Quantity {
      if @goes_on_by(problem, quantity) { @can_end(problem) }
    } by {
      is_closed = rules.is_closed(problem, @period)
      added = if is_closed { 0 } else { min(largest_batch(problem) - quantity, @left) }
      next = @after(problem, quantity, added)
      if not is_closed and quantity < @moved {
        @swaps_here(problem, quantity)
      } else if added == @left {
        @shares_here(problem, quantity, added)
      } else {
        next.ends(problem)
        if next.can_share(problem) {
          // What the later orders can share, they can share with this one.
          @shares_here(problem, quantity, added)
        } else {
          prove every smaller: Quantity {
            if next.can_swap(problem, smaller) { @can_swap(problem, smaller) }
          } by {
            @swaps_later(problem, quantity, added, smaller)
          }
        }
      }
    }
  }
}

// Every way to end the change comes down to this period's new order, and a way to finish after it.
proof fn Change.orders(
  self,
  problem: Problem,
  fewer: Int,
  extra: Int,
  quantity: Quantity,
  level: Int,
  budget: Int,
) {
  require @can_start(problem) and @period < problem.demand.size and fewer <= @moved
  require rules.can_arrive(problem, @period, quantity)
    and can_finish(problem, @period + 1, level, budget)
  require level <= min(min(@stock - fewer, @usable) + quantity, most_usable_in(problem, @period))
  require budget <= @budget + extra - order_outlay(problem, @period, quantity)
  claim @finishes(problem, fewer, extra)

  start = min(@stock - fewer, @usable)
  more_is_enough(
    problem,
    @period + 1,
    level,
    budget,
    min(start + quantity, most_usable_in(problem, @period)),
    @budget + extra - order_outlay(problem, @period, quantity),
  )
}

proof fn Change.swaps_here(self, problem: Problem, quantity: Quantity) {
  require @goes_on_by(problem, quantity)
    and not rules.is_closed(problem, @period)
    and quantity < @moved
  claim @can_swap(problem, quantity)

  next = @after(problem, quantity, 0)
  extra = order_outlay(problem, @period, @moved) - order_outlay(problem, @period, quantity)
  @orders(problem, @moved - quantity, extra, @moved, min(next.stock, next.usable), next.budget)
}

proof fn Change.swaps_later(self, problem: Problem, quantity: Quantity, added: Int, smaller: Int) {
  spec next = @after(problem, quantity, added)

  require @goes_on_by(problem, quantity) and next.can_swap(problem, smaller)

  claim @can_swap(problem, smaller)

  fewer = @moved - smaller
  extra = order_outlay(problem, @period, @moved) - order_outlay(problem, @period, smaller)
  later = order_outlay(problem, next.period, @moved) - order_outlay(problem, next.period, smaller)
  @orders(
    problem,
    fewer,
    extra,
    quantity,
    min(next.stock - fewer, next.usable),
    next.budget + later,
  )
}

proof fn Change.shares_here(self, problem: Problem, quantity: Quantity, added: Int) {
  spec next = @after(problem, quantity, added)

  require @goes_on_by(problem, quantity) and 0 <= added <= @left
  require added == 0 or (quantity >= @moved and quantity + added <= largest_batch(problem))
  require added == @left or next.can_share(problem)

  claim @can_share(problem)

  rate = unit_outlay(problem, @period, @moved)
  later = next.left * unit_outlay(problem, next.period, @moved)
  if added > 0 {
    topping_up_is_no_dearer(problem, @period, @moved, quantity, added)
  }

  @orders(
    problem,
    @left,
    @left * rate,
    quantity + added,
    min(next.stock - next.left, next.usable),
    next.budget + later,
  )
}

proof fn topping_up_is_no_dearer(
  problem: Problem,
  period: Int,
  moved: Int,
  quantity: Int,
  added: Int,
) {
  require 0 < moved <= quantity and added > 0
  claim order_outlay(problem, period, quantity + added)
    <= order_outlay(problem, period, quantity) + added * unit_outlay(problem, period, moved)
}

// It's strictly cheaper, so no cheapest schedule is left out, and ties are settled as they would be
// without the ceiling.
proof fn a_smaller_order_is_cheaper(
  problem: Problem,
  period: Int,
  level: Int,
  budget: Int,
  quantity: Quantity,
) {
  require 0 <= period < problem.demand.size
    and finishes_by(problem, period, level, budget, quantity)
  require level
    <= ceiling_in(problem, period)
    < min(level + quantity, most_usable_in(problem, period))
  claim any smaller: Quantity {
    smaller < quantity and finishes_by(problem, period, level, budget - 1, smaller)
  }

  most_usable = most_usable_in(problem, period)
  change = Change {
    period: period + 1,
    stock: level + quantity,
    usable: most_usable,
    budget: budget - order_outlay(problem, period, quantity),
    moved: quantity,
    left: quantity,
  }

  change.ends(problem)
  if change.can_share(problem) {
    shared = quantity * unit_outlay(problem, period + 1, quantity)
    lower = min(level, most_usable)
    more_is_enough(problem, period + 1, lower, change.budget + shared, lower, budget - 1)
    prove finishes_by(problem, period, level, budget - 1, 0)
  } else {
    prove every smaller: Quantity {
      if change.can_swap(problem, smaller) {
        finishes_by(problem, period, level, budget - 1, smaller)
      }
    } by {
      lower = min(level + smaller, most_usable)
      extra =
        order_outlay(problem, period + 1, quantity) - order_outlay(problem, period + 1, smaller)
      left = budget - 1 - order_outlay(problem, period, smaller)
      more_is_enough(problem, period + 1, lower, change.budget + extra, lower, left)
    }
  }
}

// Like finishes_by, for an order that stays under the stage's ceiling.
spec fn finishes_low(
  problem: Problem,
  period: Int,
  level: Int,
  budget: Int,
  quantity: Int,
) -> Bool {
  finishes_by(problem, period, level, budget, quantity)
    and min(level + quantity, most_usable_in(problem, period)) <= ceiling_in(problem, period)
}

proof fn some_order_stays_low(
  problem: Problem,
  period: Int,
  level: Int,
  budget: Int,
  quantity: Quantity,
) {
  require 0 <= period < problem.demand.size
    and finishes_by(problem, period, level, budget, quantity)
  require level <= ceiling_in(problem, period)
  claim any low: Quantity { finishes_low(problem, period, level, budget, low) }
  decreases quantity

  if not finishes_low(problem, period, level, budget, quantity) {
    a_smaller_order_is_cheaper(problem, period, level, budget, quantity)
    prove every smaller: Quantity {
      if smaller < quantity and finishes_by(problem, period, level, budget - 1, smaller) {
        any low: Quantity { finishes_low(problem, period, level, budget, low) }
      }
    } by {
      next = min(level + smaller, most_usable_in(problem, period))
      left = budget - order_outlay(problem, period, smaller)
      more_is_enough(problem, period + 1, next, left - 1, next, left)
      some_order_stays_low(problem, period, level, budget, smaller)
    }
  }
}
