// Why the search finds a cheapest schedule. Costs here are outlays (see outlay.stet).
//
// 1. Any rival schedule that meets the demand shows that `can_finish` holds from level 0, with the
//    rival's outlay as its budget.
// 2. Wherever it holds, it does by an order that stays under the stage's ceiling, though that may
//    not be the rival's order. deferring.stet proves this.
// 3. The curves allow for every such order, and never overstate a cost. So the last curve's lowest
//    cost is no more than the rival's outlay.
// 4. The schedule that the search retraces costs no more than that, so no rival beats it.
//
// The search ends because a long enough window leaves the curves exact, and exact curves can always
// be retraced.

part of search

// The ways to finish a schedule.

// Whether the orders from this period on could meet the need from this level, within a budget.
spec fn can_finish(problem: Problem, period: Int, level: Int, budget: Int) -> Bool {
  decreases problem.demand.size - period

  if level < floor_at(problem, period) { return false }
  if period >= problem.demand.size { return budget >= 0 }

  any quantity: Quantity {
    rules.can_arrive(problem, period, quantity)
      and can_finish(
        problem,
        period + 1,
        min(level + quantity, most_usable_in(problem, period)),
        budget - order_outlay(problem, period, quantity),
      )
  }
}

// Whether they could, starting with an order of this size.
spec fn finishes_by(problem: Problem, period: Int, level: Int, budget: Int, quantity: Int) -> Bool {
  quantity >= 0
    and rules.can_arrive(problem, period, quantity)
    and can_finish(
      problem,
      period + 1,
      min(level + quantity, most_usable_in(problem, period)),
      budget - order_outlay(problem, period, quantity),
    )
}

proof fn schedule_finishes(problem: Problem, rival: [Quantity], period: Int) {
  require works_until(problem, rival, rival.size) and 0 <= period <= rival.size
  require every quantity in rival { quantity <= Int.max_value() }
  claim can_finish(
    problem,
    period,
    level_at(problem, rival, period),
    outlay(problem, rival, period, rival.size),
  )

  decreases rival.size - period

  if period > 0 { levels.floor_is_reached(problem, rival, period) }
  if period < rival.size { schedule_finishes(problem, rival, period + 1) }
}

// A higher level and a larger budget never make it harder to finish.
proof fn more_is_enough(
  problem: Problem,
  period: Int,
  level: Int,
  budget: Int,
  higher: Int,
  larger: Int,
) {
  require period >= 0 and can_finish(problem, period, level, budget)
  require higher >= level and larger >= budget
  claim can_finish(problem, period, higher, larger)
  decreases problem.demand.size - period

  if period < problem.demand.size {
    most_usable = most_usable_in(problem, period)
    prove every quantity: Quantity {
      if finishes_by(problem, period, level, budget, quantity) {
        can_finish(problem, period, higher, larger)
      }
    } by {
      spent = order_outlay(problem, period, quantity)
      more_is_enough(
        problem,
        period + 1,
        min(level + quantity, most_usable),
        budget - spent,
        min(higher + quantity, most_usable),
        larger - spent,
      )
    }
  }
}

// The curves.

// A stage's floor is under its ceiling, and neither is lower than the last stage's.
proof fn Search.stage_is_in_order(self, period: Int) {
  require works_until(@problem, rules.fullest(@problem), @stages.size)
  require 0 <= period < @stages.size

  spec stage = @stages[period]
  claim 0 <= stage.floor <= stage.ceiling <= all_need(@problem) <= max_total
  claim if period > 0 {
    @stages[period - 1].floor <= stage.floor and @stages[period - 1].ceiling <= stage.ceiling
  }

  estimate_fits(@problem)
  ceilings_rise(@problem, period)
  levels.floor_is_reached(@problem, rules.fullest(@problem), period + 1)
}

// Whether these are curves for the start of the first few periods. They may understate costs.
spec fn Search.is_traced_by(self, curves: [Curve]) -> Bool {
  1 <= curves.size <= @stages.size + 1
    and curves[0].start == 0
    and curves[0].end == 1
    and (every level in 0..curves[0].end { curves[0].value(level) == 0 })
    and (every curve in curves { is_within_max_total(@problem, -max_total, curve) })
    and every period in 1..curves.size {
      @stages[period - 1].leads(curves[period - 1], curves[period])
        and curves[period].end <= @stages[period - 1].ceiling + 1
    }
}

// Whether none of them understates a cost, as one does that a window has straightened or an outlook
// has cut off.
spec fn Search.is_exact(self, curves: [Curve]) -> Bool {
  curves.size <= @stages.size + 1
    and (every curve in curves { curve.rises() })
    and every period in 1..curves.size {
      @stages[period - 1].achieves(curves[period - 1], curves[period])
    }
}

spec fn lowest(curve: Curve) -> Int { curve.value(curve.start) }

proof fn order_is_counted(
  problem: Problem,
  period: Int,
  stage: Stage,
  before: Curve,
  after: Curve,
  level: Int,
  quantity: Quantity,
) {
  require is_stage(problem, period, stage) and stage.leads(before, after)
  require 0 <= level <= stage.ceiling and before.start <= level < before.end
  require rules.can_arrive(problem, period, quantity)
  claim stage.counts(
    after,
    level + quantity,
    before.value(level) + order_outlay(problem, period, quantity),
  )

  if quantity > 0 { order_is_offered(problem, period, stage.offers, quantity) }
}

// The last curve allows for every way to finish from a level on an earlier one.
proof fn Search.curves_bound(
  self,
  curves: [Curve],
  period: Int,
  level: Int,
  cost: Int,
  budget: Int,
) {
  require curves.size == @stages.size + 1 and @is_traced_by(curves) and 0 <= period < curves.size
  require curves[period].reaches(level, cost) and can_finish(@problem, period, level, budget)
  claim curves[@stages.size].reaches(all_need(@problem), cost + budget)
  decreases @stages.size - period

  if period == @stages.size {
    if period > 0 { ceilings_rise(@problem, period - 1) }
  } else {
    ceilings_rise(@problem, period)
    prove every quantity: Quantity {
      if finishes_by(@problem, period, level, budget, quantity) {
        any low: Quantity { finishes_low(@problem, period, level, budget, low) }
      }
    } by {
      some_order_stays_low(@problem, period, level, budget, quantity)
    }

    prove every low: Quantity {
      if finishes_low(@problem, period, level, budget, low) {
        curves[@stages.size].reaches(all_need(@problem), cost + budget)
      }
    } by {
      stage = @stages[period]
      order_is_counted(@problem, period, stage, curves[period], curves[period + 1], level, low)
      spent = order_outlay(@problem, period, low)
      @curves_bound(
        curves,
        period + 1,
        min(level + low, stage.ceiling),
        cost + spent,
        budget - spent,
      )
    }
  }
}

proof fn Search.lowest_bounds(self, curves: [Curve], rival: [Quantity]) {
  require curves.size == @stages.size + 1 and @is_traced_by(curves)
  require works_until(@problem, rival, @stages.size)
  require every quantity in rival { quantity <= Int.max_value() }

  spec final = curves[@stages.size]
  claim final.start < final.end and lowest(final) <= outlay(@problem, rival, 0, rival.size)

  schedule_finishes(@problem, rival, 0)
  @curves_bound(curves, 0, 0, 0, outlay(@problem, rival, 0, rival.size))
  prove final.start == all_need(@problem)
}

// The schedule that they lead back to.

proof fn Search.beats(self, curves: [Curve], found: [Quantity], rival: [Quantity]) {
  require curves.size == @stages.size + 1 and @is_traced_by(curves) and found.size == @stages.size
  require outlay(@problem, found, 0, found.size) <= lowest(curves[@stages.size])
  require works_until(@problem, rival, @stages.size)
  require every quantity in rival { quantity <= Int.max_value() }
  claim rules.cost_of(@problem, found) <= rules.cost_of(@problem, rival)

  @lowest_bounds(curves, rival)
  outlay_gives_cost(@problem, found, @stages.size)
  outlay_gives_cost(@problem, rival, @stages.size)
}

proof fn Search.is_cheapest(self, curves: [Curve], found: [Quantity]) {
  require curves.size == @stages.size + 1 and @is_traced_by(curves) and found.size == @stages.size
  require outlay(@problem, found, 0, found.size) <= lowest(curves[@stages.size])
  claim rules.cannot_be_beaten(@problem, rules.cost_of(@problem, found))

  prove every rival: List<Quantity> {
    if rules.can_meet_demand(@problem, rival, @stages.size) {
      rules.cost_of(@problem, found) <= rules.cost_of(@problem, rival)
    }
  } by {
    allocation.works_exactly_if_met(@problem, rival, @stages.size)
    @beats(curves, found, rival)
  }
}

// Whether a schedule meets the demand, is within the estimate, and can't be beaten.
spec fn Search.is_answer(self, found: [Quantity]) -> Bool {
  rules.can_meet_demand(@problem, found, found.size)
    and works_until(@problem, found, found.size)
    and rules.known_units(@problem) + found.sum() <= rules.cautious_units(@problem)
    and rules.cannot_be_beaten(@problem, rules.cost_of(@problem, found))
}
