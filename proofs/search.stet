// Why the search is right. A schedule that works stays at or above each stage's floor, and the
// curves never cost more than it does, so a schedule that costs what the last curve says is the
// cheapest.

part of search

proof fn Search.stage_is_in_order(self, period: Int) {
  require works_until(@problem, rules.fullest(@problem), @stages.size)
  require 0 <= period < @stages.size

  spec stage = @stages[period]
  claim 0 <= stage.floor <= stage.ceiling <= all_need(@problem) <= max_total
  claim if period > 0 {
    @stages[period - 1].floor <= stage.floor and @stages[period - 1].ceiling <= stage.ceiling
  }

  estimate_fits(@problem)
  ceilings_rise(@problem, period)
  levels.floor_is_reached(@problem, rules.fullest(@problem), period + 1)
}

// What the search charges, which includes storage to the end of the plan.

spec fn order_outlay(problem: Problem, period: Int, quantity: Int) -> Int {
  rules.order_charge(problem, quantity) + storage_from(problem, period) * quantity
}

spec fn outlay(problem: Problem, schedule: [Quantity], from: Int, until: Int) -> Int {
  decreases until - from

  if from >= until { return 0 }
  order_outlay(problem, from, schedule.get(from) else 0)
    + outlay(problem, schedule, from + 1, until)
}

proof fn outlay_grows(problem: Problem, schedule: [Quantity], from: Int, period: Int) {
  require 0 <= from <= period < schedule.size
  claim outlay(problem, schedule, from, period + 1)
    == outlay(problem, schedule, from, period) + order_outlay(problem, period, schedule[period])
  decreases period - from

  if from < period { outlay_grows(problem, schedule, from + 1, period) }
}

// The part of the storage bill that doesn't depend on the schedule.
spec fn common_storage(problem: Problem, until: Int) -> Int {
  if until <= 0 { return 0 }
  common_storage(problem, until - 1)
    + rules.closing_stock(problem, [], until - 1) * problem.holding_cost
}

proof fn outlay_gives_cost(problem: Problem, schedule: [Quantity], until: Int) {
  require 0 <= until <= schedule.size
  claim outlay(problem, schedule, 0, until) + common_storage(problem, until)
    == schedule[..until].sum(quantity => rules.order_charge(problem, quantity))
      + range_list(0, until)
        .sum(period => rules.closing_stock(problem, schedule, period) * problem.holding_cost)
      + storage_from(problem, until) * rules.total_before(schedule, until)

  if until > 0 {
    outlay_gives_cost(problem, schedule, until - 1)
    outlay_grows(problem, schedule, 0, until - 1)
    counting.total_grows(schedule, until - 1)
  }
}

proof fn Search.step_is_real(self, period: Int, before: Curve, goal: Goal, step: Step) {
  require 0 <= period < @stages.size and @stages[period].is_step(before, goal, step)
  claim rules.can_arrive(@problem, period, step.quantity)
  claim order_outlay(@problem, period, step.quantity) <= goal.budget - step.remaining.budget

  prove every offer in @stages[period].offers {
    if offer.least <= step.quantity <= offer.most {
      is_real(@problem, period, offer, step.quantity)
    }
  } by {
    offer_is_real(@problem, period, @stages[period].offers, offer, step.quantity)
  }
}

spec fn is_real(problem: Problem, period: Int, offer: Offer, quantity: Int) -> Bool {
  rules.can_arrive(problem, period, quantity)
    and order_outlay(problem, period, quantity) <= offer.charge(quantity)
}

proof fn offer_is_real(
  problem: Problem,
  period: Int,
  offers: [Offer],
  offer: Offer,
  quantity: Int,
) {
  require lists_offers(problem, period, offers)
    and offers.has(offer)
    and offer.least <= quantity <= offer.most
  claim is_real(problem, period, offer, quantity)

  best = rules.best_price(problem.unit_price, problem.discounts, quantity)
  prove every price in all_prices(problem) {
    if price.from <= quantity { best <= price.unit_price }
  }
}

proof fn order_is_offered(problem: Problem, period: Int, offers: [Offer], quantity: Quantity) {
  require lists_offers(problem, period, offers)
  require quantity > 0 and rules.can_arrive(problem, period, quantity)
  claim any offer in offers {
    offer.least <= quantity <= offer.most
      and offer.charge(quantity) == order_outlay(problem, period, quantity)
  }

  best = rules.best_price(problem.unit_price, problem.discounts, quantity)
  prove any price in all_prices(problem) { price.from <= quantity and price.unit_price == best }
}

// The curves.

// Whether these are the curves for the start of the first few periods.
spec fn Search.is_traced_by(self, curves: [Curve]) -> Bool {
  1 <= curves.size <= @stages.size + 1
    and curves[0].start == 0
    and curves[0].end == 1
    and (every level in 0..curves[0].end { curves[0].value(level) == 0 })
    and (every curve in curves { is_within_max_total(@problem, -max_total, curve) })
    and every period in 1..curves.size {
      @stages[period - 1].leads(curves[period - 1], curves[period])
        and curves[period].end <= @stages[period - 1].ceiling + 1
    }
}

// Whether none of them has been straightened.
spec fn Search.is_exact(self, curves: [Curve]) -> Bool {
  curves.size <= @stages.size + 1
    and (every curve in curves { curve.rises() })
    and every period in 1..curves.size {
      @stages[period - 1].achieves(curves[period - 1], curves[period])
    }
}

spec fn lowest(curve: Curve) -> Int { curve.value(curve.start) }

// The last curve allows for every way to finish from a level on an earlier one.
proof fn Search.curves_bound(
  self,
  curves: [Curve],
  period: Int,
  level: Int,
  cost: Int,
  budget: Int,
) {
  require curves.size == @stages.size + 1 and @is_traced_by(curves) and 0 <= period < curves.size
  require curves[period].reaches(level, cost) and can_finish(@problem, period, level, budget)
  claim curves[@stages.size].reaches(all_need(@problem), cost + budget)
  decreases @stages.size - period

  if period == @stages.size {
    if period > 0 { ceilings_rise(@problem, period - 1) }
  } else {
    ceilings_rise(@problem, period)
    prove every quantity: Quantity {
      if finishes_by(@problem, period, level, budget, quantity) {
        any low: Quantity { finishes_low(@problem, period, level, budget, low) }
      }
    } by {
      some_order_stays_low(@problem, period, level, budget, quantity)
    }

    prove every low: Quantity {
      if finishes_low(@problem, period, level, budget, low) {
        curves[@stages.size].reaches(all_need(@problem), cost + budget)
      }
    } by {
      stage = @stages[period]
      order_is_counted(@problem, period, stage, curves[period], curves[period + 1], level, low)
      spent = order_outlay(@problem, period, low)
      @curves_bound(
        curves,
        period + 1,
        min(level + low, stage.ceiling),
        cost + spent,
        budget - spent,
      )
    }
  }
}

proof fn Search.lowest_bounds(self, curves: [Curve], rival: [Quantity]) {
  require curves.size == @stages.size + 1 and @is_traced_by(curves)
  require works_until(@problem, rival, @stages.size)
  require every quantity in rival { quantity <= Int.max_value() }

  spec final = curves[@stages.size]
  claim final.start < final.end and lowest(final) <= outlay(@problem, rival, 0, rival.size)

  schedule_finishes(@problem, rival, 0)
  @curves_bound(curves, 0, 0, 0, outlay(@problem, rival, 0, rival.size))
  prove final.start == all_need(@problem)
}

proof fn order_is_counted(
  problem: Problem,
  period: Int,
  stage: Stage,
  before: Curve,
  after: Curve,
  level: Int,
  quantity: Quantity,
) {
  require is_stage(problem, period, stage) and stage.leads(before, after)
  require 0 <= level <= stage.ceiling and before.start <= level < before.end
  require rules.can_arrive(problem, period, quantity)
  claim stage.counts(
    after,
    level + quantity,
    before.value(level) + order_outlay(problem, period, quantity),
  )

  if quantity > 0 { order_is_offered(problem, period, stage.offers, quantity) }
}

proof fn Search.beats(self, curves: [Curve], found: [Quantity], rival: [Quantity]) {
  require curves.size == @stages.size + 1 and @is_traced_by(curves) and found.size == @stages.size
  require outlay(@problem, found, 0, found.size) <= lowest(curves[@stages.size])
  require works_until(@problem, rival, @stages.size)
  require every quantity in rival { quantity <= Int.max_value() }
  claim rules.cost_of(@problem, found) <= rules.cost_of(@problem, rival)

  @lowest_bounds(curves, rival)
  outlay_gives_cost(@problem, found, @stages.size)
  outlay_gives_cost(@problem, rival, @stages.size)
}

proof fn Search.is_cheapest(self, curves: [Curve], found: [Quantity]) {
  require curves.size == @stages.size + 1 and @is_traced_by(curves) and found.size == @stages.size
  require outlay(@problem, found, 0, found.size) <= lowest(curves[@stages.size])
  claim rules.cannot_be_beaten(@problem, rules.cost_of(@problem, found))

  prove every rival: List<Quantity> {
    if rules.can_meet_demand(@problem, rival, @stages.size) {
      rules.cost_of(@problem, found) <= rules.cost_of(@problem, rival)
    }
  } by {
    allocation.works_exactly_if_met(@problem, rival, @stages.size)
    @beats(curves, found, rival)
  }
}

// Whether a schedule meets the demand, is within the estimate, and can't be beaten.
spec fn Search.is_answer(self, found: [Quantity]) -> Bool {
  rules.can_meet_demand(@problem, found, found.size)
    and works_until(@problem, found, found.size)
    and rules.known_units(@problem) + found.sum() <= rules.cautious_units(@problem)
    and rules.cannot_be_beaten(@problem, rules.cost_of(@problem, found))
}
