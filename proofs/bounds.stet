// Why the search's numbers fit in an Int.
//
// A stage can safely follow any curve whose costs are within max_total of 0, and whose slopes are
// no steeper than the cautious estimate's rate. That's is_within_max_total, and this file shows
// that it's enough. proofs/window.stet and proofs/outlook.stet show that their curves have it.

part of search

// What the estimate says of each period, offer and level.

// What a period can cost, beyond the units that raise the level.
spec fn allowance(problem: Problem) -> Int {
  problem.order_cost + rules.cautious_rate(problem) * rules.overshoot(problem)
}

// The least that a unit can cost in this period. It falls from one period to the next.
spec fn least_rate(problem: Problem, period: Int) -> Int {
  most = max(largest_batch(problem), 1)
  rules.best_price(problem.unit_price, problem.discounts, most)
    + storage_from(problem, period)
    + problem.order_cost / most
}

spec fn least_cost(problem: Problem, period: Int, level: Int) -> Int {
  least_rate(problem, period) * level
}

spec fn most_cost(problem: Problem, period: Int, level: Int) -> Int {
  rules.cautious_rate(problem) * level + period * allowance(problem)
}

proof fn least_rate_falls(problem: Problem, period: Int) {
  require 0 <= period < problem.demand.size
  claim 0
    <= least_rate(problem, period + 1)
    <= least_rate(problem, period)
    <= rules.cautious_rate(problem)
}

// Whether the estimate allows for this offer's smallest order and its rate.
spec fn is_estimated_offer(problem: Problem, period: Int, offer: Offer) -> Bool {
  offer.least <= rules.overshoot(problem)
    and offer.fixed == problem.order_cost
    and least_rate(problem, period)
      <= offer.rate + offer.fixed / offer.most
      <= rules.cautious_rate(problem)
}

proof fn offers_are_estimated(problem: Problem, period: Int, offers: [Offer]) {
  require rules.is_valid(problem) and 0 <= period < problem.demand.size
  require lists_offers(problem, period, offers)
  claim every offer in offers { is_estimated_offer(problem, period, offer) }
  claim offers.is_empty() or any offer in offers {
    offer.rate + offer.fixed / offer.most == least_rate(problem, period)
  }

  best = rules.best_price(problem.unit_price, problem.discounts, max(largest_batch(problem), 1))
  prove any price in all_prices(problem) {
    price.from <= max(largest_batch(problem), 1) and price.unit_price == best
  }
}

// The estimate is at most max_total, and so is each of its parts.
proof fn estimate_fits(problem: Problem) {
  require rules.is_valid(problem)

  spec rate = rules.cautious_rate(problem)
  claim 0 <= all_need(problem) <= problem.demand.sum() <= rules.cautious_units(problem) <= max_total
  claim most_cost(problem, problem.demand.size, all_need(problem)) <= max_total
  claim if problem.demand.size > 0 {
    rate <= rate * rules.overshoot(problem) <= max_total
      and rules.overshoot(problem) <= max_total
      and problem.order_cost <= max_total
  }

  levels.shares_fit(problem, problem.demand.size)
  counting.demand_until_expiry_rises(problem, problem.demand.size)
  prove rules.known_units(problem) >= 0
}

proof fn level_fits(problem: Problem, period: Int, level: Int) {
  require rules.is_valid(problem)
    and 0 <= period <= problem.demand.size
    and 0 <= level <= all_need(problem)
  claim level <= max_total and rules.cautious_rate(problem) * level <= max_total
  claim -max_total <= least_cost(problem, period, level)
    and most_cost(problem, period, level) <= max_total

  estimate_fits(problem)
}

// What a stage needs of a curve.

// Whether its costs are from `least` to max_total, and it's nowhere steeper than the estimate's
// rate.
spec fn is_within_max_total(problem: Problem, least: Int, curve: Curve) -> Bool {
  curve.start >= 0 and every level in curve.start..curve.end {
    curve.line_at(level).slope <= rules.cautious_rate(problem)
      and least <= curve.value(level) <= max_total
  }
}

proof fn curve_fits(problem: Problem, curve: Curve) {
  require rules.is_valid(problem)
  require is_within_max_total(problem, -max_total, curve) and curve.end <= all_need(problem) + 1
  claim curve.fits()
  claim if is_within_max_total(problem, 0, curve) {
    curve.is_safe_to(all_need(problem)) and curve.is_safe_to(curve.end - 1)
  }

  level_fits(problem, 0, all_need(problem))
}

proof fn curve_can_be_followed(problem: Problem, period: Int, stage: Stage, before: Curve) {
  require rules.is_valid(problem) and 0 <= period < problem.demand.size
  require lists_offers(problem, period, stage.offers)
    and is_within_max_total(problem, -max_total, before)
  require before.end - 1 <= stage.ceiling and 0 <= stage.ceiling <= all_need(problem)
  claim stage.can_follow(before)

  curve_fits(problem, before)
  offers_are_estimated(problem, period, stage.offers)
  estimate_fits(problem)
  level_fits(problem, period, stage.ceiling)
  prove every offer in stage.offers {
    every segment in before.segments { stage.has_room(offer, segment) }
  } by {
    prove before.line_at(segment.first) == segment.line == before.line_at(segment.last)
    prove rules.cautious_rate(problem) * max(stage.ceiling, offer.least) <= max_total
  }
}

// The same two facts, for one of the curves that the search has traced.
proof fn Search.traced_curve_fits(self, curves: [Curve], period: Int) {
  require @is_traced_by(curves) and 0 <= period < curves.size

  spec curve = curves[period]
  claim curve.fits()
    and every level in curve.start..curve.end { -max_total <= curve.value(level) <= max_total }

  if period > 0 { ceilings_rise(@problem, period - 1) }
  curve_fits(@problem, curve)
}

proof fn Search.traced_curve_can_be_followed(self, curves: [Curve], period: Int) {
  require @is_traced_by(curves) and 0 <= period < curves.size and period < @stages.size

  spec stage = @stages[period]
  claim stage.can_follow(curves[period]) and curves[period].start <= stage.floor

  ceilings_rise(@problem, period)
  levels.floors_rise(@problem, period)
  curve_can_be_followed(@problem, period, stage, curves[period])
}
