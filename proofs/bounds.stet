// Why the search's numbers stay within the cautious estimate. Getting to a level costs at most the
// estimate's rate for each unit, plus a fixed charge and an overshoot for each period.
// Straightening lowers costs, but never below what the units would cost at the best rate.

part of search

// What a period can cost, beyond the units that raise the level.
spec fn allowance(problem: Problem) -> Int {
  problem.order_cost + rules.cautious_rate(problem) * rules.overshoot(problem)
}

// The least that a unit can cost in this period. It falls from one period to the next.
spec fn least_rate(problem: Problem, period: Int) -> Int {
  most = max(largest_batch(problem), 1)
  rules.best_price(problem.unit_price, problem.discounts, most)
    + storage_from(problem, period)
    + problem.order_cost / most
}

spec fn least_cost(problem: Problem, period: Int, level: Int) -> Int {
  least_rate(problem, period) * level
}

spec fn most_cost(problem: Problem, period: Int, level: Int) -> Int {
  rules.cautious_rate(problem) * level + period * allowance(problem)
}

// Whether a curve is between one period's least costs and another's most.
spec fn is_between(problem: Problem, earlier: Int, later: Int, curve: Curve) -> Bool {
  curve.start >= 0 and every level in curve.start..curve.end {
    curve.line_at(level).slope <= rules.cautious_rate(problem)
      and least_cost(problem, earlier, level)
        <= curve.value(level)
        <= most_cost(problem, later, level)
  }
}

spec fn is_bounded(problem: Problem, period: Int, curve: Curve) -> Bool {
  is_between(problem, period, period, curve)
}

spec fn is_bounded_offer(problem: Problem, period: Int, offer: Offer) -> Bool {
  offer.least <= rules.overshoot(problem)
    and offer.fixed == problem.order_cost
    and least_rate(problem, period)
      <= offer.rate + offer.fixed / offer.most
      <= rules.cautious_rate(problem)
}

proof fn least_rate_falls(problem: Problem, period: Int) {
  require 0 <= period < problem.demand.size
  claim 0
    <= least_rate(problem, period + 1)
    <= least_rate(problem, period)
    <= rules.cautious_rate(problem)
}

proof fn offers_are_bounded(problem: Problem, period: Int, offers: [Offer]) {
  require rules.is_valid(problem) and 0 <= period < problem.demand.size
  require lists_offers(problem, period, offers)
  claim every offer in offers { is_bounded_offer(problem, period, offer) }
  claim offers.is_empty() or any offer in offers {
    offer.rate + offer.fixed / offer.most == least_rate(problem, period)
  }

  best = rules.best_price(problem.unit_price, problem.discounts, max(largest_batch(problem), 1))
  prove any price in all_prices(problem) {
    price.from <= max(largest_batch(problem), 1) and price.unit_price == best
  }
}

proof fn order_is_bounded(
  problem: Problem,
  period: Int,
  before: Curve,
  offer: Offer,
  segment: Segment,
  level: Int,
) {
  require 0 <= period < problem.demand.size and is_bounded(problem, period, before)
  require is_bounded_offer(problem, period, offer) and before.segments.has(segment)
  require level >= 0 and offer.best_start(segment, level) <= segment.last
  claim segment.line.slope <= rules.cautious_rate(problem)
  claim least_cost(problem, period, level) <= offer.best_cost(segment, level)
  claim if level >= segment.first {
    offer.best_cost(segment, level) <= most_cost(problem, period + 1, level)
  }

  from = offer.best_start(segment, level)
  quantity = offer.best_quantity(segment, level)
  rate = rules.cautious_rate(problem)
  prove before.line_at(from) == segment.line
  prove offer.fixed / offer.most * quantity <= offer.fixed
  prove least_rate(problem, period) * quantity
    <= offer.charge(quantity)
    <= offer.fixed + rate * quantity
  prove least_rate(problem, period) * level <= least_rate(problem, period) * (from + quantity)
  prove if level >= segment.first {
    rate * (from + quantity) <= rate * (level + rules.overshoot(problem))
  }
}

proof fn advance_is_bounded(
  problem: Problem,
  period: Int,
  stage: Stage,
  before: Curve,
  after: Curve,
) {
  require rules.is_valid(problem)
    and 0 <= period < problem.demand.size
    and is_stage(problem, period, stage)
  require is_bounded(problem, period, before) and before.start <= stage.floor
  require stage.leads(before, after) and stage.achieves(before, after)
  claim is_between(problem, period, period + 1, after)

  prove every level in after.start..after.end {
    every offer in stage.offers {
      every segment in before.segments {
        if offer.gives(segment, level, after.line_at(level)) {
          after.line_at(level).slope <= rules.cautious_rate(problem)
            and least_cost(problem, period, level) <= after.value(level)
            and if level >= before.end {
              after.value(level) <= most_cost(problem, period + 1, level)
            }
        }
      }
    }
  } by {
    order_is_bounded(problem, period, before, offer, segment, level)
  }
}

proof fn next_is_bounded(problem: Problem, period: Int, after: Curve, kept: Curve) {
  require 0 <= period < problem.demand.size and is_between(problem, period, period + 1, after)
  require kept.is_under(after) and kept.end == after.end
  require every level in after.start..after.end {
    kept.meets(after, level) or after.touches(kept.line_at(level), least_rate(problem, period))
  }

  claim is_bounded(problem, period + 1, kept)

  prove every level in kept.start..kept.end {
    least_cost(problem, period, level) <= kept.value(level)
  }
}

proof fn first_is_bounded(problem: Problem, curve: Curve) {
  require curve.start == 0 and curve.end == 1
  require every level in 0..curve.end { curve.line_at(level) == Line { base: 0, slope: 0 } }
  claim is_bounded(problem, 0, curve)
}

// The estimate is at most max_total, and so are all of those.

proof fn estimate_fits(problem: Problem) {
  require rules.is_valid(problem)

  spec rate = rules.cautious_rate(problem)
  claim 0 <= all_need(problem) <= problem.demand.sum() <= rules.cautious_units(problem) <= max_total
  claim most_cost(problem, problem.demand.size, all_need(problem)) <= max_total
  claim if problem.demand.size > 0 {
    rate <= rate * rules.overshoot(problem) <= max_total
      and rules.overshoot(problem) <= max_total
      and problem.order_cost <= max_total
  }

  levels.shares_fit(problem, problem.demand.size)
  counting.demand_until_expiry_rises(problem, problem.demand.size)
  prove rules.known_units(problem) >= 0
}

proof fn level_fits(problem: Problem, period: Int, level: Int) {
  require rules.is_valid(problem)
    and 0 <= period <= problem.demand.size
    and 0 <= level <= all_need(problem)
  claim level <= max_total and rules.cautious_rate(problem) * level <= max_total
  claim -max_total <= least_cost(problem, period, level)
    and most_cost(problem, period, level) <= max_total

  estimate_fits(problem)
}

proof fn period_fits(problem: Problem, period: Int, level: Int) {
  require rules.is_valid(problem) and 0 <= period < problem.demand.size
  claim 0 <= most_usable_in(problem, period) <= all_need(problem) <= max_total
  claim if level <= most_usable_in(problem, period) {
    least_rate(problem, period) * level <= max_total
  }

  estimate_fits(problem)
  least_rate_falls(problem, period)
}

// What every curve needs, however it was understated, for the next stage not to overflow.
spec fn is_in_range(problem: Problem, least: Int, curve: Curve) -> Bool {
  curve.start >= 0 and every level in curve.start..curve.end {
    curve.line_at(level).slope <= rules.cautious_rate(problem)
      and least <= curve.value(level) <= max_total
  }
}

proof fn bounded_is_in_range(problem: Problem, period: Int, curve: Curve) {
  require rules.is_valid(problem) and 0 <= period <= problem.demand.size
  require is_bounded(problem, period, curve) and curve.end <= all_need(problem) + 1
  claim is_in_range(problem, -max_total, curve)

  prove every level in curve.start..curve.end { -max_total <= curve.value(level) <= max_total } by {
    level_fits(problem, period, level)
  }
}

proof fn in_range_fits(problem: Problem, curve: Curve) {
  require rules.is_valid(problem)
  require is_in_range(problem, -max_total, curve) and curve.end <= all_need(problem) + 1
  claim curve.fits()
  claim if is_in_range(problem, 0, curve) {
    curve.is_safe_to(all_need(problem)) and curve.is_safe_to(curve.end - 1)
  }

  level_fits(problem, 0, all_need(problem))
}

proof fn stage_has_room(problem: Problem, period: Int, stage: Stage, before: Curve) {
  require rules.is_valid(problem) and 0 <= period < problem.demand.size
  require lists_offers(problem, period, stage.offers) and is_in_range(problem, -max_total, before)
  require before.end - 1 <= stage.ceiling and 0 <= stage.ceiling <= all_need(problem)
  claim stage.can_follow(before)

  in_range_fits(problem, before)
  offers_are_bounded(problem, period, stage.offers)
  estimate_fits(problem)
  level_fits(problem, period, stage.ceiling)
  prove every offer in stage.offers {
    every segment in before.segments { stage.has_room(offer, segment) }
  } by {
    prove before.line_at(segment.first) == segment.line == before.line_at(segment.last)
    prove rules.cautious_rate(problem) * max(stage.ceiling, offer.least) <= max_total
  }
}

proof fn Search.curve_fits(self, curves: [Curve], period: Int) {
  require @is_traced_by(curves) and 0 <= period < curves.size

  spec curve = curves[period]
  claim curve.fits()
    and every level in curve.start..curve.end { -max_total <= curve.value(level) <= max_total }

  if period > 0 { ceilings_rise(@problem, period - 1) }
  in_range_fits(@problem, curve)
}

proof fn Search.has_room(self, curves: [Curve], period: Int) {
  require @is_traced_by(curves) and 0 <= period < curves.size and period < @stages.size

  spec stage = @stages[period]
  claim stage.can_follow(curves[period]) and curves[period].start <= stage.floor

  ceilings_rise(@problem, period)
  levels.floors_rise(@problem, period)
  stage_has_room(@problem, period, stage, curves[period])
}

// The outlook's curves, and those that it cuts off, are kept in range by a curve that's laid over
// them.

proof fn advance_is_above(
  problem: Problem,
  period: Int,
  least: Int,
  stage: Stage,
  before: Curve,
  after: Curve,
) {
  require rules.is_valid(problem) and 0 <= period < problem.demand.size
  require lists_offers(problem, period, stage.offers) and is_in_range(problem, least, before)
  require stage.achieves(before, after) and after.start >= before.start
  claim is_above(problem, least, after)

  prove every level in after.start..after.end {
    every offer in stage.offers {
      every segment in before.segments {
        if offer.gives(segment, level, after.line_at(level)) {
          after.line_at(level).slope <= rules.cautious_rate(problem) and least <= after.value(level)
        }
      }
    }
  }
}

spec fn is_above(problem: Problem, least: Int, curve: Curve) -> Bool {
  every level in curve.start..curve.end {
    curve.line_at(level).slope <= rules.cautious_rate(problem) and least <= curve.value(level)
  }
}

// Whether this is a curve of the outlook, for when so many periods are left.
spec fn Search.is_outlook(self, left: Int, curve: Curve) -> Bool {
  last = @stages.size - left - 1
  need = all_need(@problem)
  0 <= left <= @stages.size
    and is_in_range(@problem, 0, curve)
    and curve.start == (if last < 0 { need } else { need - @stages[last].ceiling })
    and curve.end - 1 == (if last < 0 { need } else { need - @stages[last].floor })
}
