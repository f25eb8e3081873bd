// Why straightening the curves again and again never takes their costs out of range.
//
// Two bounds hold from period to period. Getting to a level costs no more than the cautious
// estimate allows, and no less than its units would at the least rate. Straightening lowers costs,
// but along a line at that rate, so it keeps both.

part of search

spec fn is_within_estimate(problem: Problem, period: Int, curve: Curve) -> Bool {
  curve.start >= 0 and every level in curve.start..curve.end {
    curve.line_at(level).slope <= rules.cautious_rate(problem)
      and curve.value(level) <= most_cost(problem, period, level)
  }
}

spec fn pays_least_rate(problem: Problem, period: Int, curve: Curve) -> Bool {
  every level in curve.start..curve.end { least_cost(problem, period, level) <= curve.value(level) }
}

proof fn first_curve_has_bounds(problem: Problem, curve: Curve) {
  require curve.start == 0 and curve.end == 1
  require every level in 0..curve.end { curve.line_at(level) == Line { base: 0, slope: 0 } }
  claim pays_least_rate(problem, 0, curve) and is_within_estimate(problem, 0, curve)
}

proof fn order_keeps_bounds(
  problem: Problem,
  period: Int,
  before: Curve,
  offer: Offer,
  segment: Segment,
  level: Int,
) {
  require 0 <= period < problem.demand.size
  require pays_least_rate(problem, period, before) and is_within_estimate(problem, period, before)
  require is_estimated_offer(problem, period, offer) and before.segments.has(segment)
  require level >= 0 and offer.best_start(segment, level) <= segment.last
  claim segment.line.slope <= rules.cautious_rate(problem)
  claim least_cost(problem, period, level) <= offer.best_cost(segment, level)
  claim if level >= segment.first {
    offer.best_cost(segment, level) <= most_cost(problem, period + 1, level)
  }

  from = offer.best_start(segment, level)
  quantity = offer.best_quantity(segment, level)
  rate = rules.cautious_rate(problem)
  prove before.line_at(from) == segment.line
  prove offer.fixed / offer.most * quantity <= offer.fixed
  prove least_rate(problem, period) * quantity
    <= offer.charge(quantity)
    <= offer.fixed + rate * quantity
  prove least_rate(problem, period) * level <= least_rate(problem, period) * (from + quantity)
  prove if level >= segment.first {
    rate * (from + quantity) <= rate * (level + rules.overshoot(problem))
  }
}

proof fn advance_keeps_bounds(
  problem: Problem,
  period: Int,
  stage: Stage,
  before: Curve,
  after: Curve,
) {
  require rules.is_valid(problem)
    and 0 <= period < problem.demand.size
    and is_stage(problem, period, stage)
  require pays_least_rate(problem, period, before) and is_within_estimate(problem, period, before)
  require before.start <= stage.floor
  require stage.leads(before, after) and stage.achieves(before, after)
  claim pays_least_rate(problem, period, after) and is_within_estimate(problem, period + 1, after)

  prove every level in after.start..after.end {
    every offer in stage.offers {
      every segment in before.segments {
        if offer.gives(segment, level, after.line_at(level)) {
          after.line_at(level).slope <= rules.cautious_rate(problem)
            and least_cost(problem, period, level) <= after.value(level)
            and if level >= before.end {
              after.value(level) <= most_cost(problem, period + 1, level)
            }
        }
      }
    }
  } by {
    order_keeps_bounds(problem, period, before, offer, segment, level)
  }
}

proof fn straight_line_fits(problem: Problem, period: Int, level: Int) {
  require rules.is_valid(problem) and 0 <= period < problem.demand.size
  claim 0 <= most_usable_in(problem, period) <= all_need(problem) <= max_total
  claim if level <= most_usable_in(problem, period) {
    least_rate(problem, period) * level <= max_total
  }

  estimate_fits(problem)
  least_rate_falls(problem, period)
}

proof fn straightening_keeps_bounds(problem: Problem, period: Int, after: Curve, kept: Curve) {
  require 0 <= period < problem.demand.size
  require pays_least_rate(problem, period, after) and is_within_estimate(problem, period + 1, after)
  require kept.is_under(after) and kept.end == after.end
  require every level in after.start..after.end {
    kept.meets(after, level) or after.touches(kept.line_at(level), least_rate(problem, period))
  }

  claim pays_least_rate(problem, period + 1, kept) and is_within_estimate(problem, period + 1, kept)
}

proof fn bounds_are_within_max_total(problem: Problem, period: Int, curve: Curve) {
  require rules.is_valid(problem) and 0 <= period <= problem.demand.size
  require pays_least_rate(problem, period, curve) and is_within_estimate(problem, period, curve)
  require curve.end <= all_need(problem) + 1
  claim is_within_max_total(problem, -max_total, curve)

  prove every level in curve.start..curve.end { -max_total <= curve.value(level) <= max_total } by {
    level_fits(problem, period, level)
  }
}
