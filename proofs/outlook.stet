// Why the outlook's curves, and those that it cuts off, stay in range. Their costs have no bound
// from the estimate. But an order never lowers a cost, and each curve is then capped by another
// that's in range: a flat one at max_total, or the cutoff.

part of search

// Like is_within_max_total, for a curve that has yet to be capped.
spec fn costs_at_least(problem: Problem, least: Int, curve: Curve) -> Bool {
  every level in curve.start..curve.end {
    curve.line_at(level).slope <= rules.cautious_rate(problem) and least <= curve.value(level)
  }
}

proof fn advance_lowers_no_cost(
  problem: Problem,
  period: Int,
  least: Int,
  stage: Stage,
  before: Curve,
  after: Curve,
) {
  require rules.is_valid(problem) and 0 <= period < problem.demand.size
  require lists_offers(problem, period, stage.offers)
    and is_within_max_total(problem, least, before)
  require stage.achieves(before, after) and after.start >= before.start
  claim costs_at_least(problem, least, after)
}

// Whether this is a curve of the outlook, for when so many periods are left.
spec fn Search.is_outlook(self, left: Int, curve: Curve) -> Bool {
  last = @stages.size - left - 1
  need = all_need(@problem)
  0 <= left <= @stages.size
    and is_within_max_total(@problem, 0, curve)
    and curve.start == (if last < 0 { need } else { need - @stages[last].ceiling })
    and curve.end - 1 == (if last < 0 { need } else { need - @stages[last].floor })
}
