// The search's second way to work out its curves, after window.stet's. It looks ahead, to spare the
// search the levels that can only lead to a dear plan.
//
// A window is no help if the curves are crowded even at low levels, as they are when a discount
// needs a nearly full batch. Each way to top up the batches has its own segment, and only the later
// demand says which of them matter. So this goes back through the periods to outline what the rest
// of the plan must cost from each level. Given a total to beat, that leaves a *cutoff*, which is
// the most that's worth paying to get there. The cutoff can stand in for every cost above it.
//
// Like straightening, that only understates costs. So a poor outlook can't give a wrong answer.

part of search

// The shortest window that's worth an outlook. Most problems are settled by a shorter one, for less
// work than an outlook takes, though each price on a long list needs a few segments of its own.
fn Search.first_outlook(self) -> Int {
  prices = @stages.map(stage => stage.offers.size).max() else 0
  max(64, 8 * prices)
}

// How many times as many segments a curve may have as an outline. An outline's errors add up from
// period to period, and leave many levels looking better than they are.
const curve_to_outline = 8

// Like curves_by_window, but with outlines of about `width` segments in place of a window.
fn Search.curves_by_outlook(self, width: Int) -> List<Curve> {
  proved require works_until(@problem, rules.fullest(@problem), @stages.size)
  proved require 0 <= width <= max_total
  claim never panics except ["deep recursion"]
  claim result.size == @stages.size + 1 and @is_traced_by(result)

  outlook = @outlook(width)
  whole = outlook[@stages.size]
  proof curve_fits(@problem, whole)
  least_total = whole.cost_at(@total_need) else panic("an outlook has a cost for every level")

  // The total to beat is this much above the least. It falls whenever a curve is too crowded.
  var margin = max_total - least_total
  var curves: List<Curve> = [first_curve()]
  for period, stage in @stages {
    invariant curves.size == period + 1 and @is_traced_by(curves)

    proof @stage_is_in_order(period)
    proof @traced_curve_can_be_followed(curves, period)
    rest = outlook[@stages.size - period - 1]
    advanced = stage.advance(curves[period])
    proof advance_lowers_no_cost(@problem, period, -max_total, stage, curves[period], advanced)
    var curve = @cut_off(advanced, rest, least_total + margin)
    while curve.segments.size > curve_to_outline * width and margin > 0 {
      invariant curve.is_under(advanced) and curve.end == stage.ceiling + 1
      invariant is_within_max_total(@problem, -max_total, curve)

      margin /= 2
      proof curve_fits(@problem, curve)
      curve = @cut_off(curve, rest, least_total + margin)
    }

    curves.push(curve)
  }

  curves
}

// Lowers each cost that, with the rest of the plan, would come to more than the total.
fn Search.cut_off(self, curve: Curve, rest: Curve, total: Int) -> Curve {
  spec need = all_need(@problem)

  proved require curve.fits()
    and costs_at_least(@problem, -max_total, curve)
    and 0 <= total <= max_total
  proved require is_within_max_total(@problem, 0, rest) and rest.end <= need + 1
  proved require curve.start == need - rest.end + 1 and curve.end <= need - rest.start + 1
  claim never panics
  claim result.is_under(curve) and result.end == need - rest.start + 1
  claim is_within_max_total(@problem, -max_total, result)

  proof curve_fits(@problem, rest)
  cutoff = rest.mirrored(@total_need, total)
  lower_of(curve, cutoff)
}

// For each number of periods that are left, from none to all, no more than their orders must cost.
// These curves' levels count back from the end: they're how much of the need is left.
fn Search.outlook(self, width: Int) -> List<Curve> {
  proved require works_until(@problem, rules.fullest(@problem), @stages.size)
  claim never panics except ["deep recursion"]
  claim result.size == @stages.size + 1 and every left, curve in result { @is_outlook(left, curve) }

  proof if @stages.size > 0 { @stage_is_in_order(@stages.size - 1) }
  var outlook: List<Curve> = [first_curve()]
  for left in 0..@stages.size {
    invariant outlook.size == left + 1 and every at, curve in outlook { @is_outlook(at, curve) }

    outlook.push(@outlook_before(@stages.size - left - 1, outlook[left], width))
  }

  outlook
}

// The outlook's curve for the start of a period, given the one for its end.
fn Search.outlook_before(self, period: Int, later: Curve, width: Int) -> Curve {
  proved require works_until(@problem, rules.fullest(@problem), @stages.size)
  proved require 0 <= period < @stages.size and @is_outlook(@stages.size - period - 1, later)
  claim never panics except ["deep recursion"]
  claim @is_outlook(@stages.size - period, result)

  proof @stage_is_in_order(period)
  proof if period > 0 { @stage_is_in_order(period - 1) }

  // In reverse, the earlier period's ceiling leaves the least to do, and its floor the most.
  earlier = @stages.get(period - 1)
  stage = Stage {
    floor: @total_need - (earlier?.ceiling else 0),
    ceiling: @total_need - (earlier?.floor else 0),
    offers: @stages[period].offers,
  }

  // No plan costs more than this, so it will do for the levels that the orders can't make up.
  var dearest = Curve.empty(stage.floor)
  dearest.extend_to(stage.ceiling, Line { base: max_total, slope: 0 })

  proof curve_can_be_followed(@problem, period, stage, later)
  advanced = stage.advance(later)
  proof advance_lowers_no_cost(@problem, period, 0, stage, later, advanced)
  var curve = lower_of(advanced, dearest), tolerance = 1
  while curve.segments.size > width and tolerance < max_total {
    invariant tolerance >= 1 and @is_outlook(@stages.size - period, curve)
    decreases max_total - tolerance

    proof curve_fits(@problem, curve)
    curve = curve.outlined(tolerance)
    tolerance *= 2
  }

  curve
}
