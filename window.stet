// One of the search's two ways to work out its curves. The other is in outlook.stet.
//
// With a maximum batch, most of a curve's segments are for stock that would last far longer than
// any good plan holds it. So a curve is only kept exact for a *window* of its first few segments,
// and past that it's straightened to one line, which understates its costs.
//
// The window counts segments because they're what takes time and memory. Understated costs lead to
// segments that an exact curve wouldn't have, so a few periods' levels can hold any number of them.

part of search

const default_window = 8

// The curve at the start of each period, and one more for the end of the last.
fn Search.curves_by_window(self, window: Int) -> List<Curve> {
  proved require works_until(@problem, rules.fullest(@problem), @stages.size)
  claim never panics except ["deep recursion"]
  claim result.size == @stages.size + 1 and @is_traced_by(result)

  // No curve has this many segments.
  claim if window >= max_total { @is_exact(result) }

  proof estimate_fits(@problem)
  free = first_curve()
  proof first_curve_has_bounds(@problem, free)
  var curves: List<Curve> = [free]
  for period, stage in @stages {
    invariant curves.size == period + 1 and @is_traced_by(curves)

    // Straightening again and again only stays in range because of these two bounds.
    invariant pays_least_rate(@problem, period, curves[period])
      and is_within_estimate(@problem, period, curves[period])

    // A window this long never straightens anything.
    invariant if window >= max_total { @is_exact(curves) }

    proof @stage_is_in_order(period)
    proof @traced_curve_can_be_followed(curves, period)
    var curve = stage.advance(curves[period])
    spec advanced = curve
    proof advance_keeps_bounds(@problem, period, stage, curves[period], advanced)
    proof offers_are_estimated(@problem, period, stage.offers)
    proof straight_line_fits(@problem, period, advanced.end - 1)
    if curve.segments.get(window) is some(beyond) and stage.best_rate() is some(rate) {
      curve = curve.straightened_after(beyond.first - 1, rate)
    }

    proof straightening_keeps_bounds(@problem, period, advanced, curve)
    proof bounds_are_within_max_total(@problem, period + 1, curve)
    curves.push(curve)
  }

  curves
}
