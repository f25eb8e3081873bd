// Looks ahead, to spare the search the levels that can only lead to a dear plan.
//
// A window is no help if the curves are crowded even at low levels, as they are when a discount
// needs a nearly full batch. Each way to top up the batches has its own segment, and only the later
// demand says which of them matter. So this goes back through the periods to outline what the rest
// of the plan must cost from each level. Given a total to beat, that leaves a limit on what's worth
// paying to get there, and the limit can stand in for every cost above it.
//
// Like straightening, that only understates costs. So a poor outlook can't give a wrong answer.

part of search

// How many times as many segments a curve may have as an outline. An outline's errors add up from
// period to period, and leave many levels looking better than they are.
const curve_to_outline = 8

// Like cost_curves, but with outlines of about `width` segments in place of a window.
fn Search.limited_curves(self, width: Int) -> List<Curve> {
  outlook = @outlook(width)
  need = @needs.before[@stages.size]
  least_total = outlook[@stages.size].segments[0].line.at(need)

  // The total to beat is this much above the least. It falls whenever a curve is too crowded.
  var margin = max_total - least_total
  var curves: List<Curve> = [first_curve()]
  for period, stage in @stages {
    rest = outlook[@stages.size - period - 1]
    var curve = stage.advance(curves[period])
    loop {
      curve = lower_of(curve, rest.mirrored(need, least_total + margin))
      if curve.segments.size <= curve_to_outline * width or margin == 0 { break }
      margin /= 2
    }

    curves.push(curve)
  }

  curves
}

// For each number of periods that are left, from none to all, no more than their orders must cost.
// These curves' levels count back from the end: they're how much of the need is left.
fn Search.outlook(self, width: Int) -> List<Curve> {
  var outlook: List<Curve> = [first_curve()]
  for left in 0..@stages.size {
    stage = @stage_in_reverse(@stages.size - left - 1)

    // No plan costs more than this, so it does for the levels that these periods can't make up.
    var dearest = Curve.empty(stage.floor)
    dearest.extend_to(stage.ceiling, Line { base: max_total, slope: 0 })

    var curve = lower_of(stage.advance(outlook[left]), dearest), tolerance = 1
    while curve.segments.size > width and tolerance < max_total {
      curve = curve.outlined(tolerance)
      tolerance *= 2
    }

    outlook.push(curve)
  }

  outlook
}

// The stage that goes from the need that's left after a period to the need that's left before it.
fn Search.stage_in_reverse(self, period: Int) -> Stage {
  need = @needs.before[@stages.size]
  offers = @stages[period].offers
  if period == 0 { return Stage { floor: need, ceiling: need, offers } }

  earlier = @stages[period - 1]
  Stage { floor: need - earlier.ceiling, ceiling: need - earlier.floor, offers }
}
