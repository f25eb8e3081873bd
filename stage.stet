// One period of the search, forward and back.
//
// A *level* is how much of the demand has been provided for, counting every unit since period 0. A
// curve gives the least that it costs to get to each level or above.

import ./curve { Curve, Line, Rate, Segment, lower_of }

// An order of any size from least to most, at one rate for each unit.
pub data Offer { least: Int, most: Int, fixed: Int, rate: Rate }

fn Offer.cost(self, quantity: Int) -> Int { @fixed + @rate * quantity }

pub data Stage {
  // The level that this period has to reach, or its demand isn't met.
  floor: Int,

  // What arrives in this period is of no use past this level.
  ceiling: Int,
  offers: List<Offer>,
}

// A level to reach, and the most that may be spent on getting there.
pub data Goal { level: Int, budget: Int }

// An order's quantity, or 0 for no order, and the goal that it leaves for the earlier periods.
pub data Step { quantity: Int, remaining: Goal }

pub fn Stage.largest_order(self) -> Int { @offers.map(offer => offer.most).max() else 0 }

// The least that a unit can cost, with its share of the fixed charge, rounded down.
pub fn Stage.best_rate(self) -> Rate? {
  @offers.map(offer => offer.rate + offer.fixed / offer.most).min()
}

// Returns the curve for the end of this period, given the one for its start.
pub fn Stage.advance(self, before: Curve) -> Curve {
  var after = Curve.empty(@floor)
  after.extend_along(before)
  for offer in @offers {
    after = lower_of(after, @order_from_any(before.segments, offer))
  }

  after
}

// Halving keeps the two curves of each merge alike in size, so n segments take n log n steps.
// allow(deep-input): each call has half of the segments, so there are at most 49 levels.
fn Stage.order_from_any(self, segments: [Segment], offer: Offer) -> Curve {
  claim terminates

  if segments.is_empty() { return Curve.empty(@floor) }
  if segments.size == 1 { return @order_from(segments[0], offer) }

  half = segments.size / 2
  lower_of(@order_from_any(segments[..half], offer), @order_from_any(segments[half..], offer))
}

// The cost of reaching each level by one order, from the best place on one segment.
fn Stage.order_from(self, segment: Segment, offer: Offer) -> Curve {
  Segment { first, last, line } = segment
  least = offer.least
  most = min(offer.most, max(least, @ceiling))

  // The smallest order overshoots the levels up to here, so they all cost the same.
  var curve = Curve.empty(@floor)
  smallest = Line { base: line.at(first) + offer.cost(least), slope: 0 }
  curve.extend_to(min(first + least, @ceiling), smallest)

  // Each further unit comes from the cheaper source until that runs out, and then from the other.
  if line.slope <= offer.rate {
    curve.extend_to(min(last + least, @ceiling), with_quantity(line, offer, least))
    curve.extend_to(min(last + most, @ceiling), from_level(line, offer, last))
  } else {
    curve.extend_to(min(first + most, @ceiling), from_level(line, offer, first))
    curve.extend_to(min(last + most, @ceiling), with_quantity(line, offer, most))
  }

  curve
}

// The cost of each level, if the order has this quantity and the earlier periods supply the rest.
fn with_quantity(earlier: Line, offer: Offer, quantity: Int) -> Line {
  Line { base: earlier.at(-quantity) + offer.cost(quantity), slope: earlier.slope }
}

// The cost of each level, if the earlier periods reach this one and the order supplies the rest.
fn from_level(earlier: Line, offer: Offer, level: Int) -> Line {
  Line { base: earlier.at(level) + offer.cost(-level), slope: offer.rate }
}

// Finds the smallest order that meets a goal, if any does.
pub fn Stage.retrace(self, before: Curve, goal: Goal) -> Step? {
  if before.cost_at(goal.level) is some(cost) and cost <= goal.budget {
    return Step { quantity: 0, remaining: goal }
  }

  var steps = List<Step>()
  for offer in @offers {
    for segment in before.segments {
      // Cost is linear along a segment, so the best place to order from is as near an end as the
      // offer allows.
      for edge in [segment.first, segment.last] {
        quantity = (goal.level - edge).clamp(offer.least, offer.most)
        level = max(goal.level - quantity, before.start)
        budget = goal.budget - offer.cost(quantity)
        if segment.first <= level <= segment.last and segment.line.at(level) <= budget {
          steps.push(Step { quantity, remaining: Goal { level, budget } })
        }
      }
    }
  }

  steps.min_by(step => step.quantity)
}
