// One period of the search, forward and back.
//
// A *level* is how much of the need (see needs.stet) the orders have provided for, counting every
// unit since period 0. A curve gives the least that it costs to get to each level or above.

part proofs/stage

import ./curve { Curve, Line, Rate, Segment, lower_of }
import ./problem { max_total }

// An order of any size from least to most, at one rate for each unit.
pub data Offer { least: Int, most: Int, fixed: Int, rate: Rate } where 1 <= least <= most

fn Offer.cost(self, quantity: Int) -> Int { @fixed + @rate * quantity }

pub spec fn Offer.charge(self, quantity: Int) -> Int { @fixed + @rate * quantity }

pub data Stage {
  // The level that this period has to reach, or its own demand or a later one isn't met.
  floor: Int,

  // No cheapest schedule goes past this level, since more couldn't be used or isn't worth storing.
  ceiling: Int,
  offers: List<Offer>,
}

// A level to reach, and the most that may be spent on getting there.
pub data Goal { level: Int, budget: Int }

// An order's quantity, or 0 for no order, and the goal that it leaves for the earlier periods.
pub data Step { quantity: Int, remaining: Goal }

// The least that a unit can cost, with its share of the fixed charge, rounded down.
pub fn Stage.best_rate(self) -> Rate? {
  proved require every offer in @offers {
    offer.fixed >= 0 and offer.rate + offer.fixed / offer.most <= max_total
  }

  claim never panics
  claim if result is some(rate) {
    (every offer in @offers { rate <= offer.rate + offer.fixed / offer.most })
      and any offer in @offers { rate == offer.rate + offer.fixed / offer.most }
  }

  @offers.map(offer => offer.rate + offer.fixed / offer.most).min()
}

// Whether a curve for the end of this period allows for having got to a level at some cost, if that
// level meets the demand.
pub spec fn Stage.counts(self, after: Curve, level: Int, cost: Int) -> Bool {
  min(level, @ceiling) < @floor or after.reaches(min(level, @ceiling), cost)
}

// Whether it allows for every order of this offer, on top of a level that had some cost.
pub spec fn Stage.counts_orders(self, after: Curve, offer: Offer, level: Int, cost: Int) -> Bool {
  every quantity in offer.least..offer.most + 1 {
    @counts(after, level + quantity, cost + offer.charge(quantity))
  }
}

// Whether it allows for everything that could be done in this period, from any level.
pub spec fn Stage.leads(self, before: Curve, after: Curve) -> Bool {
  after.start == @floor
    and (every level in @floor..before.end { after.reaches(level, before.value(level)) })
    and every offer in @offers {
      every level in max(before.start, 0)..before.end {
        @counts_orders(after, offer, level, before.value(level))
      }
    }
}

// The best order from a segment to a level takes all that it can from whichever is cheaper.
pub spec fn Offer.best_quantity(self, segment: Segment, level: Int) -> Int {
  edge = if segment.line.slope <= @rate { segment.last } else { segment.first }
  max(@least, min(level - edge, @most))
}

pub spec fn Offer.best_start(self, segment: Segment, level: Int) -> Int {
  max(level - @best_quantity(segment, level), segment.first)
}

pub spec fn Offer.best_cost(self, segment: Segment, level: Int) -> Int {
  segment.line.value(@best_start(segment, level)) + @charge(@best_quantity(segment, level))
}

// Whether that order gets to the level for this cost or less.
pub spec fn Offer.gets_to(self, segment: Segment, level: Int, cost: Int) -> Bool {
  @best_start(segment, level) <= segment.last and @best_cost(segment, level) <= cost
}

// Whether a line has just that order's cost at the level, and is no steeper than its parts.
pub spec fn Offer.gives(self, segment: Segment, level: Int, line: Line) -> Bool {
  @best_start(segment, level) <= segment.last
    and @best_cost(segment, level) == line.value(level)
    and line.slope <= max(segment.line.slope, @rate)
}

// Whether something that could be done in this period gets to a level for this cost or less.
pub spec fn Stage.gets_to(self, before: Curve, level: Int, cost: Int) -> Bool {
  before.reaches(level, cost) or any offer in @offers {
    any segment in before.segments { offer.gets_to(segment, level, cost) }
  }
}

// Whether each cost on a curve for the end of this period is that of something that could be done.
pub spec fn Stage.achieves(self, before: Curve, after: Curve) -> Bool {
  every level in after.start..after.end {
    after.meets(before, level) or any offer in @offers {
      any segment in before.segments { offer.gives(segment, level, after.line_at(level)) }
    }
  }
}

// Whether there's room in an Int for the cost of any useful order on top of a segment.
pub spec fn Stage.has_room(self, offer: Offer, segment: Segment) -> Bool {
  most = max(@ceiling, offer.least)
  0 <= segment.first <= segment.last <= @ceiling
    and most <= max_total
    and 0 <= offer.fixed <= max_total
    and offer.rate * most <= max_total
    and segment.line.slope * most <= max_total
    and -max_total <= segment.line.value(segment.first)
    and segment.line.value(segment.last) <= max_total
}

pub spec fn Stage.can_follow(self, before: Curve) -> Bool {
  before.fits() and every offer in @offers {
    every segment in before.segments { @has_room(offer, segment) }
  }
}

// No order takes a curve past this.
pub spec fn Stage.furthest_end(self) -> Int { max(@floor, @ceiling + 1) }

// Returns the curve for the end of this period, given the one for its start.
pub fn Stage.advance(self, before: Curve) -> Curve {
  require @floor >= before.start
  proved require @can_follow(before)
  claim never panics except ["deep recursion"]
  claim @leads(before, result)
  claim result.end <= max(before.end, @furthest_end())
  claim result.fits() and @achieves(before, result) and if before.rises() { result.rises() }

  var after = Curve.empty(@floor)
  after.extend_along(before)
  for at, offer in @offers {
    invariant after.start == @floor
      and after.fits()
      and @achieves(before, after)
      and if before.rises() { after.rises() }
    invariant every earlier in @offers[..at] {
      every level in max(before.start, 0)..before.end {
        @counts_orders(after, earlier, level, before.value(level))
      }
    }

    with_order = @order_from_any(before.segments, offer)
    prove every level in max(before.start, 0)..before.end {
      @counts_orders(with_order, offer, level, before.value(level))
    } by {
      before.has_segment_for(level)
    }

    after = lower_of(after, with_order)
  }

  after
}

// Halving keeps the two curves of each merge alike in size, so n segments take n log n steps.
// allow(deep-input): each call has half of the segments, so there are at most 49 levels.
fn Stage.order_from_any(self, segments: [Segment], offer: Offer) -> Curve {
  proved require @floor >= 0 and every segment in segments { @has_room(offer, segment) }
  claim never panics except ["deep recursion"]
  claim terminates
  claim result.start == @floor and result.end <= @furthest_end() and result.fits()
  claim every segment in segments { @counts_segment(result, offer, segment) }
  claim result.rises() and every level in @floor..result.end {
    any segment in segments { offer.gives(segment, level, result.line_at(level)) }
  }

  if segments.is_empty() { return Curve.empty(@floor) }
  if segments.size == 1 { return @order_from(segments[0], offer) }

  half = segments.size / 2
  lower_of(@order_from_any(segments[..half], offer), @order_from_any(segments[half..], offer))
}

// The cost of reaching each level by one order, from the best place on one segment.
fn Stage.order_from(self, segment: Segment, offer: Offer) -> Curve {
  proved require @floor >= 0 and @has_room(offer, segment)
  claim never panics
  claim result.start == @floor and result.end <= @furthest_end() and result.fits()
  claim @counts_segment(result, offer, segment)
  claim result.rises()
    and every level in @floor..result.end { offer.gives(segment, level, result.line_at(level)) }

  Segment { first, last, line } = segment
  least = offer.least
  most = min(offer.most, max(least, @ceiling))

  // The smallest order overshoots the levels before its own, so they all cost the same.
  var curve = Curve.empty(@floor)
  smallest = Line { base: line.at(first) + offer.cost(least), slope: 0 }
  curve.extend_to(min(first + least - 1, @ceiling), smallest)

  // Each further unit comes from the cheaper source until that runs out, and then from the other.
  // Where two of these lines meet, the level goes to the segment's own. Otherwise the segment would
  // lose a level to a new one with every order, and a long plan's curves would end up in splinters.
  if line.slope <= offer.rate {
    curve.extend_to(min(last + least, @ceiling), with_quantity(line, offer, least))
    curve.extend_to(min(last + most, @ceiling), from_level(line, offer, last))
  } else {
    curve.extend_to(min(first + most - 1, @ceiling), from_level(line, offer, first))
    curve.extend_to(min(last + most, @ceiling), with_quantity(line, offer, most))
  }

  proof @splits_count(curve, segment, offer, most)
  proof @splits_are_real(curve, segment, offer, most)
  curve
}

// The cost of each level, if the order has this quantity and the earlier periods supply the rest.
fn with_quantity(earlier: Line, offer: Offer, quantity: Int) -> Line {
  Line { base: earlier.at(-quantity) + offer.cost(quantity), slope: earlier.slope }
}

// The cost of each level, if the earlier periods reach this one and the order supplies the rest.
fn from_level(earlier: Line, offer: Offer, level: Int) -> Line {
  Line { base: earlier.at(level) + offer.cost(-level), slope: offer.rate }
}

pub spec fn Stage.is_step(self, before: Curve, goal: Goal, step: Step) -> Bool {
  spent = goal.budget - step.remaining.budget
  before.reaches(step.remaining.level, step.remaining.budget)
    and step.remaining.level + step.quantity >= goal.level
    and if step.quantity == 0 {
      spent == 0 and step.remaining.level == goal.level
    } else {
      any offer in @offers {
        offer.least <= step.quantity <= offer.most
          and spent == offer.charge(step.quantity)
          and step.remaining.level + step.quantity <= goal.level + offer.least
      }
    }
}

// Finds the smallest order that meets a goal, if any does.
pub fn Stage.retrace(self, before: Curve, goal: Goal) -> Step? {
  proved require @can_follow(before) and before.start <= goal.level <= @ceiling
  proved require -max_total <= goal.budget <= max_total
  claim never panics
  claim if result is some(step) { @is_step(before, goal, step) }
  claim if before.rises() and @gets_to(before, goal.level, goal.budget) { result is not none }

  if before.cost_at(goal.level) is some(cost) and cost <= goal.budget {
    return Step { quantity: 0, remaining: goal }
  }

  var steps = List<Step>()
  for offer in @offers {
    invariant every step in steps { @is_step(before, goal, step) }

    for at, segment in before.segments {
      invariant steps.size > 0 or misses_all(before, before.segments[..at], offer, goal)

      // Cost is linear along a segment, so the best place to order from is as near an end as the
      // offer allows.
      for edge in [segment.first, segment.last] {
        quantity = (goal.level - edge).clamp(offer.least, offer.most)
        level = max(goal.level - quantity, before.start)
        budget = goal.budget - offer.cost(quantity)
        if segment.first <= level <= segment.last and segment.line.at(level) <= budget {
          steps.push(Step { quantity, remaining: Goal { level, budget } })
        }
      }
    }
  }

  proof if steps.is_empty() and before.rises() { @edges_are_enough(before, goal) }
  steps.min_by(step => step.quantity)
}
