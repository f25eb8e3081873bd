// Why order_from finds the best way to divide a level between a segment and an order.

part of stage

spec fn Stage.counts_segment(self, after: Curve, offer: Offer, segment: Segment) -> Bool {
  every level in max(segment.first, 0)..segment.last + 1 {
    @counts_orders(after, offer, level, segment.line.value(level))
  }
}

// What a level costs on the curve that order_from draws.
spec fn split_cost(segment: Segment, offer: Offer, most: Int, target: Int) -> Int {
  opaque
  Segment { first, last, line } = segment
  if target <= first + offer.least { return line.value(first) + offer.charge(offer.least) }

  quantity = if line.slope <= offer.rate {
    max(offer.least, target - last)
  } else {
    min(most, target - first)
  }

  line.value(target - quantity) + offer.charge(quantity)
}

// No other way to divide a level between the segment and the order costs less.
proof fn split_is_best(
  segment: Segment,
  offer: Offer,
  most: Int,
  target: Int,
  level: Int,
  quantity: Int,
) {
  require segment.first <= level <= segment.last
  require offer.least <= quantity and offer.least <= most
  require target <= level + min(quantity, most)
  claim split_cost(segment, offer, most, target)
    <= segment.line.value(level) + offer.charge(quantity)
}

proof fn Stage.splits_count(self, curve: Curve, segment: Segment, offer: Offer, most: Int) {
  require most == min(offer.most, max(offer.least, @ceiling))
  require curve.start == @floor and curve.end > min(segment.last + most, @ceiling)
  require every target in @floor..curve.end {
    curve.value(target) == split_cost(segment, offer, most, target)
  }

  claim @counts_segment(curve, offer, segment)

  prove every level in max(segment.first, 0)..segment.last + 1 {
    every quantity in offer.least..offer.most + 1 {
      @counts(curve, level + quantity, segment.line.value(level) + offer.charge(quantity))
    }
  } by {
    split_is_best(segment, offer, most, min(level + quantity, @ceiling), level, quantity)
  }
}

// Why each cost on that curve is one that an order really gives.

proof fn Stage.splits_are_real(self, curve: Curve, segment: Segment, offer: Offer, most: Int) {
  require most == min(offer.most, max(offer.least, @ceiling)) and 0 <= segment.first <= segment.last
  require curve.start == @floor and curve.end <= max(@floor, min(segment.last + most, @ceiling) + 1)
  require every target in @floor..curve.end {
    curve.value(target) == split_cost(segment, offer, most, target)
  }

  claim every level in @floor..curve.end {
    offer.best_start(segment, level) <= segment.last
      and offer.best_cost(segment, level) == curve.value(level)
  }

  claim curve.rises()
}

// Why retrace only has to try the ends of each segment.

spec fn fits_from(before: Curve, segment: Segment, edge: Int, offer: Offer, goal: Goal) -> Bool {
  quantity = max(offer.least, min(goal.level - edge, offer.most))
  level = max(goal.level - quantity, before.start)
  segment.first <= level <= segment.last
    and segment.line.value(level) + offer.charge(quantity) <= goal.budget
}

spec fn misses_all(before: Curve, segments: [Segment], offer: Offer, goal: Goal) -> Bool {
  every segment in segments {
    not fits_from(before, segment, segment.first, offer, goal)
      and not fits_from(before, segment, segment.last, offer, goal)
  }
}

proof fn Stage.edges_are_enough(self, before: Curve, goal: Goal) {
  require before.rises() and not before.reaches(goal.level, goal.budget)
  require every offer in @offers { misses_all(before, before.segments, offer, goal) }
  claim not @gets_to(before, goal.level, goal.budget)

  prove every offer in @offers {
    every segment in before.segments { not offer.gets_to(segment, goal.level, goal.budget) }
  } by {
    // If the smallest order overshoots from this segment, it also fits from a lower level, which
    // costs no more.
    lower = max(goal.level - offer.least, before.start)
    if lower < segment.first {
      before.has_segment_for(lower)
      prove before.value(lower) <= before.value(segment.first) == segment.line.value(segment.first)
    }
  }
}

pub proof fn Stage.budget_is_enough(self, before: Curve, after: Curve, goal: Goal) {
  require after.start >= before.start
    and @achieves(before, after)
    and after.reaches(goal.level, goal.budget)
  claim @gets_to(before, goal.level, goal.budget)
}
