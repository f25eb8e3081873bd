// Why order_from finds the best way to divide a level between a segment and an order.

part of stage

spec fn Stage.counts_segment(self, after: Curve, offer: Offer, segment: Segment) -> Bool {
  every level in max(segment.first, 0)..segment.last + 1 {
    @counts_orders(after, offer, level, segment.line.value(level))
  }
}

// What a level costs on the curve that order_from draws.
spec fn split_cost(segment: Segment, offer: Offer, most: Int, target: Int) -> Int {
  opaque
  Segment { first, last, line } = segment
  if target <= first + offer.least { return line.value(first) + offer.charge(offer.least) }

  quantity = if line.slope <= offer.rate {
    max(offer.least, target - last)
  } else {
    min(most, target - first)
  }

  line.value(target - quantity) + offer.charge(quantity)
}

// No other way to divide a level between the segment and the order costs less.
proof fn split_is_best(
  segment: Segment,
  offer: Offer,
  most: Int,
  target: Int,
  level: Int,
  quantity: Int,
) {
  require segment.first <= level <= segment.last
  require offer.least <= quantity and offer.least <= most
  require target <= level + min(quantity, most)
  claim split_cost(segment, offer, most, target)
    <= segment.line.value(level) + offer.charge(quantity)
}

proof fn Stage.splits_count(self, curve: Curve, segment: Segment, offer: Offer, most: Int) {
  require most == min(offer.most, max(offer.least, @ceiling))
  require curve.start == @floor and curve.end > min(segment.last + most, @ceiling)
  require every target in @floor..curve.end {
    curve.value(target) == split_cost(segment, offer, most, target)
  }

  claim @counts_segment(curve, offer, segment)

  prove every level in max(segment.first, 0)..segment.last + 1 {
    every quantity in offer.least..offer.most + 1 {
      @counts(curve, level + quantity, segment.line.value(level) + offer.charge(quantity))
    }
  } by {
    split_is_best(segment, offer, most, min(level + quantity, @ceiling), level, quantity)
  }
}
