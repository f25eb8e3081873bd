// What it means for the stages to restate a problem.

part of staging

pub spec fn restates(problem: Problem, stages: [Stage]) -> Bool {
  stages.size == problem.demand.size
    and every period, stage in stages { is_stage(problem, period, stage) }
}

pub spec fn is_stage(problem: Problem, period: Int, stage: Stage) -> Bool {
  stage.floor == floor_at(problem, period + 1)
    and stage.ceiling == ceiling_in(problem, period)
    and lists_offers(problem, period, stage.offers)
}

// The ceiling of this period's stage.
pub spec fn ceiling_in(problem: Problem, period: Int) -> Int {
  if problem.holding_cost > 0 and problem.max_batch is some(most) {
    return min(floor_at(problem, period + 1) + 2 * most, most_usable_in(problem, period))
  }

  most_usable_in(problem, period)
}

pub proof fn ceilings_rise(problem: Problem, period: Int) {
  require 0 <= period < problem.demand.size
  claim 0 <= ceiling_in(problem, period) <= most_usable_in(problem, period) <= all_need(problem)
  claim ceiling_in(problem, period - 1) <= ceiling_in(problem, period)
}

pub spec fn largest_batch(problem: Problem) -> Int { problem.max_batch else Int.max_value() }

spec fn smallest_batch(problem: Problem, price: Discount) -> Int {
  max(price.from, max(problem.min_batch, 1))
}

pub spec fn storage_from(problem: Problem, period: Int) -> Int {
  problem.holding_cost * (problem.demand.size - period)
}

spec fn is_offer(problem: Problem, period: Int, price: Discount, offer: Offer) -> Bool {
  offer.least == smallest_batch(problem, price)
    and offer.most == largest_batch(problem)
    and offer.fixed == problem.order_cost
    and offer.rate == price.unit_price + storage_from(problem, period)
}

spec fn has_offers_for(problem: Problem, period: Int, prices: [Discount], offers: [Offer]) -> Bool {
  (every offer in offers {
    any price in prices { is_offer(problem, period, price, offer) }
  })
    and every price in prices {
      smallest_batch(problem, price) > largest_batch(problem)
        or any offer in offers { is_offer(problem, period, price, offer) }
    }
}

pub spec fn all_prices(problem: Problem) -> [Discount] {
  [Discount { from: 0, unit_price: problem.unit_price }] + problem.discounts
}

pub spec fn lists_offers(problem: Problem, period: Int, offers: [Offer]) -> Bool {
  if period < problem.delay or rules.is_closed(problem, period) { return offers.is_empty() }
  has_offers_for(problem, period, all_prices(problem), offers)
}
