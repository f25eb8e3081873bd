// Why the search may compare schedules by their *outlay*, which charges each unit for storage from
// its arrival to the end of the plan. That differs from the real cost by the same amount for every
// schedule.

part of search

spec fn order_outlay(problem: Problem, period: Int, quantity: Int) -> Int {
  rules.order_charge(problem, quantity) + storage_from(problem, period) * quantity
}

spec fn outlay(problem: Problem, schedule: [Quantity], from: Int, until: Int) -> Int {
  decreases until - from

  if from >= until { return 0 }
  order_outlay(problem, from, schedule.get(from) else 0)
    + outlay(problem, schedule, from + 1, until)
}

proof fn outlay_grows(problem: Problem, schedule: [Quantity], from: Int, period: Int) {
  require 0 <= from <= period < schedule.size
  claim outlay(problem, schedule, from, period + 1)
    == outlay(problem, schedule, from, period) + order_outlay(problem, period, schedule[period])
  decreases period - from

  if from < period { outlay_grows(problem, schedule, from + 1, period) }
}

// The part of the storage bill that doesn't depend on the schedule.
spec fn common_storage(problem: Problem, until: Int) -> Int {
  if until <= 0 { return 0 }
  common_storage(problem, until - 1)
    + rules.closing_stock(problem, [], until - 1) * problem.holding_cost
}

proof fn outlay_gives_cost(problem: Problem, schedule: [Quantity], until: Int) {
  require 0 <= until <= schedule.size
  claim outlay(problem, schedule, 0, until) + common_storage(problem, until)
    == schedule[..until].sum(quantity => rules.order_charge(problem, quantity))
      + range_list(0, until)
        .sum(period => rules.closing_stock(problem, schedule, period) * problem.holding_cost)
      + storage_from(problem, until) * rules.total_before(schedule, until)

  if until > 0 {
    outlay_gives_cost(problem, schedule, until - 1)
    outlay_grows(problem, schedule, 0, until - 1)
    counting.total_grows(schedule, until - 1)
  }
}

// The stages offer just the orders that can be placed, and the best offer for each is its outlay.

spec fn is_real(problem: Problem, period: Int, offer: Offer, quantity: Int) -> Bool {
  rules.can_arrive(problem, period, quantity)
    and order_outlay(problem, period, quantity) <= offer.charge(quantity)
}

proof fn offer_is_real(
  problem: Problem,
  period: Int,
  offers: [Offer],
  offer: Offer,
  quantity: Int,
) {
  require lists_offers(problem, period, offers)
    and offers.has(offer)
    and offer.least <= quantity <= offer.most
  claim is_real(problem, period, offer, quantity)

  best = rules.best_price(problem.unit_price, problem.discounts, quantity)
  prove every price in all_prices(problem) {
    if price.from <= quantity { best <= price.unit_price }
  }
}

proof fn Search.step_is_real(self, period: Int, before: Curve, goal: Goal, step: Step) {
  require 0 <= period < @stages.size and @stages[period].is_step(before, goal, step)
  claim rules.can_arrive(@problem, period, step.quantity)
  claim order_outlay(@problem, period, step.quantity) <= goal.budget - step.remaining.budget

  prove every offer in @stages[period].offers {
    if offer.least <= step.quantity <= offer.most {
      is_real(@problem, period, offer, step.quantity)
    }
  } by {
    offer_is_real(@problem, period, @stages[period].offers, offer, step.quantity)
  }
}

proof fn order_is_offered(problem: Problem, period: Int, offers: [Offer], quantity: Quantity) {
  require lists_offers(problem, period, offers)
  require quantity > 0 and rules.can_arrive(problem, period, quantity)
  claim any offer in offers {
    offer.least <= quantity <= offer.most
      and offer.charge(quantity) == order_outlay(problem, period, quantity)
  }

  best = rules.best_price(problem.unit_price, problem.discounts, quantity)
  prove any price in all_prices(problem) { price.from <= quantity and price.unit_price == best }
}
