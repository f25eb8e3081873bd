// Terms and lemmas for the proofs about carrying forward.

part of carry

// Whether what's on hand has arrived, and what's due isn't too far off for an Int to say when.
pub spec fn can_be_renumbered(supplies: [Supply], start: Int) -> Bool {
  every supply in supplies {
    rules.earliest_arrival <= supply.arrives <= start + Int.max_value()
      and if supply.source is :starting_stock | :lot(_) { supply.arrives <= 0 }
  }
}

pub spec fn is_left_at(
  problem: Problem,
  passed: [PassedPeriod],
  period: Int,
  supplies: [Supply],
) -> Bool {
  can_be_renumbered(supplies, passed.size) and every until: i128 {
    units_before(supplies, until) == left_at(problem, passed, period, until)
  }
}

pub spec fn lists_all(lots: [Lot], deliveries: [Delivery], start: Int, supplies: [Supply]) -> Bool {
  every until: i128 {
    rules.listed_before(lots, deliveries, until - start) == units_before(supplies, until)
  }
}

proof fn starts_full(problem: Problem, passed: [PassedPeriod], full: [Supply]) {
  spec listed = rules.real_supplies(problem, passed)

  require is_permutation(full, listed) and can_be_renumbered(listed, passed.size)

  claim is_left_at(problem, passed, 0, full)
}

// Why listing what's left loses, invents and freshens nothing.

proof fn using_adds_none(
  problem: Problem,
  passed: [PassedPeriod],
  period: Int,
  first: Int,
  until: Int,
) {
  require 0 <= period <= passed.size and first <= until

  spec real = rules.real_supplies(problem, passed)
  claim 0
    <= left_at(problem, passed, period, until) - left_at(problem, passed, period, first)
    <= units_before(real, until) - units_before(real, first)

  if period > 0 { using_adds_none(problem, passed, period - 1, first, until) }
}

// Everything has arrived before this period.
spec fn end_of_time(passed: [PassedPeriod]) -> Int { passed.size + Int.max_value() + 1 }

proof fn only_use_takes(problem: Problem, passed: [PassedPeriod], period: Int) {
  require 0 <= period <= passed.size <= problem.demand.size
  require rules.had_enough(problem, passed, passed.size)
  claim left_at(problem, passed, period, end_of_time(passed))
      + passed[..period].sum(each => each.used)
    == units_before(rules.real_supplies(problem, passed), end_of_time(passed))

  if period > 0 {
    only_use_takes(problem, passed, period - 1)
    using_adds_none(problem, passed, period - 1, period, end_of_time(passed))
  }
}

proof fn orders_add_up(problem: Problem, passed: [PassedPeriod], count: Int) {
  require 0 <= count <= passed.size
  claim units_before(rules.real_orders(problem, passed)[..count], end_of_time(passed))
    == passed[..count].sum(each => each.ordered)

  if count > 0 { orders_add_up(problem, passed, count - 1) }
}

proof fn loses_none(problem: Problem, passed: [PassedPeriod], now: Problem) {
  require passed.size <= problem.demand.size and now.starting_stock == 0
  require rules.had_enough(problem, passed, passed.size)
    and rules.lists_what_is_left(problem, passed, now)
  claim rules.keeps_every_unit(problem, passed, now)

  end = end_of_time(passed)
  only_use_takes(problem, passed, passed.size)
  orders_add_up(problem, passed, passed.size)
  supply_lists.known_add_up(problem, end)
  prove rules.listed_before(now.lots, now.deliveries, end - passed.size) == rules.all_units(now)
}

spec fn held_from(lots: [Lot], period: Int) -> Int {
  lots.sum(lot => if -lot.age == period { lot.quantity } else { 0 })
}

proof fn freshens_none(problem: Problem, passed: [PassedPeriod], now: Problem, period: Int) {
  require passed.size <= problem.demand.size and Int.min_value() <= period <= Int.max_value()
  require rules.lists_what_is_left(problem, passed, now)

  spec real = rules.real_supplies(problem, passed)
  spec arrives = period + passed.size
  spec listed = held_from(now.lots, period) + rules.delivered_in(now.deliveries, period)
  claim listed <= rules.units_in(real, arrives)

  using_adds_none(problem, passed, passed.size, arrives, arrives + 1)
  prove now.lots.sum(lot => if -lot.age < period + 1 { lot.quantity } else { 0 })
    == now.lots.sum(lot => if -lot.age < period { lot.quantity } else { 0 })
      + held_from(now.lots, period)
  prove listed
    == rules.listed_before(now.lots, now.deliveries, period + 1)
      - rules.listed_before(now.lots, now.deliveries, period)
}

pub proof fn does_no_harm(problem: Problem, passed: [PassedPeriod], now: Problem) {
  require rules.keeps_terms(problem, passed.size, now)
  require rules.had_enough(problem, passed, passed.size)
    and rules.lists_what_is_left(problem, passed, now)
  claim rules.keeps_every_unit(problem, passed, now)
    and rules.freshens_nothing(problem, passed, now)

  loses_none(problem, passed, now)
  prove every period: Int {
    held_from(now.lots, period) + rules.delivered_in(now.deliveries, period)
      <= rules.units_in(rules.real_supplies(problem, passed), period + passed.size)
  } by {
    freshens_none(problem, passed, now, period)
  }
}
