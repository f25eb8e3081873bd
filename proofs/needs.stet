// Why it makes no difference to take the older stock a group at a time.

part of needs

spec fn expiry_of(problem: Problem, arrived: Int) -> Int {
  life = problem.shelf_life else return problem.demand.size
  max(min(arrived + life, problem.demand.size), 0)
}

// The units that arrived before period 0 and expire in this period.
spec fn expiring_in(problem: Problem, supplies: [Supply], period: Int) -> Int {
  supplies.sum(supply => {
    if supply.arrives < 0 and expiry_of(problem, supply.arrives) == period {
      supply.quantity
    } else {
      0
    }
  })
}

// The earliest arrival in the group that expires in this period, or 0 after the last group.
spec fn group_start(problem: Problem, period: Int) -> Int {
  if period <= 0 { return rules.earliest_arrival }
  if period > problem.demand.size { return 0 }
  min(rules.first_fresh(problem, period - 1), 0)
}

proof fn same_expiry_adds_up(problem: Problem, first: Int, until: Int, until_expiry: Int) {
  require rules.earliest_arrival <= first <= until
    and provided_at(problem, [], first) <= until_expiry
  require every arrived in first..until { demand_until_expiry(problem, arrived) == until_expiry }
  claim provided_at(problem, [], until) == min(
    provided_at(problem, [], first)
      + stock_before(problem, [], until)
      - stock_before(problem, [], first),
    until_expiry,
  )
  decreases until - first

  if first < until {
    same_expiry_adds_up(problem, first, until - 1, until_expiry)
    counting.stock_grows(problem, [], until - 1)
  }
}

proof fn group_adds_up(problem: Problem, period: Int) {
  require 0 <= period <= problem.demand.size

  spec known = rules.known_supplies(problem)
  spec first = group_start(problem, period)
  spec until = group_start(problem, period + 1)

  require provided_at(problem, [], first) <= demand_until(problem, period)

  claim provided_at(problem, [], until) == min(
    provided_at(problem, [], first) + expiring_in(problem, known, period),
    demand_until(problem, period),
  )

  prove every supply in known { supply.arrives >= rules.earliest_arrival }
  prove expiring_in(problem, known, period)
    == rules.units_before(known, until) - rules.units_before(known, first)

  same_expiry_adds_up(problem, first, until, demand_until(problem, period))
}

// Why nothing overflows.

proof fn units_fit(problem: Problem) {
  require rules.is_valid(problem)
  claim rules.units_before(rules.known_supplies(problem), problem.demand.size)
      + problem.demand.sum()
    <= max_total
  claim rules.units_before(rules.known_supplies(problem), problem.demand.size) >= 0

  supply_lists.known_add_up(problem, problem.demand.size)
  prove 0
    <= rules.cautious_units(problem)
    <= rules.cautious_units(problem) * rules.cautious_rate(problem)
}

proof fn groups_fit(problem: Problem, supplies: [Supply], count: Int, period: Int) {
  require 0 <= count <= supplies.size

  spec all = rules.units_before(supplies, problem.demand.size)
  claim 0 <= expiring_in(problem, supplies[..count], period) <= all
  claim if period < problem.demand.size { 0 <= rules.units_in(supplies[..count], period) <= all }
}
