// Two slow planners, written from SPEC.md and NOTES.md. They try every quantity in every period,
// and share no code with the package.

import lotsize { Lot, Problem }

pub type Outcome = best(Schedule) | short(Int, Int)

// `quantities` is what each period's order brings.
pub data Schedule { cost: Int, quantities: List<Int> }

// How many more periods each usable unit can be used in, counting the current one. Oldest first.
type Shelf = List<Int>

pub fn best_by_trial(problem: Problem) -> Outcome {
  // Of the schedules that leave the same shelf, only the best is worth continuing.
  var schedules = Map<Shelf, Schedule>()
  on_hand = lots_of(problem).flat_map(lot => units(problem, lot.quantity, -lot.age, 0))
  schedules[on_hand] = Schedule { cost: 0, quantities: [] }

  for period, demand in problem.demand {
    var continued = Map<Shelf, Schedule>(), most_available = 0
    for shelf, schedule in schedules {
      for quantity in quantities_to_try(problem, period) {
        stock = shelf + units(problem, delivered(problem, period) + quantity, period, period)
        usable = stock.filter(life => life > 0)
        most_available = max(most_available, usable.size)
        if usable.size < demand { continue }

        // An expired unit is never used, so it's in every closing stock from here on.
        left: Shelf = usable[demand..].map(life => life - 1)
        stored = left.size + (stock.size - usable.size) * (problem.demand.size - period)
        cost = schedule.cost + order_charge(problem, quantity) + problem.holding_cost * stored
        longer = Schedule { cost, quantities: schedule.quantities + [quantity] }
        if continued.get(left) is some(known) and rank(known) <= rank(longer) { continue }
        continued[left] = longer
      }
    }

    if continued.is_empty() { return :short(period, demand - most_available) }
    schedules = continued
  }

  :best(schedules.values().min_by(rank) else panic("a schedule was kept in every period"))
}

// Everything on hand, oldest first.
fn lots_of(problem: Problem) -> List<Lot> {
  starting = Lot { quantity: problem.starting_stock, age: problem.starting_stock_age }
  (problem.lots + [starting]).sorted_by(lot => -lot.age)
}

pub fn delivered(problem: Problem, period: Int) -> Int {
  problem.deliveries.filter(each => each.arrives == period).sum(each => each.quantity)
}

fn units(problem: Problem, quantity: Int, arrived: Int, now: Int) -> Shelf {
  life = problem.shelf_life else return List.filled(quantity, problem.demand.size - now)
  List.filled(quantity, min(arrived + life, problem.demand.size) - now)
}

// There are too many different shelves in a long problem, so this only counts the units in stock
// that will be used in time. The rest pay at once for their storage to the end.
pub fn best_by_count(problem: Problem) -> Outcome {
  var schedules = Map<Int, Schedule>()
  var useful = 0, unwanted = 0
  for lot in lots_of(problem) {
    spare = max(useful + lot.quantity - demand_in_life(problem, -lot.age), 0)
    useful += lot.quantity - spare
    unwanted += spare
  }

  schedules[useful] = Schedule {
    cost: problem.holding_cost * unwanted * problem.demand.size,
    quantities: [],
  }

  for period, demand in problem.demand {
    wanted = demand_in_life(problem, period)
    due = delivered(problem, period)
    choices = quantities_to_try(problem, period)
      .map(quantity => (quantity, order_charge(problem, quantity)))

    var continued = Map<Int, Schedule>(), most_available = 0
    for opening, schedule in schedules {
      stock = opening + due
      for (quantity, charge) in choices {
        most_available = max(most_available, stock + quantity)
        if stock + quantity < demand { continue }

        wasted = max(stock + quantity - wanted, 0)
        left = stock + quantity - wasted - demand
        stored = left + wasted * (problem.demand.size - period)
        cost = schedule.cost + charge + problem.holding_cost * stored
        if continued.get(left) is some(known) and known.cost < cost { continue }
        longer = Schedule { cost, quantities: schedule.quantities + [quantity] }
        if continued.get(left) is some(known) and rank(known) <= rank(longer) { continue }
        continued[left] = longer
      }
    }

    if continued.is_empty() { return :short(period, demand - most_available) }
    schedules = continued
  }

  :best(schedules.values().min_by(rank) else panic("a schedule was kept in every period"))
}

// The demand of all the periods in which stock that arrived in this one can be used.
fn demand_in_life(problem: Problem, arrived: Int) -> Int {
  var total = 0
  for period, demand in problem.demand {
    age = period - arrived
    if 0 <= age < (problem.shelf_life else age + 1) { total += demand }
  }

  total
}

// Ties go to the schedule with less arriving in the last period where they differ.
fn rank(schedule: Schedule) -> (Int, List<Int>) { (schedule.cost, schedule.quantities.reversed()) }

// These go a little past the largest order that could be of use.
fn quantities_to_try(problem: Problem, period: Int) -> List<Int> {
  if period < problem.delay or problem.closed_periods.has(period) { return [0] }

  var useful = max(problem.demand[period..].sum(), problem.min_batch)
  for discount in problem.discounts { useful = max(useful, discount.from) }
  List.filled_by(useful + 2, quantity => quantity).filter(quantity => {
    quantity == 0 or problem.min_batch <= quantity <= (problem.max_batch else quantity)
  })
}

fn order_charge(problem: Problem, quantity: Int) -> Int {
  if quantity == 0 { 0 } else { problem.order_cost + quantity * price(problem, quantity) }
}

// The price of the highest threshold that the quantity reaches.
pub fn price(problem: Problem, quantity: Int) -> Int {
  reached = problem.discounts.filter(discount => discount.from <= quantity)
  reached.max_by(discount => discount.from)?.unit_price else problem.unit_price
}
