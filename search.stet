// The search over periods and levels. It goes forward to find the least cost of every level in
// every period, and then back to find the orders that gave the least cost overall.
//
// Exact curves can have far too many segments, so the search uses ones that understate some costs.
// window.stet and outlook.stet are two ways to work those out. A real schedule that costs no more
// than the understated minimum must be the cheapest. If there's none, the search tries again with
// curves that are nearer to exact.

part outlook, window
part proofs/bounds, proofs/deferring, proofs/outlay, proofs/outlook, proofs/search, proofs/window

import ./curve { Curve, Line, Segment, lower_of }
import ./needs { Needs }
import ./problem { Problem, Quantity, max_total }
import ./proofs/allocation
import ./proofs/counting { works_until }
import ./proofs/levels { all_need, floor_at, level_at, most_usable_in }
import ./rules
import ./stage { Goal, Offer, Stage, Step }
import ./staging {
  all_prices, ceiling_in, ceilings_rise, is_stage, largest_batch, lists_offers, restates,
  stages_for, storage_from,
}

// A problem, restated in levels.
pub type Search { stages: List<Stage>, total_need: Int, pub readonly problem: ProofOnly<Problem> }
  claim rules.is_valid(@problem) and restates(@problem, @stages)
  claim @total_need == all_need(@problem)

pub fn Search.new(problem: Problem, needs: Needs) -> Search {
  proved require rules.is_valid(problem) and needs.are_for(problem)
  claim never panics
  claim result.problem == problem

  stages = stages_for(problem, needs)
  Search { stages, total_need: needs.before[stages.size], problem: proof_only(problem) }
}

// Returns what each period's order should bring. There has to be no shortfall.
//
// The window doubles until it's long enough. Once it's long, an outlook is tried before each longer
// one.
pub fn Search.cheapest_schedule(self, first_window: Int = default_window) -> List<Quantity> {
  require first_window >= 1
  proved require works_until(@problem, rules.fullest(@problem), @stages.size)
  claim never panics except ["deep recursion"]
  claim @is_answer(result)

  var window = first_window
  loop {
    decreases max_total - window

    curves = @curves_by_window(window)
    if @cheapest_along(curves) is some(schedule) { return schedule }

    // So the panic can't happen.
    prove window < max_total by { @lowest_bounds(curves, rules.fullest(@problem)) }
    if window >= max_total { panic("exact curves should always lead back to a schedule") }

    if window >= @first_outlook()
        and @cheapest_along(@curves_by_outlook(window)) is some(schedule) {
      return schedule
    }

    window *= 2
  }
}

// The cheapest schedule, or none if these curves understate too much to lead back to it.
fn Search.cheapest_along(self, curves: [Curve]) -> List<Quantity>? {
  proved require curves.size == @stages.size + 1 and @is_traced_by(curves)
  claim never panics
  claim if result is some(found) { @is_answer(found) }
  claim if @is_exact(curves) and curves[@stages.size].start < curves[@stages.size].end {
    result is not none
  }

  schedule = try @retrace(curves)
  proof @is_cheapest(curves, schedule)
  proof allocation.works_exactly_if_met(@problem, schedule, schedule.size)
  schedule
}

// Before any order there's only level 0, which costs nothing.
fn first_curve() -> Curve {
  claim never panics
  claim result.start == 0 and result.end == 1 and result.line_at(0) == Line { base: 0, slope: 0 }

  var curve = Curve.empty(0)
  curve.extend_to(0, Line { base: 0, slope: 0 })
  curve
}

// Goes back through the periods to find a schedule that costs no more than the last curve says.
fn Search.retrace(self, curves: [Curve]) -> List<Quantity>? {
  proved require curves.size == @stages.size + 1 and @is_traced_by(curves)
  claim never panics
  claim if result is some(found) {
    works_until(@problem, found, found.size)
      and rules.known_units(@problem) + found.sum() <= rules.cautious_units(@problem)
      and outlay(@problem, found, 0, found.size) <= lowest(curves[@stages.size])
  }

  claim if @is_exact(curves) and curves[@stages.size].start < curves[@stages.size].end {
    result is not none
  }

  final = curves[@stages.size]
  proof @traced_curve_fits(curves, @stages.size)
  var goal = Goal { level: final.start, budget: try final.cost_at(final.start) }
  var schedule: List<Quantity> = List.filled(@stages.size, 0)
  spec var goals: [Int] = List.filled(@stages.size + 1, goal.level)
  for period in reverse 0..@stages.size {
    invariant levels.climbs(@problem, schedule, goals, period) and goals[period] == goal.level
    invariant curves[period].reaches(goal.level, goal.budget) and goal.budget <= max_total

    invariant goal.level + schedule.sum()
      <= all_need(@problem) + (@stages.size - period) * rules.overshoot(@problem)

    // The budget is what the later orders have left of the least cost.
    invariant goal.budget + outlay(@problem, schedule, period, schedule.size) <= lowest(final)

    proof @traced_curve_can_be_followed(curves, period)

    // On an exact curve, some step always fits the budget.
    proof if @is_exact(curves) {
      @stages[period].budget_is_enough(curves[period], curves[period + 1], goal)
    }

    proof @traced_curve_fits(curves, period + 1)
    proof ceilings_rise(@problem, period)
    step = try @stages[period].retrace(curves[period], goal)
    proof @step_is_real(period, curves[period], goal, step)
    proof offers_are_estimated(@problem, period, @stages[period].offers)
    schedule[period] = step.quantity
    goal = step.remaining
    spec goals = goals.with_item_at(period, goal.level)
  }

  proof levels.climbing_works(@problem, schedule, goals, schedule.size)
  proof estimate_fits(@problem)
  prove goal.level == 0 and all_need(@problem) <= @problem.demand.sum()
  schedule
}
