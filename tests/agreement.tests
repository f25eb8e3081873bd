// Compares the package with the models.

import lotsize { Problem, Shortfall, cheapest_plan }

import ./audit { audit }
import ./model { Outcome, best_by_count, best_by_trial, delivered }
import ./samples { long_problem, small_problem, stocked, with_closures }

// The ways to draw a problem, and how many of each are in the fixed set.
table Kind             | fixed_count: Int | is_small: Bool {
  small                | 1000             | true
  small_stocked        | 1000             | true
  small_closed         | 500              | true
  small_stocked_closed | 500              | true
  long                 | 300              | false
  long_stocked         | 300              | false
  long_stocked_closed  | 300              | false
}

fn draw(kind: Kind, seed: u64) -> Problem {
  match kind {
    :small => small_problem(seed)
    :small_stocked => stocked(small_problem(seed), seed)
    :small_closed => with_closures(small_problem(seed), seed)
    :small_stocked_closed => with_closures(stocked(small_problem(seed), seed), seed)
    :long => long_problem(seed)
    :long_stocked => stocked(long_problem(seed), seed, count: 6)
    :long_stocked_closed => with_closures(stocked(long_problem(seed), seed), seed)
  }
}

fn expect_outcome(problem: Problem, outcome: Outcome) {
  match outcome {
    :best(schedule) => {
      plan = cheapest_plan(problem)
      audit(problem, plan)
      expect plan.costs.total == schedule.cost
      for at, period in plan.periods {
        expect period.arrivals == schedule.quantities[at] + delivered(problem, at)
      }
    }
    :short(period, missing) => expect cheapest_plan(problem) fails Shortfall { period, missing }
  }
}

// Only the quicker model can plan a long problem, so the small ones check it against the other.
fn expect_agreement(kind: Kind, seed: u64) {
  problem = draw(kind, seed)
  outcome = best_by_count(problem)
  if kind.is_small { expect best_by_trial(problem) == outcome }
  expect_outcome(problem, outcome)
}

test "planning agrees with the models on a fixed set of each kind of problem" {
  kind = each(Kind.all)
  expect_agreement(kind, u64(each(0..kind.fixed_count)))
}

// Each test has its own allowance of generated inputs, so one test for all four would try fewer.
test "planning agrees on generated small problems" (seed: u64) { expect_agreement(:small, seed) }

test "planning agrees on generated long problems" (seed: u64) { expect_agreement(:long, seed) }

test "planning agrees on generated problems with lots and deliveries" (seed: u64) {
  expect_agreement(:small_stocked, seed)
}

test "planning agrees on generated problems with closed periods" (seed: u64) {
  expect_agreement(:small_stocked_closed, seed)
}
